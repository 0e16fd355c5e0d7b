// The ways that a sound stage may write text. They share nothing with the program's own.
import html
import ./forms { Form }

pub table Spelling | form: Form {
  unescaped        | :utf_8
  html_unescaped   | :html
  decimal          | :html
  padded_decimal   | :html
  lower_hex        | :html
  upper_hex        | :html
  all_html         | :html
  named            | :html
  json_unescaped   | :json
  lower_json       | :json
  upper_json       | :json
  all_json         | :json
  little_endian    | :utf_16le
  big_endian       | :utf_16be
}

pub fn Spelling.write(self, text: Str) -> List<u8> {
  text.char_list().flat_map(character => @write_char(character))
}

fn Spelling.write_char(self, character: Char) -> List<u8> {
  code = Int(character)
  units: List<Int> = if code < 0x10000 {
    [code]
  } else {
    [0xd7c0 + code / 1024, 0xdc00 + code % 1024]
  }

  if self is :little_endian {
    return units.flat_map(unit => [u8(unit % 256), u8(unit / 256)])
  }

  if self is :big_endian {
    return units.flat_map(unit => [u8(unit / 256), u8(unit % 256)])
  }

  ordinary = match (@form, character) {
    (:html, '&') => "&amp;"
    (:json, '\\') => `\\`
    else => "{character}"
  }

  text = match self {
    :all_html => "&#x{code.hex(4)};"
    :all_json => units.map(unit => `\u` + unit.hex(4)).join("")
    :named if named_references.get(character) is some(name) => "&{name};"
    :decimal | :named if code >= 0x80 => "&#{code};"
    :padded_decimal if code >= 0x80 => "&#{code.zero_pad(7)};"
    :lower_hex if code >= 0x80 => "&#x{code.hex(1)};"
    :upper_hex if code >= 0x80 => "&#X{code.hex(1).upper_ascii()};"
    :lower_json if code >= 0x80 => units.map(unit => `\u` + unit.hex(4)).join("")
    :upper_json if code >= 0x80 => units.map(unit => `\u` + unit.hex(4).upper_ascii()).join("")
    else => ordinary
  }

  text.into_bytes()
}

const html_4_names = """
  Aacute aacute Acirc acirc acute AElig aelig Agrave agrave alefsym Alpha alpha amp and ang Aring
  aring asymp Atilde atilde Auml auml bdquo Beta beta brvbar bull cap Ccedil ccedil cedil cent Chi
  chi circ clubs cong copy crarr cup curren Dagger dagger dArr darr deg Delta delta diams divide
  Eacute eacute Ecirc ecirc Egrave egrave empty emsp ensp Epsilon epsilon equiv Eta eta ETH eth
  Euml euml euro exist fnof forall frac12 frac14 frac34 frasl Gamma gamma ge gt hArr harr hearts
  hellip Iacute iacute Icirc icirc iexcl Igrave igrave image infin int Iota iota iquest isin Iuml
  iuml Kappa kappa Lambda lambda lang laquo lArr larr lceil ldquo le lfloor lowast loz lrm lsaquo
  lsquo lt macr mdash micro middot minus Mu mu nabla nbsp ndash ne ni not notin nsub Ntilde ntilde
  Nu nu Oacute oacute Ocirc ocirc OElig oelig Ograve ograve oline Omega omega Omicron omicron
  oplus or ordf ordm Oslash oslash Otilde otilde otimes Ouml ouml para part permil perp Phi phi Pi
  pi piv plusmn pound Prime prime prod prop Psi psi quot radic rang raquo rArr rarr rceil rdquo
  real reg rfloor Rho rho rlm rsaquo rsquo sbquo Scaron scaron sdot sect shy Sigma sigma sigmaf
  sim spades sub sube sum sup sup1 sup2 sup3 supe szlig Tau tau there4 Theta theta thetasym thinsp
  THORN thorn tilde times trade Uacute uacute uArr uarr Ucirc ucirc Ugrave ugrave uml upsih
  Upsilon upsilon Uuml uuml weierp Xi xi Yacute yacute yen Yuml yuml Zeta zeta zwj zwnj
  """

// The library has HTML 5's references, which gave two of these names other characters.
pub const named_references: Map<Char, Text> = Map.of("{html_4_names} apos".words().list(), name => {
  text = match name {
    "lang" => "\u{2329}"
    "rang" => "\u{232a}"
    else => html.entity(name) else panic("HTML 5 kept every name")
  }

  (text.char_list()[0], "{name}")
})
