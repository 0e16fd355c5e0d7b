// The ways that a sound stage may write text. They share nothing with the program's own.
import ./forms { Form }

pub table Spelling | form: Form {
  unescaped        | :utf_8
  html_unescaped   | :html
  decimal          | :html
  padded_decimal   | :html
  lower_hex        | :html
  upper_hex        | :html
  all_html         | :html
  json_unescaped   | :json
  lower_json       | :json
  upper_json       | :json
  all_json         | :json
  little_endian    | :utf_16le
  big_endian       | :utf_16be
}

pub fn Spelling.write(self, text: Str) -> List<u8> {
  text.char_list().flat_map(character => @write_char(character))
}

fn Spelling.write_char(self, character: Char) -> List<u8> {
  code = Int(character)
  units: List<Int> = if code < 0x10000 {
    [code]
  } else {
    [0xd7c0 + code / 1024, 0xdc00 + code % 1024]
  }

  if self is :little_endian {
    return units.flat_map(unit => [u8(unit % 256), u8(unit / 256)])
  }

  if self is :big_endian {
    return units.flat_map(unit => [u8(unit / 256), u8(unit % 256)])
  }

  ordinary = match (@form, character) {
    (:html, '&') => "&amp;"
    (:json, '\\') => `\\`
    else => "{character}"
  }

  text = match self {
    :all_html => "&#x{code.hex(4)};"
    :all_json => units.map(unit => `\u` + unit.hex(4)).join("")
    :decimal if code >= 0x80 => "&#{code};"
    :padded_decimal if code >= 0x80 => "&#{code.zero_pad(7)};"
    :lower_hex if code >= 0x80 => "&#x{code.hex(1)};"
    :upper_hex if code >= 0x80 => "&#X{code.hex(1).upper_ascii()};"
    :lower_json if code >= 0x80 => units.map(unit => `\u` + unit.hex(4)).join("")
    :upper_json if code >= 0x80 => units.map(unit => `\u` + unit.hex(4).upper_ascii()).join("")
    else => ordinary
  }

  text.into_bytes()
}
