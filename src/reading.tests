import ./show
import ./spellings { Spelling }

fn reads_as(form: Form, bytes: [u8]) -> Text { show.escaped(read_pipe(form, bytes, true).text) }

test reads_as {
  :utf_8, `ᐊ&#5130;\u140a`                         => `ᐊ&#5130;\u140a`
  :html, "&#5130;&#x140A;&#X140a;&#005130;ᐊ"       => "ᐊᐊᐊᐊᐊ"
  :html, "&#90;Q&#x11ab2;"                         => "ZQ\u{11ab2}"
  :html, "&amp;#5130; &#38;amp; &&#5130;"          => "&#5130; &amp; &ᐊ"
  :html, "&#5130 &#;&#x;&#+65;&#14a;&lt;&AMP;&amp" => "&#5130 &#;&#x;&#+65;&#14a;<&AMP;&amp"
  :html, "&amp;lt; &&eacute;&Eacute;&notin;&not;"  => "&lt; &éÉ∉¬"
  :html, "&colon;&Apos;&;&notit;&eacutee;"         => "&colon;&Apos;&;&notit;&eacutee;"
  :html, "&#xd806;&#xdeb2;&#x110000;"              => "&#xd806;&#xdeb2;&#x110000;"
  :html, "&#4294972426;&#18446744073709556746;"    => "&#4294972426;&#18446744073709556746;"
  :json, `\u140a\u140Aᐊ\ud806\uDEB2`               => "ᐊᐊᐊ\u{11ab2}"
  :json, `\"\\\/\b\f\n\r\t`                        => `"\/\x08\x0c\x0a\x0d\x09`
  :json, `\\u140a \\\u140a \u005cu140a`            => `\u140a \ᐊ \u140a`
  :json, `\U140a\x\u14\u140a\u+40a\u140`           => `\U140a\x\u14ᐊ\u+40a\u140`
  :json, `\udeb2\ud806\u140a\ud806\n\ud806`        => `\udeb2\ud806ᐊ\ud806\x0a\ud806`
  :utf_16le, [0x0a, 0x14, 0x06, 0xd8, 0xb2, 0xde]  => "ᐊ\u{11ab2}"
  :utf_16be, [0x14, 0x0a, 0xd8, 0x06, 0xde, 0xb2]  => "ᐊ\u{11ab2}"
  :utf_16le, [0xff, 0xfe, 'Z', 0, 0xff, 0xfe]      => `Z\xef\xbb\xbf`
  :utf_16be, [0xfe, 0xff, 0, 'Z']                  => "Z"
  :utf_16le, [0x06, 0xd8, 0x0a, 0x14, 0xa5]        => `\x06\xd8ᐊ\xa5`
  :utf_16be, [0xde, 0x06, 0xd8, 0x06, 0xde]        => `\xde\x06\xd8\x06\xde`
}

test "any text reads back, however it's spelled" (text: Text, spelling: Spelling) {
  expect read(spelling.form, spelling.write(text)) == text.bytes
}

test "each named reference is read, but only in its own case and with its semicolon" {
  expect spellings.named_references.size == 253
  for character, name in spellings.named_references {
    expect read(:html, "&{name};") == "{character}".bytes
    for other in ["&{name}", "&{name} ", "&{name}x;", "&{name.upper_ascii()};"] {
      if spellings.named_references.any((_, known) => other == "&{known};") { continue }
      expect read(:html, other) == other.bytes
    }
  }
}

test "each character of a long text is found again in the pipe's own bytes" (
  line: Text,
  spelling: Spelling,
) {
  form = spelling.form
  text = "ᐊ-\u{11ab2}{line}".repeat(40)
  has_byte_order_mark = form.is_utf_16() and each(true, false)
  start = if has_byte_order_mark { spelling.write("\u{feff}") } else { [] }
  bytes = start + spelling.write(text)
  reading = read_pipe(form, bytes, true)
  expect reading.text == text.bytes

  var at = 0, own = start.size
  for character in text.chars {
    expect own_offset(form, bytes, reading.landmarks, at) == own
    at += character.utf8_size()
    own += spelling.write("{character}").size
  }

  expect own_offset(form, bytes, reading.landmarks, at) == bytes.size
}

// Enough to make escapes, pairs and parts of them.
const fragments: List<Text> = [
  "&",
  "#",
  "x",
  "amp",
  "not",
  "in",
  ";",
  "5130",
  `\`,
  "u",
  "n",
  "d806",
  "deb2",
  "\u{606}",
  "\u{7b2}",
  "\n",
]

test "wherever the reading of any bytes stops, it has a start of what they all read as" (
  picks: [u8],
  form: Form,
) {
  bytes = picks.map(pick => fragments[Int(pick) % fragments.size]).join("").bytes
  all = read_pipe(form, bytes, true).text
  for size in 0..=bytes.size {
    expect all.starts_with(read_pipe(form, bytes[..size], false).text)
  }
}

test "a recording that stops reads as every character that it has in full" {
  spelling =
    each(Spelling.decimal, :all_html, :named, :upper_json, :all_json, :little_endian, :big_endian)
  var done = ""
  for character in "ᐊ&é\\\u{11ab2}\n".chars {
    spelled = spelling.write("{character}")
    for size in 0..spelled.size {
      bytes = concat([spelling.write(done), spelled[..size]])
      expect read_pipe(spelling.form, bytes, false).text == done.bytes
    }

    done.push_char(character)
    expect read_pipe(spelling.form, spelling.write(done), false).text == done.bytes
  }
}
