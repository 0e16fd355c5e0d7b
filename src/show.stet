// Writes bytes so that none is hidden, and none can control the reader's terminal.
import unicode

// Shows printable UTF-8 as it is, and every other byte as \xNN.
pub fn escaped(bytes: [u8]) -> Text {
  var text = "", at = 0
  while at < bytes.size {
    if bytes.decode_char(at) is some((character, size)) and is_visible(character) {
      text.push_char(character)
      at += size
    } else {
      text.add("\\x{Int(bytes[at]).hex(2)}")
      at += 1
    }
  }

  text
}

fn is_visible(character: Char) -> Bool {
  unicode.is_printable(character) and not unicode.is_default_ignorable(character)
}

// Unlike `escaped`, this is never ambiguous.
pub fn hex(bytes: [u8]) -> Text { bytes.map(byte => Int(byte).hex(2)).join(" ") }

test escaped {
  "ᐊ ?"             => "ᐊ ?"
  [0xe1, 0x90, ','] => `\xe1\x90,`
  "á\u{90}\u{ad}"   => `á\xc2\x90\xc2\xad`
  "\u{1b}[2J\n"     => `\x1b[2J\x0a`
}

test "hex can be read back as the same bytes" (bytes: List<u8>) {
  expect hex(bytes).words().map(digits => digits.parse_digits(16) else -1) == bytes.map(b => Int(b))
}
