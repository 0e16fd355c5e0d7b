// Writes bytes so that none is hidden, and none can control the reader's terminal.
import unicode

// Shows printable UTF-8 as it is, and every other byte as \xNN.
pub fn escaped(bytes: [u8]) -> Text {
  var text = "", at = 0
  while at < bytes.size {
    if bytes.decode_char(at) is some((character, size)) and is_visible(character) {
      text.push_char(character)
      at += size
    } else {
      text.add("\\x{Int(bytes[at]).hex(2)}")
      at += 1
    }
  }

  text
}

fn is_visible(character: Char) -> Bool {
  unicode.is_printable(character) and not unicode.is_default_ignorable(character)
}

// Unlike `escaped`, this is never ambiguous.
pub fn hex(bytes: [u8]) -> Text { bytes.map(byte => Int(byte).hex(2)).join(" ") }

// Lists characters with their code points, joining each run of consecutive ones into a range.
pub fn ranges(characters: [Char]) -> List<Text> {
  var runs = List<(Char, Char)>()
  for character in characters {
    if edit runs.last() is some(run) and Int(run.1) + 1 == Int(character) {
      run.1 = character
    } else {
      runs.push((character, character))
    }
  }

  runs.map(((first, last)) => {
    if first == last { named(first) } else { "{named(first)} to {named(last)}" }
  })
}

fn named(character: Char) -> Text { "{character} U+{Int(character).hex(4).upper_ascii()}" }

test "consecutive characters are shown as a range" {
  expect ranges("ᐁᐂᐃᐅ\u{11ab2}".char_list())
    == ["ᐁ U+1401 to ᐃ U+1403", "ᐅ U+1405", "\u{11ab2} U+11AB2"]
}

test escaped {
  "ᐊ ?"             => "ᐊ ?"
  [0xe1, 0x90, ','] => `\xe1\x90,`
  "á\u{90}\u{ad}"   => `á\xc2\x90\xc2\xad`
  "\u{1b}[2J\n"     => `\x1b[2J\x0a`
}

test "hex can be read back as the same bytes" (bytes: List<u8>) {
  expect hex(bytes).words().map(digits => digits.parse_digits(16) else -1) == bytes.map(b => Int(b))
}
