// The names that the user adds with --name.
import system
import ./tags

pub type Name { pub readonly text: Text }

pub type Names = List<Name> where it.size <= 100, "can't be given more than 100 times"

const max_name_bytes = 200

pub Name is FromText {
  misfit = "must be 1 to 200 bytes of UTF-8, with no line break and no QZ in either case"

  // A line break would pass for the end of a record, and a QZ for the end of the name.
  fn read(argument: Str) -> Name? {
    claim if result is some(name) { name.text.bytes == system.raw_name_bytes(argument) }

    text = try system.raw_name_bytes(argument).into_text()
    if text.is_empty() or text.size > max_name_bytes { return none }
    if text.chars.any(is_line_break) or tags.find_end_mark(text) is not none { return none }
    Name { text }
  }
}

pub Name is Shown {
  fn text(self) -> Text { system.decode_file_name(@text) }
}

fn is_line_break(character: Char) -> Bool {
  character is '\n'..='\r' | '\u{85}' | '\u{2028}' | '\u{2029}'
}

// Whether a name with just these bytes is accepted.
fn accepts(bytes: [u8]) -> Bool {
  name = Name.read(system.decode_file_name(bytes)) else return false
  name.text.bytes == bytes
}

test accepts {
  "ᓯᓚ ᐊᕐᓇᖅ"              => true
  " Renée O'Neil, Jr.\t" => true
  "Tagaq Vazquez"        => true
  "?"                    => true
  "\u{10fe85}"           => true  // This stands for a bad byte in an argument, unless it's escaped.
  "ᐊ".repeat(66) + "ab"  => true
  "ᐊ".repeat(67)         => false
  ""                     => false
  [0xe1, 0x90]           => false
  "ᓯᓚ\nᐊᕐᓇᖅ"             => false
  "ᓯᓚ\r"                 => false
  "ᓯᓚ\u{2028}"           => false
  "Aqzal"                => false
}
