// A tag, such as ZQ0007, goes right next to a piece of text, so that the text can be found again
// however a stage rearranges the records. Its letters and digits survive any encoding that extends
// ASCII, and its case is ignored. It's as wide as two syllabics, so a field that's cut at a fixed
// width is cut at the same byte of a character as it would be with no tag.
pub const tag_size = 6

// Follows the text, and shows where it ends. If it's gone, the field was cut.
pub const end_mark = "QZ"

pub type TagNumber = Int where 0 <= it <= 9999

pub fn tag(number: TagNumber) -> Text { "ZQ{number.zero_pad(4)}" }

// Returns the number of the tag that starts at `at`, if one does.
pub fn tag_at(bytes: [u8], at: Size) -> TagNumber? {
  claim if result is not none { at + tag_size <= bytes.size }

  if at > bytes.size - tag_size { return none }
  if not (bytes[at] is 'Z' | 'z' and bytes[at + 1] is 'Q' | 'q') { return none }
  TagNumber.of(try bytes[at + 2..at + tag_size].parse_digits(10))
}

pub fn find_tag(bytes: [u8]) -> Size? {
  for at in 0..bytes.size {
    if tag_at(bytes, at) is not none { return at }
  }

  none
}

// Returns the bytes from `at` to the next tag, or to the end.
pub fn until_next_tag(bytes: [u8], at: Size) -> [u8] {
  require at <= bytes.size

  rest = bytes[at..]
  rest[..find_tag(rest) else rest.size]
}

pub spec fn is_marked_at(bytes: [u8], at: Int) -> Bool {
  0 <= at <= bytes.size - 2 and bytes[at] is 'Q' | 'q' and bytes[at + 1] is 'Z' | 'z'
}

pub fn has_end_mark_at(bytes: [u8], at: Size) -> Bool {
  claim result == is_marked_at(bytes, at)

  bytes.get(at) is some('Q' | 'q') and bytes.get(at + 1) is some('Z' | 'z')
}

pub fn find_end_mark(bytes: [u8]) -> Size? {
  claim if result is some(at) { at <= bytes.size }

  for at in 0..bytes.size {
    if has_end_mark_at(bytes, at) { return at }
  }

  none
}

pub fn count_end_marks(bytes: [u8]) -> Size {
  var count = 0
  for at in 0..bytes.size {
    if has_end_mark_at(bytes, at) { count += 1 }
  }

  count
}

test "every tag reads back, in either case" {
  for number in 0..=9999 {
    expect tag_at(tag(number), 0) == number and tag_at(tag(number).lower_ascii(), 0) == number
  }
}

test find_tag {
  "7,ZQ0012ᐊ" => 2
  "ZQ001"     => none
  "ZQ+001"    => none
  "ZQ 0001"   => none
}

test find_end_mark {
  "ᐊQZ,7" => 3
  "ᐊqz"   => 3
  "ᐊQ"    => none
  ""      => none
}
