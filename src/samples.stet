// The text that's sent through the stages.
import unicode
import ./given { Name }
import ./tags { TagNumber }

pub data Sample { number: TagNumber, text: Text, is_given: Bool = false }

// These belong to no real student. The long ones have different numbers of one-byte hyphens, so
// that a field of any likely width cuts one of them inside a character. They have no spaces, since
// a stage may rightly split or reorder a name at those.
const made_up_names: List<Text> = [
  "ᐊᒥ",
  "ᒥᐊᓕ",
  "ᐸᐅᓗᓯ",
  "ᓯᕿᓂᖅ",
  "ᐅᓪᓗᕆᐊᖅ",  // ᐅ and ᖅ end in byte 85, which Latin-1 counts as white space.
  "ᐊᐳᑎᑲᓪᓚᒃ",
  "ᐊᓂ-ᑕᖅᑭᖅ",
  "ᕼᐊᓇ-ᐊᖕᒐᖅ",
  "ᐃᒃᖠᖅ-ᐊᒃᖤᖅ",
  "ᙱᓐᓇᖅ-ᐱᖓᓱᑦ",
  "ᓂᕕ-ᖃᓂᖅ-ᐅᑭᐅᖅ",
  "\u{11ab2}ᓇ\u{11ab8}ᖅ",  // Nattilingmiutut has syllabics of four bytes.
  "ᐃᓕᓴᐱᖃᐅᒪᔪᖅᑐᓗᒐᕐᔪᐊᖅᐊᕐᓇᑦᓯᐊᖅᑎᕆᒐᓂᐊᖅ",
  "ᔫ-ᓴᐃᒪᓂᖅᐊᕐᕕᒐᕐᔪᐊᖅᑯᐸᓄᐊᖅᓇᑦᑎᕋᓛᖅᐅᒃᐱᒃ",
  "ᓖ-ᐋ-ᕿᒧᒃᓯᖅᑎᐊᒪᕈᐊᓕᒃᖃᕝᕕᒐᕐᔪᒃᓯᒃᓯᒃᐅᑲᓕᖅ",
]

// Each given name has a sample of its own, and they come last, in order.
pub spec fn ends_with_given(all: [Sample], given: [Name]) -> Bool {
  given.size <= all.size and every index, name in given {
    sample = all[all.size - given.size + index]
    sample.is_given and sample.text == name.text and sample.number == first_given_number + index
  }
}

pub fn names(given: [Name] = []) -> List<Sample> {
  claim ends_with_given(result, given)

  numbered(made_up_names, 1) + List.filled_by(given.size, index => Sample {
    number: first_given_number + index,
    text: given[index].text,
    is_given: true,
  })
}

// This follows the characters' numbers, so that no other text's tag depends on the given names.
const first_given_number = made_up_names.size + characters().size + 1

const long_run_size = 3000

// The three long names in turn, so that most of the input's bytes are inside a character. Their
// tags skip from ZQ0999 to ZQ5000, since a sound stage may look for a term from Q1 to Q4, or a
// year.
pub fn for_long_run() -> List<Sample> {
  longest = made_up_names.last_items(3)
  texts = List.filled_by(long_run_size, index => longest[index % longest.size])
  numbered(texts[..999], 1) + numbered(texts[999..], 5000)
}

// The first and last code point of each of Unicode's blocks of Canadian syllabics.
const blocks = [(0x1400, 0x167f), (0x18b0, 0x18f5), (0x11ab0, 0x11abf)]

pub fn is_syllabic(character: Char) -> Bool {
  blocks.any(((first, last)) => first <= Int(character) <= last)
}

// Every syllabic by itself. Their numbers follow those of the made-up names.
pub fn characters() -> List<Sample> {
  var texts = List<Text>()
  for (first, last) in blocks {
    for code in first..=last {
      texts.push("{Char.of(u32(code)) else panic("the blocks have no surrogates")}")
    }
  }

  numbered(texts, made_up_names.size + 1)
}

// What each stage is probed with. The names are tried again too, since a cut only shows in long
// text, and an earlier stage may have kept them from arriving intact.
pub fn for_probes(given: [Name]) -> List<Sample> {
  claim ends_with_given(result, given)

  characters() + names(given)
}

// Returns none for a name, even a given one that has just one character.
pub fn Sample.character(self) -> Char? {
  if not @is_given and @text.char_list() is [only] { only } else { none }
}

fn numbered(texts: [Text], first: Int) -> List<Sample> {
  List.filled_by(texts.size, index => Sample { number: first + index, text: texts[index] })
}

test "a field of any width up to 90 bytes cuts some name inside a character" {
  for width in tags.tag_size + 1..=90 {
    expect names().any(name => {
      "{tags.tag(name.number)}{name.text}".bytes.first_items(width).utf8() is none
    })
  }
}

test "the characters are all of Unicode's Canadian syllabics" {
  ranges = unicode.property_ranges("Canadian_Aboriginal") else panic("it's a script")
  expect ranges == blocks.flat_map(block => [block.0, block.1])
  expect characters().size == 726
}
