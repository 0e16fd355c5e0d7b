// Tells what kind of damage turned a text into the bytes that came out. It applies each known fault
// to the text, and sees which one gives those bytes.
import ./encodings { Encoding }
import ./forms { Form }
import ./reading
import ./tags

pub table Kind | description: Str {
  dropped      | "characters dropped"
  replaced     | "replaced by ? or \u{fffd}"
  misread      | "bytes read in the wrong encoding"
  bytes_lost   | "bytes dropped from inside a character"
  cut_inside   | "cut in the middle of a character"
  cut_short    | "cut short"
  lengthened   | "bytes added at the end"
  html_escapes | "turned into escapes (html)"
  json_escapes | "turned into escapes (json)"
  unrecognized | "changed in a way that isn't recognized"
}

// If the bytes were misread, `read_as` has each encoding that would give the same result.
pub data Damage { kinds: List<Kind>, read_as: Set<Encoding> = Set() }

// What a fault turns a character into, if it touches it.
type Fault = nothing | drop | replace(substitute: Char, per: Unit) | misread(Encoding, Undefined)

// What a stage counts as one character. Java and JavaScript count UTF-16 units. A stage that
// decodes each block by itself sees two parts of a character that lies across blocks.
type Unit = character | byte | utf16_unit | part

// What a stage does with a byte that its encoding doesn't define.
type Undefined = control_code | question_mark | replacement_mark | skip

// If two faults explain the bytes equally well, the earlier is taken.
fn known_faults() -> List<Fault> {
  var faults: List<Fault> = [:nothing, :drop]
  for substitute in "?\u{fffd}".chars {
    for per in Unit.all { faults.push(:replace(substitute, per)) }
  }

  for encoding in Encoding.all {
    for undefined in Undefined.all { faults.push(:misread(encoding, undefined)) }
  }

  faults
}

fn Fault.apply(self, character: Char) -> Text {
  match self {
    :nothing => "{character}"
    :drop => ""
    :replace(substitute, per) => "{substitute}".repeat(per.count_in(character))
    :misread(encoding, undefined) =>
      "{character}".bytes.map(byte => misread(byte, encoding, undefined)).join("")
  }
}

fn misread(byte: u8, encoding: Encoding, undefined: Undefined) -> Text {
  if encoding.decode(byte) is some(character) { return "{character}" }
  match undefined {
    :control_code => "{Char(byte)}"
    :question_mark => "?"
    :replacement_mark => "\u{fffd}"
    :skip => ""
  }
}

fn Unit.count_in(self, character: Char) -> Int {
  match self {
    :character => 1
    :byte => character.utf8_size()
    :utf16_unit => if Int(character) > 0xffff { 2 } else { 1 }
    :part => 2
  }
}

// A fault accounts for the first `size` bytes of a field, and for all of the text but `unmatched`.
data Fit { fault: Fault, size: Size, unmatched: Text }

fn fit(fault: Fault, text: Str, field: [u8]) -> Fit {
  var size = 0, matched = 0
  for character in text.chars {
    became = if field[size..].starts_with("{character}") {
      "{character}"
    } else {
      fault.apply(character)
    }

    if not field[size..].starts_with(became) { break }
    size += became.size
    matched += character.utf8_size()
  }

  Fit { fault, size, unmatched: text[matched..] }
}

fn all_fits(text: Str, field: [u8]) -> List<Fit> {
  known_faults().map(fault => fit(fault, text, field))
}

// Names the damage, given the fits that are equally good.
fn damage_of(best: [Fit]) -> Damage {
  match best[0].fault {
    :nothing => Damage { kinds: [] }
    :drop => Damage { kinds: [:dropped] }
    :replace(_, _) => Damage { kinds: [:replaced] }
    :misread(_, _) => Damage {
      kinds: [:misread],
      read_as: Set.of(best.filter_map(found => {
        if found.fault is :misread(encoding, _) { encoding } else { none }
      })),
    }
  }
}

// What the text's other copies show about one that has no end mark.
pub data Clues {
  had_end_mark: Bool,  // The text entered the stage with its mark.
  has_lost_mark: Bool,
  separators: List<u8>,  // Each of these was seen to come right after the text's field.
}

fn Clues.ends_field(self, byte: u8) -> Bool { byte is '\r' | '\n' or @separators.has(byte) }

// Whether a field ends where these own bytes of a pipe start.
fn Clues.ends_field_before(self, own: [u8], form: Form) -> Bool {
  if own.is_empty() { return true }
  @ends_field(
    if form.piece_at(own, 0) is :spelled(character, _) { "{character}"[0] } else { own[0] }
  )
}

// `own` has the pipe's own bytes from the tag to the next one. Returns the damage, and how many of
// them the text became.
pub fn diagnose(text: Str, own: [u8], clues: Clues, form: Form = :utf_8) -> (Damage, Size) {
  field = reading.read(form, own)
  if field.starts_with(text) {
    size = find_mark(field, text.size) else panic("only its mark shows that a whole text changed")
    return (diagnose_whole(text, field[..size]), reading.own_size(form, own, size))
  }

  // What's left of a name may have a QZ, as when Tagaq Zoe loses its space. But if it loses a last
  // Q, the mark's passes for that.
  if find_mark(field, max(fit(:drop, text, field).size - 1, 0)) is some(size) {
    end = reading.own_size(form, own, size)
    if not is_wrapped(text, own[..end], form) { return (diagnose_whole(text, field[..size]), end) }
  }

  diagnose_start(text, own, clues, form)
}

fn find_mark(field: [u8], start: Size) -> Size? { start + try tags.find_end_mark(field[start..]) }

// A line break in the text cuts it, though the rest follows on the next line. The break may be
// inside an escape, or be written as one.
fn is_wrapped(text: Str, own: [u8], form: Form) -> Bool {
  joined = own.replace(form.write("\r"), "").replace(form.write("\n"), "")
  reading.read(form, joined).filter(byte => byte is not '\r' | '\n') == text.bytes
}

// All of `field` came from the text, and it's all that did.
pub fn diagnose_whole(text: Str, field: [u8]) -> Damage {
  if field.starts_with(text) { return Damage { kinds: [:lengthened] } }
  exact =
    all_fits(text, field).filter(found => found.unmatched.is_empty() and found.size == field.size)
  if not exact.is_empty() { return damage_of(exact) }
  Damage { kinds: [if is_subsequence(field, text) { :bytes_lost } else { :unrecognized }] }
}

fn is_subsequence(part: [u8], whole: [u8]) -> Bool {
  var matched = 0
  for byte in whole {
    if part.get(matched) == byte { matched += 1 }
  }

  matched == part.size
}

// What's left of the text is at the start of `own`, and no mark shows where it ends.
fn diagnose_start(text: Str, own: [u8], clues: Clues, form: Form) -> (Damage, Size) {
  // Half of a unit mustn't pass for a hyphen or a question mark.
  field = reading.read(form, if form.is_utf_16() { own[..own.size / 2 * 2] } else { own })
  fits = all_fits(text, field)
  size = fits.map(found => found.size).max() else panic("some faults are known")
  best = fits.filter(found => found.size == size)
  unmatched = best[0].unmatched
  end = reading.own_size(form, own, size)
  stump = max(
    if form.is_utf_16() { 0 } else { stump_size(unmatched, own[end..]) },
    spelled_stump_size(unmatched, own[end..], clues, form),
  )

  var damage = damage_of(best)
  if stump > 0 {
    damage.kinds.push(:cut_inside)
  } else if not unmatched.is_empty() {
    // If the field goes on and wasn't cut, the rest of the text has turned into something else.
    rest = field[size..]
    unknown = rest.find_where(byte => clues.ends_field(byte)) else rest.size
    if unknown > 0 and not clues.has_lost_mark {
      return (Damage { kinds: [:unrecognized] }, reading.own_size(form, own, size + unknown))
    }

    // Only the loss of the end mark tells a cut from dropping the last characters.
    damage.kinds.push_unique(if clues.had_end_mark { :cut_short } else { :dropped })
  }

  (damage, end + stump)
}

// Returns how many bytes of the first character of `text` start `rest`, if they aren't a whole one.
fn stump_size(text: Str, rest: [u8]) -> Size {
  if rest.decode_char(0) is not none { return 0 }
  var size = 0
  while size < min(text.size, rest.size) and text[size] == rest[size] { size += 1 }
  size
}

// The same for an escape, a pair or a unit. The start of one may just as well be other text, or
// make another character with what follows. So something has to show that the field was cut there.
fn spelled_stump_size(text: Str, rest: [u8], clues: Clues, form: Form) -> Size {
  longest = form.partial_size(text.chars.first() else return 0, rest)
  if longest == 0 { return 0 }

  is_at_end = clues.ends_field_before(rest, form)
  if is_at_end and form.piece_at(rest, 0) is :spelled(_, _) { return 0 }
  for size in reverse 1..=longest {
    if clues.ends_field_before(rest[size..], form) { return size }
  }

  if clues.has_lost_mark and not is_at_end and not form.starts_with_escape(rest) {
    longest
  } else {
    0
  }
}

// Describes damage of the same kinds to several texts, which together may narrow down an encoding.
pub fn describe(group: [Damage]) -> Text {
  require not group.is_empty()

  common = Encoding.all.filter(encoding => group.all(damage => damage.read_as.has(encoding)))
  titles = common.map(encoding => encoding.title).join(" or ")
  phrases = group[0].kinds.map(kind => {
    if kind is :misread and not common.is_empty() {
      "{kind.description} ({titles})"
    } else {
      "{kind.description}"
    }
  })

  phrases.join(", and ")
}
