// Tells what kind of damage turned a text into the bytes that came out. It applies each known fault
// to the text, and sees which one gives those bytes.
import ./tags

pub table Kind | description: Str {
  dropped      | "characters dropped"
  replaced     | "replaced by ? or \u{fffd}"
  bytes_lost   | "bytes dropped from inside a character"
  cut_inside   | "cut in the middle of a character"
  cut_short    | "cut short"
  unrecognized | "changed in a way that isn't recognized"
}

pub data Damage { kinds: List<Kind> }

// What a fault turns a character into, if it touches it.
type Fault = nothing | drop | replace(mark: Char, per: Unit)

// What a stage counts as one character. Java and JavaScript count UTF-16 units.
type Unit = character | byte | utf16_unit

// If two faults explain the bytes equally well, the earlier is taken.
fn known_faults() -> List<Fault> {
  var faults: List<Fault> = [:nothing, :drop]
  for mark in "?\u{fffd}".chars {
    for per in Unit.all { faults.push(:replace(mark, per)) }
  }

  faults
}

fn Fault.apply(self, character: Char) -> Text {
  match self {
    :nothing => "{character}"
    :drop => ""
    :replace(mark, per) => "{mark}".repeat(per.count_in(character))
  }
}

fn Unit.count_in(self, character: Char) -> Int {
  match self {
    :character => 1
    :byte => character.utf8_size()
    :utf16_unit => if Int(character) > 0xffff { 2 } else { 1 }
  }
}

fn Fault.kinds(self) -> List<Kind> {
  match self {
    :nothing => []
    :drop => [:dropped]
    :replace(_, _) => [:replaced]
  }
}

// A fault accounts for the first `size` bytes of a field, and for all of the text but `unmatched`.
data Fit { fault: Fault, size: Size, unmatched: Text }

fn fit(fault: Fault, text: Str, field: [u8]) -> Fit {
  var size = 0, matched = 0
  for character in text.chars {
    form = if field[size..].starts_with("{character}") {
      "{character}"
    } else {
      fault.apply(character)
    }

    if not field[size..].starts_with(form) { break }
    size += form.size
    matched += character.utf8_size()
  }

  Fit { fault, size, unmatched: text[matched..] }
}

// `field` is what follows the tag, up to the next one. `had_end_mark` says whether the text entered
// the stage with its end mark. Returns the damage, and how much of `field` the text became.
pub fn diagnose(text: Str, field: [u8], had_end_mark: Bool) -> (Damage, Size) {
  require not field.starts_with(text)

  if tags.find_end_mark(field) is some(size) and not is_wrapped(text, field[..size]) {
    return (diagnose_whole(text, field[..size]), size)
  }

  diagnose_start(text, field, had_end_mark)
}

// A line break in the text cuts it, though the rest follows on the next line.
fn is_wrapped(text: Str, field: [u8]) -> Bool {
  field.filter(byte => byte is not '\r' | '\n') == text.bytes
}

// All of `field` came from the text, and it's all that did.
fn diagnose_whole(text: Str, field: [u8]) -> Damage {
  for fault in known_faults() {
    found = fit(fault, text, field)
    if found.unmatched.is_empty() and found.size == field.size {
      return Damage { kinds: fault.kinds() }
    }
  }

  Damage { kinds: [if is_subsequence(field, text) { :bytes_lost } else { :unrecognized }] }
}

fn is_subsequence(part: [u8], whole: [u8]) -> Bool {
  var matched = 0
  for byte in whole {
    if part.get(matched) == byte { matched += 1 }
  }

  matched == part.size
}

// What's left of the text is at the start of `field`, and nothing shows where it ends.
fn diagnose_start(text: Str, field: [u8], had_end_mark: Bool) -> (Damage, Size) {
  var best = fit(:nothing, text, field)
  for fault in known_faults() {
    found = fit(fault, text, field)
    if found.size > best.size { best = found }
  }

  var kinds = best.fault.kinds()
  stump = stump_size(best.unmatched, field[best.size..])
  if stump > 0 {
    kinds.push(:cut_inside)
  } else if not best.unmatched.is_empty() {
    // Only the loss of the end mark tells a cut from dropping the last characters.
    kinds.push_unique(if had_end_mark { :cut_short } else { :dropped })
  }

  (Damage { kinds }, best.size + stump)
}

// Returns how many bytes of the first character of `text` start `rest`, if they aren't a whole one.
fn stump_size(text: Str, rest: [u8]) -> Size {
  if rest.decode_char(0) is not none { return 0 }
  var size = 0
  while size < min(text.size, rest.size) and text[size] == rest[size] { size += 1 }
  size
}
