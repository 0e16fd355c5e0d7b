// The ways that text may be written in a pipe, and what each escape or unit stands for.
import ./references

pub table Form | title: Str {
  utf_8        | "utf-8"
  html         | "html"
  json         | "json"
  utf_16le     | "utf-16le"
  utf_16be     | "utf-16be"
}

pub fn Form.is_utf_16(self) -> Bool { self is :utf_16le | :utf_16be }

// The form of the pipes from `first` to `last`.
pub data Span { first: Int, last: Int, form: Form } where 1 <= first <= last

// A span is written as N=FORM or N-M=FORM.
pub Span is FromText {
  misfit = "must be N=FORM or N-M=FORM (0 < N <= M), with html, json, utf-8, utf-16le or utf-16be"

  fn read(text: Str) -> Span? {
    (pipes, title) = text.cut('=')
    (start, end) = pipes.cut('-')
    first = try start.parse_digits(10)
    last = try (end else start).parse_digits(10)
    form = try Form.all.first_where(form => title == form.title)
    if 1 <= first <= last { Span { first, last, form } } else { none }
  }
}

pub Span is Shown {
  fn text(self) -> Text { "{@first}-{@last}={@form.title}" }
}

pub fn are_apart(spans: [Span]) -> Bool {
  spans.all(
    span => spans.count(other => other.first <= span.last and span.first <= other.last) == 1
  )
}

// The form of every pipe. Pipe 0 is the first stage's input, and pipe n is the output of stage n.
pub data Forms { spans: List<Span> = [] }

pub fn Forms.of(self, pipe: Int) -> Form {
  @spans.first_where(span => span.first <= pipe <= span.last)?.form else :utf_8
}

// What stands at one place in a pipe.
pub type Piece =
  | spelled(Char, size: Size)  // An escape, a two-byte unit, or a pair of either.
  | plain(size: Size)          // These bytes stand for themselves.
  | unfinished                 // The bytes end before it can be told.

pub fn Form.piece_at(self, bytes: [u8], at: Size) -> Piece {
  require at < bytes.size
  claim never panics
  claim if result is :spelled(_, size) | :plain(size) { 1 <= size <= bytes.size - at }

  match self {
    :utf_8 => :plain(1)
    :html => if bytes[at] == '&' { reference_at(bytes, at) } else { :plain(1) }
    :json => if bytes[at] == '\\' { escape_at(bytes, at) } else { :plain(1) }
    :utf_16le | :utf_16be => @character_at(bytes, at)
  }
}

pub proof fn more_bytes_change_no_piece(form: Form, bytes: [u8], longer: [u8], at: Size) {
  require at < bytes.size and longer.starts_with(bytes)
  claim form.piece_at(bytes, at) is :unfinished
    or form.piece_at(longer, at) == form.piece_at(bytes, at)
}

fn reference_at(bytes: [u8], at: Size) -> Piece {
  rest = bytes[at..]
  if not rest.starts_with("&#") { return named_reference(rest) }

  (start, radix) = if rest.get(2) is some('x' | 'X') { (3, 16) } else { (2, 10) }
  digits = rest[start..].find_where(byte => byte.to_digit(radix) is none) else return :unfinished
  end = start + digits
  if rest[end] == ';'
      and rest[start..end].parse_digits(radix) is some(number)
      and character_of(number) is some(character) {
    return :spelled(character, end + 1)
  }

  :plain(1)
}

fn named_reference(rest: [u8]) -> Piece {
  for known in references.all {
    if rest.starts_with(known.spelling) { return :spelled(known.character, known.spelling.size) }
    if known.spelling.bytes.starts_with(rest) { return :unfinished }
  }

  :plain(1)
}

fn escape_at(bytes: [u8], at: Size) -> Piece {
  if bytes.get(at + 1) is some(letter) and short_escape(letter) is some(character) {
    :spelled(character, 2)
  } else {
    Form.json.character_at(bytes, at)
  }
}

table short_escape(letter: u8) -> Char? {
  '"'  => '"'
  '\\' => '\\'
  '/'  => '/'
  'b'  => '\u{8}'
  'f'  => '\u{c}'
  'n'  => '\n'
  'r'  => '\r'
  't'  => '\t'
  else => none
}

// One of UTF-16's units, which JSON writes as \u and four digits.
type Unit = whole(Int) | other | unfinished

// Reads one unit, or a pair.
fn Form.character_at(self, bytes: [u8], at: Size) -> Piece {
  size = if self is :json { 6 } else { 2 }
  first = match @unit_at(bytes, at) {
    :whole(unit) => unit
    :other => return :plain(1)
    :unfinished => return :unfinished
  }

  if character_of(first) is some(character) { return :spelled(character, size) }
  if first >= 0xdc00 { return :plain(size) }
  match @unit_at(bytes, at + size) {
    :whole(second) if 0xdc00 <= second <= 0xdfff =>
      :spelled(Char(u32(0x10000 + (first - 0xd800) * 0x400 + second - 0xdc00)), 2 * size)
    :whole(_) | :other => :plain(size)
    :unfinished => :unfinished
  }
}

fn Form.unit_at(self, bytes: [u8], at: Size) -> Unit {
  if @is_utf_16() {
    unit = if self is :utf_16le { bytes.le16(at) } else { bytes.be16(at) }
    return :whole(unit else return :unfinished)
  }

  var unit = 0
  for offset in 0..6 {
    byte = bytes.get(at + offset) else return :unfinished
    if offset >= 2 {
      unit = unit * 16 + (byte.to_digit(16) else return :other)
    } else if byte != `\u`[offset] {
      return :other
    }
  }

  :whole(unit)
}

fn character_of(number: Int) -> Char? { Char.of(try u32.of(number)) }

// In HTML and JSON, escapes every character but the ASCII that can safely stand for itself.
pub fn Form.write(self, text: Str) -> List<u8> {
  var bytes = List<u8>()
  for character in text.chars {
    if @is_plain(character) { bytes.extend("{character}") } else { bytes.extend(@spell(character)) }
  }

  bytes
}

// Line breaks are only ever written between lines, since no text has one.
fn Form.is_plain(self, character: Char) -> Bool {
  match self {
    :utf_8 => true
    :html => Int(character) < 0x80 and character is not '&' | '<' | '>' | '"'
    :json => (character is ' '..='\u{7f}' | '\r' | '\n') and character is not '\\' | '"'
    :utf_16le | :utf_16be => false
  }
}

// Writes a character as an escape or as units.
fn Form.spell(self, character: Char) -> List<u8> {
  require self is not :utf_8

  if self is :html { return copy "&#{Int(character)};".bytes }
  var units = List<u16>()
  units.extend_utf16("{character}")
  units.flat_map(unit => @write_unit(unit))
}

fn Form.write_unit(self, unit: u16) -> List<u8> {
  if self is :json { return copy "\\u{Int(unit).hex(4)}".bytes }
  if self is :utf_16le { unit.le_bytes() } else { unit.be_bytes() }
}

// Returns how many of `bytes` start some spelling of the character, or 0 if they finish it.
pub fn Form.partial_size(self, character: Char, bytes: [u8]) -> Size {
  spelling = match self {
    :utf_8 => return 0
    :html => reference_like(character, bytes)
    :json | :utf_16le | :utf_16be => @spell(character)
  }

  start = bytes.first_items(spelling.size)
  ignores_case = self is :json or (self is :html and spelling.starts_with("&#"))
  size = spelling.common_prefix(if ignores_case { start.lower_ascii() } else { copy start }).size
  if size < spelling.size { size } else { 0 }
}

// Spells the character as `bytes` would: by its name, or in their radix with as many leading zeros.
fn reference_like(character: Char, bytes: [u8]) -> List<u8> {
  if not bytes.starts_with("&#")
      and references.all.first_where(known => known.character == character) is some(known) {
    return copy known.spelling.bytes
  }

  (opening, radix) = if bytes.get(2) is some('x' | 'X') { ("&#x", 16) } else { ("&#", 10) }
  zeros = if bytes.size > opening.size { bytes[opening.size..].skip(0, "0") } else { 0 }
  concat([opening, "0".repeat(zeros), Int(character).to_radix(radix), ";"])
}

const letters = ascii_set_where(byte => byte.is_letter())

// Any of HTML's named references counts, even one that isn't read.
pub fn Form.starts_with_escape(self, bytes: [u8]) -> Bool {
  require not bytes.is_empty()

  if self is :html and bytes[0] == '&' and bytes.get(bytes.skip(1, letters)) == ';' { return true }
  not @is_utf_16() and @piece_at(bytes, 0) is :spelled(_, _)
}

test "text is written with each syllabic escaped, or in two-byte units" {
  text = "ᐊ-\u{11ab2}"
  expect Form.utf_8.write(text) == text.bytes
  expect Form.html.write(text) == "&#5130;-&#72370;".bytes
  expect Form.json.write(text) == `\u140a-\ud806\udeb2`.bytes
  expect Form.utf_16le.write(text) == [0x0a, 0x14, '-', 0, 0x06, 0xd8, 0xb2, 0xde]
  expect Form.utf_16be.write(text) == [0x14, 0x0a, 0, '-', 0xd8, 0x06, 0xde, 0xb2]
}

test "ASCII that has a meaning in a form is escaped as a syllabic is" {
  text = "<\"&\\\t'>"
  expect Form.html.write(text) == "&#60;&#34;&#38;\\\t'&#62;".bytes
  expect Form.json.write(text) == `<\u0022&\u005c\u0009'>`.bytes
}
