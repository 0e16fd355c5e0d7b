// Reads a pipe's own bytes in its form, once and from left to right, and finds the way back from an
// offset in that reading to one in the bytes.
import ./forms { Form }

// An offset for every byte would take eight times as much memory as the reading.
const bytes_per_landmark = 256

// A pipe's own bytes. Unless they're complete, the reading leaves out an unfinished last piece.
pub spec data Source { form: Form, bytes: [u8], is_complete: Bool = true }

// What the pipe reads as.
pub spec fn Source.text(self) -> [u8] {
  if @form is :utf_8 { @bytes } else { @text_from(@start()) }
}

// The offset in the pipe's own bytes of the one that's at `at` in its text.
pub spec fn Source.offset(self, at: Int) -> Int {
  if @form is :utf_8 { at } else { offset_from(@form, @bytes, @start(), at) }
}

// A byte order mark is no part of the text.
spec fn Source.start(self) -> Int {
  if (@form is :utf_16le and @bytes.starts_with([0xff, 0xfe]))
      or (@form is :utf_16be and @bytes.starts_with([0xfe, 0xff])) {
    2
  } else {
    0
  }
}

spec fn Source.text_from(self, at: Int) -> [u8] {
  decreases @bytes.size - at

  if not (0 <= at < @bytes.size <= Size.max_items()) { return [] }
  match @form.piece_at(@bytes, at) {
    :spelled(character, size) => "{character}".bytes + @text_from(at + size)
    :plain(size) => @bytes[at..at + size] + @text_from(at + size)
    :unfinished => if @is_complete { @bytes[at..] } else { [] }
  }
}

// Where the next `count` bytes of text end, or else where the piece starts that they end inside.
spec fn offset_from(form: Form, bytes: [u8], at: Int, count: Int) -> Int {
  decreases bytes.size - at

  if not (0 <= at < bytes.size <= Size.max_items()) { return at }
  match form.piece_at(bytes, at) {
    :spelled(character, size) if count >= character.utf8_size() =>
      offset_from(form, bytes, at + size, count - character.utf8_size())
    :plain(size) if count >= size => offset_from(form, bytes, at + size, count - size)
    :spelled(_, _) | :plain(_) => at
    :unfinished => min(at + count, bytes.size)
  }
}

// A place between two pieces, by its offsets in the own bytes and in the text.
pub data Landmark { own: Size, text: Size }

// Going on from the landmark leads to the same places as going from `start`.
spec fn Landmark.is_reached(self, form: Form, bytes: [u8], start: Int) -> Bool {
  every at: Int {
    if at >= @text {
      offset_from(form, bytes, start, at) == offset_from(form, bytes, @own, at - @text)
    }
  }
}

pub spec fn Source.has_landmarks(self, all: [Landmark]) -> Bool {
  every landmark in all { landmark.is_reached(@form, @bytes, @start()) }
}

pub data Reading { text: List<u8>, landmarks: List<Landmark> }

// Reads all of a pipe.
pub fn read_pipe(form: Form, bytes: [u8], is_complete: Bool) -> Reading {
  spec source = Source { form, bytes, is_complete }
  claim if form is not :utf_8 { result.text == source.text() }
  claim source.has_landmarks(result.landmarks)

  has_byte_order_mark = (form is :utf_16le and bytes.le16(0) == 0xfeff)
    or (form is :utf_16be and bytes.be16(0) == 0xfeff)
  read_from(form, bytes, is_complete, if has_byte_order_mark { 2 } else { 0 })
}

// Reads some bytes from the middle of a pipe, by themselves.
pub fn read(form: Form, bytes: [u8]) -> List<u8> {
  if form is :utf_8 { bytes } else { read_from(form, bytes, true, 0).text }
}

fn read_from(form: Form, bytes: [u8], is_complete: Bool, start: Size) -> Reading {
  spec source = Source { form, bytes, is_complete }
  claim result.text == source.text_from(start)
  claim every landmark in result.landmarks { landmark.is_reached(form, bytes, start) }

  var text = List<u8>(), at = start
  var landmarks: List<Landmark> = [Landmark { own: start, text: 0 }]
  while at < bytes.size {
    invariant text + source.text_from(at) == source.text_from(start)
    invariant Landmark { own: at, text: text.size }.is_reached(form, bytes, start)

    if text.size >= landmarks.size * bytes_per_landmark {
      landmarks.push(Landmark { own: at, text: text.size })
    }

    match form.piece_at(bytes, at) {
      :spelled(character, size) => {
        text.extend("{character}")
        at += size
      }
      :plain(size) => {
        text.extend(bytes[at..at + size])
        at += size
      }
      :unfinished => {
        if is_complete { text.extend(bytes[at..]) }
        break
      }
    }
  }

  Reading { text, landmarks }
}

// Returns the offset in `bytes` of the one that's at `at` in their text.
pub fn own_offset(form: Form, bytes: [u8], landmarks: [Landmark], at: Size) -> Size {
  spec source = Source { form, bytes }
  claim if form is not :utf_8 and source.has_landmarks(landmarks) { result == source.offset(at) }

  nearest = landmarks[landmarks.partition_point(landmark => landmark.text <= at) - 1]
  skip(form, bytes, nearest.own, at - nearest.text)
}

// Returns how many of `bytes` it takes to read as `count` bytes of text.
pub fn own_size(form: Form, bytes: [u8], count: Size) -> Size { skip(form, bytes, 0, count) }

fn skip(form: Form, bytes: [u8], start: Size, count: Size) -> Size {
  claim result == offset_from(form, bytes, start, count)

  var at = start, left: Int = count
  while at < bytes.size {
    (size, text_size) = match form.piece_at(bytes, at) {
      :spelled(character, size) => (size, character.utf8_size())
      :plain(size) => (size, size)
      :unfinished => return min(at + left, bytes.size)
    }

    if text_size > left { break }
    at += size
    left -= text_size
  }

  at
}

// Wherever a recording stops, even inside an escape, a pair or a unit, it reads as a start of what
// was being written.
pub proof fn stopping_changes_no_text(stopped: Source, written: Source) {
  require stopped.form == written.form and (stopped.form is :utf_8 or not stopped.is_complete)
  require written.bytes.starts_with(stopped.bytes) and written.bytes.size <= Size.max_items()
  claim written.text().starts_with(stopped.text())

  if stopped.form is not :utf_8 and stopped.start() == written.start() {
    stopping_changes_no_text_from(stopped, written, stopped.start())
  }
}

proof fn stopping_changes_no_text_from(stopped: Source, written: Source, at: Int) {
  require stopped.form == written.form and not stopped.is_complete
  require written.bytes.starts_with(stopped.bytes) and written.bytes.size <= Size.max_items()
  decreases stopped.bytes.size - at
  claim written.text_from(at).starts_with(stopped.text_from(at))

  if 0 <= at < stopped.bytes.size {
    forms.more_bytes_change_no_piece(stopped.form, stopped.bytes, written.bytes, at)
    if stopped.form.piece_at(stopped.bytes, at) is :spelled(_, size) | :plain(size) {
      stopping_changes_no_text_from(stopped, written, at + size)
    }
  }
}
