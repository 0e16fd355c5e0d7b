// Finds tagged text in the recording of a pipe.
import ./samples { Sample }
import ./tags { TagNumber, tag_at, tag_size }
import ./tap { Recording }

pub type Pipe {
  pub readonly bytes: List<u8>,
  pub readonly is_complete: Bool,
  tag_offsets: List<Size>,
}
  claim every at in @tag_offsets { at <= @bytes.size }
  claim every at in 0..@bytes.size {
    if tag_at(@bytes, at) is not none { @tag_offsets.has(at) }
  }

// The state of a sample in one pipe. It's `unread` if the recording stops before that can be told.
pub type Condition = intact | changed | unread | absent

pub fn Pipe.new(take recording: Recording) -> Pipe {
  claim result.bytes == old recording.bytes and result.is_complete == old recording.is_complete

  Recording { bytes, is_complete } = take recording
  var tag_offsets = List<Size>()
  for at in 0..bytes.size {
    if tag_at(bytes, at) is not none { tag_offsets.push(at) }
  }

  Pipe { bytes, is_complete, tag_offsets }
}

// A pipe that carried all of `bytes`.
pub fn Pipe.of(take bytes: List<u8>) -> Pipe { Pipe.new(Recording { bytes, is_complete: true }) }

pub fn Pipe.tag_count(self) -> Size { @tag_offsets.size }

// Whether the sample's text should start at `at`, because its tag ends there.
pub spec fn follows_tag(bytes: [u8], at: Int, number: TagNumber) -> Bool {
  tag_size <= at <= bytes.size and tag_at(bytes, at - tag_size) == number
}

// Returns the offset just after each tag with this number.
pub fn Pipe.copies(self, number: TagNumber) -> List<Size> {
  claim every at in result { follows_tag(@bytes, at, number) }
  claim every at in 0..=@bytes.size {
    if follows_tag(@bytes, at, number) { result.has(at) }
  }

  @tag_offsets.filter(at => tag_at(@bytes, at) == number).map(at => at + tag_size)
}

// Judges the copy of `text` that should start at `at`.
pub fn Pipe.condition_at(self, at: Size, text: Str) -> Condition {
  require at <= @bytes.size

  rest = @bytes[at..]
  if rest.starts_with(text) { return :intact }
  if @is_complete or rest.has('\n') { :changed } else { :unread }
}

// A sample is only intact if all of its copies are.
pub fn Pipe.condition(self, sample: Sample) -> Condition {
  copies = @copies(sample.number)
  if copies.is_empty() {
    return if @is_complete { :absent } else { :unread }
  }

  if copies.all(at => @condition_at(at, sample.text) is :intact) { return :intact }
  if copies.any(at => @condition_at(at, sample.text) is :changed) { :changed } else { :unread }
}

// Returns the bytes from `at` to the next tag, or to the end.
pub fn Pipe.until_next_tag(self, at: Size) -> [u8] {
  require at <= @bytes.size

  rest = @bytes[at..]
  rest[..tags.find_tag(rest) else rest.size]
}

fn condition_in(bytes: [u8], is_complete: Bool) -> Condition {
  Pipe.new(Recording { bytes, is_complete }).condition(Sample { number: 1, text: "ᐊᒥ" })
}

test condition_in {
  "ZQ0001ᐊᒥ", true             => :intact
  "7;zq0001ᐊᒥqz;B", false      => :intact
  "ZQ0001ᐊ", true              => :changed
  "ZQ0001ᐊ", false             => :unread
  "ZQ0001ᐊ\n", false           => :changed
  "ZQ0001ᐊᒥ\nZQ0001??\n", true => :changed
  "ZQ0001ᐊᒥ\nZQ0001ᐊ", false   => :unread
  "ZQ0002ᐊᒥ", true             => :absent
  "ZQ0002ᐊᒥ", false            => :unread
}
