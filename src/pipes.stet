// Finds tagged text in the recording of a pipe.
import ./samples { Sample }
import ./tags { TagNumber, tag_at, tag_size }
import ./tap { Recording }

pub type Pipe { pub readonly bytes: List<u8>, pub readonly is_complete: Bool, tags: List<Tag> }
  claim every tag in @tags { tag_at(@bytes, tag.at) == tag.number }
  claim every at in 0..@bytes.size {
    if tag_at(@bytes, at) is some(number) { @tags.has(Tag { at, number }) }
  }

data Tag { at: Size, number: TagNumber }

// The state of a sample in one pipe. It's `unread` if the recording stops before that can be told.
pub type Condition = intact | changed | unread | absent

pub fn Pipe.new(take recording: Recording) -> Pipe {
  claim result.bytes == old recording.bytes and result.is_complete == old recording.is_complete

  Recording { bytes, is_complete } = take recording
  var found = List<Tag>()
  for at in 0..bytes.size {
    if tag_at(bytes, at) is some(number) { found.push(Tag { at, number }) }
  }

  Pipe { bytes, is_complete, tags: found }
}

// A pipe that carried all of `bytes`.
pub fn Pipe.of(take bytes: List<u8>) -> Pipe { Pipe.new(Recording { bytes, is_complete: true }) }

pub fn Pipe.tag_count(self) -> Size { @tags.size }

// Whether the sample's text should start at `at`, because its tag ends there.
pub spec fn follows_tag(bytes: [u8], at: Int, number: TagNumber) -> Bool {
  tag_size <= at <= bytes.size and tag_at(bytes, at - tag_size) == number
}

// Returns the offset just after each tag with this number.
pub fn Pipe.copies(self, number: TagNumber) -> List<Size> {
  claim every at in result { follows_tag(@bytes, at, number) }
  claim every at in 0..=@bytes.size {
    if follows_tag(@bytes, at, number) { result.has(at) }
  }

  @tags.filter(tag => tag.number == number).map(tag => tag.at + tag_size)
}

// Judges the copy of `text` that should start at `at`.
pub fn Pipe.condition_at(self, at: Size, text: Str) -> Condition {
  require at <= @bytes.size

  rest = @bytes[at..]
  if rest.starts_with(text) { return :intact }
  if @is_complete or rest.has('\n') { :changed } else { :unread }
}

// A sample is only intact if all of its copies are.
pub fn Pipe.condition(self, sample: Sample) -> Condition {
  copies = @copies(sample.number)
  if copies.is_empty() {
    return if @is_complete { :absent } else { :unread }
  }

  if copies.all(at => @condition_at(at, sample.text) is :intact) { return :intact }
  if copies.any(at => @condition_at(at, sample.text) is :changed) { :changed } else { :unread }
}

// Returns the bytes from `at` to the next tag, or to the end.
pub fn Pipe.until_next_tag(self, at: Size) -> [u8] {
  require at <= @bytes.size

  rest = @bytes[at..]
  rest[..tags.find_tag(rest) else rest.size]
}

fn condition_in(bytes: [u8], is_complete: Bool) -> Condition {
  Pipe.new(Recording { bytes, is_complete }).condition(Sample { number: 1, text: "ᐊᒥ" })
}

test condition_in {
  "ZQ0001ᐊᒥ", true             => :intact
  "7;zq0001ᐊᒥqz;B", false      => :intact
  "ZQ0001ᐊ", true              => :changed
  "ZQ0001ᐊ", false             => :unread
  "ZQ0001ᐊ\n", false           => :changed
  "ZQ0001ᐊᒥ\nZQ0001??\n", true => :changed
  "ZQ0001ᐊᒥ\nZQ0001ᐊ", false   => :unread
  "ZQ0002ᐊᒥ", true             => :absent
  "ZQ0002ᐊᒥ", false            => :unread
}
