// Finds tagged text in the recording of a pipe.
import ./additions { KnownGaps, Marks }
import ./forms { Form }
import ./reading { Landmark, Reading, Source }
import ./samples { Sample }
import ./tags { TagNumber, tag_at, tag_size }
import ./tap { Recording }

pub type Pipe {
  pub readonly form: Form,
  // What the recording reads as. Offsets are into this, unless they're called the pipe's own.
  pub readonly text: List<u8>,
  pub readonly is_complete: Bool,
  // These two are empty in UTF-8, which reads as itself.
  spelled: List<u8>,
  landmarks: List<Landmark>,
  tags: List<Tag>,
  known_gaps: KnownGaps = Map(),
}
  claim @text == @source().text() and @source().has_landmarks(@landmarks)
  claim every tag in @tags { tag_at(@text, tag.at) == tag.number }
  claim every at in 0..@text.size {
    if tag_at(@text, at) is some(number) { @tags.has(Tag { at, number }) }
  }
  claim every later in 0..@tags.size {
    every earlier in 0..later { @tags[earlier].at < @tags[later].at }
  }
  claim @tags.size == tags_in(@text)
  claim additions.are_true_of(@known_gaps, @text)

data Tag { at: Size, number: TagNumber }

// The state of a sample in one pipe. It's `unread` if the recording stops before that can be told.
pub type Condition = intact | changed | unread | absent

pub spec fn Pipe.source(self) -> Source {
  Source {
    form: @form,
    bytes: if @form is :utf_8 { @text } else { @spelled },
    is_complete: @is_complete,
  }
}

pub spec fn source_of(recording: Recording, form: Form) -> Source {
  Source { form, bytes: recording.bytes, is_complete: recording.is_complete }
}

pub spec fn text_of(recording: Recording, form: Form) -> [u8] { source_of(recording, form).text() }

// The recording has only a start of what was written, which may end inside an escape or a unit.
pub spec fn is_stopped_in(output: Pipe, written: Source) -> Bool {
  output.form == written.form
    and (output.form is :utf_8 or not output.is_complete)
    and written.bytes.starts_with(output.source().bytes)
    and written.bytes.size <= Size.max_items()
}

pub fn Pipe.new(take recording: Recording, form: Form = :utf_8) -> Pipe {
  claim result.source() == source_of(old recording, form)

  Recording { bytes, is_complete } = take recording
  if form is :utf_8 {
    found = find_tags(bytes)
    return Pipe { form, text: bytes, is_complete, spelled: [], landmarks: [], tags: found }
  }

  Reading { text, landmarks } = take reading.read_pipe(form, bytes, is_complete)
  found = find_tags(text)
  Pipe { form, text, is_complete, spelled: bytes, landmarks, tags: found }
}

fn find_tags(bytes: [u8]) -> List<Tag> {
  var found = List<Tag>()
  for at in 0..bytes.size {
    invariant found.size == range_list(0, at).count(start => is_tag_at(bytes, start))

    if tag_at(bytes, at) is some(number) { found.push(Tag { at, number }) }
  }

  found
}

// A pipe that carried all of `bytes`.
pub fn Pipe.of(take bytes: List<u8>, form: Form = :utf_8) -> Pipe {
  claim result.source() == Source { form, bytes: old bytes }

  Pipe.new(Recording { bytes, is_complete: true }, form)
}

// The bytes that were recorded.
pub fn Pipe.own_bytes(self) -> [u8] {
  claim result == @source().bytes

  if @form is :utf_8 { @text } else { @spelled }
}

// Turns an offset in what the pipe reads as into one in its own bytes.
pub fn Pipe.own_offset(self, at: Size) -> Size {
  claim result == @source().offset(at)

  if @form is :utf_8 { at } else { reading.own_offset(@form, @spelled, @landmarks, at) }
}

// Only saves time. It takes a pass over the whole pipe to tell whether a gap is a separator, and a
// thousand names of a long run may have the same gap.
pub fn Pipe.learn_gaps(edit self, all: [Sample]) {
  claim @source() == (old self).source()

  for sample in all {
    for at in @copies(sample.number) {
      if not @text[at..].starts_with(sample.text) { continue }
      gap = additions.gap_at(@text, at + sample.text.size)
      if not @known_gaps.has(gap) { @known_gaps[gap] = additions.is_separator(gap, @text) }
    }
  }
}

pub spec fn tags_in(bytes: [u8]) -> Int {
  range_list(0, bytes.size).count(at => is_tag_at(bytes, at))
}

spec fn is_tag_at(bytes: [u8], at: Int) -> Bool {
  0 <= at <= bytes.size <= Size.max_items() and tag_at(bytes, at) is not none
}

pub fn Pipe.tag_count(self) -> Size {
  claim result == tags_in(@text)

  @tags.size
}

// The number of each tag that's there, once.
pub fn Pipe.tag_numbers(self) -> List<TagNumber> { Set.of(@tags.map(tag => tag.number)).keys() }

// Whether the sample's text should start at `at`, because its tag ends there.
pub spec fn follows_tag(bytes: [u8], at: Int, number: TagNumber) -> Bool {
  tag_size <= at <= bytes.size <= Size.max_items() and tag_at(bytes, at - tag_size) == number
}

pub spec fn copies_in(bytes: [u8], number: TagNumber) -> List<Int> {
  claim every at in result {
    follows_tag(bytes, at, number) and 0 <= at <= Size.max_items()
  }

  claim every at in 0..=bytes.size {
    if follows_tag(bytes, at, number) { result.has(at) }
  }

  range_list(0, bytes.size + 1).filter(at => follows_tag(bytes, at, number))
}

pub spec fn holds(bytes: [u8], at: Int, text: [u8]) -> Bool {
  0 <= at <= bytes.size and bytes[at..].starts_with(text)
}

// The sample's tag is there, and its text follows every copy of the tag.
pub spec fn is_whole_in(bytes: [u8], sample: Sample) -> Bool {
  (any at in 0..=bytes.size { follows_tag(bytes, at, sample.number) })
    and every at in 0..=bytes.size {
      if follows_tag(bytes, at, sample.number) { holds(bytes, at, sample.text) }
    }
}

// Something else follows this copy of the tag, or bytes were added after the text.
pub spec fn is_changed_at(bytes: [u8], at: Int, sample: Sample) -> Bool {
  follows_tag(bytes, at, sample.number)
    and (not holds(bytes, at, sample.text)
      or additions.is_lengthened(bytes, copies_in(bytes, sample.number), at, sample))
}

pub spec fn is_changed_in(bytes: [u8], sample: Sample) -> Bool {
  opaque

  any at in 0..=bytes.size { is_changed_at(bytes, at, sample) }
}

pub spec fn is_intact_in(bytes: [u8], sample: Sample) -> Bool {
  opaque

  is_whole_in(bytes, sample) and not is_changed_in(bytes, sample)
}

// Returns the offset just after each tag with this number.
pub fn Pipe.copies(self, number: TagNumber) -> List<Size> {
  claim result == copies_in(@text, number)
  claim every at in result { follows_tag(@text, at, number) }
  claim every at in 0..=@text.size {
    if follows_tag(@text, at, number) { result.has(at) }
  }

  found: List<Size> = @tags.filter(tag => tag.number == number).map(tag => tag.at + tag_size)
  prove every at in found { follows_tag(@text, at, number) }
  prove every at in 0..=@text.size {
    if follows_tag(@text, at, number) { found.has(at) }
  }

  prove every at in copies_in(@text, number) { found.has(at) }
  proof same_members_sorted<Int>(found, copies_in(@text, number), (a, b) => a < b)
  found
}

pub spec fn has_marks_in_place(bytes: [u8], sample: Sample) -> Bool {
  copies = copies_in(bytes, sample.number)
  2 * copies.count(at => tags.is_marked_at(bytes, at + sample.text.size)) >= copies.size
}

// The QZs between each copy of the sample's tag and the next tag, whether or not they're marks.
pub spec fn marks_in(bytes: [u8], sample: Sample) -> Int {
  copies_in(bytes, sample.number).sum(at => additions.marks_from(bytes, at))
}

pub fn Pipe.marks(self, sample: Sample) -> Marks {
  claim result.copies == copies_in(@text, sample.number).size
  claim result.are_in_place() == has_marks_in_place(@text, sample)
  claim result.total == marks_in(@text, sample)

  Marks.of(@text, @copies(sample.number), sample.text.size)
}

// Judges the copy of a sample's text that should start at `at`.
pub fn Pipe.condition_at(self, at: Size, sample_text: Str) -> Condition {
  require at <= @text.size

  rest = @text[at..]
  if rest.starts_with(sample_text) { return :intact }
  if @is_complete or rest.has('\n') { :changed } else { :unread }
}

// A sample is only intact if all of its copies are.
pub fn Pipe.condition(self, sample: Sample) -> Condition {
  claim (result is :intact) == is_intact_in(@text, sample)
  claim if result is :absent { copies_in(@text, sample.number).size == 0 }
  claim if @is_complete { (result is :changed) == is_changed_in(@text, sample) }

  copies = @copies(sample.number)
  if copies.is_empty() {
    return if @is_complete { :absent } else { :unread }
  }

  if copies.all(at => @condition_at(at, sample.text) is :intact) {
    if additions.find(@text, copies, sample, @known_gaps) is none { return :intact }

    // The copies that weren't read might have shown that nothing was added.
    return if @is_complete { :changed } else { :unread }
  }

  if copies.any(at => @condition_at(at, sample.text) is :changed) { :changed } else { :unread }
}

fn condition_in(bytes: [u8], is_complete: Bool) -> Condition {
  Pipe.new(Recording { bytes, is_complete }).condition(Sample { number: 1, text: "ᐊᒥ" })
}

test condition_in {
  "ZQ0001ᐊᒥ", true              => :intact
  "7;zq0001ᐊᒥqz;B", false       => :intact
  "ZQ0001ᐊ", true               => :changed
  "ZQ0001ᐊ", false              => :unread
  "ZQ0001ᐊ\n", false            => :changed
  "ZQ0001ᐊᒥ\nZQ0001??\n", true  => :changed
  "ZQ0001ᐊᒥ\nZQ0001ᐊ", false    => :unread
  "ZQ0001ᐊᒥ?QZ ZQ0001ᐊᒥ", true  => :changed
  "ZQ0001ᐊᒥ?QZ ZQ0001ᐊᒥ", false => :unread
  "ZQ0002ᐊᒥ", true              => :absent
  "ZQ0002ᐊᒥ", false             => :unread
}
