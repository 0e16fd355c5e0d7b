// Decides whether one stage damaged a sample. Every finding in a report comes from here.
import ./pipes { Pipe, follows_tag }
import ./samples { Sample }
import ./tags

// Some bytes of a pipe, and the offset where they start.
pub data Excerpt { at: Size, bytes: List<u8> }

pub type Finding {
  pub readonly sample: Sample,
  pub readonly before: Excerpt,
  pub readonly after: Excerpt,
}

spec fn holds(bytes: [u8], at: Int, text: [u8]) -> Bool {
  0 <= at <= bytes.size and bytes[at..].starts_with(text)
}

// The sample's tag is there, and its text follows every copy of the tag.
spec fn is_intact_in(bytes: [u8], sample: Sample) -> Bool {
  (any at in 0..=bytes.size { follows_tag(bytes, at, sample.number) })
    and every at in 0..=bytes.size {
      if follows_tag(bytes, at, sample.number) { holds(bytes, at, sample.text) }
    }
}

spec fn is_changed_at(bytes: [u8], at: Int, sample: Sample) -> Bool {
  follows_tag(bytes, at, sample.number) and not holds(bytes, at, sample.text)
}

pub fn find(input: Pipe, output: Pipe, sample: Sample) -> Finding? {
  // A stage is blamed only for text that entered intact and left changed.
  claim if result is some(found) {
    is_intact_in(input.bytes, sample) and is_changed_at(output.bytes, found.after.at, sample)
  }

  // It's always blamed for such text, if all of its output was read.
  claim every at in 0..=output.bytes.size {
    if output.is_complete
        and is_intact_in(input.bytes, sample)
        and is_changed_at(output.bytes, at, sample) {
      result is not none
    }
  }

  // If the reading stopped early, even inside a character, only a line that was read to its end
  // can be blamed.
  claim if result is some(found) {
    output.is_complete or output.bytes[found.after.at..].has('\n')
  }

  // The evidence is exactly what was in the pipes.
  claim if result is some(found) {
    found.sample == sample
      and found.before.bytes == sample.text.bytes
      and follows_tag(input.bytes, found.before.at, sample.number)
      and holds(input.bytes, found.before.at, found.before.bytes)
      and holds(output.bytes, found.after.at, found.after.bytes)
  }

  if input.condition(sample) is not :intact { return none }
  before = Excerpt { at: input.copies(sample.number)[0], bytes: sample.text.bytes }
  at = try changed_copy(output, sample)
  field = output.until_next_tag(at)
  size = tags.find_end_mark(field) else field.find_or_end('\n')
  Finding { sample, before, after: Excerpt { at, bytes: field[..size] } }
}

// Prefers a copy that kept its end mark, since that shows exactly what became of the text.
fn changed_copy(pipe: Pipe, sample: Sample) -> Size? {
  changed = pipe.copies(sample.number).filter(at => pipe.condition_at(at, sample.text) is :changed)
  for at in changed {
    if tags.find_end_mark(pipe.until_next_tag(at)) is not none { return at }
  }

  changed.first()
}

// A stage that was writing the text intact isn't blamed, wherever the reading of `written` stopped.
pub proof fn stopping_is_not_damage(input: Pipe, output: Pipe, written: [u8], sample: Sample) {
  require is_intact_in(written, sample) and not sample.text.has('\n')
  require written.starts_with(output.bytes) and not output.is_complete
  claim find(input, output, sample) is none
}
