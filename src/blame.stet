// Decides whether one stage damaged a sample. Every finding in a report comes from here.
import ./damage { Damage }
import ./pipes { Pipe, follows_tag }
import ./samples { Sample }
import ./tags

const context_bytes = 12

// Some bytes of a pipe, and the offset where they start.
pub data Excerpt { at: Size, bytes: List<u8> }

pub type Finding {
  pub readonly sample: Sample,
  pub readonly before: Excerpt,
  pub readonly after: Excerpt,
  // The bytes that follow `after`, which show where a cut was made.
  pub readonly context: List<u8>,
  pub readonly damage: Damage,
}

spec fn holds(bytes: [u8], at: Int, text: [u8]) -> Bool {
  0 <= at <= bytes.size and bytes[at..].starts_with(text)
}

// The sample's tag is there, and its text follows every copy of the tag.
spec fn is_intact_in(bytes: [u8], sample: Sample) -> Bool {
  (any at in 0..=bytes.size { follows_tag(bytes, at, sample.number) })
    and every at in 0..=bytes.size {
      if follows_tag(bytes, at, sample.number) { holds(bytes, at, sample.text) }
    }
}

spec fn is_changed_at(bytes: [u8], at: Int, sample: Sample) -> Bool {
  follows_tag(bytes, at, sample.number) and not holds(bytes, at, sample.text)
}

pub fn find(input: Pipe, output: Pipe, sample: Sample) -> Finding? {
  // A stage is blamed only for text that entered intact and left changed.
  claim if result is some(found) {
    is_intact_in(input.bytes, sample) and is_changed_at(output.bytes, found.after.at, sample)
  }

  // It's always blamed for such text, if all of its output was read.
  claim every at in 0..=output.bytes.size {
    if output.is_complete
        and is_intact_in(input.bytes, sample)
        and is_changed_at(output.bytes, at, sample) {
      result is not none
    }
  }

  // If the reading stopped early, even inside a character, only a line that was read to its end
  // can be blamed.
  claim if result is some(found) {
    output.is_complete or output.bytes[found.after.at..].has('\n')
  }

  // The evidence is exactly what was in the pipes.
  claim if result is some(found) {
    found.sample == sample
      and found.before.bytes == sample.text.bytes
      and follows_tag(input.bytes, found.before.at, sample.number)
      and holds(input.bytes, found.before.at, found.before.bytes)
      and holds(output.bytes, found.after.at, found.after.bytes)
      and holds(output.bytes, found.after.at + found.after.bytes.size, found.context)
  }

  if input.condition(sample) is not :intact { return none }
  at = try changed_copy(output, sample)
  entered = input.copies(sample.number)
  had_end_mark = entered.any(start => tags.find_end_mark(input.until_next_tag(start)) is not none)
  field = output.until_next_tag(at)
  (diagnosis, size) = damage.diagnose(sample.text, field, had_end_mark)
  Finding {
    sample,
    before: Excerpt { at: entered[0], bytes: sample.text.bytes },
    after: Excerpt { at, bytes: field[..size] },
    context: field[size..].first_items(context_bytes),
    damage: diagnosis,
  }
}

// Prefers a copy that kept its end mark, since that shows exactly what became of the text.
fn changed_copy(pipe: Pipe, sample: Sample) -> Size? {
  changed = pipe.copies(sample.number).filter(at => pipe.condition_at(at, sample.text) is :changed)
  for at in changed {
    if tags.find_end_mark(pipe.until_next_tag(at)) is not none { return at }
  }

  changed.first()
}

// A stage that was writing the text intact isn't blamed, wherever the reading of `written` stopped.
pub proof fn stopping_is_not_damage(input: Pipe, output: Pipe, written: [u8], sample: Sample) {
  require is_intact_in(written, sample) and not sample.text.has('\n')
  require written.starts_with(output.bytes) and not output.is_complete
  claim find(input, output, sample) is none

  // What was read after the tag would be the start of the text, so it couldn't hold a line's end.
  if find(input, output, sample) is some(found) {
    at = found.after.at
    prove output.bytes[at - tags.tag_size..at] == written[at - tags.tag_size..at]
    prove follows_tag(written, at, sample.number)
    prove holds(written, at, sample.text)
    prove sample.text.bytes.starts_with(output.bytes[at..])
  }
}
