// Decides whether one stage damaged a sample that follows its tag. starts.stet does that for one
// that comes before it.
import ./additions
import ./damage { Clues, Damage }
import ./escapes
import ./findings { Excerpt, Finding }
import ./pipes { Pipe, follows_tag, holds, is_changed_at, is_changed_in, is_intact_in, is_whole_in }
import ./reading { Source }
import ./samples { Sample }
import ./tags { find_end_mark, tag_size, until_next_tag }

const context_bytes = 12

// The text entered intact and left changed. If it's still whole, then only its marks show a change,
// and they have to have moved between these two pipes.
pub spec fn is_changed_between(input: [u8], output: [u8], sample: Sample) -> Bool {
  opaque

  is_intact_in(input, sample)
    and is_changed_in(output, sample)
    and if is_whole_in(output, sample) { pushes_marks(input, output, sample) }
}

// The marks entered in place and didn't leave so, and neither a copy nor a QZ was lost.
pub spec fn pushes_marks(input: [u8], output: [u8], sample: Sample) -> Bool {
  opaque

  entered = pipes.copies_in(input, sample.number).size
  left = pipes.copies_in(output, sample.number).size
  pipes.has_marks_in_place(input, sample)
    and not pipes.has_marks_in_place(output, sample)
    and left >= entered
    and pipes.marks_in(output, sample) * entered >= pipes.marks_in(input, sample) * left
}

// The text entered intact and left changed, and the evidence is exactly what was in the pipes.
pub spec fn is_shown_by(found: Finding, input: Source, output: Source) -> Bool {
  opaque

  sample = found.sample
  is_changed_between(input.text(), output.text(), sample)
    and (any at in 0..=input.text().size {
      follows_tag(input.text(), at, sample.number)
        and holds(input.text(), at, sample.text)
        and found.before.spells(input, at, at + sample.text.size)
    })
    and (any at in 0..=output.text().size {
      is_changed_at(output.text(), at, sample) and found.after.at == output.offset(at)
    })
    and found.after.is_in(output)
    and holds(output.bytes, found.after.at + found.after.bytes.size, found.context)
}

pub fn find(input: Pipe, output: Pipe, sample: Sample) -> Finding? {
  // A stage is blamed only for text that entered intact and left changed.
  claim if result is some(found) {
    found.sample == sample and is_shown_by(found, input.source(), output.source())
  }

  // It's always blamed for such text, if all of its output was read.
  claim if output.is_complete and is_changed_between(input.text, output.text, sample) {
    result is not none
  }

  // If the reading stopped early, even inside a character, only a line that was read to its end
  // can be blamed, and never for an addition.
  claim if result is some(found) {
    output.is_complete or any at in 0..=output.text.size {
      found.after.at == output.source().offset(at)
        and follows_tag(output.text, at, sample.number)
        and output.text[at..].has('\n')
        and not holds(output.text, at, sample.text)
    }
  }

  if input.condition(sample) is not :intact { return none }
  at = try changed_copy(output, sample)
  is_whole = output.condition_at(at, sample.text) is :intact
  if is_whole and not additions.were_pushed(input.marks(sample), output.marks(sample)) {
    return none
  }

  entered = input.copies(sample.number)
  field = Excerpt.of(output, at, at + until_next_tag(output.text, at).size)
  (diagnosis, size) = if escapes.after_tag(output, at, sample) is some((escaped, end)) {
    (escaped, output.own_offset(end) - field.at)
  } else {
    damage.diagnose(sample.text, field.bytes, clues(input, output, sample), field.form)
  }

  Finding.new(
    sample,
    before: Excerpt.of(input, entered[0], entered[0] + sample.text.size),
    after: Excerpt { ..field, bytes: field.bytes[..size] },
    context: field.bytes[size..].first_items(context_bytes),
    damage: diagnosis,
  )
}

fn clues(input: Pipe, output: Pipe, sample: Sample) -> Clues {
  before = input.marks(sample)
  Clues {
    had_end_mark: before.total > 0,
    has_lost_mark: additions.were_lost(before, output.marks(sample)),
    separators: separators(input, sample) + separators(output, sample),
  }
}

// Returns the byte after each whole copy of the text, or after its mark if it has one.
fn separators(pipe: Pipe, sample: Sample) -> List<u8> {
  pipe.copies(sample.number).filter_map(at => {
    rest = try pipe.text[at..].strip_prefix(sample.text)
    rest.get(if tags.has_end_mark_at(rest, 0) { tags.end_mark.size } else { 0 })
  })
}

// Prefers a copy that kept its end mark, since that shows exactly what became of the text.
fn changed_copy(pipe: Pipe, sample: Sample) -> Size? {
  claim if result is some(at) { is_changed_at(pipe.text, at, sample) }
  claim if result is some(at) {
    holds(pipe.text, at, sample.text) == is_whole_in(pipe.text, sample)
  }

  claim if pipe.is_complete and is_changed_in(pipe.text, sample) { result is not none }
  claim if result is some(at) {
    pipe.is_complete or (pipe.text[at..].has('\n') and not holds(pipe.text, at, sample.text))
  }

  if pipe.condition(sample) is not :changed { return none }
  copies = pipe.copies(sample.number)
  changed = copies.filter(at => pipe.condition_at(at, sample.text) is :changed)
  for at in changed {
    if find_end_mark(until_next_tag(pipe.text, at)) is not none { return at }
  }

  changed.first() else additions.find(pipe.text, copies, sample)
}

// Added bytes also go out of sight when a mark is lost, so the marks have to be back in place.
pub fn is_restored(input: Pipe, output: Pipe, sample: Sample) -> Bool {
  was_whole = input.copies(sample.number).all(at => input.condition_at(at, sample.text) is :intact)
  input.condition(sample) is :changed
    and output.condition(sample) is :intact
    and (not was_whole or output.marks(sample).are_in_place())
}

// A stage that was writing the text intact isn't blamed, wherever the reading of `source` stopped.
pub proof fn stopping_is_not_damage(input: Pipe, output: Pipe, source: Source, sample: Sample) {
  spec written = source.text()

  require is_whole_in(written, sample) and not sample.text.has('\n')
  require pipes.is_stopped_in(output, source) and not output.is_complete

  claim find(input, output, sample) is none

  reading.stopping_changes_no_text(output.source(), source)

  // What was read after the tag would be the start of the text, so it couldn't hold a line's end.
  if changed_copy(output, sample) is some(at) {
    prove output.text[at - tag_size..at] == written[at - tag_size..at]
    prove follows_tag(written, at, sample.number)
    prove holds(written, at, sample.text)
    prove sample.text.bytes.starts_with(output.text[at..])
  }
}
