// Decides whether one stage damaged a sample. Every finding in a report comes from here.
import ./additions
import ./damage { Clues, Damage }
import ./escapes
import ./forms { Form }
import ./pipes { Pipe, follows_tag, holds, is_changed_at, is_changed_in, is_intact_in, is_whole_in }
import ./reading { Source }
import ./samples { Sample }
import ./starts
import ./tags { find_end_mark, tag_size, until_next_tag }

const context_bytes = 12

// Some of a pipe's own bytes, and the offset where they start.
pub data Excerpt { at: Size, bytes: List<u8>, form: Form = :utf_8 }

// The excerpt is in the pipe's own bytes, at the offset that it gives.
spec fn Excerpt.is_in(self, pipe: Source) -> Bool {
  @form == pipe.form and holds(pipe.bytes, @at, @bytes)
}

// It's the bytes that read as the part of the pipe's text from `start` to `end`.
spec fn Excerpt.spells(self, pipe: Source, start: Int, end: Int) -> Bool {
  @is_in(pipe) and @at == pipe.offset(start) and @at + @bytes.size == pipe.offset(end)
}

fn Excerpt.of(pipe: Pipe, start: Size, end: Size) -> Excerpt {
  claim result.spells(pipe.source(), start, end)

  at = pipe.own_offset(start)
  Excerpt { at, bytes: pipe.own_bytes()[at..pipe.own_offset(end)], form: pipe.form }
}

pub type Finding {
  pub readonly sample: Sample,
  pub readonly before: Excerpt,
  pub readonly after: Excerpt,
  // The bytes that follow `after`, which show where a cut was made.
  pub readonly context: List<u8>,
  pub readonly damage: Damage,
}

// The text entered intact and left changed. If it's still whole, then only its marks show a change,
// and they have to have moved between these two pipes.
pub spec fn is_changed_between(input: [u8], output: [u8], sample: Sample) -> Bool {
  opaque

  is_intact_in(input, sample)
    and is_changed_in(output, sample)
    and if is_whole_in(output, sample) { pushes_marks(input, output, sample) }
}

// The marks entered in place and didn't leave so, and neither a copy nor a QZ was lost.
pub spec fn pushes_marks(input: [u8], output: [u8], sample: Sample) -> Bool {
  opaque

  entered = pipes.copies_in(input, sample.number).size
  left = pipes.copies_in(output, sample.number).size
  pipes.has_marks_in_place(input, sample)
    and not pipes.has_marks_in_place(output, sample)
    and left >= entered
    and pipes.marks_in(output, sample) * entered >= pipes.marks_in(input, sample) * left
}

// The text entered intact and left changed, and the evidence is exactly what was in the pipes.
pub spec fn is_shown_by(found: Finding, input: Source, output: Source) -> Bool {
  opaque

  sample = found.sample
  is_changed_between(input.text(), output.text(), sample)
    and (any at in 0..=input.text().size {
      follows_tag(input.text(), at, sample.number)
        and holds(input.text(), at, sample.text)
        and found.before.spells(input, at, at + sample.text.size)
    })
    and (any at in 0..=output.text().size {
      is_changed_at(output.text(), at, sample) and found.after.at == output.offset(at)
    })
    and found.after.is_in(output)
    and holds(output.bytes, found.after.at + found.after.bytes.size, found.context)
}

pub fn find(input: Pipe, output: Pipe, sample: Sample) -> Finding? {
  // A stage is blamed only for text that entered intact and left changed.
  claim if result is some(found) {
    found.sample == sample and is_shown_by(found, input.source(), output.source())
  }

  // It's always blamed for such text, if all of its output was read.
  claim if output.is_complete and is_changed_between(input.text, output.text, sample) {
    result is not none
  }

  // If the reading stopped early, even inside a character, only a line that was read to its end
  // can be blamed, and never for an addition.
  claim if result is some(found) {
    output.is_complete or any at in 0..=output.text.size {
      found.after.at == output.source().offset(at)
        and follows_tag(output.text, at, sample.number)
        and output.text[at..].has('\n')
        and not holds(output.text, at, sample.text)
    }
  }

  if input.condition(sample) is not :intact { return none }
  at = try changed_copy(output, sample)
  is_whole = output.condition_at(at, sample.text) is :intact
  if is_whole and not additions.were_pushed(input.marks(sample), output.marks(sample)) {
    return none
  }

  entered = input.copies(sample.number)
  field = Excerpt.of(output, at, at + until_next_tag(output.text, at).size)
  (diagnosis, size) = if escapes.after_tag(output, at, sample) is some((escaped, end)) {
    (escaped, output.own_offset(end) - field.at)
  } else {
    damage.diagnose(sample.text, field.bytes, clues(input, output, sample), field.form)
  }

  Finding {
    sample,
    before: Excerpt.of(input, entered[0], entered[0] + sample.text.size),
    after: Excerpt { ..field, bytes: field.bytes[..size] },
    context: field.bytes[size..].first_items(context_bytes),
    damage: diagnosis,
  }
}

fn clues(input: Pipe, output: Pipe, sample: Sample) -> Clues {
  before = input.marks(sample)
  Clues {
    had_end_mark: before.total > 0,
    has_lost_mark: additions.were_lost(before, output.marks(sample)),
    separators: separators(input, sample) + separators(output, sample),
  }
}

// Returns the byte after each whole copy of the text, or after its mark if it has one.
fn separators(pipe: Pipe, sample: Sample) -> List<u8> {
  pipe.copies(sample.number).filter_map(at => {
    rest = try pipe.text[at..].strip_prefix(sample.text)
    rest.get(if tags.has_end_mark_at(rest, 0) { tags.end_mark.size } else { 0 })
  })
}

// Prefers a copy that kept its end mark, since that shows exactly what became of the text.
fn changed_copy(pipe: Pipe, sample: Sample) -> Size? {
  claim if result is some(at) { is_changed_at(pipe.text, at, sample) }
  claim if result is some(at) {
    holds(pipe.text, at, sample.text) == is_whole_in(pipe.text, sample)
  }

  claim if pipe.is_complete and is_changed_in(pipe.text, sample) { result is not none }
  claim if result is some(at) {
    pipe.is_complete or (pipe.text[at..].has('\n') and not holds(pipe.text, at, sample.text))
  }

  if pipe.condition(sample) is not :changed { return none }
  copies = pipe.copies(sample.number)
  changed = copies.filter(at => pipe.condition_at(at, sample.text) is :changed)
  for at in changed {
    if find_end_mark(until_next_tag(pipe.text, at)) is not none { return at }
  }

  changed.first() else additions.find(pipe.text, copies, sample)
}

// The same as `is_shown_by`, for the start run. Both excerpts end at a copy of the name's tag.
pub spec fn is_start_shown_by(found: Finding, input: Source, output: Source) -> Bool {
  opaque

  name = found.sample
  own_end = found.after.at + found.after.bytes.size
  starts.is_intact_in(input.text(), name)
    and (any end in 0..=input.text().size {
      starts.is_tagged_at(input.text(), end, name)
        and starts.ends_at(input.text(), end, name)
        and found.before.spells(input, end - name.text.size, end)
    })
    and (any end in 0..=output.text().size {
      starts.is_tagged_at(output.text(), end, name)
        and not starts.ends_at(output.text(), end, name)
        and own_end == output.offset(end)
    })
    and found.after.is_in(output)
    and holds(output.bytes, own_end, found.context)
}

pub fn find_at_start(input: Pipe, output: Pipe, name: Sample) -> Finding? {
  claim (result is not none)
    == (starts.is_intact_in(input.text, name) and starts.is_changed_in(output.text, name))
  claim if result is some(found) {
    found.sample == name and is_start_shown_by(found, input.source(), output.source())
  }

  if starts.condition(input, name) is not :intact { return none }
  end = try starts.changed_copy(output, name)
  guess = starts.field_start(input, output.text, end, name)

  // The guess is too late if the separator is a byte of the escapes, as ; is.
  (diagnosis, at) = if escapes.before_tag(output, end, name) is some((escaped, start)) {
    (escaped, min(guess, start))
  } else {
    (damage.diagnose_whole(name.text, output.text[guess..end]), guess)
  }

  entered_end = input.copies(name.number)[0] - tag_size
  Finding {
    sample: name,
    before: Excerpt.of(input, entered_end - name.text.size, entered_end),
    after: Excerpt.of(output, at, end),
    context: Excerpt.of(output, end, end + tag_size).bytes,
    damage: diagnosis,
  }
}

// The recording has only a start of what was written, which may end inside an escape or a unit.
pub spec fn is_stopped_in(output: Pipe, written: Source) -> Bool {
  output.form == written.form
    and (output.form is :utf_8 or not output.is_complete)
    and written.bytes.starts_with(output.source().bytes)
    and written.bytes.size <= Size.max_items()
}

// A stage that was writing the text intact isn't blamed, wherever the reading of `source` stopped.
pub proof fn stopping_is_not_damage(input: Pipe, output: Pipe, source: Source, sample: Sample) {
  spec written = source.text()

  require is_whole_in(written, sample) and not sample.text.has('\n')
  require is_stopped_in(output, source) and not output.is_complete

  claim find(input, output, sample) is none

  reading.stopping_changes_no_text(output.source(), source)

  // What was read after the tag would be the start of the text, so it couldn't hold a line's end.
  if changed_copy(output, sample) is some(at) {
    prove output.text[at - tag_size..at] == written[at - tag_size..at]
    prove follows_tag(written, at, sample.number)
    prove holds(written, at, sample.text)
    prove sample.text.bytes.starts_with(output.text[at..])
  }
}

// Nor is it in the start run.
pub proof fn stopping_is_not_damage_at_start(
  input: Pipe,
  output: Pipe,
  source: Source,
  name: Sample,
) {
  spec written = source.text()

  require starts.is_intact_in(written, name) and is_stopped_in(output, source)

  claim find_at_start(input, output, name) is none

  reading.stopping_changes_no_text(output.source(), source)
  if starts.changed_copy(output, name) is some(at) {
    prove follows_tag(written, at + tag_size, name.number)
    prove starts.ends_at(written, at, name)
  }
}
