// Judges the start run, where each name comes right before its tag and has no end mark.
import ./damage
import ./escapes
import ./findings { Excerpt, Finding }
import ./pipes { Condition, Pipe, copies_in, follows_tag, holds }
import ./reading { Source }
import ./samples { Sample }
import ./tags { tag_at, tag_size }

// The name's tag is at `at`.
spec fn is_tagged_at(bytes: [u8], at: Int, name: Sample) -> Bool {
  follows_tag(bytes, at + tag_size, name.number)
}

spec fn ends_at(bytes: [u8], at: Int, name: Sample) -> Bool {
  holds(bytes, at - name.text.size, name.text)
}

// Something else comes right before a copy of the name's tag.
pub spec fn is_changed_in(bytes: [u8], name: Sample) -> Bool {
  any at in copies_in(bytes, name.number) { not ends_at(bytes, at - tag_size, name) }
}

pub spec fn is_intact_in(bytes: [u8], name: Sample) -> Bool {
  copies_in(bytes, name.number).size > 0 and not is_changed_in(bytes, name)
}

// Returns the offset of the first copy of the name's tag that something else comes before.
fn changed_copy(pipe: Pipe, name: Sample) -> Size? {
  claim (result is not none) == is_changed_in(pipe.text, name)
  claim if result is some(at) {
    is_tagged_at(pipe.text, at, name) and not ends_at(pipe.text, at, name)
  }

  for after_tag in pipe.copies(name.number) {
    at = after_tag - tag_size
    if at < name.text.size or not pipe.text[at - name.text.size..].starts_with(name.text) {
      return at
    }
  }

  none
}

// All that comes before a tag was read, so it doesn't matter to a copy where the reading stopped.
pub fn condition(pipe: Pipe, name: Sample) -> Condition {
  claim (result is :intact) == is_intact_in(pipe.text, name)

  if pipe.copies(name.number).is_empty() {
    return if pipe.is_complete { :absent } else { :unread }
  }

  if changed_copy(pipe, name) is none { :intact } else { :changed }
}

// Guesses where the field starts that ends at `end` in a stage's output. Going back from what's
// left of the name's end, that's at the first line break, tag, or byte that came before it in
// `input`.
fn field_start(input: Pipe, output: [u8], end: Size, name: Sample) -> Size {
  require end <= output.size
  claim result <= end

  separators =
    input.copies(name.number).filter_map(at => input.text.get(at - tag_size - name.text.size - 1))

  var start = end
  for byte in reverse name.text.bytes {
    if start == 0 or output[start - 1] != byte { break }
    start -= 1
  }

  while start > 0 {
    if output[start - 1] == '\n' or separators.has(output[start - 1]) { break }
    if start >= tag_size and tag_at(output, start - tag_size) is not none { break }
    start -= 1
  }

  start
}

// The name entered intact and left changed, and the evidence is exactly what was in the pipes. Both
// excerpts end at a copy of its tag.
pub spec fn is_shown_by(found: Finding, input: Source, output: Source) -> Bool {
  opaque

  name = found.sample
  own_end = found.after.at + found.after.bytes.size
  is_intact_in(input.text(), name)
    and (any end in 0..=input.text().size {
      is_tagged_at(input.text(), end, name)
        and ends_at(input.text(), end, name)
        and found.before.spells(input, end - name.text.size, end)
    })
    and (any end in 0..=output.text().size {
      is_tagged_at(output.text(), end, name)
        and not ends_at(output.text(), end, name)
        and own_end == output.offset(end)
    })
    and found.after.is_in(output)
    and holds(output.bytes, own_end, found.context)
}

pub fn find(input: Pipe, output: Pipe, name: Sample) -> Finding? {
  claim (result is not none)
    == (is_intact_in(input.text, name) and is_changed_in(output.text, name))
  claim if result is some(found) {
    found.sample == name and is_shown_by(found, input.source(), output.source())
  }

  if condition(input, name) is not :intact { return none }
  end = try changed_copy(output, name)
  guess = field_start(input, output.text, end, name)

  // The guess is too late if the separator is a byte of the escapes, as ; is.
  (diagnosis, at) = if escapes.before_tag(output, end, name) is some((escaped, start)) {
    (escaped, min(guess, start))
  } else {
    (damage.diagnose_whole(name.text, output.text[guess..end]), guess)
  }

  entered_end = input.copies(name.number)[0] - tag_size
  Finding.new(
    name,
    before: Excerpt.of(input, entered_end - name.text.size, entered_end),
    after: Excerpt.of(output, at, end),
    context: Excerpt.of(output, end, end + tag_size).bytes,
    damage: diagnosis,
  )
}

pub fn is_restored(input: Pipe, output: Pipe, name: Sample) -> Bool {
  condition(input, name) is :changed and condition(output, name) is :intact
}

// A stage that was writing the name intact isn't blamed, wherever the reading of `source` stopped.
pub proof fn stopping_is_not_damage(input: Pipe, output: Pipe, source: Source, name: Sample) {
  spec written = source.text()

  require is_intact_in(written, name) and pipes.is_stopped_in(output, source)

  claim find(input, output, name) is none

  reading.stopping_changes_no_text(output.source(), source)
  if changed_copy(output, name) is some(at) {
    prove follows_tag(written, at + tag_size, name.number)
    prove ends_at(written, at, name)
  }
}
