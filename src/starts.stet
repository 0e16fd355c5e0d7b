// Finds names in a pipe of the start run, where each comes right before its tag and has no end
// mark.
import ./pipes { Condition, Pipe, copies_in, follows_tag, holds }
import ./samples { Sample }
import ./tags { tag_at, tag_size }

// The name's tag is at `at`.
pub spec fn is_tagged_at(bytes: [u8], at: Int, name: Sample) -> Bool {
  follows_tag(bytes, at + tag_size, name.number)
}

pub spec fn ends_at(bytes: [u8], at: Int, name: Sample) -> Bool {
  holds(bytes, at - name.text.size, name.text)
}

// Something else comes right before a copy of the name's tag.
pub spec fn is_changed_in(bytes: [u8], name: Sample) -> Bool {
  any at in copies_in(bytes, name.number) { not ends_at(bytes, at - tag_size, name) }
}

pub spec fn is_intact_in(bytes: [u8], name: Sample) -> Bool {
  copies_in(bytes, name.number).size > 0 and not is_changed_in(bytes, name)
}

// Returns the offset of the first copy of the name's tag that something else comes before.
pub fn changed_copy(pipe: Pipe, name: Sample) -> Size? {
  claim (result is not none) == is_changed_in(pipe.text, name)
  claim if result is some(at) {
    is_tagged_at(pipe.text, at, name) and not ends_at(pipe.text, at, name)
  }

  for after_tag in pipe.copies(name.number) {
    at = after_tag - tag_size
    if at < name.text.size or not pipe.text[at - name.text.size..].starts_with(name.text) {
      return at
    }
  }

  none
}

// All that comes before a tag was read, so it doesn't matter to a copy where the reading stopped.
pub fn condition(pipe: Pipe, name: Sample) -> Condition {
  claim (result is :intact) == is_intact_in(pipe.text, name)

  if pipe.copies(name.number).is_empty() {
    return if pipe.is_complete { :absent } else { :unread }
  }

  if changed_copy(pipe, name) is none { :intact } else { :changed }
}

// Guesses where the field starts that ends at `end` in a stage's output. Going back from what's
// left of the name's end, that's at the first line break, tag, or byte that came before it in
// `input`.
pub fn field_start(input: Pipe, output: [u8], end: Size, name: Sample) -> Size {
  require end <= output.size
  claim result <= end

  separators =
    input.copies(name.number).filter_map(at => input.text.get(at - tag_size - name.text.size - 1))

  var start = end
  for byte in reverse name.text.bytes {
    if start == 0 or output[start - 1] != byte { break }
    start -= 1
  }

  while start > 0 {
    if output[start - 1] == '\n' or separators.has(output[start - 1]) { break }
    if start >= tag_size and tag_at(output, start - tag_size) is not none { break }
    start -= 1
  }

  start
}
