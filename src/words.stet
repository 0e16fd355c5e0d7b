// A word is a whole run of syllabics in the header or the record. It has no tag, so it can only be
// looked for.
import ./chain { StageRun }
import ./forms { Forms }
import ./pipes { Pipe, copies_in, holds, text_of }
import ./records { Layout }
import ./samples { Sample }

// `stage` counts from 0, and is the one after the last pipe that has the word.
pub data LostWord { text: Text, stage: Size }

// Lists each word once, in order, with the header's first.
pub fn of(layout: Layout) -> List<Text> {
  var found = Set<Text>(), word = ""
  for character in "{layout.header else ""}\n{layout.record}\n".chars {
    if samples.is_syllabic(character) {
      word.push_char(character)
    } else if not word.is_empty() {
      found.add(replace(edit word, ""))
    }
  }

  found.keys()
}

// Some copy of the word has none of the bytes where a name follows its tag.
pub spec fn is_in_sight(bytes: [u8], word: Str, names: [Sample]) -> Bool {
  opaque

  any start in 0..bytes.size {
    holds(bytes, start, word) and is_outside_names(bytes, start, word.size, names)
  }
}

spec fn is_outside_names(bytes: [u8], start: Int, size: Int, names: [Sample]) -> Bool {
  every name in names {
    every at in copies_in(bytes, name.number) { start + size <= at or at + name.text.size <= start }
  }
}

// Returns the words that aren't in sight in the last pipe, in order.
pub fn find_lost(all: [Text], names: [Sample], runs: [StageRun], forms: Forms) -> List<LostWord> {
  require not runs.is_empty()

  claim every word in all {
    is_written_by(runs.size - 1, word, names, runs, forms)
      or any lost in result { lost.text == word }
  }

  claim every lost in result { all.has(lost.text) and lost.is_true_of(names, runs, forms) }

  outputs = List.filled_by(runs.size, stage => Pipe.new(runs[stage].output, forms.of(stage + 1)))
  var found = List<LostWord>()
  for word in all {
    invariant every lost in found { all.has(lost.text) and lost.is_true_of(names, runs, forms) }

    var stage = runs.size
    while stage > 0 and not shows(outputs[stage - 1], word, names) {
      invariant every later in stage..runs.size {
        not is_written_by(later, word, names, runs, forms)
      }

      stage -= 1
    }

    if stage < runs.size { found.push(LostWord { text: word, stage }) }
  }

  found
}

// The stage read the word, as the first always does, and neither it nor a later one wrote it.
spec fn LostWord.is_true_of(self, names: [Sample], runs: [StageRun], forms: Forms) -> Bool {
  @stage < runs.size
    and (@stage == 0 or is_written_by(@stage - 1, @text, names, runs, forms))
    and every later in @stage..runs.size { not is_written_by(later, @text, names, runs, forms) }
}

spec fn is_written_by(
  stage: Int,
  word: Str,
  names: [Sample],
  runs: [StageRun],
  forms: Forms,
) -> Bool {
  0 <= stage < runs.size
    and is_in_sight(text_of(runs[stage].output, forms.of(stage + 1)), word, names)
}

fn shows(pipe: Pipe, word: Str, names: [Sample]) -> Bool {
  claim result == is_in_sight(pipe.text, word, names)

  var from = 0
  while from < pipe.text.size {
    start = find_from(pipe.text, from, word) else return false
    if not overlaps_a_name(pipe, start, word.size, names) { return true }
    from = start + 1
  }

  false
}

fn find_from(bytes: [u8], from: Size, word: Str) -> Size? {
  require from <= bytes.size
  claim if result is some(at) { from <= at and holds(bytes, at, word) }
  claim every at in from..(result else bytes.size) { not holds(bytes, at, word) }

  rest = bytes[from..]
  prove every at in from..bytes.size {
    if holds(bytes, at, word) { appears_at(rest, word, at - from) }
  }

  from + try rest.find_bytes(word)
}

fn overlaps_a_name(pipe: Pipe, start: Size, size: Size, names: [Sample]) -> Bool {
  claim result != is_outside_names(pipe.text, start, size, names)

  names.any(name => {
    pipe.copies(name.number).any(at => at < start + size and start < at + name.text.size)
  })
}
