// A stand-in is ASCII that takes the place of a sample's text, next to the same tag.
import ./forms { Form }
import ./patches { Patch, overwrite }
import ./pipes { Pipe, is_intact_in }
import ./samples { Sample }
import ./tags { TagNumber }

// What a stand-in is written with. A stage may change its case.
pub const letter = "X"
pub const letters = ascii_set("Xx")

// A masked sample's stand-in has as many bytes as its text has in this form, or else in UTF-8.
pub type Widths = Map<TagNumber, Form>

// It has as many bytes as the text, so that either can be written over the other.
pub fn of(sample: Sample, widths: Widths = Map()) -> Sample {
  form = widths.get(sample.number) else :utf_8
  Sample { ..sample, text: letter.repeat(form.write(sample.text).size / form.write(letter).size) }
}

// It fits wherever the text does, whether a column counts bytes or characters.
pub fn short(sample: Sample) -> Sample {
  Sample { ..sample, text: letter.repeat(sample.text.char_count()) }
}

// Writes a stand-in over each sample's text, if that's intact. Returns the pipe's own bytes.
pub fn masked(records: Pipe, group: [Sample], widths: Widths) -> List<u8> {
  hidden = group.filter(sample => records.condition(sample) is :intact)
  overwrite(records, hidden.map(sample => Patch {
    sample: of(sample, widths),
    size: sample.text.size,
  }))
}

// Writes each sample's text over its stand-ins, if it has any.
pub fn filled_in(records: Pipe, group: [Sample], widths: Widths = Map()) -> Pipe {
  claim result.form == records.form and result.is_complete
  claim if every sample in group { is_intact_in(records.text, sample) } {
    result.source().bytes == records.source().bytes
  }

  fitting = group
    .filter(sample => has_room_for(records, of(sample, widths)))
    .map(sample => Patch { sample, size: of(sample, widths).text.size })
  if fitting.is_empty() and records.is_complete { return records }
  Pipe.of(overwrite(records, fitting), records.form)
}

// Whether this stand-in is there, and no earlier stage has cut it.
fn has_room_for(records: Pipe, stand_in: Sample) -> Bool {
  records.copies(stand_in.number).all(at => {
    records.text[at..].first_items(stand_in.text.size).equals_no_case_ascii(stand_in.text)
  })
}
