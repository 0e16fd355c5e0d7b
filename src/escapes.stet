// Finds changed text that would be intact if what its pipe reads as were read once more.
import ./damage { Damage, Kind }
import ./forms { Form }
import ./pipes { Pipe }
import ./reading
import ./samples { Sample }
import ./starts
import ./tags { tag_size, until_next_tag }
import ./tap { Recording }

const readings: List<(Form, Kind)> = [(:html, :html_escapes), (:json, :json_escapes)]

// The text's changed copy starts at `at`. Returns the damage, and where the escapes end.
pub fn after_tag(pipe: Pipe, at: Size, sample: Sample) -> (Damage, Size)? {
  field = until_next_tag(pipe.text, at)
  if field.starts_with(sample.text) { return none }
  for (form, kind) in readings {
    if reading.read(form, field).starts_with(sample.text) and is_mended(pipe, sample, form) {
      return (Damage { kinds: [kind] }, at + reading.own_size(form, field, sample.text.size))
    }
  }

  none
}

// Whether reading the pipe in this form leaves no copy changed. A pipe may have thousands of texts,
// so just this one's fields are read, unless it takes the others to tell what pushed its marks.
fn is_mended(pipe: Pipe, sample: Sample, form: Form) -> Bool {
  fields = pipe.copies(sample.number).flat_map(at => {
    concat([tags.tag(sample.number), until_next_tag(pipe.text, at)])
  })

  alone = Pipe.new(Recording { bytes: fields, is_complete: pipe.is_complete }, form)
  if alone.condition(sample) is :changed { return false }
  marks = alone.marks(sample)
  if marks.are_in_place() or marks.total == 0 or sample.character() is not none { return true }

  whole = Pipe.new(Recording { bytes: pipe.text, is_complete: pipe.is_complete }, form)
  whole.condition(sample) is not :changed
}

// The same for the start run, where the changed copy ends at `end`. Returns where the escapes
// start.
pub fn before_tag(pipe: Pipe, end: Size, name: Sample) -> (Damage, Size)? {
  for (form, kind) in readings {
    again = Pipe.of(copy pipe.text, form)
    if starts.condition(again, name) is not :intact { continue }
    for at in again.copies(name.number) {
      if again.own_offset(at - tag_size) == end {
        return (Damage { kinds: [kind] }, again.own_offset(at - tag_size - name.text.size))
      }
    }
  }

  none
}
