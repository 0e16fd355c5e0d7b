// Writes one text over another in a pipe.
import ./pipes { Pipe, holds, is_intact_in }
import ./samples { Sample }

// The sample's text replaces what reads as `size` bytes, after each copy of its tag.
pub data Patch { sample: Sample, size: Size }

// Returns the pipe's own bytes, with each text written in its form. All else keeps its spelling.
pub fn overwrite(records: Pipe, patches: [Patch]) -> List<u8> {
  spec is_all_there = every patch in patches { is_intact_in(records.text, patch.sample) }
  claim if is_all_there { result == records.source().bytes }

  var places = List<(Size, Size)>()
  for index, patch in patches {
    sample = patch.sample
    for at in records.copies(sample.number) {
      prove if is_all_there { holds(records.text, at, sample.text) }
      if not records.text[at..].starts_with(sample.text) { places.push((at, index)) }
    }
  }

  own = records.own_bytes()
  var bytes = List<u8>(), done = 0
  for (at, index) in places.sorted() {
    bytes.extend(own[done..records.own_offset(at)])
    bytes.extend(records.form.write(patches[index].sample.text))
    done = records.own_offset(at + patches[index].size)
  }

  bytes.extend(own[done..])
  bytes
}
