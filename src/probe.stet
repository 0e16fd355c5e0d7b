// Tries one stage alone with clean text.
//
// A later stage expects records in the shape that the earlier ones give them, but those stages may
// be the ones that garble text. So the records pass through them with an ASCII stand-in for each
// sample, and the real text is put in only for the stage that's being probed.
import ./blame { Finding }
import ./chain { StageRun }
import ./pipes { Pipe }
import ./samples { Sample }

// A sample is `untested` if not even its stand-in could be followed through the stage, or if the
// time ran out.
pub type Outcome = unharmed | damaged(Finding) | untested

pub data Trial { sample: Sample, outcome: Outcome }

// `rehearsal` is the stage's run with nothing but stand-ins. Its output is the next stage's input.
pub data Probe { trials: List<Trial>, rehearsal: StageRun }

// It has as many bytes as the text, so that records with columns of fixed width stay valid.
pub fn stand_in(sample: Sample) -> Sample {
  Sample { ..sample, text: "X".repeat(sample.text.size) }
}

// `records` has the stand-ins of `all`, and `run` runs the stage on some input.
pub fn probe_stage<E>(all: [Sample], records: [u8], run: fn([u8]) -> StageRun fails E) -> Probe {
  rehearsal = run(records)
  input = Pipe.of(records)
  output = Pipe.new(rehearsal.output)
  testable = all.filter(sample => {
    rehearsal.ending is not :timed_out
      and has_room_for(input, sample)
      and not output.copies(sample.number).is_empty()
  })

  var outcomes = Map<Int, Outcome>()
  if not testable.is_empty() {
    filled = Pipe.of(fill_in(input, testable))
    result = Pipe.new(run(filled.bytes).output)
    for sample in testable { outcomes[sample.number] = outcome_of(sample, filled, result) }
  }

  trials = all.map(sample => Trial { sample, outcome: outcomes.get(sample.number) else :untested })
  Probe { trials, rehearsal }
}

// Whether the sample's stand-in is there, and no earlier stage has cut it.
fn has_room_for(records: Pipe, sample: Sample) -> Bool {
  expected = stand_in(sample).text
  copies = records.copies(sample.number)
  not copies.is_empty()
    and copies.all(
      at => records.bytes[at..].first_items(expected.size).equals_no_case_ascii(expected)
    )
}

// Writes each sample's text over its stand-ins.
fn fill_in(records: Pipe, batch: [Sample]) -> List<u8> {
  var bytes = copy records.bytes
  for sample in batch {
    for at in records.copies(sample.number) {
      for offset, byte in sample.text.bytes { bytes[at + offset] = byte }
    }
  }

  bytes
}

fn outcome_of(sample: Sample, input: Pipe, output: Pipe) -> Outcome {
  if blame.find(input, output, sample) is some(finding) { return :damaged(finding) }
  if output.condition(sample) is :intact { :unharmed } else { :untested }
}
