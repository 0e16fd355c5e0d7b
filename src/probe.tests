import ./records { Layout }
import ./tap { Recording }

const some_samples: List<Sample> = [
  Sample { number: 1, text: "ᐊ" },
  Sample { number: 2, text: "ᐅ" },
  Sample { number: 3, text: "ᒥ" },
  Sample { number: 4, text: "\u{11ab2}" },
  Sample { number: 5, text: "ᐊᒥᐊᒥ" },
]

fn rehearsed() -> List<u8> {
  Layout { header: none, record: `{name},7` }.render(some_samples.map(sample => stand_in(sample)))
}

fn wrote(bytes: [u8], code: Int = 0) -> StageRun {
  StageRun { output: Recording { bytes, is_complete: true }, errors: [], ending: :exited(code) }
}

// Returns a word for each sample.
fn outcomes(records: [u8], run: fn([u8]) -> StageRun) -> Text {
  probe_stage(some_samples, records, run).trials.map(trial => word_for(trial.outcome)).join(" ")
}

fn word_for(outcome: Outcome) -> Text {
  match outcome {
    :unharmed => "unharmed"
    :damaged(finding) => "{finding.damage.kinds[0]}"
    :untested => "untested"
  }
}

test "only the samples that a stage changes are harmed" {
  expect outcomes(rehearsed(), input => wrote(input.replace("ᒥ", "?")))
    == "unharmed unharmed replaced unharmed replaced"
}

test "trimming byte 85 from the end of a field is caught" {
  expect outcomes(rehearsed(), input => wrote(input.replace([0x85, ','], ",")))
    == "unharmed cut_inside unharmed unharmed unharmed"
}

test "the stage gets clean text, in the shape that earlier stages gave the records" {
  var inputs = List<List<u8>>()
  _ = outcomes("[zq0001xxxqz] [zq0004xxxx]", input => {
    inputs.push(input)
    wrote(input)
  })

  expect inputs.map(input => input.utf8_lossy())
    == ["[zq0001xxxqz] [zq0004xxxx]", "[zq0001ᐊqz] [zq0004\u{11ab2}]"]
}

test "a sample whose stand-in was cut earlier, or is filtered out here, isn't tested" {
  records = rehearsed().replace("XXXXXXXXXXXXQZ", "XXXX")
  expect outcomes(records, input => wrote(input.replace("ZQ0002", "")))
    == "unharmed untested unharmed unharmed untested"
}

test "nothing is tested if the stage doesn't finish even with stand-ins" {
  expect outcomes(rehearsed(), input => StageRun { ..wrote(input), ending: :timed_out })
    == "untested untested untested untested untested"
}
