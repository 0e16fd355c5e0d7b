import ./tap { Recording }

const some_samples: List<Sample> = [
  Sample { number: 1, text: "ᐊ" },
  Sample { number: 2, text: "ᐅ" },
  Sample { number: 3, text: "ᒥ" },
  Sample { number: 4, text: "\u{11ab2}" },
  Sample { number: 5, text: "ᐊᒥᐊᒥ" },
]

fn rehearsed() -> List<u8> {
  Layout { header: none, record: `{name},7` }.render(some_samples.map(sample => stand_in(sample)))
}

fn wrote(bytes: [u8], code: Int = 0) -> StageRun {
  StageRun { output: Recording { bytes, is_complete: true }, errors: [], ending: :exited(code) }
}

// Returns a word for each sample.
fn outcomes(records: [u8], run: fn([u8]) -> StageRun) -> Text {
  probe_stage(some_samples, records, run).trials.map(trial => word_for(trial.outcome)).join(" ")
}

fn word_for(outcome: Outcome) -> Text {
  match outcome {
    :unharmed => "unharmed"
    :damaged(finding) => "{finding.damage.kinds[0]}"
    :stops(_, _) => "stops"
    :loses_records => "loses_records"
    :untested(obstacle) => "{obstacle}"
  }
}

test "only the samples that a stage changes are harmed" {
  expect outcomes(rehearsed(), input => wrote(input.replace("ᒥ", "?")))
    == "unharmed unharmed replaced unharmed replaced"
}

test "trimming byte 85 from the end of a field is caught" {
  expect outcomes(rehearsed(), input => wrote(input.replace([0x85, ','], ",")))
    == "unharmed cut_inside unharmed unharmed unharmed"
}

test "the stage gets clean text, in the shape that earlier stages gave the records" {
  var inputs = List<List<u8>>()
  _ = outcomes("[zq0001xxxqz] [zq0004xxxx]", input => {
    inputs.push(input)
    wrote(input)
  })

  expect inputs.map(input => input.utf8_lossy())
    == ["[zq0001xxxqz] [zq0004xxxx]", "[zq0001ᐊqz] [zq0004\u{11ab2}]"]
}

test "a sample whose stand-in was cut earlier, or is filtered out here, isn't tested" {
  records = rehearsed().replace("XXXXXXXXXXXXQZ", "XXXX")
  expect outcomes(records, input => wrote(input.replace("ZQ0002", "")))
    == "unharmed not_passed_on unharmed unharmed not_delivered"
}

test "nothing is tested if the stage doesn't finish even with stand-ins" {
  expect outcomes(rehearsed(), input => StageRun { ..wrote(input), ending: :timed_out })
    == "timed_out timed_out timed_out timed_out timed_out"
}

test "a stage that dies with its output half written harms only what it died of" {
  // Its output ends inside the character of the record before.
  crash = outcomes(rehearsed(), input => {
    at = input.find_bytes("ZQ0002ᐅ") else return wrote(input)
    wrote(input[..at - 5], code: 1)
  })

  expect crash == "unharmed stops unharmed unharmed unharmed"
}

test "a stage that quietly skips some records harms their samples" {
  expect outcomes(rehearsed(), input => {
    wrote(input.split('\n').filter(line => not line.contains("ᒥ")).join("\n"))
  }) == "unharmed unharmed loses_records unharmed loses_records"
}

test "a stage that carries on is judged by its output, whatever its exit code" {
  expect outcomes(rehearsed(), input => {
    wrote(input.replace("ᐅ", ""), code: if input.contains("ᐅ") { 1 } else { 0 })
  }) == "unharmed dropped unharmed unharmed unharmed"
}

test "a run that times out isn't repeated, and what wasn't read isn't judged" {
  var runs = 0
  stalled = outcomes(rehearsed(), input => {
    runs += 1
    at = input.find_bytes("ᐅ") else return wrote(input)
    output = Recording { bytes: input[..at + 1], is_complete: false }
    StageRun { output, errors: [], ending: :timed_out }
  })

  expect stalled == "unharmed timed_out timed_out timed_out timed_out" and runs == 2
}

table Reaction  | outcome: Str {
  keep          | "unharmed"
  drop          | "dropped"
  question_mark | "replaced"
  skip_record   | "loses_records"
  crash         | "stops"
}

test "whatever a stage does to each character, the probe says just that" (plan: [Reaction; 20]) {
  characters = samples.characters()[..plan.size]
  records = Layout { header: none, record: `{id},{name}` }.render(characters.map(c => stand_in(c)))
  found = probe_stage(characters, records, input => {
    var output = List<u8>()
    for line in input.trim_end().split('\n') {
      index = characters.find_where(character => line.contains(character.text))
      text = if index is some(at) { characters[at].text } else { "-" }
      match if index is some(at) { plan[at] } else { Reaction.keep } {
        :keep => output.extend(line)
        :drop => output.extend(line.replace(text, ""))
        :question_mark => output.extend(line.replace(text, "?"))
        :skip_record => continue
        :crash => return wrote(output, code: 1)
      }

      output.push('\n')
    }

    wrote(output)
  })

  for index, trial in found.trials { expect word_for(trial.outcome) == plan[index].outcome }
}
