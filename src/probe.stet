// Tries one stage alone with clean text.
//
// A later stage expects records in the shape that the earlier ones give them, but those stages may
// be the ones that garble text. So the records pass through them with an ASCII stand-in for each
// sample, and the real text is put in only for the stage that's being probed.
import ./blame { Finding }
import ./chain { Ending, StageRun }
import ./pipes { Pipe }
import ./records { Layout }
import ./samples { Sample }

// When a run loses records, it's repeated for about this many parts of its samples. Halves would
// take nearly twice as many runs for a stage that fails on every character.
const parts_per_split = 8

pub type Outcome =
  | unharmed
  | damaged(Finding)
  | stops(Ending, errors: List<u8>)  // With this sample alone, the stage fails before it's done.
  | loses_records                    // The same, but the stage doesn't admit it.
  | untested(Obstacle)

pub table Obstacle | description: Str {
  not_delivered    | "earlier stages cut, drop or hide even ASCII in their place"
  not_passed_on    | "this stage drops or hides even ASCII in their place"
  timed_out        | "the time ran out"
}

pub data Trial { sample: Sample, outcome: Outcome }

// `rehearsal` is the stage's run with nothing but stand-ins. Its output is the next stage's input.
pub data Probe { trials: List<Trial>, rehearsal: StageRun }

pub fn Probe.found_harm(self) -> Bool {
  @trials.any(trial => trial.outcome is :damaged(_) | :stops(_, _) | :loses_records)
}

// It has as many bytes as the text, so that records with columns of fixed width stay valid.
fn stand_in(sample: Sample) -> Sample { Sample { ..sample, text: "X".repeat(sample.text.size) } }

// The stage's run with stand-ins, which the other runs are compared with.
data Baseline { input: Pipe, output: Pipe, ending: Ending }

// `run` runs one stage on some input, and `tell` is given each stage's probe as soon as it's done.
pub fn probe_stages<E>(
  all: [Sample],
  layout: Layout,
  stage_count: Size,
  run: fn(Size, [u8]) -> StageRun fails E,
  tell: fn(Size, Probe) fails E,
) -> List<Probe> {
  var shaped = layout.render(all.map(sample => stand_in(sample))), probes = List<Probe>()
  for stage in 0..stage_count {
    found = probe_stage(all, shaped, input => run(stage, input))
    tell(stage, found)
    shaped = found.rehearsal.output.bytes
    probes.push(found)
  }

  probes
}

// `records` has the stand-ins of `all`, and `run` runs the stage on some input.
fn probe_stage<E>(all: [Sample], records: [u8], run: fn([u8]) -> StageRun fails E) -> Probe {
  rehearsal = run(records)
  baseline = Baseline {
    input: Pipe.of(records),
    output: Pipe.new(rehearsal.output),
    ending: rehearsal.ending,
  }

  var outcomes = Map<Int, Outcome>(), testable = List<Sample>()
  for sample in all {
    if baseline.obstacle(sample) is some(obstacle) {
      outcomes[sample.number] = :untested(obstacle)
    } else {
      testable.push(sample)
    }
  }

  if not testable.is_empty() { baseline.try_batch(testable, run, edit outcomes) }
  trials = all.map(sample => Trial {
    sample,
    outcome: outcomes.get(sample.number) else panic("every sample was given an outcome"),
  })

  Probe { trials, rehearsal }
}

fn Baseline.obstacle(self, sample: Sample) -> Obstacle? {
  if not has_room_for(@input, sample) { return :not_delivered }
  if @ending is :timed_out { return :timed_out }
  if @output.copies(sample.number).is_empty() { :not_passed_on } else { none }
}

// A stage that stops at one character loses the records after it, and may leave an innocent one
// half written. So nothing is concluded from such a run until it has just one sample.
fn Baseline.try_batch<E>(
  self,
  batch: [Sample],
  run: fn([u8]) -> StageRun fails E,
  edit outcomes: Map<Int, Outcome>,
) {
  input = Pipe.of(fill_in(@input, batch))
  result = run(input.bytes)
  output = Pipe.new(result.output)
  lost_records = output.tag_count() < @output.tag_count()
    or batch.any(sample => output.condition(sample) is :absent)

  if not lost_records or result.ending is :timed_out {
    for sample in batch { outcomes[sample.number] = outcome_of(sample, input, output) }
  } else if batch is [sample] {
    outcomes[sample.number] = if result.ending != @ending {
      :stops(result.ending, result.errors)
    } else if blame.find(input, output, sample) is some(finding) {
      :damaged(finding)
    } else {
      :loses_records
    }
  } else {
    for part in batch.chunks(max(batch.size / parts_per_split, 1)) {
      @try_batch(part, run, edit outcomes)
    }
  }
}

// Whether the sample's stand-in is there, and no earlier stage has cut it.
fn has_room_for(records: Pipe, sample: Sample) -> Bool {
  expected = stand_in(sample).text
  copies = records.copies(sample.number)
  not copies.is_empty()
    and copies.all(
      at => records.bytes[at..].first_items(expected.size).equals_no_case_ascii(expected)
    )
}

// Writes each sample's text over its stand-ins.
fn fill_in(records: Pipe, batch: [Sample]) -> List<u8> {
  var bytes = copy records.bytes
  for sample in batch {
    for at in records.copies(sample.number) {
      for offset, byte in sample.text.bytes { bytes[at + offset] = byte }
    }
  }

  bytes
}

fn outcome_of(sample: Sample, input: Pipe, output: Pipe) -> Outcome {
  if blame.find(input, output, sample) is some(finding) { return :damaged(finding) }
  if output.condition(sample) is :intact { :unharmed } else { :untested(:timed_out) }
}
