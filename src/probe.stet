// Tries each stage alone with clean text.
import ./blame { Finding }
import ./chain { Ending, StageRun }
import ./pipes { Pipe }
import ./records { Layout }
import ./samples { Sample }
import ./supply { Batch, Runs, Supply }
import ./tags { TagNumber }

// When a run fails or loses records, it's repeated for about this many parts of its samples. Halves
// would take nearly twice as many runs for a stage that fails on every character.
const parts_per_split = 8

pub type Outcome =
  | unharmed
  | damaged(Finding)
  | stops(Ending, errors: List<u8>)  // With this sample alone, the stage fails before it's done.
  | loses_records  // The same, but the stage doesn't admit it.
  | fails_afterward(Ending, errors: List<u8>)  // The sample comes out intact, so it's not harmed.
  | untested(Obstacle)

pub table Obstacle | description: Str {
  not_delivered    | "earlier stages cut, drop or hide even ASCII in their place"
  not_passed_on    | "this stage drops or hides even ASCII in their place"
  timed_out        | "the time ran out"
  lost_together    | "records go missing when they're all sent, but not in smaller groups"
}

pub data Trial { sample: Sample, outcome: Outcome }

// `runs` leaves out the runs that were repeated with fewer samples.
pub data Probe { trials: List<Trial>, runs: Runs }

pub fn Probe.found_harm(self) -> Bool {
  @trials.any(trial => trial.outcome is :damaged(_) | :stops(_, _) | :loses_records)
}

// `run` runs one stage on some input, and `tell` is given each stage's probe as soon as it's done.
pub fn probe_stages<E>(
  all: [Sample],
  layout: Layout,
  stage_count: Size,
  run: fn(Size, [u8]) -> StageRun fails E,
  tell: fn(Size, Probe) fails E,
) -> List<Probe> {
  var source = Supply.new(layout, all), probes = List<Probe>()
  for stage in 0..stage_count {
    runs = source.run_stage(run)
    (found, blocked) = judge_stage(all, source, runs, part => {
      batch = source.batch_of(part, run)
      result = run(stage, batch.records.bytes)
      (batch, result)
    })

    tell(stage, found)
    probes.push(found)
    if stage + 1 < stage_count { source.advance(runs, blocked, run) }
  }

  probes
}

// The stage's run with stand-ins, which the other runs are compared with.
data Baseline { input: read Pipe, output: Pipe, ending: Ending }

// Also returns the samples that need a stand-in to get through the stage. `try_part` runs it with
// just some of a batch's samples.
fn judge_stage<E>(
  all: [Sample],
  source: Supply,
  runs: Runs,
  try_part: fn([Sample]) -> (Batch, StageRun) fails E,
) -> (Probe, Set<TagNumber>) {
  baseline = Baseline {
    input: source.rehearsed,
    output: Pipe.new(runs.rehearsal.output),
    ending: runs.rehearsal.ending,
  }

  var outcomes = Map<Sample, Outcome>(), blocked = Set<TagNumber>()
  for index, batch in source.batches {
    baseline.judge_batch(batch, runs.of_batches[index], edit outcomes, try_part)
    output = Pipe.new(runs.of_batches[index].output)
    for sample in batch.samples {
      if baseline.blocks(sample, outcomes[sample], output) { blocked.add(sample.number) }
    }
  }

  trials = all.map(sample => Trial {
    sample,
    outcome: outcomes.get(sample) else panic("every sample was given an outcome"),
  })

  (Probe { trials, runs }, blocked)
}

fn Baseline.obstacle(self, sample: Sample, input: Pipe) -> Obstacle? {
  if input.condition(sample) is not :intact or not has_tag(@input, sample) { return :not_delivered }
  if @ending is :timed_out { return :timed_out }
  if has_tag(@output, sample) { none } else { :not_passed_on }
}

// Gives each of the batch's samples an outcome, with as many more runs as that takes.
fn Baseline.judge_batch<E>(
  self,
  batch: Batch,
  result: StageRun,
  edit outcomes: Map<Sample, Outcome>,
  try_part: fn([Sample]) -> (Batch, StageRun) fails E,
) {
  suspects = @judge_run(batch, result, edit outcomes)
  var pending = split(suspects)
  while pending.pop() is some(part) {
    (smaller, smaller_result) = try_part(part)
    pending.append(split(@judge_run(smaller, smaller_result, edit outcomes)))
  }

  // The smaller runs can't clear a stage of a loss that none of them explains.
  if not suspects.is_empty()
      and suspects.all(sample => outcomes[sample] is :unharmed)
      and @lost_records(suspects, batch.records, Pipe.new(result.output)) {
    for sample in suspects { outcomes[sample] = :untested(:lost_together) }
  }
}

fn split(group: [Sample]) -> List<List<Sample>> {
  group.chunks(max(group.size / parts_per_split, 1)).map(part => copy part)
}

// Notes the outcomes that one run shows, and returns the samples that it leaves in doubt.
fn Baseline.judge_run(
  self,
  batch: Batch,
  result: StageRun,
  edit outcomes: Map<Sample, Outcome>,
) -> List<Sample> {
  input = batch.records
  var testable = List<Sample>()
  for sample in batch.samples {
    if @obstacle(sample, input) is some(obstacle) {
      outcomes[sample] = :untested(obstacle)
    } else {
      testable.push(sample)
    }
  }

  if testable.is_empty() { return [] }
  output = Pipe.new(result.output)
  if result.ending is not :timed_out and @lost_records(testable, input, output) {
    // A stage that stops at one character loses the records after it, and may leave an innocent one
    // half written. So nothing is concluded from such a run until it has just one sample.
    [sample] = batch.samples else return testable
    outcomes[sample] = if result.ending != @ending {
      :stops(result.ending, result.errors)
    } else if blame.find(input, output, sample) is some(finding) {
      :damaged(finding)
    } else {
      :loses_records
    }

    return []
  }

  has_failed = result.ending is not :exited(0) | :timed_out and result.ending != @ending
  var suspects = List<Sample>()
  for sample in testable {
    outcome = outcome_of(sample, input, output)
    if outcome is not :unharmed or not has_failed {
      outcomes[sample] = outcome
    } else if batch.samples.size == 1 {
      outcomes[sample] = :fails_afterward(result.ending, result.errors)
    } else {
      suspects.push(sample)
    }
  }

  suspects
}

fn Baseline.lost_records(self, group: [Sample], input: Pipe, output: Pipe) -> Bool {
  if group.any(sample => output.condition(sample) is :absent) { return true }
  if input.tag_count() >= @input.tag_count() { return output.tag_count() < @output.tag_count() }

  // An earlier stage lost some records, and those don't count against this one.
  group.any(sample => {
    input.copies(sample.number).size >= @input.copies(sample.number).size
      and output.copies(sample.number).size < @output.copies(sample.number).size
  })
}

// Text that goes out of sight, as when it's compressed, is only blocked by a stage that brings its
// stand-in back and not the text.
fn Baseline.blocks(self, sample: Sample, outcome: Outcome, output: Pipe) -> Bool {
  match outcome {
    :unharmed | :fails_afterward(_, _) => false
    :damaged(_) | :stops(_, _) | :loses_records => true
    :untested(obstacle) => (obstacle is :timed_out | :lost_together or not has_tag(@input, sample))
      and has_tag(@output, sample)
      and output.condition(sample) is not :intact
  }
}

fn has_tag(pipe: Pipe, sample: Sample) -> Bool { not pipe.copies(sample.number).is_empty() }

fn outcome_of(sample: Sample, input: Pipe, output: Pipe) -> Outcome {
  if blame.find(input, output, sample) is some(finding) { return :damaged(finding) }
  if output.condition(sample) is :intact { :unharmed } else { :untested(:timed_out) }
}
