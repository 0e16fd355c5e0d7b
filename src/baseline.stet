// Judges one run of a stage, by comparing it with the stage's run with nothing but stand-ins.
import ./blame { Finding }
import ./chain { Ending, StageRun }
import ./pipes { Pipe, copies_in, is_intact_in, tags_in }
import ./samples { Sample }
import ./supply { Batch }

pub type Outcome =
  | unharmed
  | damaged(Finding)
  | stops(Ending, errors: List<u8>)  // With this sample alone, the stage fails before it's done.
  | loses_records  // The same, but the stage doesn't admit it.
  | fails_afterward(Ending, errors: List<u8>)  // The sample comes out intact, so it's not harmed.
  | untested(Obstacle)

pub table Obstacle | description: Str {
  not_delivered    | "earlier stages cut, drop or hide even ASCII in their place"
  not_passed_on    | "this stage drops or hides even ASCII in their place"
  timed_out        | "the time ran out"
  lost_together    | "records go missing when they're all sent, but not in smaller groups"
}

pub fn Outcome.is_harm(self) -> Bool { self is :damaged(_) | :stops(_, _) | :loses_records }

pub data Trial { sample: Sample, outcome: Outcome }

// What one run shows. `suspects` are the samples that have to be tried again in smaller groups.
pub data Judgment { trials: List<Trial>, suspects: List<Sample>, has_lost_records: Bool }

// The stage's run with stand-ins.
pub data Baseline { input: read Pipe, output: Pipe, ending: Ending }

// The output has fewer tags than it had with stand-ins: the sample's own, or in all.
pub spec fn lacks_records(output: [u8], rehearsed: [u8], sample: Sample) -> Bool {
  opaque

  copies_in(output, sample.number).size < copies_in(rehearsed, sample.number).size
    or tags_in(output) < tags_in(rehearsed)
}

// What a run has to show for a trial to be true. `rehearsed` is the stage's output for stand-ins.
pub spec fn is_shown_by(trial: Trial, input: [u8], run: StageRun, rehearsed: [u8]) -> Bool {
  opaque

  sample = trial.sample
  output = run.output.bytes
  is_intact_in(input, sample) and match trial.outcome {
    :unharmed => is_intact_in(output, sample)
    :damaged(finding) => finding.sample == sample and blame.is_shown_by(finding, input, output)
    :stops(ending, _) => ending == run.ending and lacks_records(output, rehearsed, sample)
    :loses_records => lacks_records(output, rehearsed, sample)
    :fails_afterward(ending, _) =>
      ending == run.ending and ending is not :exited(0) and is_intact_in(output, sample)
    :untested(_) => false
  }
}

pub spec fn has_trial(trials: [Trial], sample: Sample) -> Bool {
  any trial in trials { trial.sample == sample }
}

pub fn Baseline.judge(self, batch: Batch, run: StageRun) -> Judgment {
  // Whatever is said of a sample, it went in intact and this run shows it.
  claim every trial in result.trials {
    trial.outcome is :untested(_) or is_shown_by(trial, batch.records.bytes, run, @output.bytes)
  }

  // No sample is passed over.
  claim every sample in batch.samples {
    has_trial(result.trials, sample) or result.suspects.has(sample)
  }

  input = batch.records
  var trials = List<Trial>(), testable = List<Sample>()
  for index, sample in batch.samples {
    invariant every done in batch.samples[..index] { has_trial(trials, done) or testable.has(done) }

    if @obstacle(sample, input) is some(obstacle) {
      trials.push(Trial { sample, outcome: :untested(obstacle) })
    } else {
      testable.push(sample)
    }
  }

  if testable.is_empty() {
    return Judgment { trials, suspects: [], has_lost_records: false }
  }

  output = Pipe.new(run.output)
  is_alone = batch.samples.size == 1
  if run.ending is not :timed_out and @lost_records(testable, input, output) {
    // A stage that stops at one character loses the records after it, and may leave an innocent one
    // half written. So nothing is concluded from such a run until it has just one sample.
    if not is_alone {
      return Judgment { trials, suspects: testable, has_lost_records: true }
    }

    trial = Trial { sample: testable[0], outcome: @cause_of_loss(testable[0], input, output, run) }
    return Judgment { trials: [trial], suspects: [], has_lost_records: true }
  }

  has_failed = run.ending is not :exited(0) | :timed_out and run.ending != @ending
  var suspects = List<Sample>()
  for index, sample in testable {
    invariant every member in batch.samples {
      has_trial(trials, member) or suspects.has(member) or testable[index..].has(member)
    }

    outcome = outcome_of(sample, input, output)
    if outcome is not :unharmed or not has_failed {
      trials.push(Trial { sample, outcome })
    } else if is_alone {
      trials.push(Trial { sample, outcome: :fails_afterward(run.ending, run.errors) })
    } else {
      suspects.push(sample)
    }
  }

  Judgment { trials, suspects, has_lost_records: false }
}

fn Baseline.obstacle(self, sample: Sample, input: Pipe) -> Obstacle? {
  claim if result is none {
    is_intact_in(input.bytes, sample) and copies_in(@output.bytes, sample.number).size > 0
  }

  if input.condition(sample) is not :intact or not has_tag(@input, sample) { return :not_delivered }
  if @ending is :timed_out { return :timed_out }
  if has_tag(@output, sample) { none } else { :not_passed_on }
}

fn Baseline.lost_records(self, group: [Sample], input: Pipe, output: Pipe) -> Bool {
  proved require not group.is_empty()
  proved require every sample in group { copies_in(@output.bytes, sample.number).size > 0 }
  claim if result {
    any sample in group { lacks_records(output.bytes, @output.bytes, sample) }
  }

  if group.any(sample => output.condition(sample) is :absent) { return true }
  if input.tag_count() >= @input.tag_count() { return output.tag_count() < @output.tag_count() }

  // An earlier stage lost some records, and those don't count against this one.
  group.any(sample => {
    input.copies(sample.number).size >= @input.copies(sample.number).size
      and output.copies(sample.number).size < @output.copies(sample.number).size
  })
}

fn Baseline.cause_of_loss(
  self,
  sample: Sample,
  input: Pipe,
  output: Pipe,
  run: StageRun,
) -> Outcome {
  if run.ending != @ending { return :stops(run.ending, run.errors) }
  if blame.find(input, output, sample) is some(finding) {
    :damaged(finding)
  } else {
    :loses_records
  }
}

fn outcome_of(sample: Sample, input: Pipe, output: Pipe) -> Outcome {
  if blame.find(input, output, sample) is some(finding) { return :damaged(finding) }
  if output.condition(sample) is :intact { :unharmed } else { :untested(:timed_out) }
}

// Whether the sample needs a stand-in to get through the stage. Text that goes out of sight, as
// when it's compressed, is only blocked by a stage that brings its stand-in back and not the text.
pub fn Baseline.blocks(self, trial: Trial, output: Pipe) -> Bool {
  Trial { sample, outcome } = trial
  match outcome {
    :unharmed | :fails_afterward(_, _) => false
    :damaged(_) | :stops(_, _) | :loses_records => true
    :untested(obstacle) => (obstacle is :timed_out | :lost_together or not has_tag(@input, sample))
      and has_tag(@output, sample)
      and output.condition(sample) is not :intact
  }
}

fn has_tag(pipe: Pipe, sample: Sample) -> Bool { not pipe.copies(sample.number).is_empty() }
