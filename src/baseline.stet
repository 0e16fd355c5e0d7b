// Judges one run of a stage, by comparing it with the stage's baseline: its run with nothing but
// stand-ins.
import ./additions
import ./blame { pushes_marks }
import ./chain { Ending, StageRun }
import ./findings { Finding }
import ./forms { Form }
import ./losses { lacks_records }
import ./pipes { Pipe, copies_in, is_intact_in, source_of, text_of }
import ./reading { Source }
import ./samples { Sample }
import ./stand_ins
import ./supply { Batch }

pub type Outcome =
  | unharmed
  | damaged(Finding)
  | stops(Ending, errors: List<u8>)  // With this sample alone, the stage fails before it's done.
  | loses_records  // The same, but the stage doesn't admit it.
  | fails_afterward(Ending, errors: List<u8>)  // The sample comes out intact, so it's not harmed.
  | untested(Obstacle)

pub table Obstacle | description: Str {
  not_delivered    | "earlier stages cut, drop or hide even ASCII in their place"
  not_passed_on    | "this stage drops or hides even ASCII in their place"
  timed_out        | "the time ran out"
  lost_together    | "records go missing when they're all sent, but not in smaller groups"
  unclear          | "it can't be told whether this stage added bytes at the end"
}

pub fn Outcome.is_harm(self) -> Bool { self is :damaged(_) | :stops(_, _) | :loses_records }

pub data Trial { sample: Sample, outcome: Outcome }

// What one run shows. `suspects` are the samples that have to be tried again in smaller groups.
pub data Judgment { trials: List<Trial>, suspects: List<Sample>, has_lost_records: Bool }

// The baseline's two pipes, and how it ended.
pub data Baseline { input: read Pipe, output: Pipe, ending: Ending }

// What a run has to show for a trial to be true. `form` is that of the stage's output, and
// `baseline_output` is what that read as for stand-ins.
pub spec fn is_shown_by(
  trial: Trial,
  input: Source,
  run: StageRun,
  form: Form,
  baseline_output: [u8],
) -> Bool {
  opaque

  sample = trial.sample
  output = text_of(run.output, form)
  is_intact_in(input.text(), sample) and match trial.outcome {
    :unharmed => is_intact_in(output, sample)
    :damaged(finding) =>
      finding.sample == sample and blame.is_shown_by(finding, input, source_of(run.output, form))
    :stops(ending, _) => ending == run.ending and lacks_records(output, baseline_output, sample)
    :loses_records => lacks_records(output, baseline_output, sample)
    :fails_afterward(ending, _) =>
      ending == run.ending and ending is not :exited(0) and is_intact_in(output, sample)
    :untested(_) => false
  }
}

pub spec fn Baseline.is_shown(self, trial: Trial, input: Pipe, run: StageRun) -> Bool {
  is_shown_by(trial, input.source(), run, @output.form, @output.text)
}

pub spec fn has_trial(trials: [Trial], sample: Sample) -> Bool {
  any trial in trials { trial.sample == sample }
}

pub spec fn are_unharmed(trials: [Trial]) -> Bool {
  every trial in trials { trial.outcome is :unharmed }
}

pub spec fn are_intact_in(bytes: [u8], group: [Sample]) -> Bool {
  every sample in group { is_intact_in(bytes, sample) }
}

// The stage succeeded, and wrote each sample intact and as often as its stand-in.
pub spec fn is_sound(run: StageRun, form: Form, baseline_output: [u8], group: [Sample]) -> Bool {
  output = text_of(run.output, form)
  run.ending is :exited(0)
    and are_intact_in(output, group)
    and every sample in group { not lacks_records(output, baseline_output, sample) }
}

pub fn Baseline.judge(self, batch: Batch, run: StageRun) -> Judgment {
  // Whatever is said of a sample, it went in intact and this run shows it.
  claim every trial in result.trials {
    trial.outcome is :untested(_) or @is_shown(trial, batch.records, run)
  }

  // No sample is passed over.
  claim every sample in batch.samples {
    has_trial(result.trials, sample) or result.suspects.has(sample)
  }

  // A run that loses records clears no sample, and any other leaves only intact ones in doubt.
  claim if result.has_lost_records {
    every trial in result.trials { trial.outcome is not :unharmed }
  } else {
    are_intact_in(text_of(run.output, @output.form), result.suspects)
  }

  // A sound run is charged with nothing.
  claim if is_sound(run, @output.form, @output.text, batch.samples) {
    result.suspects.is_empty() and every trial in result.trials { not trial.outcome.is_harm() }
  }

  input = batch.records
  var untested = List<Trial>(), testable = List<Sample>()
  for index, sample in batch.samples {
    invariant every done in batch.samples[..index] {
      has_trial(untested, done) or testable.has(done)
    }

    invariant every member in testable {
      batch.samples.has(member) and @can_test(member, input.text)
    }

    if @obstacle(sample, input) is some(obstacle) {
      untested.push(Trial { sample, outcome: :untested(obstacle) })
    } else {
      testable.push(sample)
    }
  }

  if testable.is_empty() {
    return Judgment { trials: untested, suspects: [], has_lost_records: false }
  }

  output = Pipe.new(run.output, @output.form)
  is_alone = batch.samples.size == 1
  if run.ending is :timed_out or not losses.has_lost_records(self, testable, input, output) {
    (trials, suspects) = @judge_each(testable, input, output, run, is_alone)
    return Judgment { trials: untested + trials, suspects, has_lost_records: false }
  }

  // A stage that stops at one character loses the records after it, and may leave an innocent one
  // half written. So nothing is concluded from such a run until it has just one sample.
  if not is_alone {
    return Judgment { trials: untested, suspects: testable, has_lost_records: true }
  }

  sample = batch.samples[0]
  trial = Trial { sample, outcome: @cause_of_loss(sample, input, output, run) }
  Judgment { trials: [trial], suspects: [], has_lost_records: true }
}

// Judges a run that lost no records. If the stage failed, as it didn't with stand-ins, then each
// sample that came out intact is a suspect.
fn Baseline.judge_each(
  self,
  group: [Sample],
  input: Pipe,
  output: Pipe,
  run: StageRun,
  is_alone: Bool,
) -> (List<Trial>, List<Sample>) {
  proved require output.source() == source_of(run.output, @output.form)
    and are_intact_in(input.text, group)
  claim every trial in result.0 {
    trial.outcome is :untested(_) or @is_shown(trial, input, run)
  }

  claim every sample in group { has_trial(result.0, sample) or result.1.has(sample) }
  claim are_intact_in(output.text, result.1)
  claim if run.ending is :exited(0) and are_intact_in(output.text, group) {
    are_cleared(result.0, input.text, output.text) and result.1.is_empty()
  }

  has_failed = run.ending is not :exited(0) | :timed_out and run.ending != @ending
  var trials = List<Trial>(), suspects = List<Sample>()
  for sample in group {
    invariant if run.ending is :exited(0) and are_intact_in(output.text, group) {
      are_cleared(trials, input.text, output.text) and suspects.is_empty()
    }

    if blame.find(input, output, sample) is some(finding) {
      trials.push(Trial { sample, outcome: :damaged(finding) })
    } else if output.condition(sample) is :changed or @may_have_grown(sample, input, output) {
      trials.push(Trial { sample, outcome: :untested(:unclear) })
    } else if output.condition(sample) is not :intact {
      trials.push(Trial { sample, outcome: :untested(:timed_out) })
    } else if not has_failed {
      trials.push(Trial { sample, outcome: :unharmed })
    } else if is_alone {
      trials.push(Trial { sample, outcome: :fails_afterward(run.ending, run.errors) })
    } else {
      suspects.push(sample)
    }
  }

  (trials, suspects)
}

// Each sample is unharmed, or else in doubt because its marks were moved.
spec fn are_cleared(trials: [Trial], input: [u8], output: [u8]) -> Bool {
  every trial in trials {
    trial.outcome is :unharmed
      or (trial.outcome is :untested(:unclear) and pushes_marks(input, output, trial.sample))
  }
}

// A name whose marks were pushed past a separator counts as intact, since it may just fill its
// column. But then its stand-in is likely to fill the column too.
fn Baseline.may_have_grown(self, sample: Sample, input: Pipe, output: Pipe) -> Bool {
  claim if result { pushes_marks(input.text, output.text, sample) }

  additions.were_pushed(input.marks(sample), output.marks(sample)) and @has_marked_stand_in(sample)
}

// Whether the sample's stand-in, of either length, came out with its end marks right after it.
fn Baseline.has_marked_stand_in(self, sample: Sample) -> Bool {
  @output.marks(stand_ins.of(sample)).are_in_place()
    or @output.marks(stand_ins.short(sample)).are_in_place()
}

spec fn Baseline.can_test(self, sample: Sample, input: [u8]) -> Bool {
  is_intact_in(input, sample) and copies_in(@output.text, sample.number).size > 0
}

fn Baseline.obstacle(self, sample: Sample, input: Pipe) -> Obstacle? {
  claim if result is none { @can_test(sample, input.text) }

  if input.condition(sample) is not :intact or not has_tag(@input, sample) { return :not_delivered }
  if @ending is :timed_out { return :timed_out }
  if has_tag(@output, sample) { none } else { :not_passed_on }
}

fn Baseline.cause_of_loss(
  self,
  sample: Sample,
  input: Pipe,
  output: Pipe,
  run: StageRun,
) -> Outcome {
  proved require output.source() == source_of(run.output, @output.form)
    and is_intact_in(input.text, sample)
  proved require lacks_records(output.text, @output.text, sample)
  claim result.is_harm()
  claim @is_shown(Trial { sample, outcome: result }, input, run)

  if run.ending != @ending { return :stops(run.ending, run.errors) }
  if blame.find(input, output, sample) is some(finding) {
    :damaged(finding)
  } else {
    :loses_records
  }
}

// Whether the sample needs a stand-in to get through the stage. Text that goes out of sight, as
// when it's compressed, is only blocked by a stage that brings its stand-in back and not the text.
pub fn Baseline.blocks(self, trial: Trial, output: Pipe) -> Bool {
  Trial { sample, outcome } = trial
  match outcome {
    :unharmed | :fails_afterward(_, _) => false
    :damaged(_) | :stops(_, _) | :loses_records | :untested(:unclear) => true
    :untested(obstacle) => (obstacle is :timed_out | :lost_together or not has_tag(@input, sample))
      and has_tag(@output, sample)
      and output.condition(sample) is not :intact
  }
}

fn has_tag(pipe: Pipe, sample: Sample) -> Bool { not pipe.copies(sample.number).is_empty() }
