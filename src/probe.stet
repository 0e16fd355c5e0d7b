// Tries each stage alone with clean text.
import ./baseline { Baseline, Trial, are_intact_in, are_unharmed, has_trial, is_shown_by, is_sound }
import ./chain { StageRun }
import ./forms { Form, Forms }
import ./pipes { Pipe, text_of }
import ./reading { Source }
import ./records { Layout }
import ./samples { Sample }
import ./supply { Batch, Runs, Supply, run_once, was_run }
import ./tags { TagNumber }

// When a run fails or loses records, it's repeated for about this many parts of its samples. Halves
// would take nearly twice as many runs for a stage that fails on every character.
const parts_per_split = 8

// `runs` leaves out the runs that were repeated with fewer samples.
pub data Probe { trials: List<Trial>, runs: Runs }

pub fn Probe.found_harm(self) -> Bool { @trials.any(trial => trial.outcome.is_harm()) }

// Unless the sample wasn't tested, a real run of this stage shows what the trial says.
pub spec fn was_seen(trial: Trial, stage: Int, forms: Forms, baseline_output: [u8]) -> Bool {
  trial.outcome is :untested(_) or any run_once(index, bytes, _) returned got {
    index == stage
      and is_shown_by(
        trial,
        Source { form: forms.of(stage), bytes },
        got,
        forms.of(stage + 1),
        baseline_output,
      )
  }
}

pub spec fn is_from_real_runs(found: Probe, stage: Int, forms: Forms) -> Bool {
  baseline = found.runs.baseline
  baseline_output = text_of(baseline.output, forms.of(stage + 1))
  (any run_once(index, _, _) returned got { index == stage and got == baseline })
    and every trial in found.trials { was_seen(trial, stage, forms, baseline_output) }
}

// The trials clear the samples only if the run wrote them all intact, and charge it with no harm if
// it was sound.
pub spec fn agree_with(
  trials: [Trial],
  whole: StageRun,
  form: Form,
  baseline_output: [u8],
  group: [Sample],
) -> Bool {
  (if are_unharmed(trials) { are_intact_in(text_of(whole.output, form), group) })
    and if is_sound(whole, form, baseline_output, group) {
      every trial in trials { not trial.outcome.is_harm() }
    }
}

// The stage was run on just these records, and its probe agrees with that run.
pub spec fn is_probed_with(
  input: [u8],
  found: Probe,
  stage: Int,
  form: Form,
  all: [Sample],
) -> Bool {
  found.runs.of_batches is [whole]
    and was_run(stage, input, whole)
    and agree_with(found.trials, whole, form, text_of(found.runs.baseline.output, form), all)
}

// What the stage before this one wrote when it was probed, or `first` if there's none.
pub spec fn written_before(stage: Int, probes: [Probe], first: [u8]) -> [u8] {
  if probes.get(stage - 1) is some(earlier) and earlier.runs.of_batches is [whole] {
    whole.output.bytes
  } else {
    first
  }
}

// `run` runs one stage on some input, and `tell` is given each stage's probe as soon as it's done.
pub fn probe_stages<E>(
  all: [Sample],
  layout: Layout,
  stage_count: Size,
  run: fn(Size, [u8]) -> StageRun fails E,
  tell: fn(Size, Probe) fails E,
  forms: Forms = Forms {},
) -> List<Probe> {
  // Every stage gets a probe, and every sample a trial in it.
  claim if succeeds { result.size == stage_count }
  claim if succeeds {
    every found in result {
      every sample in all { has_trial(found.trials, sample) }
    }
  }

  claim if succeeds {
    every stage, found in result { is_from_real_runs(found, stage, forms) }
  }

  // Until a stage fails to pass some sample, each is probed with just what the one before it wrote.
  spec first = layout.render(all)
  claim if succeeds {
    every stage, found in result {
      if every earlier in 0..stage { are_unharmed(result[earlier].trials) } {
        is_probed_with(written_before(stage, result, first), found, stage, forms.of(stage + 1), all)
      }
    }
  }

  var source = Supply.new(layout, all, forms), probes = List<Probe>()
  for stage in 0..stage_count {
    invariant probes.size == stage and source.all == all and source.forms == forms
    invariant stage == stage_count or source.stage() == stage

    invariant if stage < stage_count and every found in probes { are_unharmed(found.trials) } {
      source.is_just(written_before(stage, probes, first))
    }

    runs = source.run_stage(run)
    (found, blocked) = judge_stage(source, runs, run)
    tell(stage, found)
    probes.push(found)
    if stage + 1 < stage_count { source.advance(runs, blocked, run) }
  }

  probes
}

spec fn is_shown_by_one_of(trial: Trial, batches: [Batch], runs: Runs, form: Form) -> Bool {
  baseline_output = text_of(runs.baseline.output, form)
  any index, got in runs.of_batches {
    index < batches.size
      and is_shown_by(trial, batches[index].records.source(), got, form, baseline_output)
  }
}

// Also returns the samples that need a stand-in to get through the stage.
fn judge_stage<E>(
  source: Supply,
  runs: Runs,
  run: fn(Size, [u8]) -> StageRun fails E,
) -> (Probe, Set<TagNumber>) {
  spec form = source.output_form()
  spec baseline_output = text_of(runs.baseline.output, form)
  proved require runs.of_batches.size == source.batches.size
  claim if succeeds { result.0.runs == runs }
  claim if succeeds {
    every sample in source.all { has_trial(result.0.trials, sample) }
  }

  claim if succeeds {
    every trial in result.0.trials {
      was_seen(trial, source.stage(), source.forms, baseline_output)
        or is_shown_by_one_of(trial, source.batches, runs, form)
    }
  }

  claim if succeeds and are_unharmed(result.0.trials) { result.1.is_empty() }
  claim if succeeds and source.batches is [batch] {
    agree_with(result.0.trials, runs.of_batches[0], form, baseline_output, batch.samples)
  }

  baseline = Baseline {
    input: source.baseline_input,
    output: Pipe.new(runs.baseline.output, source.output_form()),
    ending: runs.baseline.ending,
  }

  var trials = List<Trial>(), blocked = Set<TagNumber>()
  for index, batch in source.batches {
    invariant every done in source.batches[..index] {
      every sample in done.samples { has_trial(trials, sample) }
    }

    invariant every trial in trials {
      was_seen(trial, source.stage(), source.forms, baseline_output)
        or is_shown_by_one_of(trial, source.batches, runs, form)
    }

    invariant if are_unharmed(trials) { blocked.is_empty() }
    invariant index > 0 or trials.is_empty()
    invariant if index == 1 {
      agree_with(trials, runs.of_batches[0], form, baseline_output, source.batches[0].samples)
    }

    found = judge_batch(batch, runs.of_batches[index], baseline, source, run)
    output = Pipe.new(runs.of_batches[index].output, source.output_form())
    for trial in found {
      invariant if are_unharmed(trials) and are_unharmed(found) { blocked.is_empty() }

      if baseline.blocks(trial, output) { blocked.add(trial.sample.number) }
    }

    trials.append(found)
  }

  trials.sort_by_int(
    trial => source.all.find(trial.sample) else panic("a batch has no other samples")
  )
  (Probe { trials, runs }, blocked)
}

// `whole` is the stage's run with the batch. If that isn't enough, it's run with parts of the
// batch.
fn judge_batch<E>(
  batch: Batch,
  whole: StageRun,
  baseline: Baseline,
  source: Supply,
  run: fn(Size, [u8]) -> StageRun fails E,
) -> List<Trial> {
  proved require baseline.output.form == source.output_form()
  claim if succeeds {
    every sample in batch.samples { has_trial(result, sample) }
  }

  claim if succeeds {
    every trial in result {
      was_seen(trial, source.stage(), source.forms, baseline.output.text)
        or baseline.is_shown(trial, batch.records, whole)
    }
  }

  claim if succeeds {
    agree_with(result, whole, baseline.output.form, baseline.output.text, batch.samples)
  }

  first = baseline.judge(batch, whole)
  retried = retry(first.suspects, baseline, source, run)

  // The smaller runs can't clear a stage of a loss that none of them explains.
  if first.has_lost_records and retried.all(trial => trial.outcome is :unharmed) {
    return first.trials
      + first.suspects.map(sample => Trial { sample, outcome: :untested(:lost_together) })
  }

  first.trials + retried
}

// Runs the stage with smaller and smaller groups of the suspects, until each has an outcome.
fn retry<E>(
  suspects: [Sample],
  baseline: Baseline,
  source: Supply,
  run: fn(Size, [u8]) -> StageRun fails E,
) -> List<Trial> {
  proved require baseline.output.form == source.output_form()
  claim if succeeds {
    every sample in suspects { has_trial(result, sample) }
  }

  claim if succeeds {
    every trial in result {
      was_seen(trial, source.stage(), source.forms, baseline.output.text)
    }
  }

  claim if succeeds and suspects.is_empty() { result.is_empty() }

  var trials = List<Trial>(), pending = split(suspects)
  while pending.pop() is some(part) {
    invariant every trial in trials {
      was_seen(trial, source.stage(), source.forms, baseline.output.text)
    }

    invariant every sample in suspects {
      has_trial(trials, sample) or any group in pending { group.has(sample) }
    }

    batch = source.batch_of(part, run)
    judgment = baseline.judge(batch, run_once(source.stage(), batch.records.own_bytes(), run))
    trials.append(judgment.trials)
    pending.append(split(judgment.suspects))
  }

  trials
}

fn split(group: [Sample]) -> List<List<Sample>> {
  claim every sample in group {
    any part in result { part.has(sample) }
  }

  claim if group.is_empty() { result.is_empty() }

  size = max(group.size / parts_per_split, 1)
  var parts = List<List<Sample>>(), done = 0
  while done < group.size {
    next = min(done + size, group.size)
    parts.push(group[done..next])
    done = next
  }

  parts
}
