// Tries each stage alone with clean text.
import ./baseline { Baseline, Trial }
import ./chain { StageRun }
import ./pipes { Pipe }
import ./records { Layout }
import ./samples { Sample }
import ./supply { Batch, Runs, Supply }
import ./tags { TagNumber }

// When a run fails or loses records, it's repeated for about this many parts of its samples. Halves
// would take nearly twice as many runs for a stage that fails on every character.
const parts_per_split = 8

// `runs` leaves out the runs that were repeated with fewer samples.
pub data Probe { trials: List<Trial>, runs: Runs }

pub fn Probe.found_harm(self) -> Bool { @trials.any(trial => trial.outcome.is_harm()) }

// `run` runs one stage on some input, and `tell` is given each stage's probe as soon as it's done.
pub fn probe_stages<E>(
  all: [Sample],
  layout: Layout,
  stage_count: Size,
  run: fn(Size, [u8]) -> StageRun fails E,
  tell: fn(Size, Probe) fails E,
) -> List<Probe> {
  var source = Supply.new(layout, all), probes = List<Probe>()
  for stage in 0..stage_count {
    runs = source.run_stage(run)
    (found, blocked) = judge_stage(source, runs, run)
    tell(stage, found)
    probes.push(found)
    if stage + 1 < stage_count { source.advance(runs, blocked, run) }
  }

  probes
}

// Also returns the samples that need a stand-in to get through the stage.
fn judge_stage<E>(
  source: Supply,
  runs: Runs,
  run: fn(Size, [u8]) -> StageRun fails E,
) -> (Probe, Set<TagNumber>) {
  expected = Baseline {
    input: source.rehearsed,
    output: Pipe.new(runs.rehearsal.output),
    ending: runs.rehearsal.ending,
  }

  var trials = List<Trial>(), blocked = Set<TagNumber>()
  for index, batch in source.batches {
    found = judge_batch(batch, runs.of_batches[index], expected, source, run)
    output = Pipe.new(runs.of_batches[index].output)
    for trial in found {
      if expected.blocks(trial, output) { blocked.add(trial.sample.number) }
    }

    trials.append(found)
  }

  trials.sort_by_int(
    trial => source.all.find(trial.sample) else panic("a batch has no other samples")
  )
  (Probe { trials, runs }, blocked)
}

// `whole` is the stage's run with the batch. If that isn't enough, it's run with parts of the
// batch.
fn judge_batch<E>(
  batch: Batch,
  whole: StageRun,
  expected: Baseline,
  source: Supply,
  run: fn(Size, [u8]) -> StageRun fails E,
) -> List<Trial> {
  first = expected.judge(batch, whole)
  retried = retry(first.suspects, expected, source, run)

  // The smaller runs can't clear a stage of a loss that none of them explains.
  if first.has_lost_records and retried.all(trial => trial.outcome is :unharmed) {
    return first.trials
      + first.suspects.map(sample => Trial { sample, outcome: :untested(:lost_together) })
  }

  first.trials + retried
}

// Runs the stage with smaller and smaller groups of the suspects, until each has an outcome.
fn retry<E>(
  suspects: [Sample],
  expected: Baseline,
  source: Supply,
  run: fn(Size, [u8]) -> StageRun fails E,
) -> List<Trial> {
  var trials = List<Trial>(), pending = split(suspects)
  while pending.pop() is some(part) {
    batch = source.batch_of(part, run)
    judgment = expected.judge(batch, run(source.stage(), batch.records.bytes))
    trials.append(judgment.trials)
    pending.append(split(judgment.suspects))
  }

  trials
}

fn split(group: [Sample]) -> List<List<Sample>> {
  group.chunks(max(group.size / parts_per_split, 1)).map(part => copy part)
}
