// Sums up a run of the whole pipeline and the probes.
import ./baseline { has_trial }
import ./course { Traced }
import ./probe { Probe }
import ./samples

pub table Verdict | exit_code: u8 {
  clean           | 0
  damaged         | 1
  incomplete      | 3
}

// The results cover every stage, name and syllabic. Empty ones would seem to be clean.
pub spec fn covers_everything(traced: Traced, probes: [Probe]) -> Bool {
  not traced.runs.is_empty()
    and traced.trace.passages.size == traced.runs.size
    and probes.size == traced.runs.size
    and traced.trace.arrivals.size == traced.course.names(traced.given).size
    and every stage in probes {
      every sample in samples.for_probes(traced.given) { has_trial(stage.trials, sample) }
    }
}

pub fn judge(traced: Traced, probes: [Probe]) -> Verdict {
  proved require covers_everything(traced, probes)

  // Damage is never passed over.
  claim if traced.trace.passages.any(passage => not passage.findings.is_empty()) {
    result is :damaged
  }

  claim if probes.any(
    stage => stage.trials.any(trial => trial.outcome is :damaged(_) | :stops(_, _) | :loses_records)
  ) {
    result is :damaged
  }

  // Nor is it reported unless a stage was blamed, a name arrived changed or a probe found harm.
  claim if result is :damaged {
    traced.trace.passages.any(passage => not passage.findings.is_empty())
      or traced.trace.arrivals.has(:changed)
      or any stage in probes {
        any trial in stage.trials { trial.outcome is :damaged(_) | :stops(_, _) | :loses_records }
      }
  }

  // A pipeline is clean exactly if every stage succeeded with no bad byte, no word was lost, every
  // name arrived intact without being changed on the way, and every stage alone passed every sample
  // unharmed and then succeeded.
  claim (result is :clean)
    == (traced.runs.all(stage => stage.ending is :exited(0))
      and traced.bad_bytes.is_empty()
      and traced.lost_words.is_empty()
      and traced.trace.arrivals.all(arrival => arrival is :intact)
      and traced.trace.passages.all(passage => passage.findings.is_empty())
      and every stage in probes {
        stage.trials.all(trial => trial.outcome is :unharmed)
          and stage.runs.of_batches.all(run => run.ending is :exited(0))
      })

  if traced.trace.passages.any(passage => not passage.findings.is_empty())
      or traced.trace.arrivals.any(arrival => arrival is :changed)
      or probes.any(stage => stage.found_harm()) {
    return :damaged
  }

  has_gaps = traced.runs.any(stage => stage.ending is not :exited(0))
    or not traced.bad_bytes.is_empty()
    or not traced.lost_words.is_empty()
    or traced.trace.arrivals.any(arrival => arrival is :unclear | :unseen)
    or probes.any(stage => stage.trials.any(trial => trial.outcome is not :unharmed))
    or probes.any(stage => stage.runs.of_batches.any(run => run.ending is not :exited(0)))
  if has_gaps { :incomplete } else { :clean }
}
