// Looks at the rest of a trace's cards, outside the names. What it finds is put with the trace, and
// keeps the pipeline from being clean, though no stage is blamed for it.
import ./bad_bytes { breaks_utf8, is_utf8 }
import ./course { Traced }
import ./forms { Forms }
import ./probe { Probe }
import ./records { Layout }
import ./samples
import ./words

// A stage is exempt if it changed a name, or didn't write UTF-8 in the first trace either.
pub fn check_start_run(edit start: Traced, first: Traced) {
  require start.trace.passages.size == start.runs.size and first.runs.size == start.runs.size

  claim every bad in start.bad_bytes { bad.is_in(start.runs) }
  claim every stage, run in start.runs {
    reads_utf8 = if stage == 0 {
      start.input.utf8() is not none
    } else {
      is_utf8(start.runs[stage - 1].output)
    }

    start.bad_bytes.any(bad => bad.stage == stage)
      == (start.trace.passages[stage].findings.is_empty()
        and reads_utf8
        and is_utf8(first.runs[stage].output)
        and not is_utf8(run.output))
  }

  start.bad_bytes = bad_bytes.find(start.input, start.runs, stage => {
    not start.trace.passages[stage].findings.is_empty() or not is_utf8(first.runs[stage].output)
  })
}

// A stage is exempt from bad bytes if it writes UTF-16, or if its probe shows that it doesn't write
// UTF-8 for ASCII names either.
pub fn check_first_trace(edit first: Traced, probes: [Probe], layout: Layout, forms: Forms) {
  require probes.size == first.runs.size

  claim every bad in first.bad_bytes { bad.is_in(first.runs) }
  claim every stage in 0..first.runs.size {
    first.bad_bytes.any(bad => bad.stage == stage)
      == (breaks_utf8(stage, first.input, first.runs)
        and not forms.of(stage + 1).is_utf_16()
        and is_utf8(probes[stage].runs.baseline.output))
  }

  first.bad_bytes = bad_bytes.find(first.input, first.runs, stage => {
    forms.of(stage + 1).is_utf_16() or not is_utf8(probes[stage].runs.baseline.output)
  })

  first.lost_words =
    words.find_lost(words.of(layout), samples.names(first.given), first.runs, forms)
}
