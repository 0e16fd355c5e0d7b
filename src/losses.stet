// The rule on when a probe's run has lost records.
//
// It has if a text is gone from its output, or if it dropped copies of some text. The count of all
// the tags decides which texts are looked at for that.
import ./baseline { Baseline }
import ./pipes { Pipe, copies_in, tags_in }
import ./samples { Sample }
import ./stand_ins

// The output has fewer tags than it had with stand-ins: the sample's own, or in all.
pub spec fn lacks_records(output: [u8], baseline_output: [u8], sample: Sample) -> Bool {
  opaque

  copies_in(output, sample.number).size < copies_in(baseline_output, sample.number).size
    or tags_in(output) < tags_in(baseline_output)
}

// `input` and `output` are the pipes of the stage's run with the text of the samples in `group`.
pub fn has_lost_records(baseline: Baseline, group: [Sample], input: Pipe, output: Pipe) -> Bool {
  proved require not group.is_empty()
  proved require every sample in group { copies_in(baseline.output.text, sample.number).size > 0 }
  claim if result {
    any sample in group { lacks_records(output.text, baseline.output.text, sample) }
  }

  if group.any(sample => output.condition(sample) is :absent) { return true }
  match shortage(baseline, input, output) {
    :no_shortage => false
    // A text may also make the stage lose the records of others, which are there as stand-ins.
    :from_this_stage => {
      prove lacks_records(output.text, baseline.output.text, group[0])
      group.any(sample => drops_copies(baseline, sample, input, output))
        or other_stand_ins(input, group).any(other => drops_copies(baseline, other, input, output))
    }
    // The records that an earlier stage lost don't count against this one.
    :from_earlier => group.any(sample => {
      input.copies(sample.number).size >= baseline.input.copies(sample.number).size
        and drops_copies(baseline, sample, input, output)
    })
  }
}

// The stage wrote the text less often than its stand-in. That isn't enough, since a stage may
// repeat only ASCII. So it also wrote the text less often than it read it, with its mark or
// without.
fn drops_copies(baseline: Baseline, sample: Sample, input: Pipe, output: Pipe) -> Bool {
  claim if result { lacks_records(output.text, baseline.output.text, sample) }

  if output.copies(sample.number).size >= baseline.output.copies(sample.number).size {
    return false
  }

  (before, after) = (input.marks(sample), output.marks(sample))
  after.in_place < before.in_place
    or after.copies - after.in_place < before.copies - before.in_place
}

// Whether a run has fewer tags in all than the baseline, and where they went.
type Shortage = no_shortage | from_this_stage | from_earlier

fn shortage(baseline: Baseline, input: Pipe, output: Pipe) -> Shortage {
  (tags_read, baseline_read) = (input.tag_count(), baseline.input.tag_count())
  (tags_written, baseline_written) = (output.tag_count(), baseline.output.tag_count())
  if tags_read >= baseline_read {
    return if tags_written < baseline_written { :from_this_stage } else { :no_shortage }
  }

  // The stage read fewer, as after one that repeats only ASCII names. Then the two runs are
  // compared in proportion, unless it leaves out tags even with stand-ins.
  is_further_short = tags_written < baseline_written
    and baseline_written >= baseline_read
    and tags_written * baseline_read < baseline_written * tags_read
  if is_further_short { :from_this_stage } else { :from_earlier }
}

// The stand-ins of the samples that aren't in `group`, as long as the earlier stages left them.
fn other_stand_ins(records: Pipe, group: [Sample]) -> List<Sample> {
  others = records.tag_numbers().filter(number => not group.any(sample => sample.number == number))
  others.map(number => {
    at = records.copies(number)[0]
    Sample { number, text: stand_ins.letter.repeat(records.text.skip(at, stand_ins.letters) - at) }
  })
}
