// Makes the clean records that a stage is probed with.
//
// A stage expects records in the shape that the earlier ones give them, and that shape can depend
// on the text, as when a column is padded to some number of characters. So the real text goes
// through the earlier stages. Only where one of them would harm it does it go as an ASCII stand-in.
import ./chain { StageRun }
import ./columns { has_columns }
import ./forms { Form, Forms }
import ./pipes { Pipe, is_intact_in, text_of }
import ./records { Layout }
import ./samples { Sample }
import ./stand_ins { Widths }
import ./tags { TagNumber }

// Records that have the text of some samples, and stand-ins for all the others.
pub data Batch { samples: List<Sample>, records: Pipe }

fn Batch.filled_in(records: Pipe, group: [Sample], widths: Widths = Map()) -> Batch {
  Batch { samples: group, records: stand_ins.filled_in(records, group, widths) }
}

// Returns the records, with stand-ins for the samples in `mask` too.
fn Batch.masked(self, mask: Set<TagNumber>, widths: Widths) -> List<u8> {
  stand_ins.masked(@records, @samples.filter(sample => mask.has(sample.number)), widths)
}

// A stage's baseline, which is its run with nothing but stand-ins, and its run with each batch.
pub data Runs { baseline: StageRun, of_batches: List<StageRun> }

// The input of one stage, starting with the first. In each method, `run` runs the stage that has
// the given index.
pub type Supply {
  layout: Layout,
  pub readonly all: List<Sample>,
  pub readonly forms: Forms,
  // For each earlier stage, the samples that go through it as stand-ins.
  masks: List<Set<TagNumber>>,
  widths: Widths = Map(),
  // Whether the earlier stages were seen to write just what they do for stand-ins, with the text in
  // their place. While they do, any batch can be made from `baseline_input` without running them
  // again.
  can_fill_in: Bool,
  // The input of the stage's baseline: the records with nothing but stand-ins.
  pub readonly baseline_input: Pipe,
  // Each sample is in one of these. There's just one while the text can be filled in.
  pub readonly batches: List<Batch>,
}
  claim every sample in @all { is_in_a_batch(sample, @batches) }
  claim is_input(@baseline_input, @forms.of(@masks.size))
  claim every batch in @batches { is_input(batch.records, @forms.of(@masks.size)) }

// A stage is given all of these records, and they're judged in the form of the pipe that it reads.
pub spec fn is_input(records: Pipe, form: Form) -> Bool {
  records.form == form and records.is_complete
}

spec fn is_in_a_batch(sample: Sample, batches: [Batch]) -> Bool {
  any batch in batches { batch.samples.has(sample) }
}

// Every run of a stage goes through here, so that claims can refer to what was really run.
pub fn run_once<E>(stage: Size, input: [u8], run: fn(Size, [u8]) -> StageRun fails E) -> StageRun {
  run(stage, input)
}

pub spec fn was_run(stage: Int, input: [u8], outcome: StageRun) -> Bool {
  any run_once(index, bytes, _) returned got {
    index == stage and bytes == input and got == outcome
  }
}

// All the samples are in one batch, which is just these bytes, and none has needed a stand-in.
pub spec fn Supply.is_just(self, bytes: [u8]) -> Bool {
  @has_masked_nothing()
    and @batches is [batch]
    and batch.samples == @all
    and batch.records.source().bytes == bytes
}

spec fn Supply.has_masked_nothing(self) -> Bool {
  every mask in @masks { mask.is_empty() }
}

pub fn Supply.new(layout: Layout, all: [Sample], forms: Forms) -> Supply {
  claim result.stage() == 0 and result.all == all and result.forms == forms
  claim result.is_just(layout.render(all))

  Supply {
    layout,
    all,
    forms,
    masks: [],
    can_fill_in: true,
    baseline_input: Pipe.of(layout.render(all.map(sample => stand_ins.of(sample)))),
    batches: [Batch { samples: all, records: Pipe.of(layout.render(all)) }],
  }
}

// The index of the stage that this is the input of.
pub fn Supply.stage(self) -> Size { @masks.size }

pub fn Supply.output_form(self) -> Form { @forms.of(@stage() + 1) }

pub fn Supply.run_stage<E>(edit self, run: fn(Size, [u8]) -> StageRun fails E) -> Runs {
  claim @stage() == old @stage() and @all == old @all and @forms == old @forms
  claim if (old self).has_masked_nothing() { @has_masked_nothing() and @batches == old @batches }
  claim if succeeds {
    result.of_batches.size == @batches.size
      and was_run(@stage(), @baseline_input.source().bytes, result.baseline)
      and every index, batch in @batches {
        was_run(@stage(), batch.records.source().bytes, result.of_batches[index])
      }
  }

  runs = Runs {
    baseline: run_once(@stage(), @baseline_input.own_bytes(), run),
    of_batches: @batches.map(batch => run_once(@stage(), batch.records.own_bytes(), run)),
  }

  if not @can_fill_in or not @is_misleading(runs.baseline, runs.of_batches[0]) { return runs }
  @stop_filling_in(run)
  @run_stage(run)
}

// A stage that counts characters may find a stand-in too long, where the text itself fits.
fn Supply.is_misleading(self, baseline: StageRun, real: StageRun) -> Bool {
  baseline_tags = Pipe.new(baseline.output, @output_form()).tag_count()
  output = Pipe.new(real.output, @output_form())
  output.tag_count() > baseline_tags
    or (output.tag_count() < baseline_tags
      and @all.all(sample => output.condition(sample) is :intact))
}

// Moves on to the next stage. `runs` are from the one that was just probed, and `blocked` has the
// samples that can't get through it as they are.
pub fn Supply.advance<E>(
  edit self,
  runs: Runs,
  blocked: Set<TagNumber>,
  run: fn(Size, [u8]) -> StageRun fails E,
) {
  claim if succeeds {
    @stage() == old @stage() + 1 and @all == old @all and @forms == old @forms
  }

  // If the stage passed every sample, the next one gets just what it wrote.
  claim if succeeds
      and old @batches is [batch]
      and (old self).is_just(batch.records.source().bytes)
      and blocked.is_empty()
      and runs.of_batches is [whole]
      and every sample in @all {
        is_intact_in(text_of(whole.output, old @output_form()), sample)
      } {
    @is_just(whole.output.bytes)
  }

  baseline_output = Pipe.of(runs.baseline.output.bytes, @output_form())
  batches = if blocked.is_empty() {
    @written_batches(runs.of_batches)
  } else {
    // A stage that changes even ASCII records may read their columns.
    if baseline_output.text != @baseline_input.text {
      @mask_from_the_start(blocked, baseline_output)
    }

    @batches_past(blocked, runs.baseline, run)
  }

  @masks.push(blocked)
  @batches = batches
  @baseline_input = baseline_output
  if @can_fill_in
      and @batches[0].records.own_bytes()
        != stand_ins.filled_in(@baseline_input, @all).own_bytes() {
    @stop_filling_in(run)
  }
}

// The next stage's batches, if this one blocks nothing. They're what it wrote in these runs.
fn Supply.written_batches(self, runs: [StageRun]) -> List<Batch> {
  form = @output_form()
  var batches = List<Batch>()
  for index, batch in @batches {
    invariant batches.size == index
    invariant every done in 0..index { batches[done].samples == @batches[done].samples }
    invariant every done in batches { is_input(done.records, form) }
    invariant every done in 0..index {
      written = runs[done].output
      if every sample in @batches[done].samples { is_intact_in(text_of(written, form), sample) } {
        batches[done].records.source().bytes == written.bytes
      }
    }

    batches.push(Batch.filled_in(Pipe.new(runs[index].output, form), batch.samples, @widths))
  }

  batches
}

// The next stage's batches, if this one blocks some samples. It's run again with stand-ins for
// those, and their text is put back in what it writes.
fn Supply.batches_past<E>(
  self,
  blocked: Set<TagNumber>,
  baseline: StageRun,
  run: fn(Size, [u8]) -> StageRun fails E,
) -> List<Batch> {
  form = @output_form()
  groups = @groups(blocked)
  var batches = List<Batch>()
  for index, group in groups {
    invariant batches.size == index
    invariant every done in 0..index { batches[done].samples == groups[done] }
    invariant every done in batches { is_input(done.records, form) }

    input = @batch_of(group, run).masked(blocked, @widths)
    output = if input == @baseline_input.own_bytes() {
      copy baseline.output.bytes
    } else {
      run_once(@stage(), input, run).output.bytes
    }

    batches.push(Batch.filled_in(Pipe.of(output, form), group, @widths))
  }

  batches
}

// Sends the samples through all the earlier stages as stand-ins too, so that those stages lay out
// their columns for them. `output` is what this stage wrote for stand-ins.
fn Supply.mask_from_the_start(edit self, blocked: Set<TagNumber>, output: Pipe) {
  for edit mask in @masks { mask.add_all(blocked) }

  // Only columns need a stand-in as wide as the escapes, and it's more likely to be cut.
  form = output.form
  width: Form = if form is not :utf_8 and has_columns(output, @all) { form } else { :utf_8 }
  for number in blocked { @widths[number] = width }
}

// From now on the stand-ins are short, since one of as many bytes could overflow a column.
fn Supply.stop_filling_in<E>(edit self, run: fn(Size, [u8]) -> StageRun fails E) {
  claim @stage() == old @stage() and @all == old @all and @forms == old @forms
  claim if (old self).has_masked_nothing() { @has_masked_nothing() and @batches == old @batches }

  @can_fill_in = false
  groups = @groups(Set())
  @baseline_input = @batch_of([], run).records
  if groups.size <= 1 { return }

  var batches = List<Batch>()
  for index, group in groups {
    invariant batches.size == index
    invariant every done in 0..index { batches[done].samples == groups[done] }
    invariant every done in batches { is_input(done.records, @forms.of(@stage())) }

    batches.push(@batch_of(group, run))
  }

  @batches = batches
}

// Text that took a stand-in's place may not fit its columns, so it's kept apart from the rest.
fn Supply.groups(self, blocked: Set<TagNumber>) -> List<List<Sample>> {
  claim every sample in @all {
    any group in result { group.has(sample) }
  }

  claim if blocked.is_empty() and @has_masked_nothing() { result.size <= 1 }

  if @can_fill_in { return [@all] }
  @all
    .group_by(sample => blocked.has(sample.number) or @masks.any(mask => mask.has(sample.number)))
    .values()
}

// Unless the text can be filled in, this runs all the earlier stages.
pub fn Supply.batch_of<E>(self, group: [Sample], run: fn(Size, [u8]) -> StageRun fails E) -> Batch {
  claim if succeeds {
    result.samples == group and is_input(result.records, @forms.of(@stage()))
  }

  if @can_fill_in { return Batch.filled_in(@baseline_input, group) }

  numbers = Set.of(group.map(sample => sample.number))
  texts =
    @all.map(sample => if numbers.has(sample.number) { sample } else { stand_ins.short(sample) })
  var batch = Batch { samples: group, records: Pipe.of(@layout.render(texts)) }
  for stage, mask in @masks {
    invariant batch.samples == group and is_input(batch.records, @forms.of(stage))

    output =
      Pipe.of(run_once(stage, batch.masked(mask, @widths), run).output.bytes, @forms.of(stage + 1))
    batch = Batch.filled_in(output, group, @widths)
  }

  batch
}
