// syllatap [OPTIONS] STAGE...
import cli
import io
import ./baseline { are_intact_in }
import ./chain { StageRun }
import ./probe { Probe }
import ./records { Header, Layout, Template }
import ./report { Report }
import ./samples { Sample }
import ./supply
import ./trace { Trace }
import ./verdict { Verdict }

// Finds which command of a pipeline garbles Inuktitut syllabics.
data Options {
  stages: Stages,  // the pipeline's commands in order, each as one shell line
  record: Template = `{id},{name},7,B`,  // one record, as the first stage reads it
  header: Header?,  // a line that goes before the records
  all: Bool,  // show the bytes of every finding, and not one of each kind
  save: cli.File?,  // keep the bytes of each pipe in this folder
  timeout: Timeout?,  // kill any run of the commands that takes longer than this
}

Options is cli.Cli {
  stages as "STAGE"
  record as "--record TEMPLATE"
  header as "--header LINE"
  save as "--save FOLDER"
  timeout as "--timeout DURATION"
}

type Stages = List<Text> where it.size > 0
type Timeout = Duration where it > 0s, "has to be more than 0s"

// Pipe 0 is the first stage's input, and pipe n is the output of stage n.
fn save_pipes(folder: Path, input: [u8], runs: [StageRun]) {
  io.make_folders(folder)
  io.save("{folder}/pipe-0", input)
  for index, stage in runs { io.save("{folder}/pipe-{index + 1}", stage.output.bytes) }

  // An earlier, longer pipeline may have left more.
  for entry in io.list(folder) {
    if entry.stat.kind is :file and pipe_number(entry.name) is some(number) and number > runs.size {
      io.remove("{folder}/{entry.name}")
    }
  }
}

// Returns none unless a pipe could have been saved under just this name.
fn pipe_number(file_name: Str) -> Int? {
  number = try (try file_name.strip_prefix("pipe-")).parse_digits(10)
  if file_name == "pipe-{number}" { number } else { none }
}

fn Options.layout(self) -> Layout { Layout { header: @header, record: @record } }

fn Options.report(self) -> Report { Report { commands: @stages, shows_all: @all } }

fn trace_pipeline(options: Options) -> (Trace, List<StageRun>) {
  // The trace is that of a real run of these stages, on the records that it's compared with.
  claim if succeeds {
    any chain.run(commands, input, _) returned runs {
      commands == options.stages
        and runs == result.1
        and trace.is_trace_of(result.0, samples.names(), input, runs)
    }
  }

  claim if succeeds { result.1.size == options.stages.size }

  names = samples.names()
  input = options.layout().render(names)
  runs = chain.run(options.stages, input, options.timeout else forever)
  if options.save is some(folder) { save_pipes(folder.path(), input, runs) }

  found = trace.follow(names, input, runs)
  io.write_stdout(options.report().describe_trace(found, runs))
  (found, runs)
}

fn probe_stages(options: Options) -> List<Probe> {
  all = samples.for_probes()
  io.write_stdout(report.introduce_probes(all))

  probe.probe_stages(
    all,
    options.layout(),
    options.stages.size,
    (index, input) => chain.run_alone(options.stages[index], input, options.timeout else forever),
    (index, found) => io.write_stdout(options.report().describe_probe(found, index)),
  )
}

spec fn delivers(names: [Sample], runs: [StageRun], stage_count: Int) -> Bool {
  runs.size == stage_count
    and runs.all(stage => stage.ending is :exited(0))
    and runs.last() is some(last)
    and are_intact_in(last.output.bytes, names)
}

spec fn was_seen_to_pass(stage: Int, all: [Sample]) -> Bool {
  any supply.run_once(index, _, _) returned got {
    index == stage and got.ending is :exited(0) and are_intact_in(got.output.bytes, all)
  }
}

fn run(options: Options) -> Verdict {
  // A pipeline is clean only if it succeeded and delivered every name intact, and then each stage
  // alone wrote every syllabic and name intact and succeeded.
  claim if succeeds and result is :clean {
    any trace_pipeline(_) returned traced {
      delivers(samples.names(), traced.1, options.stages.size)
    }
  }

  claim if succeeds and result is :clean {
    every stage in 0..options.stages.size { was_seen_to_pass(stage, samples.for_probes()) }
  }

  (found, runs) = trace_pipeline(options)
  probes = probe_stages(options)
  result = verdict.judge(found, runs, probes)
  io.write_stdout(options.report().conclude(result, found, probes))
  result
}

fn main() -> u8 {
  options = cli.read<Options>("syllatap") catch e { return cli.report(e) }
  result = run(options) catch e {
    // The report's reader has gone, as after `| head`.
    if e is io.Error { reason: :closed, .. } { return 141 }
    return io.report(2, "syllatap: {e}")
  }

  result.exit_code
}
