// syllatap [OPTIONS] STAGE...
import cli
import io
import ./chain { StageRun }
import ./probe { Probe }
import ./records { Header, Layout, Template }
import ./report { Report }
import ./samples
import ./trace { Trace }
import ./verdict { Verdict }

// Finds which command of a pipeline garbles Inuktitut syllabics.
data Options {
  stages: Stages,  // the pipeline's commands in order, each as one shell line
  record: Template = `{id},{name},7,B`,  // one record, as the first stage reads it
  header: Header?,  // a line that goes before the records
  all: Bool,  // show the bytes of every finding, and not one of each kind
  save: cli.File?,  // keep the bytes of each pipe in this folder
  timeout: Timeout?,  // kill any run of the commands that takes longer than this
}

Options is cli.Cli {
  stages as "STAGE"
  record as "--record TEMPLATE"
  header as "--header LINE"
  save as "--save FOLDER"
  timeout as "--timeout DURATION"
}

type Stages = List<Text> where it.size > 0
type Timeout = Duration where it > 0s, "has to be more than 0s"

// Pipe 0 is the first stage's input, and pipe n is the output of stage n.
fn save_pipes(folder: Path, input: [u8], runs: [StageRun]) {
  io.make_folders(folder)
  io.save("{folder}/pipe-0", input)
  for index, stage in runs { io.save("{folder}/pipe-{index + 1}", stage.output.bytes) }
}

fn Options.layout(self) -> Layout { Layout { header: @header, record: @record } }

fn Options.report(self) -> Report { Report { commands: @stages, shows_all: @all } }

fn trace_pipeline(options: Options) -> (Trace, List<StageRun>) {
  names = samples.names()
  input = options.layout().render(names)
  runs = chain.run(options.stages, input, options.timeout else forever)
  if options.save is some(folder) { save_pipes(folder.path(), input, runs) }

  found = trace.follow(names, input, runs)
  io.write_stdout(options.report().describe_trace(found, runs))
  (found, runs)
}

// The names are tried again too, since a cut only shows in long text, and an earlier stage may have
// kept them from arriving intact.
fn probe_stages(options: Options) -> List<Probe> {
  all = samples.characters() + samples.names()
  io.write_stdout(report.introduce_probes(all))

  probe.probe_stages(
    all,
    options.layout(),
    options.stages.size,
    (index, input) => chain.run_alone(options.stages[index], input, options.timeout else forever),
    (index, found) => io.write_stdout(options.report().describe_probe(found, index)),
  )
}

fn run(options: Options) -> Verdict {
  (found, runs) = trace_pipeline(options)
  probes = probe_stages(options)
  result = verdict.judge(found, runs, probes)
  io.write_stdout(options.report().conclude(result, found, probes))
  result
}

fn main() -> u8 {
  options = cli.read<Options>("syllatap") catch e { return cli.report(e) }
  result = run(options) catch e {
    // The report's reader has gone, as after `| head`.
    if e is io.Error { reason: :closed, .. } { return 141 }
    return io.report(2, "syllatap: {e}")
  }

  result.exit_code
}
