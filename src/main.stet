// syllatap [OPTIONS] STAGE...
import cli
import io
import ./chain { StageRun }
import ./records { Header, Layout, Template }
import ./report { Report }
import ./samples
import ./trace

// Finds which command of a pipeline garbles Inuktitut syllabics.
data Options {
  stages: Stages,  // the pipeline's commands in order, each as one shell line
  record: Template = `{id},{name},7,B`,  // one record, as the first stage reads it
  header: Header?,  // a line that goes before the records
  all: Bool,  // show the bytes of every finding, and not one of each kind
  save: cli.File?,  // keep the bytes of each pipe in this folder
  timeout: Timeout?,  // kill any run of the commands that takes longer than this
}

Options is cli.Cli {
  stages as "STAGE"
  record as "--record TEMPLATE"
  header as "--header LINE"
  save as "--save FOLDER"
  timeout as "--timeout DURATION"
}

type Stages = List<Text> where it.size > 0
type Timeout = Duration where it > 0s, "has to be more than 0s"

// Pipe 0 is the first stage's input, and pipe n is the output of stage n.
fn save_pipes(folder: Path, input: [u8], runs: [StageRun]) {
  io.make_folders(folder)
  io.save("{folder}/pipe-0", input)
  for index, stage in runs { io.save("{folder}/pipe-{index + 1}", stage.output.bytes) }
}

fn run(options: Options) {
  layout = Layout { header: options.header, record: options.record }
  names = samples.names()
  input = layout.render(names)
  runs = chain.run(options.stages, input, options.timeout else forever)
  if options.save is some(folder) { save_pipes(folder.path(), input, runs) }

  wording = Report { commands: options.stages, shows_all: options.all }
  io.write_stdout(wording.describe_trace(trace.follow(names, input, runs), runs))
}

fn main() -> u8 {
  options = cli.read<Options>("syllatap") catch e { return cli.report(e) }
  run(options) catch e { return io.report(2, "syllatap: {e}") }
  0
}
