// syllatap [OPTIONS] STAGE...
import cli
import io
import ./chain

// Finds which command of a pipeline garbles Inuktitut syllabics.
data Options {
  stages: Stages,     // the pipeline's commands in order, each as one shell line
  timeout: Timeout?,  // kill any run of the commands that takes longer than this
}

Options is cli.Cli { stages as "STAGE", timeout as "--timeout DURATION" }

type Stages = List<Text> where it.size > 0
type Timeout = Duration where it > 0s, "has to be more than 0s"

fn run(options: Options) {
  runs = chain.run(options.stages, io.read_stdin(), options.timeout else forever)
  for index, stage in runs {
    Console.print("Stage {index + 1} wrote {stage.output.bytes.size} bytes: {stage.ending}")
  }
}

fn main() -> u8 {
  options = cli.read<Options>("syllatap") catch e { return cli.report(e) }
  run(options) catch e { return io.report(2, "syllatap: {e}") }
  0
}
