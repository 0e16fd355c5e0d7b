// Runs shell lines as a pipeline, with a tap in every pipe.
import error
import exec
import net
import tasks
import ./tap { Recording }

pub type Ending = exited(Int) | killed(signal: Int) | timed_out

// How a stage ended, and what it wrote to its output and to its standard error.
pub data StageRun { output: Recording, errors: List<u8>, ending: Ending }

// Returns one result for each command. Stages that are still running after `timeout` are killed.
pub fn run(commands: [Text], input: [u8], timeout: Duration) -> List<StageRun> {
  require not commands.is_empty()
  claim if succeeds { result.size == commands.size }

  children = commands.map(command => start(command))
  (_, runs) = tasks.limit_waits(
    timeout,
    () => tasks.all(
      () => tap.feed(stream(children[0], :input), input),
      () => tasks.map_index(children.size, index => {
        sink: net.ConnId? = if index + 1 < children.size {
          stream(children[index + 1], :input)
        } else {
          none
        }

        watch(children[index], sink)
      }),
    ),
  )

  // The last stage goes first, so that none of them sees its input end early.
  for index, child in reverse children {
    if runs[index].ending is :timed_out { _ = exec.stop(child, :kill, 0s) }
  }

  runs
}

pub fn run_alone(command: Str, input: [u8], timeout: Duration) -> StageRun {
  run([command], input, timeout)[0]
}

fn start(command: Str) -> exec.Child {
  options = exec.Start {
    input: :pipe,
    output: :pipe,
    error: :pipe,
    // A stage isn't over until all that it started has ended, since any of that may still write.
    group: :tree(forever),
    input_permit: exec.any_input(),
  }

  match exec.start(exec.any_program("/bin/sh", ["-c", "--", command]), options) {
    :started(child) => child
    :not_runnable => fail error.other("/bin/sh can't be run")
    :failed(cause) => fail error.other("/bin/sh didn't start: {cause}")
  }
}

fn stream(child: exec.Child, which: exec.Stream) -> net.ConnId {
  Exec.stream(child, which) else panic("all of a stage's streams are pipes")
}

fn watch(child: exec.Child, sink: net.ConnId?) -> StageRun {
  output_pipe = stream(child, :output)
  error_pipe = stream(child, :error)
  (output, errors) =
    tasks.all(() => tap.relay(output_pipe, sink), () => tap.relay(error_pipe, none))

  ending: Ending = match exec.wait_for_end(child) {
    :exited(code) => :exited(code)
    :killed(signal) => :killed(signal)
    :timed_out => :timed_out
    :gone => panic("nothing else waits for a stage")
  }

  StageRun { output, errors: errors.bytes, ending }
}
