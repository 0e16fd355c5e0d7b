// syllatap [OPTIONS] STAGE...
import cli
import io
import ./bad_bytes { is_utf8 }
import ./baseline { are_intact_in }
import ./cards
import ./chain { StageRun }
import ./course { Course, Traced }
import ./forms { Form, Forms, Span, are_apart }
import ./given { Name, Names }
import ./pipes { text_of }
import ./probe { Probe }
import ./records { Header, Layout, Template }
import ./report { Report }
import ./samples { Sample }
import ./supply
import ./trace
import ./verdict { Verdict }
import ./words

// Finds which command of a pipeline garbles Inuktitut syllabics.
data Options {
  stages: Stages,  // the pipeline's commands in order, each as one shell line
  record: Template = `{id},{name},7,B`,  // one record, as the first stage reads it
  header: Header?,  // a line that goes before the records
  name: Names,  // a name to send along with the made-up ones
  form: List<Span>,  // how pipe N or pipes N-M are written: html, json, utf-16le or utf-16be
  all: Bool,  // show the bytes of every finding, and not one of each kind
  save: cli.File?,  // keep the bytes of each pipe in this folder
  timeout: Timeout?,  // kill any run of the commands that takes longer than this
}

Options is cli.Cli {
  stages as "STAGE"
  record as "--record TEMPLATE"
  header as "--header LINE"
  name as "--name TEXT"
  form as "--form N=FORM"
  save as "--save FOLDER"
  timeout as "--timeout DURATION"
}

type Stages = List<Text> where it.size > 0
type Timeout = Duration where it > 0s, "has to be more than 0s"

// Pipe 0 is the first stage's input, and pipe n is the output of stage n.
fn save_pipes(folder: Path, input: [u8], runs: [StageRun]) {
  io.make_folders(folder)
  io.save("{folder}/pipe-0", input)
  for index, stage in runs { io.save("{folder}/pipe-{index + 1}", stage.output.bytes) }

  // An earlier, longer pipeline may have left more.
  for entry in io.list(folder) {
    if entry.stat.kind is :file and pipe_number(entry.name) is some(number) and number > runs.size {
      io.remove("{folder}/{entry.name}")
    }
  }
}

// Returns none unless a pipe could have been saved under just this name.
fn pipe_number(file_name: Str) -> Int? {
  number = try (try file_name.strip_prefix("pipe-")).parse_digits(10)
  if file_name == "pipe-{number}" { number } else { none }
}

fn Options.layout(self) -> Layout { Layout { header: @header, record: @record } }

// As a `where` on Options, this would keep the limits from tracing --save to its option.
fn Options.form_problem(self) -> LogLine? {
  if @form.any(span => span.last > @stages.size) {
    return "--form names a pipe past the last stage"
  }

  if are_apart(@form) { none } else { "--form names a pipe twice" }
}

fn Options.name_problem(self) -> LogLine? {
  if @name.any(name => @layout().may_form_tag_with(name.text)) {
    return "--name can't contain ZQ and four digits, or form them with the record"
  }

  none
}

fn Options.forms(self) -> Forms { Forms { spans: @form } }

fn Options.report(self) -> Report { Report { commands: @stages, shows_all: @all } }

fn trace_pipeline(options: Options, course: Course) -> Traced {
  // The trace is that of a real run of these stages, on the records that it's compared with.
  claim if succeeds {
    any chain.run(commands, input, _) returned runs {
      commands == options.stages and input == result.input and runs == result.runs
    }
  }

  claim if succeeds {
    result.course == course
      and result.given == options.name
      and result.runs.size == options.stages.size
      and trace.is_trace_of(
        result.trace,
        course.names(options.name),
        course.order,
        result.input,
        result.runs,
        options.forms(),
      )
  }

  // Every name is in those records, and so is every given one unless this is the long run.
  claim if succeeds {
    all = course.names(options.name)
    (course is :long or samples.ends_with_given(all, options.name))
      and every name in all { records.is_sent_in(result.input, name, course.order) }
  }

  names = course.names(options.name)
  input = options.layout().render(names, course.order)
  runs = chain.run(options.stages, input, options.timeout else forever)
  found = trace.follow(names, course.order, input, runs, options.forms())
  Traced { course, given: options.name, input, runs, trace: found }
}

// The pipes that are saved are those that the latest offsets refer to.
fn save_and_print(options: Options, traced: Traced) {
  if options.save is some(folder) { save_pipes(folder.path(), traced.input, traced.runs) }
  io.write_stdout(options.report().describe_trace(traced))
}

fn probe_stages(options: Options) -> List<Probe> {
  // Every given name gets a result in every stage's probe.
  claim if succeeds {
    result.size == options.stages.size and every found in result {
      every name in options.name {
        any trial in found.trials { trial.sample.is_given and trial.sample.text == name.text }
      }
    }
  }

  all = samples.for_probes(options.name)
  io.write_stdout(report.introduce_probes(all))

  probe.probe_stages(
    all,
    options.layout(),
    options.stages.size,
    (index, input) => chain.run_alone(options.stages[index], input, options.timeout else forever),
    (index, found) => io.write_stdout(options.report().describe_probe(found, index)),
    options.forms(),
  )
}

// Returns the trace that decides the verdict. That's the first to show anything wrong, and nothing
// is run after it. If none does, it's the first trace, with a last look at its cards.
fn deciding_trace(options: Options, take first: Traced, probes: [Probe]) -> Traced {
  proved require verdict.covers_everything(first, probes)
    and first.given == options.name
    and first.runs.size == options.stages.size

  if verdict.judge(first, probes) is not :clean { return first }
  for course in [Course.start, Course.long] {
    var later = trace_pipeline(options, course)
    if course is :start { cards.check_start_run(edit later, first) }
    if verdict.judge(later, probes) is not :clean { return later }
  }

  cards.check_first_trace(edit first, probes, options.layout(), options.forms())
  first
}

spec fn was_seen_to_deliver(
  course: Course,
  added: [Name],
  stage_count: Int,
  last_form: Form,
) -> Bool {
  any trace_pipeline(_, taken) returned traced {
    taken == course
      and traced.runs.size == stage_count
      and traced.runs.all(stage => stage.ending is :exited(0))
      and traced.runs.last() is some(last)
      and every name in course.names(added) {
        course.order.is_intact_in(text_of(last.output, last_form), name)
      }
  }
}

spec fn was_seen_to_pass(stage: Int, form: Form, all: [Sample]) -> Bool {
  any supply.run_once(index, _, _) returned got {
    index == stage and got.ending is :exited(0) and are_intact_in(text_of(got.output, form), all)
  }
}

spec fn reads_utf8(traced: Traced, stage: Int) -> Bool {
  if 1 <= stage <= traced.runs.size {
    is_utf8(traced.runs[stage - 1].output)
  } else {
    traced.input.utf8() is not none
  }
}

// Each stage that read valid UTF-8 wrote it too, unless its output is UTF-16, or wasn't valid with
// ASCII in place of the texts either.
spec fn keeps_utf8(traced: Traced, probes: [Probe], forms: Forms) -> Bool {
  probes.size == traced.runs.size and every stage, ran in traced.runs {
    if reads_utf8(traced, stage) {
      is_utf8(ran.output)
        or forms.of(stage + 1) is :utf_16le | :utf_16be
        or not is_utf8(probes[stage].runs.baseline.output)
    }
  }
}

// The same for the start run, unless the stage's output in the first trace wasn't valid either.
spec fn keeps_utf8_at_start(start: Traced, first: Traced) -> Bool {
  first.runs.size == start.runs.size and every stage, ran in start.runs {
    if reads_utf8(start, stage) { is_utf8(ran.output) or not is_utf8(first.runs[stage].output) }
  }
}

fn run(options: Options) -> Verdict {
  // A pipeline is clean only if it succeeded and delivered every name intact on every course, and
  // each stage alone wrote every syllabic and name intact and succeeded.
  claim if succeeds and result is :clean {
    every course: Course {
      was_seen_to_deliver(
        course,
        options.name,
        options.stages.size,
        options.forms().of(options.stages.size),
      )
    }
  }

  claim if succeeds and result is :clean {
    every stage in 0..options.stages.size {
      was_seen_to_pass(stage, options.forms().of(stage + 1), samples.for_probes(options.name))
    }
  }

  // Nor is it clean if a stage broke the UTF-8 of the first trace's cards.
  claim if succeeds and result is :clean {
    any trace_pipeline(_, taken) returned traced {
      taken is :first
        and any probe_stages(_) returned probes { keeps_utf8(traced, probes, options.forms()) }
    }
  }

  // Or of the start run's.
  claim if succeeds and result is :clean {
    any trace_pipeline(_, earlier) returned first {
      earlier is :first and any trace_pipeline(_, taken) returned start {
        taken is :start and keeps_utf8_at_start(start, first)
      }
    }
  }

  // Or if a word of the header or the record is gone from the first trace's.
  claim if succeeds and result is :clean {
    any trace_pipeline(_, taken) returned traced {
      taken is :first
        and traced.runs.last() is some(last)
        and every word in words.of(options.layout()) {
          words.is_in_sight(
            text_of(last.output, options.forms().of(options.stages.size)),
            word,
            samples.names(options.name),
          )
        }
    }
  }

  first = trace_pipeline(options, :first)
  save_and_print(options, first)
  probes = probe_stages(options)
  deciding = deciding_trace(options, first, probes)
  if deciding.course is not :first { save_and_print(options, deciding) }

  outcome = verdict.judge(deciding, probes)
  io.write_stdout(options.report().conclude(outcome, deciding, probes))
  outcome
}

fn main() -> u8 {
  options = cli.read<Options>("syllatap") catch e { return cli.report(e) }
  if (options.form_problem() else options.name_problem()) is some(problem) {
    return cli.report(cli.invalid("syllatap", problem))
  }

  result = run(options) catch e {
    // The report's reader has gone, as after `| head`.
    if e is io.Error { reason: :closed, .. } { return 141 }
    return io.report(2, "syllatap: {e}")
  }

  result.exit_code
}
