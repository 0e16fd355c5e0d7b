// syllatap [OPTIONS] STAGE...
import cli
import io
import ./bad_bytes { is_utf8 }
import ./baseline { are_intact_in }
import ./chain { StageRun }
import ./course { Course, Traced }
import ./forms { Form, Forms, Span, are_apart }
import ./given { Name, Names }
import ./pipes { text_of }
import ./probe { Probe }
import ./records { Header, Layout, Template }
import ./report { Report }
import ./samples { Sample }
import ./supply
import ./trace
import ./verdict { Verdict }
import ./words

// Finds which command of a pipeline garbles Inuktitut syllabics.
data Options {
  stages: Stages,  // the pipeline's commands in order, each as one shell line
  record: Template = `{id},{name},7,B`,  // one record, as the first stage reads it
  header: Header?,  // a line that goes before the records
  name: Names,  // a name to send along with the made-up ones
  form: List<Span>,  // how pipe N or pipes N-M are written: html, json, utf-16le or utf-16be
  all: Bool,  // show the bytes of every finding, and not one of each kind
  save: cli.File?,  // keep the bytes of each pipe in this folder
  timeout: Timeout?,  // kill any run of the commands that takes longer than this
}

Options is cli.Cli {
  stages as "STAGE"
  record as "--record TEMPLATE"
  header as "--header LINE"
  name as "--name TEXT"
  form as "--form N=FORM"
  save as "--save FOLDER"
  timeout as "--timeout DURATION"
}

type Stages = List<Text> where it.size > 0
type Timeout = Duration where it > 0s, "has to be more than 0s"

// Pipe 0 is the first stage's input, and pipe n is the output of stage n.
fn save_pipes(folder: Path, input: [u8], runs: [StageRun]) {
  io.make_folders(folder)
  io.save("{folder}/pipe-0", input)
  for index, stage in runs { io.save("{folder}/pipe-{index + 1}", stage.output.bytes) }

  // An earlier, longer pipeline may have left more.
  for entry in io.list(folder) {
    if entry.stat.kind is :file and pipe_number(entry.name) is some(number) and number > runs.size {
      io.remove("{folder}/{entry.name}")
    }
  }
}

// Returns none unless a pipe could have been saved under just this name.
fn pipe_number(file_name: Str) -> Int? {
  number = try (try file_name.strip_prefix("pipe-")).parse_digits(10)
  if file_name == "pipe-{number}" { number } else { none }
}

fn Options.layout(self) -> Layout { Layout { header: @header, record: @record } }

// As a `where` on Options, this would keep the limits from tracing --save to its option.
fn Options.form_problem(self) -> LogLine? {
  if @form.any(span => span.last > @stages.size) {
    return "--form names a pipe past the last stage"
  }

  if are_apart(@form) { none } else { "--form names a pipe twice" }
}

fn Options.name_problem(self) -> LogLine? {
  if @name.any(name => @layout().may_form_tag_with(name.text)) {
    return "--name can't contain ZQ and four digits, or form them with the record"
  }

  none
}

fn Options.forms(self) -> Forms { Forms { spans: @form } }

fn Options.report(self) -> Report { Report { commands: @stages, shows_all: @all } }

// `first_runs` are the first trace's, once it's been made.
fn trace_pipeline(options: Options, course: Course, first_runs: [StageRun]) -> Traced {
  // The trace is that of a real run of these stages, on the records that it's compared with.
  claim if succeeds {
    any chain.run(commands, input, _) returned runs {
      commands == options.stages and input == result.input and runs == result.runs
    }
  }

  claim if succeeds {
    result.course == course
      and result.given == options.name
      and result.runs.size == options.stages.size
      and trace.is_trace_of(
        result.trace,
        course.names(options.name),
        course.order,
        result.input,
        result.runs,
        options.forms(),
      )
  }

  // Every name is in those records, and so is every given one unless this is the long run.
  claim if succeeds {
    all = course.names(options.name)
    (course is :long or samples.ends_with_given(all, options.name))
      and every name in all { records.is_sent_in(result.input, name, course.order) }
  }

  names = course.names(options.name)
  input = options.layout().render(names, course.order)
  runs = chain.run(options.stages, input, options.timeout else forever)
  found = trace.follow(names, course.order, input, runs, options.forms())
  bad = if course is :start { bad_bytes.find(input, runs, found.passages, first_runs) } else { [] }
  Traced { course, given: options.name, input, runs, trace: found, bad_bytes: bad }
}

// The pipes that are saved are those that the latest offsets refer to.
fn save_and_print(options: Options, traced: Traced) {
  if options.save is some(folder) { save_pipes(folder.path(), traced.input, traced.runs) }
  io.write_stdout(options.report().describe_trace(traced))
}

fn probe_stages(options: Options) -> List<Probe> {
  // Every given name gets a result in every stage's probe.
  claim if succeeds {
    result.size == options.stages.size and every found in result {
      every name in options.name {
        any trial in found.trials { trial.sample.is_given and trial.sample.text == name.text }
      }
    }
  }

  all = samples.for_probes(options.name)
  io.write_stdout(report.introduce_probes(all))

  probe.probe_stages(
    all,
    options.layout(),
    options.stages.size,
    (index, input) => chain.run_alone(options.stages[index], input, options.timeout else forever),
    (index, found) => io.write_stdout(options.report().describe_probe(found, index)),
    options.forms(),
  )
}

fn conclude(options: Options, outcome: Verdict, traced: Traced, probes: [Probe]) -> Verdict {
  io.write_stdout(options.report().conclude(outcome, traced.trace, probes))
  outcome
}

spec fn was_seen_to_deliver(
  course: Course,
  added: [Name],
  stage_count: Int,
  last_form: Form,
) -> Bool {
  any trace_pipeline(_, taken, _) returned traced {
    taken == course
      and traced.runs.size == stage_count
      and traced.runs.all(stage => stage.ending is :exited(0))
      and traced.bad_bytes.is_empty()
      and traced.runs.last() is some(last)
      and every name in course.names(added) {
        course.order.is_intact_in(text_of(last.output, last_form), name)
      }
  }
}

spec fn was_seen_to_pass(stage: Int, form: Form, all: [Sample]) -> Bool {
  any supply.run_once(index, _, _) returned got {
    index == stage and got.ending is :exited(0) and are_intact_in(text_of(got.output, form), all)
  }
}

// Each stage that read valid UTF-8 wrote it too, unless its output is UTF-16, or wasn't valid with
// ASCII in place of the texts either.
spec fn keeps_utf8(traced: Traced, probes: [Probe], forms: Forms) -> Bool {
  probes.size == traced.runs.size and every stage, ran in traced.runs {
    if (if stage == 0 {
      traced.input.utf8() is not none
    } else {
      is_utf8(traced.runs[stage - 1].output)
    }) {
      is_utf8(ran.output)
        or forms.of(stage + 1) is :utf_16le | :utf_16be
        or not is_utf8(probes[stage].runs.rehearsal.output)
    }
  }
}

fn run(options: Options) -> Verdict {
  // A pipeline is clean only if it succeeded and delivered every name intact on every course, and
  // each stage alone wrote every syllabic and name intact and succeeded.
  claim if succeeds and result is :clean {
    every course: Course {
      was_seen_to_deliver(
        course,
        options.name,
        options.stages.size,
        options.forms().of(options.stages.size),
      )
    }
  }

  claim if succeeds and result is :clean {
    every stage in 0..options.stages.size {
      was_seen_to_pass(stage, options.forms().of(stage + 1), samples.for_probes(options.name))
    }
  }

  // Nor is it clean if a stage broke the UTF-8 of the first trace's cards.
  claim if succeeds and result is :clean {
    any trace_pipeline(_, taken, _) returned traced {
      taken is :first
        and any probe_stages(_) returned probes { keeps_utf8(traced, probes, options.forms()) }
    }
  }

  // Or if a word of the header or the record is gone from them.
  claim if succeeds and result is :clean {
    any trace_pipeline(_, taken, _) returned traced {
      taken is :first
        and traced.runs.last() is some(last)
        and every word in words.of(options.layout()) {
          words.is_in_sight(
            text_of(last.output, options.forms().of(options.stages.size)),
            word,
            samples.names(options.name),
          )
        }
    }
  }

  first = trace_pipeline(options, :first, [])
  save_and_print(options, first)
  probes = probe_stages(options)
  so_far = verdict.judge(first, probes)
  if so_far is not :clean { return conclude(options, so_far, first, probes) }

  for course in [Course.start, Course.long] {
    later = trace_pipeline(options, course, first.runs)
    outcome = verdict.judge(later, probes)
    if outcome is not :clean {
      save_and_print(options, later)
      return conclude(options, outcome, later, probes)
    }
  }

  bad = bad_bytes.find_in_first_trace(first.input, first.runs, probes, options.forms())
  lost = words.find_lost(
    words.of(options.layout()),
    samples.names(options.name),
    first.runs,
    options.forms(),
  )
  if bad.is_empty() and lost.is_empty() { return conclude(options, :clean, first, probes) }
  io.write_stdout(report.conclude_with_doubts(bad, lost))
  :incomplete
}

fn main() -> u8 {
  options = cli.read<Options>("syllatap") catch e { return cli.report(e) }
  if (options.form_problem() else options.name_problem()) is some(problem) {
    return cli.report(cli.invalid("syllatap", problem))
  }

  result = run(options) catch e {
    // The report's reader has gone, as after `| head`.
    if e is io.Error { reason: :closed, .. } { return 141 }
    return io.report(2, "syllatap: {e}")
  }

  result.exit_code
}
