import ./baseline { Outcome }
import ./chain { Ending }
import ./helpers { forms_of, stalled_after, wrote }
import ./reading
import ./spellings { Spelling }

const some_samples: List<Sample> = [
  Sample { number: 1, text: "ᐊ" },
  Sample { number: 2, text: "ᐅ" },
  Sample { number: 3, text: "ᒥ" },
  Sample { number: 4, text: "\u{11ab2}" },
  Sample { number: 5, text: "ᐊᒥᐊᒥ" },
]

// Probes a pipeline, and returns a word for each sample in its last stage.
fn last_outcomes(stage_count: Size, run: fn(Size, [u8]) -> StageRun) -> Text {
  layout = Layout { header: none, record: `{name},7` }
  probes = probe_stages(some_samples, layout, stage_count, run, (_, _) => {})
  probes[stage_count - 1].trials.map(trial => word_for(trial.outcome)).join(" ")
}

fn outcomes(run: fn([u8]) -> StageRun) -> Text { last_outcomes(1, (_, input) => run(input)) }

fn word_for(outcome: Outcome) -> Text {
  match outcome {
    :unharmed => "unharmed"
    :damaged(finding) => "{finding.damage.kinds[0]}"
    :stops(_, _) => "stops"
    :loses_records => "loses_records"
    :fails_afterward(_, _) => "fails_afterward"
    :untested(obstacle) => "{obstacle}"
  }
}

test "only the samples that a stage changes are harmed" {
  expect outcomes(input => wrote(input.replace("ᒥ", "?")))
    == "unharmed unharmed replaced unharmed replaced"
}

test "trimming byte 85 from the end of a field is caught" {
  expect outcomes(input => wrote(input.replace([0x85, ','], ",")))
    == "unharmed cut_inside unharmed unharmed unharmed"
}

test "the stage gets clean text, in the shape that earlier stages gave the records" {
  var inputs = List<List<u8>>()
  _ = last_outcomes(2, (stage, input) => {
    if stage == 0 { return wrote("[zq0001xxxqz] [zq0004xxxx]") }
    inputs.push(input)
    wrote(input)
  })

  expect inputs.map(input => input.utf8_lossy())
    == ["[zq0001xxxqz] [zq0004xxxx]", "[zq0001ᐊqz] [zq0004\u{11ab2}]"]
}

test "a sample whose stand-in was cut earlier, or is filtered out here, isn't tested" {
  expect last_outcomes(2, (stage, input) => {
    if stage == 1 { return wrote(input.replace("ZQ0002", "")) }
    wrote(input.split('\n').map(line => line.first_items(14)).join("\n"))
  }) == "unharmed not_passed_on unharmed unharmed not_delivered"
}

test "nothing is tested if the stage doesn't finish even with stand-ins" {
  expect outcomes(input => StageRun { ..wrote(input), ending: :timed_out })
    == "timed_out timed_out timed_out timed_out timed_out"
}

test "a stage that dies with its output half written harms only what it died of" {
  // Its output ends inside the character of the record before.
  crash = outcomes(input => {
    at = input.find_bytes("ZQ0002ᐅ") else return wrote(input)
    wrote(input[..at - 5], code: 1)
  })

  expect crash == "unharmed stops unharmed unharmed unharmed"
}

test "a stage that quietly skips some records harms their samples" {
  expect outcomes(input => {
    wrote(input.split('\n').filter(line => not line.contains("ᒥ")).join("\n"))
  }) == "unharmed unharmed loses_records unharmed loses_records"
}

test "a stage that loses one of a sample's records and changes the other shows the change" {
  expect outcomes(input => wrote(input.replace("ZQ0002ᐅ,7\n", "").replace("ᐅ", "?")))
    == "unharmed replaced unharmed unharmed unharmed"
}

// Leaves out every line after the fourth that has syllabics.
fn tire(input: [u8]) -> StageRun {
  var seen = 0
  repeat_lines(input, line => {
    if not line.is_ascii() { seen += 1 }
    if seen > 4 { 0 } else { 1 }
  })
}

test "a stage that only loses records when it has many syllabics isn't cleared" {
  expect outcomes(tire) == List.filled(5, "lost_together").join(" ")
}

test "nor does it keep those from a later stage" {
  expect last_outcomes(2, (stage, input) => if stage == 0 { tire(input) } else { wrote(input) })
    == all_unharmed
}

test "a stage that carries on is judged by its output, whatever its exit code" {
  expect outcomes(input => {
    wrote(input.replace("ᐅ", ""), code: if input.contains("ᐅ") { 1 } else { 0 })
  }) == "unharmed dropped unharmed unharmed unharmed"
}

test "a stage that writes everything and then fails is tried until the cause is found" {
  ending = each(Ending.exited(1), :killed(11))
  expect outcomes(input => {
    if input.contains("ᒥ") { StageRun { ..wrote(input), ending } } else { wrote(input) }
  }) == "unharmed unharmed fails_afterward unharmed fails_afterward"
}

test "no character is charged with a failure that ASCII causes too" {
  fails_with_text = each(true, false)
  expect outcomes(
    input => wrote(input, code: if input.is_ascii() or fails_with_text { 1 } else { 0 })
  ) == all_unharmed
}

test "a run that times out isn't repeated, and what wasn't read isn't judged" {
  var runs = 0
  stalled = outcomes(input => {
    runs += 1
    at = input.find_bytes("ᐅ") else return wrote(input)
    stalled_after(input[..at + 1])
  })

  expect stalled == "unharmed timed_out timed_out timed_out timed_out" and runs == 2
}

const all_unharmed = "unharmed unharmed unharmed unharmed unharmed"

// Writes each line as many times as `count` says.
fn repeat_lines(input: [u8], count: fn(Str) -> Size) -> StageRun {
  wrote(input.utf8_lossy().lines().map(line => "{line}\n".repeat(count(line))).join(""))
}

test "a stage isn't judged by a stand-in that has more characters than the text" {
  copies_if_long = each(0, 2)
  expect outcomes(input => {
    repeat_lines(input, line => if line.char_count() > 15 { copies_if_long } else { 1 })
  }) == all_unharmed
}

test "a record that an earlier stage leaves out isn't charged to a later one" {
  expect last_outcomes(3, (stage, input) => match stage {
    0 => repeat_lines(input, line => if line.size > 20 { 0 } else { 1 })
    1 => wrote(input.utf8_lossy().lines().map(line => "{line.pad_end(30)}\n").join(""))
    else => wrote(input.replace("ZQ0002ᐅ,", ""))
  }) == "unharmed loses_records unharmed unharmed unharmed"
}

test "text that's harmed out of sight still reaches a later stage clean" {
  expect last_outcomes(3, (stage, input) => match stage {
    0 => wrote(input.replace("ᒥ", "?").reversed())
    1 => wrote(input.reversed())
    else => wrote(input.replace("ᒥ", ""))
  }) == "unharmed unharmed dropped unharmed dropped"
}

test "a stage that hangs on some text doesn't keep it from a later one" {
  expect last_outcomes(2, (stage, input) => {
    at = input.find_bytes("ᐅ") else return wrote(input)
    if stage == 1 { return wrote(input) }
    stalled_after(input[..at])
  }) == all_unharmed
}

table Reaction  | outcome: Str {
  keep          | "unharmed"
  drop          | "dropped"
  question_mark | "replaced"
  doubled       | "lengthened"
  skip_record   | "loses_records"
  crash         | "stops"
  fail_at_end   | "fails_afterward"
}

// Writes each line as `rewrite` gives it, but reacts to each sample's text as `plan` says. It fails
// at a line that `rewrite` can't read.
fn run_lines(input: [u8], all: [Sample], plan: [Reaction], rewrite: fn([u8]) -> Text?) -> StageRun {
  var output = List<u8>(), code = 0
  for read in input.split('\n').filter(line => not line.is_empty()) {
    line = rewrite(read) else return wrote(output, code: 2)
    index = all.find_where(sample => line.contains(sample.text))
    text = if index is some(at) { all[at].text } else { "-" }
    match if index is some(at) { plan[at] } else { Reaction.keep } {
      :keep => output.extend(line)
      :drop => output.extend(line.replace(text, ""))
      :question_mark => output.extend(line.replace(text, "?".repeat(text.char_count())))
      :doubled => output.extend(line.replace(text, text.repeat(2)))
      :skip_record => continue
      :crash => return wrote(output, code: 1)
      :fail_at_end => {
        output.extend(line)
        code = 3
      }
    }

    output.push('\n')
  }

  wrote(output, code: code)
}

test "whatever a stage does to each character, the probe says just that" (plan: [Reaction; 20]) {
  characters = samples.characters()[..plan.size]
  found = probe_stages(
    characters,
    Layout { header: none, record: `{id},{name}` },
    1,
    (_, input) => run_lines(input, characters, plan, line => line.utf8_lossy()),
    (_, _) => {},
  )[0]

  for index, trial in found.trials { expect word_for(trial.outcome) == plan[index].outcome }
}

// What a stage may write besides a record.
type Extra = nothing | login | repeat | previous | first | mark

// A stage may do one thing for ASCII records, and another for the rest.
data Extras { for_ascii: Extra, for_others: Extra, has_own_line: Bool }

// Writes back every record that it reads.
fn Extras.write(self, input: [u8]) -> StageRun {
  lines = input.utf8_lossy().lines().map(line => "{line}")
  var output = ""
  for index, line in lines {
    extra = match if line.is_ascii() { @for_ascii } else { @for_others } {
      :nothing => ""
      :login => line.lower_ascii()
      :repeat => line
      :previous => lines[max(index - 1, 0)]
      :first => lines[0]
      :mark => "QZ"
    }

    output.add("{line}{if @has_own_line { "\n" } else { "," }}{extra}\n")
  }

  wrote(output)
}

test "a stage that writes back every record isn't said to lose any, whatever else it writes" (
  stages: [Extras; 2],
) {
  for count in 1..=stages.size {
    expect last_outcomes(count, (stage, input) => stages[stage].write(input)) == all_unharmed
  }
}

// Each of these loses records because of ᒥ. The last writes that text's own, and then gives up.
type Loss = marked | unmarked | unmarked_of_doubled | all_later

fn Loss.write(self, input: [u8]) -> StageRun {
  var has_given_up = false
  repeat_lines(input, line => {
    (has_marked, has_unmarked) = (line.contains("3ᒥQZ"), line.contains("3ᒥ,"))
    is_lost = if self is :marked {
      has_marked
    } else if self is :all_later {
      has_given_up
    } else {
      has_unmarked
    }

    if has_unmarked { has_given_up = true }
    if is_lost { 0 } else if self is :unmarked_of_doubled { 2 } else { 1 }
  })
}

const login = Extras { for_ascii: :login, for_others: :nothing, has_own_line: false }

test "a login hides no loss of records, by its own stage or the next" {
  loss = each(Loss.all)
  expected = "unharmed unharmed loses_records unharmed unharmed"
  expect outcomes(input => loss.write(input)) == expected
  expect outcomes(input => loss.write(login.write(input).output.bytes)) == expected
  expect last_outcomes(2, (stage, input) => {
    if stage == 0 { login.write(input) } else { loss.write(input) }
  }) == expected
}

test "a stage after a login may leave it out, or cut off the marks, or keep every other record" {
  (leaves_out, cuts_marks, halves) = (each(true, false), each(true, false), each(true, false))
  expect last_outcomes(2, (stage, input) => {
    if stage == 0 { return login.write(input) }
    var output = ""
    for index, line in input.utf8_lossy().lines() {
      if halves and index % 2 == 1 { continue }
      kept = if leaves_out { line.cut(',').0 } else { line }
      output.add(if cuts_marks { kept.replace("QZ", "") + "\n" } else { "{kept}\n" })
    }

    wrote(output)
  }) == all_unharmed
}

// None contains another. The last has far more bytes than characters.
const column_samples: List<Sample> = [
  Sample { number: 1, text: "ᐊ" },
  Sample { number: 2, text: "\u{11ab2}" },
  Sample { number: 3, text: "ᒥ-ᓕ" },
  Sample { number: 4, text: "ᓯᕿᓂᖅᓯᕿᓂᖅ" },
]

// The stages of a pipeline, in order. The filters pass lines on without looking at their columns.
type Role = first_filter | pad | second_filter | card | last_filter

type Slack = Int where 0 <= it <= 30
type SampleIndex = Int where 0 <= it <= 3

// Each name's column is `slack` wider than the longest name needs, and the grade comes last.
data Columns { counts_bytes: Bool, slack: Slack, aligns_right: Bool, has_two_names: Bool }

data Fault { role: Role, sample: SampleIndex, reaction: Reaction }

fn Columns.units(self, bytes: [u8]) -> List<List<u8>> {
  if @counts_bytes { return bytes.map(byte => [byte]) }
  bytes.utf8_lossy().char_list().map(character => copy "{character}".bytes)
}

fn Columns.width(self) -> Int { @units("ZQ0004{column_samples[3].text}QZ").size + @slack }

fn Columns.pad(self, line: [u8]) -> Text {
  var text = ""
  for name in line.split(',') {
    spaces = " ".repeat(max(@width() - @units(name).size, 0))
    text.add(if @aligns_right { spaces + name.utf8_lossy() } else { name.utf8_lossy() + spaces })
  }

  text + "7"
}

// Returns none if the grade isn't in its place.
fn Columns.read(self, line: [u8]) -> Text? {
  units = @units(line)
  end = @width() * (if @has_two_names { 2 } else { 1 })
  if units.size != end + 1 { return none }
  units[..end].chunks(@width()).map(field => field.join([]).trim().utf8_lossy()).join(" / ")
}

fn plan_of(role: Role, faults: [Fault]) -> List<Reaction> {
  List.filled_by(column_samples.size, sample => {
    faults.first_where(fault => fault.role == role and fault.sample == sample)?.reaction else :keep
  })
}

test "each stage is charged with its own faults alone, whatever the columns" (
  columns: Columns,
  faults: [Fault],
) {
  record = if columns.has_two_names { `{name},{name}` } else { `{name}` }
  probes = probe_stages(
    column_samples,
    Layout { header: none, record },
    Role.all.size,
    (stage, input) => run_lines(input, column_samples, plan_of(Role.all[stage], faults), line => {
      match Role.all[stage] {
        :pad => columns.pad(line)
        :card => columns.read(line)
        :first_filter | :second_filter | :last_filter => line.utf8_lossy()
      }
    }),
    (_, _) => {},
  )

  expect probes.all(found => found.trials.map(trial => trial.sample) == column_samples)
  for sample in 0..column_samples.size {
    for stage, role in Role.all {
      reaction = plan_of(role, faults)[sample]
      expect word_for(probes[stage].trials[sample].outcome) == reaction.outcome

      // There's no telling how this stage would have laid out the text that it harms.
      if reaction is not :keep | :fail_at_end
          and role is :pad | :card
          and not columns.counts_bytes {
        break
      }
    }
  }
}

// Two of these would read as other text, if they were written in a form just as they are.
const given_samples: List<Sample> = [
  Sample { number: 1, text: "ᓯᓚ &amp; &#77;", is_given: true },
  Sample { number: 2, text: `"ᐊᒥ"\n\u140a`, is_given: true },
  Sample { number: 3, text: "Renée O'Neil Tagaq", is_given: true },
  Sample { number: 4, text: "Mary", is_given: true },
]

test "each stage is charged with its own faults alone, whatever the forms" (
  spellings: [Spelling; 5],
  faults: [Fault],
) {
  all = each(column_samples, given_samples)
  forms = forms_of(spellings)
  probes = probe_stages(
    all,
    Layout { header: none, record: `{id},{name},R&D\7` },
    Role.all.size,
    (stage, input) => {
      text = reading.read(forms.of(stage), input)
      plan = plan_of(Role.all[stage], faults)
      run = run_lines(text, all, plan, line => line.utf8_lossy())
      StageRun {
        ..wrote(spellings[stage].write(run.output.bytes.utf8_lossy())),
        ending: run.ending,
      }
    },
    (_, _) => {},
    forms,
  )

  for stage, role in Role.all {
    expect probes[stage].trials.map(trial => word_for(trial.outcome))
      == plan_of(role, faults).map(reaction => "{reaction.outcome}")
  }
}

test "a harmed text is put back in the pipe's form, and the rest is just what the stage wrote" {
  spelling = each(Spelling.all)
  layout = Layout { header: none, record: `{name},é` }
  var inputs = List<List<u8>>()
  _ = probe_stages(
    column_samples,
    layout,
    2,
    (stage, input) => {
      if stage == 0 {
        return wrote(spelling.write(input.utf8_lossy().replace("ᒥ", "?")))
      }

      inputs.push(input)
      wrote(input)
    },
    (_, _) => {},
    forms_of([spelling, spelling]),
  )

  put_back = match spelling.form {
    :html => copy "&#5285;-&#5333;".bytes
    :json => copy `\u14a5-\u14d5`.bytes
    :utf_8 | :utf_16le | :utf_16be => spelling.write("ᒥ-ᓕ")
  }

  expect inputs.any(input => input.contains(concat([
    spelling.write("ZQ0003"),
    put_back,
    spelling.write("QZ,é\n"),
  ])))
  expect inputs.any(input => input.starts_with(spelling.write("ZQ0001ᐊQZ,é\nZQ0001ᐊ,é\n")))
}

type ColumnWidth = Int where 15 <= it <= 90

test "columns that count a form's bytes are laid out for a text that's put back in it" (
  width: ColumnWidth,
  aligns_right: Bool,
  harmed: [Bool; 4],
) {
  spelling = each(Spelling.decimal, :lower_json, :little_endian)
  space = spelling.write(" ")
  room = width * space.size
  plan = harmed.map(is_harmed => if is_harmed { Reaction.drop } else { Reaction.keep })

  // The first stage cuts or pads each name to its column, and the second needs the grade after it.
  probes = probe_stages(
    column_samples,
    Layout { header: none, record: `{name}` },
    2,
    (stage, input) => {
      end = spelling.write("7\n")
      if stage == 1 {
        is_aligned = input.chunks(room + end.size).all(line => line.ends_with(end))
        return if is_aligned { wrote(input) } else { wrote("", code: 2) }
      }

      kept = run_lines(input, column_samples, plan, line => line.utf8_lossy()).output.bytes
      wrote(kept.utf8_lossy().lines().flat_map(line => {
        name = copy spelling.write(line).first_items(room)
        spaces = space.repeat((room - name.size) / space.size)
        if aligns_right { spaces + name + end } else { name + spaces + end }
      }))
    },
    (_, _) => {},
    forms_of([spelling, spelling]),
  )

  expect not probes[1].found_harm()
  for index, sample in column_samples {
    if spelling.write("ZQ0000{sample.text}").size <= room {
      expect word_for(probes[1].trials[index].outcome) == "unharmed"
    }
  }
}
