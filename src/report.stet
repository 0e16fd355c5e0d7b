// Words the results for a person.
import system
import ./bad_bytes { BadByte }
import ./baseline { Outcome }
import ./chain { Ending, StageRun }
import ./course { Traced }
import ./damage
import ./findings { Excerpt, Finding }
import ./probe { Probe }
import ./reading
import ./samples { Sample }
import ./show
import ./tags
import ./trace { Passage, Trace }
import ./verdict { Verdict }

// Ten syllabics.
const bytes_per_row = 30

const ranges_per_row = 4

// With `shows_all`, every finding's bytes are shown, and not just one of each kind and those of the
// given names.
pub data Report { commands: List<Text>, shows_all: Bool }

pub fn Report.describe_trace(self, traced: Traced) -> Text {
  Traced { course, runs, trace: found, .. } = traced
  var text = if course is :first { "" } else { "\n" }
  text.add("Following {names(found.arrivals.size)} {course.description}\n")
  for index, passage in found.passages {
    text.add(@heading(index))
    text.add(@describe_passage(passage, index))
    text.add(describe_trouble(runs[index], "It"))
    if traced.bad_bytes.first_where(bad => bad.stage == index) is some(bad) {
      text.add("  It {describe_bad_byte(bad)}\n")
    }
  }

  intact = found.arrivals.count(arrival => arrival is :intact)
  changed = found.arrivals.count(arrival => arrival is :changed)
  unclear = found.arrivals.count(arrival => arrival is :unclear)
  unseen = found.arrivals.count(arrival => arrival is :unseen)
  doubt = if unclear > 0 { ", {unclear} in doubt" } else { "" }
  text + "\nAt the end: {intact} intact, {changed} changed{doubt}, {unseen} not seen.\n"
}

fn describe_bad_byte(bad: BadByte) -> Text {
  "wrote a byte that isn't UTF-8: {show.hex([bad.byte])}{place(bad.stage + 1, bad.at)}"
}

fn Report.heading(self, index: Size) -> Text { "\nStage {index + 1}: {@command(index)}\n" }

fn Report.command(self, index: Size) -> Text {
  show.escaped(system.raw_name_bytes(@commands[index]))
}

fn Report.describe_passage(self, passage: Passage, index: Size) -> Text {
  var text = if passage.entered_intact == 0 {
    "  No name entered intact.\n"
  } else {
    "  {names(passage.entered_intact)} entered intact, and {passage.findings.size} left changed.\n"
  }

  text.add(@describe_findings(passage.findings, index))
  if passage.unclear > 0 {
    text.add("  {names(passage.unclear)} may have had bytes added, here or earlier.\n")
  }

  if passage.vanished > 0 {
    text.add("  {names(passage.vanished)} went out of sight here.\n")
  }

  if passage.restored > 0 { text.add("  It restored {names(passage.restored)}.\n") }
  if passage.reappeared_changed > 0 {
    text.add("  {names(passage.reappeared_changed)} came back into sight changed, ")
    text.add("so no one stage can be blamed.\n")
  }

  text
}

pub fn introduce_probes(all: [Sample]) -> Text {
  "\nProbing each stage alone with {count_samples(all)}\n"
}

pub fn Report.describe_probe(self, found: Probe, index: Size) -> Text {
  findings = found.trials.filter_map(trial => {
    if trial.outcome is :damaged(finding) { finding } else { none }
  })

  var text = @heading(index) + @describe_findings(findings, none)
  others = found.trials.filter(trial => trial.outcome is not :damaged(_))
  for description, group in others.group_by(trial => describe_outcome(trial.outcome)) {
    members = group.map(trial => trial.sample)
    text.add(match group[0].outcome {
      :unharmed | :untested(_) => "  {count_samples(members)}: {description}\n"
      :stops(_, errors) | :fails_afterward(_, errors) =>
        describe_group(members, description) + last_message(errors, "    ")
      :loses_records | :damaged(_) => describe_group(members, description)
    })
  }

  text.add(describe_trouble(found.runs.baseline, "It"))
  if found.runs.of_batches.first_where(run => not is_explained(run.ending, found)) is some(run) {
    text.add(describe_trouble(run, "With syllabics, it"))
  }

  text
}

// Whether the rest of a probe's report accounts for one of its runs ending in this way.
fn is_explained(ending: Ending, found: Probe) -> Bool {
  if ending is :exited(0) or ending == found.runs.baseline.ending { return true }
  if ending is :timed_out {
    found.trials.any(trial => trial.outcome is :untested(:timed_out))
  } else {
    found.found_harm() or found.trials.any(trial => trial.outcome is :fails_afterward(_, _))
  }
}

fn describe_outcome(outcome: Outcome) -> Text {
  match outcome {
    :unharmed => "unharmed"
    :damaged(finding) => damage.describe([finding.damage])
    :stops(ending, _) => "the stage stopped early and {describe_ending(ending)}"
    :loses_records => "records went missing"
    :fails_afterward(ending, _) => "came out intact, but the stage then {describe_ending(ending)}"
    :untested(obstacle) => "not tested, because {obstacle.description}"
  }
}

// `traced` is the trace that the verdict was reached on.
pub fn Report.conclude(self, result: Verdict, traced: Traced, probes: [Probe]) -> Text {
  match result {
    :clean => "\nNo damage: every name arrived intact, and no stage harms any syllabic.\n"
    :incomplete =>
      "\n{describe_cards(traced)}No damage was found, but not everything could be checked.\n"
    :damaged => "\n" + @name_culprits(traced.trace, probes)
  }
}

// The first trace is printed before its cards are checked, so what they show is left for the end. A
// later trace has its bad bytes under their stages.
fn describe_cards(traced: Traced) -> Text {
  if traced.course is not :first { return "" }
  var text = ""
  for bad in traced.bad_bytes { text.add("Stage {bad.stage + 1} {describe_bad_byte(bad)}\n") }
  for word in traced.lost_words {
    text.add("The word \"{word.text}\" went out of sight in stage {word.stage + 1}.\n")
  }

  text
}

fn Report.name_culprits(self, found: Trace, probes: [Probe]) -> Text {
  var text = ""
  for index, passage in found.passages {
    if not passage.findings.is_empty() {
      text.add("Stage {index + 1} changed {names(passage.findings.size)}: {@command(index)}\n")
    } else if probes[index].found_harm() {
      text.add("Stage {index + 1} harms clean text when run alone: {@command(index)}\n")
    }
  }

  if text.is_empty() {
    return "Names arrived changed, but no one stage can be blamed.\n"
  }

  if found.arrivals.all(arrival => arrival is :intact) {
    text.add("Even so, the names that were followed all arrived intact.\n")
  }

  text
}

// `pipe` is the number of the stage's input, if the findings are from the whole pipeline's run.
fn Report.describe_findings(self, findings: [Finding], pipe: Size?) -> Text {
  var text = ""
  for _, group in findings.group_by(finding => finding.damage.kinds) {
    description = damage.describe(group.map(finding => finding.damage))
    text.add(describe_group(group.map(finding => finding.sample), description))
    for index, finding in group {
      if index == 0 or @shows_all or finding.sample.is_given {
        text.add(describe_finding(finding, pipe))
      }
    }
  }

  text
}

fn describe_group(group: [Sample], description: Str) -> Text {
  ranges = show.ranges(group.filter_map(sample => sample.character()))
  "  {count_samples(group)}: {description}\n"
    + ranges.chunks(ranges_per_row).map(row => "    {row.join(", ")}\n").join("")
}

fn describe_finding(finding: Finding, pipe: Size?) -> Text {
  Finding { before, after, context, .. } = finding
  is_cut = finding.damage.kinds.any(kind => kind is :cut_inside | :cut_short)
  follows = reading.read(after.form, context)
  rest_of_line = context[..reading.own_size(after.form, context, follows.find_or_end('\n') + 1)]
  shows_end = tags.has_end_mark_at(follows, 0) or tags.tag_at(follows, 0) is not none
  next = if is_cut or not shows_end { " then {quoted(rest_of_line)}" } else { "" }

  "    before  {quoted(before.bytes)}{place(pipe, before.at)}\n"
    + hex_rows(before.bytes)
    + reading_row(before)
    + "    after   {quoted(after.bytes)}{next}{place(pipe.map(number => number + 1), after.at)}\n"
    + hex_rows(after.bytes)
    + reading_row(after)
}

fn place(pipe: Int?, at: Size) -> Text {
  if pipe is some(number) { " (pipe {number}, offset {at})" } else { "" }
}

fn quoted(bytes: [u8]) -> Text { "\"{show.escaped(bytes)}\"" }

fn hex_rows(bytes: [u8]) -> Text {
  bytes.chunks(bytes_per_row).map(row => "            {show.hex(row)}\n").join("")
}

fn reading_row(excerpt: Excerpt) -> Text {
  Excerpt { form, bytes, .. } = excerpt
  if form is :utf_8 { return "" }
  "            as {form.title}: {quoted(reading.read(form, bytes))}\n"
}

// Says nothing of a stage that succeeded.
fn describe_trouble(stage: StageRun, subject: Str) -> Text {
  if stage.ending is :exited(0) { return "" }
  "  {subject} {describe_ending(stage.ending)}.\n" + last_message(stage.errors, "  ")
}

fn last_message(errors: [u8], indent: Str) -> Text {
  (earlier, last_line) = errors.trim().cut_last('\n')
  line = last_line else earlier
  if line.is_empty() { "" } else { "{indent}Its last message: {show.escaped(line)}\n" }
}

fn describe_ending(ending: Ending) -> Text {
  match ending {
    :exited(code) => "exited with code {code}"
    :killed(signal) => "was killed by signal {signal}"
    :timed_out => "was still running when the time ran out"
  }
}

// Unlike `with_noun`, this puts no comma in 3000.
fn names(count: Int) -> Text {
  if count == 1 { "1 name" } else { "{count} names" }
}

fn count_samples(all: [Sample]) -> Text {
  singles = all.count(sample => sample.character() is not none)
  characters = singles.with_noun("character", "characters")
  if singles == 0 { return names(all.size) }
  if singles == all.size { characters } else { "{characters} and {names(all.size - singles)}" }
}
