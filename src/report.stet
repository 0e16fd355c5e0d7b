// Words the results for a person.
import system
import ./blame { Finding }
import ./chain { Ending, StageRun }
import ./damage
import ./show
import ./trace { Passage, Trace }

// Ten syllabics.
const bytes_per_row = 30

// With `shows_all`, every finding's bytes are shown, and not just one of each kind.
pub data Report { commands: List<Text>, shows_all: Bool }

pub fn Report.describe_trace(self, found: Trace, runs: [StageRun]) -> Text {
  var text = "Following {names(found.arrivals.size)} through the pipeline\n"
  for index, passage in found.passages {
    text.add(@heading(index))
    text.add(@describe_passage(passage, index))
    text.add(describe_trouble(runs[index]))
  }

  intact = found.arrivals.count(condition => condition is :intact)
  changed = found.arrivals.count(condition => condition is :changed)
  missing = found.arrivals.size - intact - changed
  text + "\nAt the end: {intact} intact, {changed} changed, {missing} not seen.\n"
}

fn Report.heading(self, index: Size) -> Text {
  "\nStage {index + 1}: {show.escaped(system.raw_name_bytes(@commands[index]))}\n"
}

fn Report.describe_passage(self, passage: Passage, index: Size) -> Text {
  var text = if passage.entered_intact == 0 {
    "  No name entered intact.\n"
  } else {
    "  {names(passage.entered_intact)} entered intact, and {passage.findings.size} left changed.\n"
  }

  for _, group in passage.findings.group_by(finding => finding.damage.kinds) {
    text.add("  {names(group.size)}: {damage.describe(group.map(finding => finding.damage))}\n")
    for finding in @examples(group) { text.add(describe_finding(finding, index)) }
  }

  if passage.vanished > 0 {
    text.add("  {names(passage.vanished)} went out of sight here.\n")
  }

  if passage.restored > 0 { text.add("  It restored {names(passage.restored)}.\n") }
  if passage.reappeared_changed > 0 {
    text.add("  {names(passage.reappeared_changed)} came back into sight changed, ")
    text.add("so no one stage can be blamed.\n")
  }

  text
}

fn Report.examples(self, group: [Finding]) -> [Finding] {
  if @shows_all { group } else { group.first_items(1) }
}

fn describe_finding(finding: Finding, index: Size) -> Text {
  Finding { before, after, context, .. } = finding
  is_cut = finding.damage.kinds.any(kind => kind is :cut_inside | :cut_short)
  next = if is_cut { " then {quoted(context)}" } else { "" }
  "    before  {quoted(before.bytes)} (pipe {index}, offset {before.at})\n{hex_rows(before.bytes)}"
    + "    after   {quoted(after.bytes)}{next} (pipe {index + 1}, offset {after.at})\n"
    + hex_rows(after.bytes)
}

fn quoted(bytes: [u8]) -> Text { "\"{show.escaped(bytes)}\"" }

fn hex_rows(bytes: [u8]) -> Text {
  bytes.chunks(bytes_per_row).map(row => "            {show.hex(row)}\n").join("")
}

// Says nothing of a stage that succeeded.
fn describe_trouble(stage: StageRun) -> Text {
  if stage.ending is :exited(0) { return "" }
  var text = "  It {describe_ending(stage.ending)}.\n"
  if stage.errors.trim().split('\n').last() is some(line) and not line.is_empty() {
    text.add("  Its last message: {show.escaped(line)}\n")
  }

  text
}

fn describe_ending(ending: Ending) -> Text {
  match ending {
    :exited(code) => "exited with code {code}"
    :killed(signal) => "was killed by signal {signal}"
    :timed_out => "was still running when the time ran out"
  }
}

fn names(count: Int) -> Text { count.with_noun("name", "names") }
