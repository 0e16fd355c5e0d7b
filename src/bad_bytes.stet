// Finds the stages that read UTF-8, and write bytes that aren't.
import ./chain { StageRun }
import ./forms { Forms }
import ./probe { Probe }
import ./tap { Recording }
import ./trace { Passage }

// `stage` counts from 0, and `at` is an offset in its output.
pub data BadByte { stage: Size, at: Size, byte: u8 }

// The byte is in the stage's output at that offset, and no character starts there.
spec fn BadByte.is_in(self, runs: [StageRun]) -> Bool {
  @stage < runs.size
    and runs[@stage].output.bytes.get(@at) == @byte
    and readable(runs[@stage].output).decode_char(@at) is none
}

// This is for the start run. It leaves out stages that changed a name, or whose run in the first
// trace, in `first_runs`, wasn't UTF-8 either.
pub fn find(
  input: [u8],
  runs: [StageRun],
  passages: [Passage],
  first_runs: [StageRun],
) -> List<BadByte> {
  require passages.size == runs.size and first_runs.size == runs.size

  claim every bad in result { bad.is_in(runs) }
  claim every stage, run in runs {
    result.any(bad => bad.stage == stage)
      == (passages[stage].findings.is_empty()
        and (if stage == 0 { input.utf8() is not none } else { is_utf8(runs[stage - 1].output) })
        and is_utf8(first_runs[stage].output)
        and not is_utf8(run.output))
  }

  var found = List<BadByte>()
  for stage, run in runs {
    if not passages[stage].findings.is_empty() or not breaks_utf8(stage, input, runs) { continue }
    if is_utf8(first_runs[stage].output) { found.push(first_bad_byte(stage, run.output)) }
  }

  found
}

// Each stage's probe shows whether it writes UTF-8 for ASCII names.
pub fn find_in_first_trace(
  input: [u8],
  runs: [StageRun],
  probes: [Probe],
  forms: Forms,
) -> List<BadByte> {
  require probes.size == runs.size

  claim every bad in result { bad.is_in(runs) }
  claim every stage in 0..runs.size {
    result.any(bad => bad.stage == stage)
      == (breaks_utf8(stage, input, runs)
        and not forms.of(stage + 1).is_utf_16()
        and is_utf8(probes[stage].runs.rehearsal.output))
  }

  var found = List<BadByte>()
  for stage, run in runs {
    if forms.of(stage + 1).is_utf_16() or not breaks_utf8(stage, input, runs) { continue }
    if is_utf8(probes[stage].runs.rehearsal.output) {
      found.push(first_bad_byte(stage, run.output))
    }
  }

  found
}

fn breaks_utf8(stage: Size, input: [u8], runs: [StageRun]) -> Bool {
  reads_utf8 = if stage == 0 { input.utf8() is not none } else { is_utf8(runs[stage - 1].output) }
  reads_utf8 and not is_utf8(runs[stage].output)
}

fn first_bad_byte(stage: Size, output: Recording) -> BadByte {
  bytes = readable(output)
  var at = 0
  while bytes.decode_char(at) is some((_, size)) { at += size }
  BadByte { stage, at, byte: bytes[at] }
}

pub fn is_utf8(recording: Recording) -> Bool { readable(recording).utf8() is not none }

// Leaves out a last character whose end wasn't read.
fn readable(recording: Recording) -> [u8] {
  if recording.is_complete { recording.bytes } else { recording.bytes.trim_partial_char() }
}
