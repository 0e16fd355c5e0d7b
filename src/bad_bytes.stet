// Finds the stages that change no name in the start run, and yet write bytes that aren't UTF-8.
import ./chain { StageRun }
import ./tap { Recording }
import ./trace { Passage }

// `stage` counts from 0, and `at` is an offset in its output.
pub data BadByte { stage: Size, at: Size, byte: u8 }

// `first_runs` are the first trace's. They show which stages never write UTF-8 anyway.
pub fn find(
  input: [u8],
  runs: [StageRun],
  passages: [Passage],
  first_runs: [StageRun],
) -> List<BadByte> {
  require passages.size == runs.size and first_runs.size == runs.size

  // The byte is in the stage's output at that offset, and no character starts there.
  claim every bad in result {
    bad.stage < runs.size
      and runs[bad.stage].output.bytes.get(bad.at) == bad.byte
      and readable(runs[bad.stage].output).decode_char(bad.at) is none
  }

  claim every stage, run in runs {
    result.any(bad => bad.stage == stage)
      == (passages[stage].findings.is_empty()
        and (if stage == 0 { input.utf8() is not none } else { is_utf8(runs[stage - 1].output) })
        and is_utf8(first_runs[stage].output)
        and not is_utf8(run.output))
  }

  var found = List<BadByte>()
  for stage, run in runs {
    reads_utf8 = if stage == 0 { input.utf8() is not none } else { is_utf8(runs[stage - 1].output) }
    if not passages[stage].findings.is_empty() or not reads_utf8 { continue }
    if is_utf8(run.output) or not is_utf8(first_runs[stage].output) { continue }

    bytes = readable(run.output)
    var at = 0
    while bytes.decode_char(at) is some((_, size)) { at += size }
    found.push(BadByte { stage, at, byte: bytes[at] })
  }

  found
}

pub fn is_utf8(recording: Recording) -> Bool { readable(recording).utf8() is not none }

// Leaves out a last character whose end wasn't read.
fn readable(recording: Recording) -> [u8] {
  if recording.is_complete { recording.bytes } else { recording.bytes.trim_partial_char() }
}
