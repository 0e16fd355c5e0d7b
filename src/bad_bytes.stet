// Finds the stages that read UTF-8, and write bytes that aren't.
import ./chain { StageRun }
import ./tap { Recording }

// `stage` counts from 0, and `at` is an offset in its output.
pub data BadByte { stage: Size, at: Size, byte: u8 }

// The byte is in the stage's output at that offset, and no character starts there.
pub spec fn BadByte.is_in(self, runs: [StageRun]) -> Bool {
  @stage < runs.size
    and runs[@stage].output.bytes.get(@at) == @byte
    and readable(runs[@stage].output).decode_char(@at) is none
}

// Returns the first bad byte of each such stage that isn't exempt.
pub fn find(input: [u8], runs: [StageRun], is_exempt: fn(Size) -> Bool) -> List<BadByte> {
  claim every bad in result { bad.is_in(runs) }
  claim every stage in 0..runs.size {
    result.any(bad => bad.stage == stage)
      == (breaks_utf8(stage, input, runs) and not is_exempt(stage))
  }

  var found = List<BadByte>()
  for stage, run in runs {
    if breaks_utf8(stage, input, runs) and not is_exempt(stage) {
      found.push(first_bad_byte(stage, run.output))
    }
  }

  found
}

pub fn breaks_utf8(stage: Size, input: [u8], runs: [StageRun]) -> Bool {
  reads_utf8 = if stage == 0 { input.utf8() is not none } else { is_utf8(runs[stage - 1].output) }
  reads_utf8 and not is_utf8(runs[stage].output)
}

fn first_bad_byte(stage: Size, output: Recording) -> BadByte {
  bytes = readable(output)
  var at = 0
  while bytes.decode_char(at) is some((_, size)) { at += size }
  BadByte { stage, at, byte: bytes[at] }
}

pub fn is_utf8(recording: Recording) -> Bool { readable(recording).utf8() is not none }

// Leaves out a last character whose end wasn't read.
fn readable(recording: Recording) -> [u8] {
  if recording.is_complete { recording.bytes } else { recording.bytes.trim_partial_char() }
}
