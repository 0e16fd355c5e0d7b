import ./chain { StageRun }
import ./course { Course }
import ./helpers { wrote }
import ./trace

fn traced(course: Course, input: [u8], run: StageRun) -> Traced {
  found = trace.follow([], course.order, input, [run])
  Traced { course, given: [], input, runs: [run], trace: found }
}

// Checks one stage that changed no name in the start run.
fn offsets(input: [u8], run: StageRun, first_output: [u8]) -> List<Size> {
  var start = traced(:start, input, run)
  check_start_run(edit start, traced(:first, input, wrote(first_output)))
  start.bad_bytes.map(bad => bad.at)
}

test "a stage is excused if its input, or its output in the first trace, isn't UTF-8 either" {
  broken = wrote(['1', 0xe1, '.', 0xff])
  expect offsets("ᐊ", broken, "ᐊ") == [1]
  expect offsets([0xe9], broken, "ᐊ") == []
  expect offsets("ᐊ", broken, [0xe9]) == []
}

test "a character that's cut off has a bad byte only if all of the output was read" (text: Text) {
  for character in ["ᐊ", "\u{11ab2}"] {
    for size in 1..character.size {
      output = concat([text, character.bytes[..size]])
      expect offsets("", wrote(output), "") == [text.size]
      expect offsets("", wrote(output, false), "") == []
    }
  }
}
