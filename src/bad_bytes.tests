fn wrote(bytes: [u8], is_complete: Bool = true) -> StageRun {
  StageRun { output: Recording { bytes, is_complete }, errors: [], ending: :exited(0) }
}

// Checks one stage that changed no name.
fn offsets(input: [u8], run: StageRun, first_output: [u8]) -> List<Size> {
  passages = trace.follow([], :name_first, input, [run]).passages
  find(input, [run], passages, [wrote(first_output)]).map(bad => bad.at)
}

test "a stage is excused if its input, or its output in the first trace, isn't UTF-8 either" {
  broken = wrote(['1', 0xe1, '.', 0xff])
  expect offsets("ᐊ", broken, "ᐊ") == [1]
  expect offsets([0xe9], broken, "ᐊ") == []
  expect offsets("ᐊ", broken, [0xe9]) == []
}

test "a character that's cut off has a bad byte only if all of the output was read" (text: Text) {
  for character in ["ᐊ", "\u{11ab2}"] {
    for size in 1..character.size {
      output = concat([text, character.bytes[..size]])
      expect offsets("", wrote(output), "") == [text.size]
      expect offsets("", wrote(output, false), "") == []
    }
  }
}
