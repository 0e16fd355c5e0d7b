import server/scenarios
import ./fake_shell
import ./helpers { stalled_after, wrote }

fn with_shell(scene: fn()) {
  scenarios.run(() => 0, autostart: false, other_programs: _ => fake_shell.main(), scene)
}

test "any bytes pass through every tap unchanged" (input: List<u8>) with scenarios {
  with_shell(() => {
    runs = run(["cat", "dribble 2", "cat"], input, forever)
    expect runs == List.filled(3, wrote(input))
  })
}

test "a divided character arrives whole, in whatever order the taps run" with scenarios {
  with_shell(() => {
    runs = simulate(only: [], () => run(["dribble 1", "cat", "dribble 2"], "ᐊ\u{11ab2}", forever))
    expect runs == List.filled(3, wrote("ᐊ\u{11ab2}"))
  })
}

test "a stage's errors and exit code are kept" with scenarios {
  with_shell(() => {
    stage = run_alone("missing", "a", forever)
    expect stage == StageRun { ..wrote(""), errors: copy "not found\n".bytes, ending: :exited(127) }
  })
}

test "after a timeout, no pipe from the stalled stage on counts as complete" with scenarios {
  with_shell(() => {
    runs = run(["cat", "stall-after 2", "cat"], "ᐊ", 5s)
    stalled = stalled_after([0xe1, 0x90])
    expect runs == [wrote("ᐊ"), stalled, stalled]
  })
}
