// These tests run the real main on a simulated machine, with the commands of fake_shell.tests.
import codec
import server/scenarios { CommandResult, run_command, start_command }
import ./fake_shell
import ./show
import ./spellings { Spelling }
import ./tags

fn with_tool(scene: fn()) {
  scenarios.run(main, autostart: false, other_programs: _ => fake_shell.main(), scene)
}

// Returns what the report says about one stage, in the run of the whole pipeline.
fn traced(result: CommandResult, stage: Int) -> Text {
  part = result.stdout.split_text("\n\n").get(stage) else panic("no such stage")
  part.cut('\n').1 else panic("a stage has a heading")
}

// Returns what the report says about the probe of one stage.
fn probed(result: CommandResult, stage: Int) -> Text {
  probes = result.stdout.cut_text("Probing").1 else panic("no stage was probed")
  traced(CommandResult { stdout: probes }, stage).trim_end()
}

test "a probe finds harm that an earlier stage hid" with scenarios {
  with_tool(() => {
    result = run_command("ascii 'replace ᖅ q' cat")
    expect traced(result, 2) == "  No name entered intact."
    expect probed(result, 1).starts_with("""
        726 characters and 15 names: replaced by ? or \u{fffd}
          ᐀ U+1400 to ᙿ U+167F, ᢰ U+18B0 to ᣵ U+18F5, \u{11ab0} U+11AB0 to \u{11abf} U+11ABF
      """)
    expect probed(result, 2) == """
        1 character and 11 names: changed in a way that isn't recognized
          ᖅ U+1585
          before  "ᖅ"
                  e1 96 85
          after   "q"
                  71
        725 characters and 4 names: unharmed
      """
    expect probed(result, 3) == "  726 characters and 15 names: unharmed"
  })
}

test "the stage that changes the text is blamed, and not those around it" with scenarios {
  with_tool(() => {
    result = run_command("cat ascii cat")
    expect traced(result, 1) == "  15 names entered intact, and 0 left changed."
    expect traced(result, 2) == """
        15 names entered intact, and 15 left changed.
        15 names: replaced by ? or \u{fffd}
          before  "ᐊᒥ" (pipe 1, offset 8)
                  e1 90 8a e1 92 a5
          after   "??????" (pipe 2, offset 8)
                  3f 3f 3f 3f 3f 3f
      """
    expect traced(result, 3) == "  No name entered intact."
    expect result.stdout.contains("At the end: 0 intact, 15 changed, 0 not seen.")
  })
}

test "each kind of damage has an example, or with --all, every finding has" with scenarios {
  with_tool(() => {
    arguments = `--record '{name}' 'cut 84'`
    expect traced(run_command(arguments), 1).lines().filter(line => not line.starts_with("    "))
      == [
        "  15 names entered intact, and 3 left changed.",
        "  1 name: cut short",
        "  2 names: cut in the middle of a character",
      ]
    expect traced(run_command(arguments), 1).count("before") == 2
    expect traced(run_command("--all {arguments}"), 1).count("before") == 3
    expect traced(run_command(`--record '{name}' 'cut 10'`), 1).contains("""
          before  "ᐊᒥ" (pipe 0, offset 6)
                  e1 90 8a e1 92 a5
          after   "ᐊ\\xe1" then "\\x0a" (pipe 1, offset 6)
                  e1 90 8a e1
      """)
  })
}

test "an unknown change to a name with no mark isn't called a cut or a drop" with scenarios {
  with_tool(() => {
    expect traced(run_command("'replace ᖅ, q,'"), 1).starts_with("""
        15 names entered intact, and 9 left changed.
        9 names: changed in a way that isn't recognized
          before  "ᓯᕿᓂᖅ" (pipe 0, offset 146)
                  e1 93 af e1 95 bf e1 93 82 e1 96 85
          after   "ᓯᕿᓂq" then ",7,B\\x0a" (pipe 1, offset 173)
      """)
    expect traced(run_command("'cut 14' 'replace ᐊ %E1%90%8A'"), 2).starts_with("""
        1 name entered intact, and 1 left changed.
        1 name: changed in a way that isn't recognized
          before  "ᐊᒥ" (pipe 1, offset 8)
                  e1 90 8a e1 92 a5
          after   "%E1%90%8Aᒥ" then "\\x0a" (pipe 2, offset 8)
      """)
  })
}

test "a change that's undone, or made out of sight, is reported as such" with scenarios {
  with_tool(() => {
    undone = run_command("'replace ᒥ @' 'replace @ ᒥ'")
    expect traced(undone, 2).ends_with("\n  It restored 2 names.")

    hidden = run_command("reverse ascii reverse")
    expect traced(hidden, 1)
      == "  15 names entered intact, and 0 left changed.\n  15 names went out of sight here."
    expect traced(hidden, 3)
      .ends_with("came back into sight changed, so no one stage can be blamed.")
    expect not hidden.stdout.contains("before")
  })
}

test "cutting off a mark doesn't undo the bytes that were added before it" with scenarios {
  with_tool(() => {
    result = run_command("'replace ᖅ ᖅ?' 'cut 21'")
    expect not result.stdout.contains("restored")
    expect result.stdout.contains("At the end: 3 intact, 11 changed, 1 in doubt, 0 not seen.")
  })
}

test "a stage that does take added bytes off again has restored the names" with scenarios {
  with_tool(() => {
    result = run_command("'replace ᖅ ᖅ?' 'replace ᖅ? ᖅ'")
    expect traced(result, 2).ends_with("\n  It restored 11 names.")
    expect result.stdout.contains("At the end: 15 intact, 0 changed, 0 not seen.")
  })
}

test "a stage that's stopped halfway through a character isn't blamed" with scenarios {
  with_tool(() => {
    expect traced(run_command("--timeout 5s 'stall-after 10' cat"), 1) == """
        15 names entered intact, and 0 left changed.
        It was still running when the time ran out.
      """
  })
}

test "a stage that fails is reported with its message" with scenarios {
  with_tool(() => {
    expect traced(run_command("missing"), 1)
      .ends_with("It exited with code 127.\n  Its last message: not found")
  })
}

// Returns the exit code and the report's last paragraph.
fn conclusion(arguments: Str) -> Text {
  result = run_command(arguments)
  "{result.exit_code} {result.stdout.split_text("\n\n").last() else panic("a split has a part")}"
}

test "the report ends by naming the stages at fault" with scenarios {
  with_tool(() => {
    expect conclusion("cat ascii 'cut 30'") == """
      1 Stage 2 changed 15 names: ascii
      Stage 3 harms clean text when run alone: cut 30

      """
    expect conclusion("'replace ᙿ ?'") == """
      1 Stage 1 harms clean text when run alone: replace ᙿ ?
      Even so, the names that were followed all arrived intact.

      """
    expect conclusion("reverse ascii reverse")
      == "1 Names arrived changed, but no one stage can be blamed.\n"
  })
}

test "a stage that only brings an earlier one's added bytes to light isn't blamed" with scenarios {
  with_tool(() => {
    // The added comma looks like a separator, until the real ones are changed.
    expect conclusion("'replace ᖅ ᖅ,' 'replace ,7,B ;7;B'")
      == "1 Stage 1 changed 7 names: replace ᖅ ᖅ,\n"
  })
}

test "a name that gains a separator isn't called unharmed, or passed on to the next probe"
    with scenarios {
  with_tool(() => {
    result = run_command("'replace ᖅ ᖅ,' ascii")
    expect probed(result, 1).contains("  725 characters and 4 names: unharmed")
    expect probed(result, 2).starts_with("  726 characters and 15 names: replaced by ?")
  })
}

test "a record's own QZ isn't taken for a mark that was filtered out" with scenarios {
  with_tool(() => {
    expect conclusion(`--record '{name},qz,{name}' skip-line`)
      == "3 No damage was found, but not everything could be checked.\n"
  })
}

test "a pipeline that divides characters between reads is clean" with scenarios {
  with_tool(() => {
    expect conclusion("'dribble {each(100, 257)}' cat")
      == "0 No damage: every name arrived intact, and no stage harms any syllabic.\n"
  })
}

test "a pipeline that couldn't be checked in full isn't called clean" with scenarios {
  with_tool(() => {
    arguments = each("cat missing", "reverse reverse", "--timeout 5s 'stall-after 10'")
    expect conclusion(arguments) == "3 No damage was found, but not everything could be checked.\n"
  })
}

test "a stage that writes every record of a probe and then hangs isn't called clean"
    with scenarios {
  with_tool(() => {
    result = run_command("--timeout 5s 'hang-after ᙿ'")
    expect result.exit_code == 3
    expect probed(result, 1) == """
        726 characters and 15 names: unharmed
        With syllabics, it was still running when the time ran out.
      """
  })
}

test "nor is one that then fails, and the character that makes it is named" with scenarios {
  with_tool(() => {
    result = run_command("'fail-after ᙿ'")
    expect result.exit_code == 3
    expect probed(result, 1) == """
        725 characters and 15 names: unharmed
        1 character: came out intact, but the stage then exited with code 1
          ᙿ U+167F
          Its last message: bad name
      """
  })
}

test "nor is one that then fails, though no one character makes it" with scenarios {
  with_tool(() => {
    result = run_command("'fail-after ᐀,ᙿ'")
    expect result.exit_code == 3
    expect probed(result, 1) == """
        726 characters and 15 names: unharmed
        With syllabics, it exited with code 1.
        Its last message: bad name
      """
  })
}

test "nor is one that fails in every probe, but not with the names alone" with scenarios {
  with_tool(() => {
    result = run_command("'fail-after ZQ0741'")
    expect result.exit_code == 3
    expect probed(result, 1) == """
        726 characters and 15 names: unharmed
        It exited with code 1.
        Its last message: bad name
      """
  })
}

// These are past the end of a probe's input.
type LateOffset = Int where 40_000 <= it <= 600_000
type LateLine = Int where 1500 <= it <= 5998

test "a stage that harms one character, however far into a long input, is blamed" (
  offset: LateOffset,
  is_first: Bool,
) with scenarios {
  with_tool(() => {
    stage = "replace-after {offset} ??"
    expect conclusion(if is_first { "'{stage}' cat" } else { "cat '{stage}'" })
      == "1 Stage {if is_first { 1 } else { 2 }} changed 1 name: {stage}\n"
  })
}

test "a stage that gives up on a long input isn't called clean, whether or not it says so" (
  count: LateLine,
  fails_too: Bool,
) with scenarios {
  with_tool(() => {
    expect conclusion("'lines {count} {if fails_too { 1 } else { 0 }}'")
      == "3 No damage was found, but not everything could be checked.\n"
  })
}

// The shortest name has six bytes.
type StartSize = Int where 1 <= it <= 6

// It's no part of a syllabic, and neither starts a tag nor ends a line or a Separator.
type ForeignByte = u8 where (it < 0x80 or 0xc0 <= it < 0xe0) and not "Zz\n,-e>".bytes.has(it)

table Separator | bytes: Str {
  comma         | ","
  hyphen        | "-"
  label         | ":Name"
  cell          | "<td>"
}

test "whatever a stage makes of the start of a name, it's blamed, and the whole field is shown" (
  size: StartSize,
  start: [ForeignByte],
  separator: Separator,
) with scenarios {
  with_tool(() => {
    between = separator.bytes
    stage = "replace-start {between} {size} 0x{codec.hex(start)}"
    result = run_command("--record '\{id}{between}\{name},7' cat '{stage}'")
    expect result.exit_code == 1
      and result.stdout.ends_with("\nStage 2 changed 15 names: {stage}\n")

    field = show.escaped(concat([start, "ᐊᒥ".bytes[size..]]))
    expect result.stdout.contains("after   \"{field}\" (pipe 2, offset {1 + between.size})\n")
  })
}

// Each way for bytes not to be UTF-8.
table Malformed | hex: Str {
  lone_lead     | "e1"
  cut_off       | "f091aa"
  stray         | "90"
  overlong      | "c080"
  surrogate     | "eda080"
  too_large     | "f4908080"
  never_used    | "ff"
}

test "anything but UTF-8 that's put before a name is reported, by its first bad byte" (
  sound: Text,
  malformed: Malformed,
) with scenarios {
  if tags.find_tag(sound) is not none { return }

  with_tool(() => {
    result = run_command("cat 'replace-start , 0 0x{codec.hex(sound)}{malformed.hex}' cat")
    expect result.exit_code == 3 and result.stdout.ends_with("""
        15 names entered intact, and 0 left changed.
        It wrote a byte that isn't UTF-8: {malformed.hex[..2]} (pipe 2, offset {2 + sound.size})

      Stage 3: cat
        15 names entered intact, and 0 left changed.

      At the end: 15 intact, 0 changed, 0 not seen.

      No damage was found, but not everything could be checked.

      """)
  })
}

test "a pipeline that only respells text is clean, though reads divide its escapes and units"
    with scenarios {
  spelling = each(Spelling.all)
  with_tool(() => {
    there = "'respell unescaped {spelling.name}'"
    back = "'respell {spelling.name} unescaped'"
    expect conclusion("--form 1-2={spelling.form.title} {there} 'dribble 1001' {back}")
      == "0 No damage: every name arrived intact, and no stage harms any syllabic.\n"
  })
}

test "a finding shows each pipe's own bytes, and what they read as" with scenarios {
  with_tool(() => {
    stages = "'respell unescaped little_endian' 'respell little_endian decimal' 'replace 5130 63'"
    expect traced(run_command("--form 1=utf-16le --form 2=json {stages}"), 2).contains(
      """
            before  "\\x0a\\x14\\xa5\\x14" (pipe 1, offset 16)
                    0a 14 a5 14
                    as utf-16le: "ᐊᒥ"
            after   "&#5130;&#5285;" (pipe 2, offset 8)
                    26 23 35 31 33 30 3b 26 23 35 32 38 35 3b
                    as json: "&#5130;&#5285;"
        """.trim_end()
    )
    expect probed(run_command("--form 1=utf-16le --form 2-3=html {stages}"), 3) == """
        1 character and 10 names: replaced by ? or \u{fffd}
          ᐊ U+140A
          before  "&#5130;"
                  26 23 35 31 33 30 3b
                  as html: "ᐊ"
          after   "&#63;"
                  26 23 36 33 3b
                  as html: "?"
        725 characters and 5 names: unharmed
      """
  })
}

test "a wrong --form is refused before any stage runs" with scenarios {
  with_tool(() => {
    for value in [
      "1=rtf",
      "1=HTML",
      "1=",
      "1",
      "html",
      "=html",
      "1=html=",
      "+1=html",
      "1-=html",
      "1-2-2=html",
      "0=utf-8",
      "0-1=html",
      "3=html",
      "1-3=html",
      "1-99999999999999999999=html",
      "2-1=html",
      "1=html --form 1=html",
      "2=utf-8 --form 1-2=json",
    ] {
      result = run_command("--form {value} cat cat")
      expect result.exit_code == 2 and result.stdout == "" and result.stderr.contains("--form")
    }

    expect run_command("--form 2-2=json --form 1=utf-8 cat cat").exit_code == 0
  })
}

test "given names are sent and counted with the made-up ones" with scenarios {
  with_tool(() => {
    result = run_command("--name 'ᓯᓚ ᐊᕐᓇᖅ' --name ᐊᒥ --name ᐊ --name ᐊ cat")
    expect result.exit_code == 0
    expect traced(result, 1) == "  19 names entered intact, and 0 left changed."
    expect probed(result, 1) == "  726 characters and 19 names: unharmed"
  })
}

test "a given name shows harm that no made-up one does, in a field or at its start" with scenarios {
  with_tool(() => {
    (from, to) = each(("ᓪᓕᖅ", "ᓕᖅ"), (",ᖁ", ",?"))
    expect conclusion("'replace {from} {to}'").starts_with("0 No damage")
    expect conclusion("--name ᖁᓪᓕᖅ 'replace {from} {to}'")
      == "1 Stage 1 changed 1 name: replace {from} {to}\n"
  })
}

test "each given name's finding is shown once, in order, after its kind's example" with scenarios {
  with_tool(() => {
    shown = run_command("--name ᓚᒥ --name Mary --name ᒥᓚ --name ᓚᒥ 'replace ᒥ ?'").stdout
      .lines()
      .filter_map(line => (try line.strip_prefix("    before  \"")).cut('"').0)
    expect shown.join(" ") == "ᐊᒥ ᓚᒥ ᒥᓚ ᓚᒥ ᒥ ᓚᒥ ᒥᓚ ᓚᒥ"

    expect traced(run_command("--name Mary --name Mark 'replace r ?'"), 1).count("before") == 2
    expect traced(run_command("--all --name ᓚᒥ 'replace ᒥ ?'"), 1).count("before") == 3
  })
}

test "a given name of one character is judged as a name, which may just fill its column"
    with scenarios {
  with_tool(() => {
    result = run_command("--name é 'replace é é,'")
    expect traced(result, 1) == "  16 names entered intact, and 0 left changed."
    expect probed(result, 1).ends_with(
      "1 name: not tested, because it can't be told whether this stage added bytes at the end"
    )
  })
}

test "a name that can't be used is refused before any stage runs, and so is a 101st"
    with scenarios {
  with_tool(() => {
    for options in [
      "--name ''",
      "--name 'ᓯᓚ\nᐊᕐᓇᖅ'",
      "--name {"a".repeat(201)}",
      "--name Aqzal",
      "--name Mary --name zq0001",
      `--name Vazq --record '{name}{id}'`,
      `--name 2027 --record 'ZQ{name}'`,
      "--name Mary ".repeat(101),
    ] {
      result = run_command("{options} cat")
      expect result.exit_code == 2 and result.stdout == "" and result.stderr.contains("--name")
    }

    expect run_command("{"--name Vazq ".repeat(100)} cat").exit_code == 0
  })
}

test "a wrong command line exits with 2" with scenarios {
  with_tool(() => {
    for arguments in ["", "--record x cat", "--header zq0001 cat", "--timeout 0s cat"] {
      expect run_command(arguments) is CommandResult { exit_code: 2, stdout: "", .. }
    }
  })
}

test "a reader that goes away ends the tool with 141" with scenarios {
  with_tool(() => {
    process = start_command("cat")
    process.close_output()
    expect process.wait_for_exit(1m) == 141
  })
}
