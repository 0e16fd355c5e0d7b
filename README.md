# syllatap

Finds which command of a report card pipeline garbles Inuktitut syllabics, and says how. It runs on
Linux.

It sends made-up names through the pipeline, with a tap in every pipe, and blames a stage for each
name that entered it intact and left changed. Then it probes each stage alone with all 726
syllabics, which also finds faults that an earlier stage was hiding.

## Running it
Build it with `stet build`, which writes tmp/main. Give each stage as one quoted shell line:

    tmp/main "tr , '\t'" 'iconv -f UTF-8 -t ASCII//TRANSLIT' 'cut -b 1-30'

Here are parts of that report:

    Stage 2: iconv -f UTF-8 -t ASCII//TRANSLIT
      15 names entered intact, and 15 left changed.
      15 names: replaced by ? or �
        before  "ᐊᒥ" (pipe 1, offset 8)
                e1 90 8a e1 92 a5
        after   "??" (pipe 2, offset 8)
                3f 3f
    …
    Stage 3: cut -b 1-30
      4 names: cut in the middle of a character
        before  "ᐊᐳᑎᑲᓪᓚᒃ"
                e1 90 8a e1 90 b3 e1 91 8e e1 91 b2 e1 93 aa e1 93 9a e1 92 83
        after   "ᐊᐳᑎᑲᓪᓚ\xe1" then "\x0a"
                e1 90 8a e1 90 b3 e1 91 8e e1 91 b2 e1 93 aa e1 93 9a e1
    …
    Stage 2 changed 15 names: iconv -f UTF-8 -t ASCII//TRANSLIT
    Stage 3 harms clean text when run alone: cut -b 1-30

**The commands really run,** so leave off any stage that prints, mails or stores the cards. Each
runs three or four times, or up to about 900 if it fails on syllabics or loses records. If a stage
doesn't write syllabics just as it writes ASCII, as when it pads by characters, compresses or adds
the time, each runs up to eight times instead of four. A stage may then also run twice more for each
later one that harms text, and about 900 more for each later one that fails or loses records.

Use the locale of the real job, since many commands depend on it.

| Option | |
|-|-|
| `--record TEMPLATE` | One record as the first stage reads it, on any number of lines. `{name}` is a tagged name, and `{id}` counts from 1. The default is `{id},{name},7,B` |
| `--header LINE` | A line that goes before the records |
| `--all` | Show the bytes of every finding, and not one of each kind |
| `--save FOLDER` | Keep the bytes of each pipe. pipe-0 is the input, and pipe-N is the output of stage N |
| `--timeout DURATION` | Kill any run that takes longer, as in `30s`. Use it if a stage may hang or write without end, since all output is held in memory |

    tmp/main --header 'name;grade' --record '{name};7' 'tail -n +2' 'iconv -f LATIN1 -t UTF-8'

It exits with 0 if the pipeline is clean, 1 if it found damage, 2 if it couldn't do its work, and 3
if it found no damage but couldn't check everything.

It recognizes dropped characters or bytes, question marks and �, bytes added at the end, fields that
were cut inside or between characters, and bytes that were read as Latin-1, Windows-1252, Mac Roman,
DOS code page 437 or 850, or 7-bit ASCII. For any other change it just shows the bytes. The probes
also report the characters that make a stage fail or lose records.

## Columns
Each stage is probed with the records that the earlier stages really write, so columns may count
characters or bytes.

A text that a stage harms gets past it as ASCII of as many bytes, and is put back afterward. So does
one that's lost to a timeout, or while it's out of sight. That's exact if the columns count bytes,
or if the stage passes any ASCII on unchanged, as `iconv` does. **Otherwise, columns that count
characters are laid out for that text as if they counted bytes.** This happens when the text is
harmed by the stage that pads the columns, or by a later one that also reads or rewrites them. The
stages after it may then be blamed wrongly for that text, or have some harmed texts reported as not
tested. Mend the first stage that's named, and run the program again.

## What's proved
- A stage is blamed for a name only if every tagged copy in the recording of its input is intact,
  and one in the recording of its output isn't. If all of its output was read, it's always blamed
  then.
- A stage that was writing a name intact isn't blamed for it, wherever the reading stopped.
- A finding's bytes before and after are those in the recordings, at the offsets that it gives.
- A tap's recording is the bytes that it read, in order, however the reads divided them. It hands
  just those bytes to the next stage, and to nothing else.
- The verdict is "clean" exactly if the results say that every stage succeeded, no stage was
  blamed, every name arrived intact and every probe was unharmed.

## What's only tested
- Reading a tag's number, which the proofs above share with the code.
- Starting, connecting and stopping the stages, and giving each stage's own two recordings to the
  proved check. test/taps.sh compares real pipes with an untapped run.
- Naming the kind of damage, and deciding where a damaged name ends.
- The probes: building their clean input, and finding the characters that stop a stage. One test
  draws pipelines with columns and faults, and test/columns.sh runs real ones and counts their runs.
- Printing the report. test/damage.sh checks its bytes and offsets against the saved pipes.
