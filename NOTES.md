# Notes

## Open questions
- The spec doesn't say how the pipeline is given. Here each argument is one stage: a shell line that
  reads standard input and writes standard output. A `|` inside an argument isn't tapped.
- The spec doesn't say what a record looks like. Here it's a line of CSV in UTF-8, unless the user
  gives another layout.
- Is a change damage if a later stage undoes it, as with JSON's escapes? Here it's reported and the
  exit code is 1, with a note that the names arrived intact. To judge such a pair as one, give it as
  one stage.

## Rules that must always hold
1. A stage is blamed only for text that entered it intact and left it changed.
2. A character that's divided between two reads is never taken for damage. Nor is one whose end
   wasn't read because the run was stopped.
3. The bytes that a report shows as before and after are exactly those that were in the pipes.
4. The taps alter nothing: each stage reads just what the one before it wrote.
5. Each stage is probed with clean text, so one stage's damage neither hides another's nor is
   charged to it.
6. A pipeline is never called clean unless all of it was checked.

## Other rules
- A name's field is a tag such as ZQ0007 and then the name, so a field's width includes 6 bytes of
  tag. Each name is sent twice, once followed by the end mark QZ and once without it.
- A name is intact if its exact bytes follow every copy of its tag. What comes after it isn't judged.
- A name whose tag is gone, as in filtered, compressed or UTF-16 data, is out of sight and not
  damaged. A stage whose input or output hides the tags can't be probed.
- `--record` and `--header` are refused if they could form a tag.
- A stage is probed with what the earlier stages make of ASCII stand-ins, with the real text written
  over those. Text whose stand-in was cut or dropped on the way isn't tested.
- A stage that damages text by its position, as at the edge of its own buffer, is reported as
  harming whichever characters were there.
- A stage runs under /bin/sh, and is over when all that it started has ended. It's in the background
  of the terminal, so it can't ask questions there.
- A stage's standard error isn't passed on. Its last line is shown if the stage fails.
- A stage that a closed pipe ends, as before `head`, counts as not having succeeded.
- A probe that times out isn't repeated with fewer characters.
