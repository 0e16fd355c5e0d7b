# Notes

## Rules that must always hold
README.md gives the known exceptions, under Limits.

1. In every run, a stage is blamed only for text that entered it intact and left it changed.
2. A character, an escape, a pair or a two-byte unit that's divided between two reads is never taken
   for damage. Nor is one whose end wasn't read because the run was stopped. Neither is reported as
   a bad byte.
3. Whatever the forms, the bytes and offsets that a report shows are exactly those in the pipes.
4. The taps alter nothing: whatever the forms, each stage reads just what the one before it wrote.
5. Each stage is probed with clean text, so one stage's damage neither hides another's nor is
   charged to it. If every stage before it passes a text unharmed, a stage is said to harm that text
   only if it does so on the records that those stages really write.
6. A pipeline is never called clean unless all of it was checked. In every run of the whole
   pipeline, each stage has to succeed and each name has to arrive intact. In the first trace, every
   word of `--header` and `--record` has to be in the output, and no stage that isn't exempt may
   turn valid UTF-8 into invalid.
7. A stage that passes every syllabic and name unchanged, or only rewrites them soundly from its
   input's form to its output's, is never said to harm one, whether its columns count characters or
   bytes. A sound pipeline of such stages that handles text by characters is called clean.
8. A form never hides a change that would be found in the same text in UTF-8.
9. A name that's accepted is really sent, byte for byte, in the first trace and the start run, and
   gets a result in every stage's probe.
10. A stage that writes back every record that it reads is never said to lose records.

## Other rules
**Options**
- A form's name has to be in lower case.
- `--record` and `--header` are refused if they could form a tag. For that and for `--name`, `{id}`
  counts as four digits.
- Given names' tags start at ZQ0742. A given name of one character is a name in every rule, and
  isn't listed by its code point.
- `--save` takes any plain file with a higher pipe's exact name for an earlier pipeline's, even after
  a gap in the numbers. It leaves links, folders and names such as pipe-03.

**Running a stage**
- A stage runs under /bin/sh. It's in the background of the terminal, so it can't ask questions
  there.
- Its standard error isn't passed on. The last line of that is shown if the stage fails.
- A stage that a closed pipe ends, as before `head`, counts as not having succeeded.

**Reading a form**
- The `u` of `\u140a` has to be in lower case. An HTML number may have leading zeros. A surrogate's
  number spells no character in HTML, even in a pair.
- `&lang;` and `&rang;` are U+2329 and U+232A, as in HTML 4, and not HTML 5's characters.
- Only the first two bytes of a UTF-16 pipe can be its byte order mark, which reads as nothing. It
  doesn't change the byte order that `--form` gave.

**End marks and added bytes**
- A later QZ is taken for the end mark only if fewer than half of the text's copies have one in
  place, and another copy has fewer QZs before the next tag. One that a stage makes only by dropping
  part of a name, as from "Tagaq Zoe", isn't its end mark.
- A name may exactly fill its line or column. So what comes between a name and its mark isn't an
  addition if it has a line break, or also follows every other tag. After a single character it is.
  If the name's stand-in kept its mark in place, a probe reports the name as not tested.
- A name that had bytes added counts as restored, or as arriving intact, only once its marks are
  back in place. The start run has no marks, so there it only has to be intact.

**Reporting damage**
- A change that a later stage undoes, as with escapes in a `utf-8` pipe, is reported and the exit
  code is 1, with a note that the names arrived intact. To judge such a pair as one, give it as one
  stage.
- A text is "turned into escapes" only if all of its copies would be intact if read once more.
- Outside the start run, a changed text with no mark is called cut short or dropped only if the
  stage lost its mark, or what follows is a line break or a byte that follows a whole copy.
  Otherwise the change isn't recognized, and is shown up to the next such byte.
- The start of an escape or a unit is taken for a cut inside it if the field ends right after it, or
  if the stage lost the mark and no whole escape stands there. If it makes a separator together with
  what follows, as a `\` does before a `"`, the text is called cut short.
- "then" follows a cut, or a changed text that has no mark or tag after it. It shows at most 12 of
  the pipe's own bytes, up to the end of the first line break in its form.

**Probes**
- A text isn't tested in a stage that drops even its stand-in, or if neither it nor its stand-in
  gets there whole.
- A stand-in has a letter for each byte of the text in UTF-8, or for each character once a stage has
  been seen to write the two differently. But if the stage that harms a text changes ASCII records
  too, and its output has columns, the stand-in has as many bytes as the text has in that output's
  form. A pipe is taken to have columns if, for at least half of the texts, the end mark doesn't add
  just its own length to the record.
- A stage that damages text by its position, as at the edge of its own buffer, is reported as
  harming whichever characters were there. So may one that keeps lines by their number, if an
  earlier stage wraps the text onto other lines than its stand-in.
- A probe's run with stand-ins needn't succeed for a pipeline to be clean.
- A probe that times out isn't repeated with fewer characters. Nor is one that writes every record
  and then fails just as it does with stand-ins.
- A text also counts as losing records if it makes a stage lose those of other texts. If a stage
  loses records when all the texts are sent, and harms none in smaller groups, those texts are
  reported as not tested.
