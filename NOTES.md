# Notes

## Open questions
- The spec doesn't say how the pipeline is given. Here each argument is one stage: a shell line that
  reads standard input and writes standard output.
- The spec doesn't say what a record looks like. Here it's a line of CSV in UTF-8, unless the user
  gives another layout.

## Rules that must always hold
1. A stage is blamed only for text that entered it intact and left it changed.
2. A character that's divided between two reads is never taken for damage. Nor is one whose end
   wasn't read because the run was stopped.
3. The bytes that a report shows as before and after are exactly those that were in the pipes.
4. The taps alter nothing: each stage reads just what the one before it wrote.
5. Each stage is probed with clean text, so one stage's damage neither hides another's nor is
   charged to it.
6. A pipeline is never called clean unless all of it was checked.
