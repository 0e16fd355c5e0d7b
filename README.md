# syllatap

A school board's report cards pass through several old commands, and names in Inuktitut syllabics
sometimes come out garbled. syllatap finds which command does it, and says how. It runs your
commands on made-up records, and compares what goes into each one with what comes out. It runs on
Linux.

## An example
**The commands really run, several times and sometimes hundreds of times.** So leave off any that
prints, mails or stores the cards.

Build the program with `stet build`, which writes tmp/main. Then give it the pipeline's commands in
order, each as one quoted shell line. Run the examples on this page from the project's top folder.

    tmp/main "tr , '\t'" 'iconv -f UTF-8 -t ASCII//TRANSLIT' 'cut -b 1-30'

The report calls each command a *stage*. Read its last lines first, since they name the stages at
fault. Here are parts of it:

    Following 15 names through the pipeline
    …
    Stage 2: iconv -f UTF-8 -t ASCII//TRANSLIT
      15 names entered intact, and 15 left changed.
      15 names: replaced by ? or �
        before  "ᐊᒥ" (pipe 1, offset 8)
                e1 90 8a e1 92 a5
        after   "??" (pipe 2, offset 8)
                3f 3f

    Stage 3: cut -b 1-30
      No name entered intact.
    …
    Probing each stage alone with 726 characters and 15 names
    …
    Stage 3: cut -b 1-30
      4 names: cut in the middle of a character
        before  "ᐊᐳᑎᑲᓪᓚᒃ"
                e1 90 8a e1 90 b3 e1 91 8e e1 91 b2 e1 93 aa e1 93 9a e1 92 83
        after   "ᐊᐳᑎᑲᓪᓚ\xe1" then "\x0a"
                e1 90 8a e1 90 b3 e1 91 8e e1 91 b2 e1 93 aa e1 93 9a e1
    …
    Stage 2 changed 15 names: iconv -f UTF-8 -t ASCII//TRANSLIT
    Stage 3 harms clean text when run alone: cut -b 1-30

The first part follows 15 names through the whole pipeline. Stage 2 is blamed, because the names
entered it intact and left as question marks. "before" and "after" show one of those names, as text
and then as its exact bytes in hex. Pipe 1 is the output of stage 1, and an offset counts the bytes
from a pipe's start.

No name reached stage 3 intact, so that run couldn't judge it. The second part therefore tries each
stage alone, with clean text. It shows that stage 3 has a fault of its own, which would appear as
soon as stage 2 was mended: it cuts long names, sometimes inside a character. `\xe1` is the byte
that's left of that character, and "then" shows what came next, which here is the line's end.

| Exit code | Meaning |
|-|-|
| 0 | The pipeline is *clean*: everything was checked, and no damage was found. |
| 1 | Damage was found. |
| 2 | The program couldn't do its work, as when an option is wrong. |
| 3 | No damage was found, but not everything could be checked. A stage may have failed or hung, for example. |

Before you rely on an answer, see [Limits](#limits), [What's proved](#whats-proved) and
[What's only tested](#whats-only-tested).

## How it works
The program sends two kinds of *text*: whole names, and single syllabics. It puts a *tag*, such as
ZQ0001, before each text, so that it can find the text again wherever a stage moves it. Each text
goes in two records. In the first, the *end mark* QZ follows it, to show where it ends. In the
second, it ends its field as a real name does. So the first stage's input, which is in UTF-8, starts
with `1,ZQ0001ᐊᒥQZ,7,B` and `2,ZQ0001ᐊᒥ,7,B`. A field's width includes the tag's six bytes.

A text is *intact* in a pipe if its exact bytes follow every copy of its tag, and nothing was added
before its end mark. If its tag is gone, as when a stage filters or compresses the records, it's
*out of sight*, which isn't damage.

A *trace* is a run of the whole pipeline with a *tap* in every pipe, which records the bytes and
alters nothing. A stage is blamed for each name that entered it intact and left changed. The
program takes these steps in order:

1. The *first trace* follows 15 made-up names.
2. Each stage gets a *probe*, which runs it alone on clean records with those names and all 726
   syllabics. That finds faults that an earlier stage was hiding. To tell which faults are due to
   the text, the probe also runs the stage with an ASCII *stand-in* in place of each text.
3. The *start run* is a trace in which each name starts its field.
4. The *long run* is a trace with 6000 records.
5. A last look at the first trace checks the rest of each card, outside the names.

The first two steps are always taken. **Each of the others is skipped if an earlier step found
damage, or couldn't check something,** and the report doesn't mention that. So mend what it shows,
and run the program again.

The program recognizes these kinds of damage, and for any other change it just shows the bytes:
- Characters or bytes were dropped, or bytes were added at the end.
- A character became ? or �, whether one, two, or one for each byte.
- A field was cut inside a character, or between two.
- Text was turned into HTML's or JSON's escapes.
- Bytes were read as Latin-1, Windows-1252, Mac Roman, DOS code page 437 or 850, or 7-bit ASCII.

The probes also name the characters that make a stage fail or lose records. A stage that passes the
text on intact, and then fails or hangs, counts as not checked.

## Running it on your pipeline
Each stage has to read standard input and write standard output. A `|` inside a stage isn't tapped.
Use the locale of the real job, since many commands depend on it. Then describe the records that
your first stage reads:

    tmp/main --header 'name;grade' --record '{name};7' 'tail -n +2' 'iconv -f LATIN1 -t UTF-8'

That finds a stage that reads the wrong encoding:

    Stage 2: iconv -f LATIN1 -t UTF-8
      15 names entered intact, and 15 left changed.
      15 names: bytes read in the wrong encoding (Latin-1)

| Option | What it does |
|-|-|
| `--record TEMPLATE` | Gives one record as the first stage reads it, on any number of lines. `{name}` is a tagged name, and `{id}` counts from 1. The default is `{id},{name},7,B`. |
| `--header LINE` | Puts a line before the records. |
| `--name TEXT` | Sends a name of your own along with the made-up ones. It may be given up to 100 times. |
| `--form N=FORM` | Says how text is written in pipe N, the output of stage N: `html`, `json`, `utf-16le`, `utf-16be` or the default, `utf-8`. `N-M=FORM` is for pipes N to M. It may be repeated, but not for the same pipe. |
| `--all` | Shows the bytes of every finding, and not just one of each kind and those of your own names. |
| `--save FOLDER` | Keeps the bytes of each pipe. pipe-0 is the input, and pipe-N is the output of stage N. Any higher pipe-N files there are removed. |
| `--timeout DURATION` | Kills any run that takes longer, as in `30s`. Use it if a stage may hang, and keep it short if one may write without end. |

## Names of your own
The 15 made-up names have only syllabics and hyphens. If a real name came out wrong, send that one:

    tmp/main --name 'ᓯᓚ ᐊᕐᓇᖅ' --name "Renée O'Neil" "tr -d ' '"

Given names follow the made-up ones in the first trace, the probes and the start run, but aren't in
the long run. They're judged and counted like the others, and their findings' bytes are always
shown, after the example for that kind of damage:

    Stage 1: tr -d ' '
      17 names entered intact, and 2 left changed.
      2 names: characters dropped
        before  "ᓯᓚ ᐊᕐᓇᖅ" (pipe 0, offset 1402)
                e1 93 af e1 93 9a 20 e1 90 8a e1 95 90 e1 93 87 e1 96 85
        after   "ᓯᓚᐊᕐᓇᖅ" (pipe 1, offset 1402)
                e1 93 af e1 93 9a e1 90 8a e1 95 90 e1 93 87 e1 96 85
        before  "Renée O'Neil" (pipe 0, offset 1470)
    …

A name is sent just as it's given, with no quoting, so put any quotes that it needs in `--record`.
Any change to it is damage, even one that's meant, as when a stage capitalizes it or splits it at a
space. If it starts with a dash, write `--name=-TEXT`.

**These are refused** before any stage runs, with exit code 2:
- A name that's empty, isn't UTF-8 or is longer than 200 bytes.
- One with a line break: LF, CR, VT, FF, U+0085, U+2028 or U+2029.
- One with the end mark QZ, in either case.
- One with a tag, which is ZQ in either case and four digits, or that could form one with what's
  next to it in `--record`. Vazquez is fine.
- A 101st name.

## HTML, JSON and UTF-16
If a pipe isn't meant to hold plain UTF-8, give its *form* with `--form`. Text is then intact or
changed by what the pipe reads as, so a stage that escapes it soundly isn't blamed, and one that
harms the escapes is. Here the first stage writes HTML's escapes, and the second escapes them again:

    tmp/main --form 1-2=html 'perl test/stages/html.pl' "sed 's/&/\&amp;/g'"

The bytes and offsets are still the pipe's own, and one more line says what they read as:

    Stage 2: sed 's/&/\&amp;/g'
      15 names entered intact, and 15 left changed.
      15 names: turned into escapes (html)
        before  "&#5130;&#5285;" (pipe 1, offset 8)
                26 23 35 31 33 30 3b 26 23 35 32 38 35 3b
                as html: "ᐊᒥ"
        after   "&amp;#5130;&amp;#5285;" (pipe 2, offset 8)
                26 61 6d 70 3b 23 35 31 33 30 3b 26 61 6d 70 3b 23 35 32 38 35 3b
                as html: "&#5130;&#5285;"

| Form | How it's read |
|-|-|
| `html` | UTF-8, with `&#5130;` or `&#x140A;` in either case, `&apos;`, and the 252 named references of HTML 4, such as `&amp;`, `&eacute;` and `&rsquo;`. A name's case matters, and the semicolon is always needed |
| `json` | UTF-8, with JSON's string escapes, such as `\u140a` and `\\`, and a pair for a character above U+FFFF. The pipe needn't be valid JSON |
| `utf-16le`, `utf-16be` | Two bytes at a time from the pipe's start, with or without a byte order mark |

A pipe is read once, from left to right, and whatever spells no character stands for its own bytes.

A changed text is *turned into escapes* if it would be intact when read once more, as `html` or as
`json`. Either it was escaped twice, or its pipe needs a `--form`. A cut inside an escape, a pair or
a two-byte unit is a cut in the middle of a character.

## The start run and the long run
These follow only if the first trace and the probes found nothing and checked everything. They have
the same header, record and timeout. If one of them finds nothing and checks everything, it prints
nothing. Otherwise it's printed after the probes, and decides the exit code. `--save` then keeps its
pipes, in place of the first trace's.

**The start run** has the first trace's records, but each name comes before its tag, with no end
mark, so it starts its field as a real one does. It's intact if it comes right before every copy of
its tag. A changed name is shown from the start of its field to the tag. That start is a guess. The
program goes back over what's left of the name's end, and then on to the nearest line break, tag or
separator, which is the byte that came right before the name in the stage's input.

A stage may change no name in that run, and yet write invalid UTF-8, as when it takes a name's first
byte for an initial. If its input is valid, its first bad byte is given, unless it's exempt because
its output in the first trace wasn't valid either. No name is blamed, and the exit code is 3 unless
there's damage as well. This looks at the pipes' own bytes, whatever their forms.

**The long run** follows if the start run also finds nothing and checks everything. It's like the
first trace, but sends the three longest names in turn, with 3000 tags in 6000 records. It finds a
stage that decodes each block of its input by itself, or gives up on a long input.

Its tags are ZQ0001 to ZQ0999 and ZQ5000 to ZQ7000. So no tag in any run spells a year from 1900 to
2099 or a term from Q1 to Q4, and a stage may rewrite those or filter by them. `{id}` still counts
through the years.

## The rest of the card
If a pipeline would otherwise be clean after all its runs, the first trace's pipes get a last look.
What that finds is listed at the report's end, and the exit code is 3. No stage is blamed, and
`--save` keeps the first trace's pipes. Here the first stage leaves out the subject, and the second
adds the last four bytes of the name:

    tmp/main --record '{id},{name},ᐃᓄᒃᑎᑐᑦ' 'cut -d , -f 1-2' \
      'perl -F, -lane "print qq(\$_,), substr \$F[1], -4"'

The report ends with these lines:

    Stage 2 wrote a byte that isn't UTF-8: 92 (pipe 2, offset 17)
    The word "ᐃᓄᒃᑎᑐᑦ" went out of sight in stage 1.
    No damage was found, but not everything could be checked.

**Bad bytes.** Each stage that reads valid UTF-8 and writes invalid has its first bad byte given.
This looks at the pipes' own bytes. A stage is exempt if its output's form is UTF-16, or if it also
writes invalid UTF-8 in its probe's run with ASCII in place of the texts, as one does that adds a
footer in Latin-1.

**Words.** A word is a whole run of syllabics in `--header` or `--record`. Each has to be somewhere
in the last pipe, as read in its form, outside the names. If it isn't, the stage after the last pipe
that has it is given. Each is listed once, in order, the header's first. The stage may mean to leave
the word out, as `sed 1d` does with a header, but even then the pipeline isn't clean.

## How a probe judges a stage
**Columns.** Each stage is probed with the records that the earlier stages really write, so columns
may count characters or bytes. A text that a stage harms gets past it as a stand-in of as many
bytes, and is put back afterward. So does one that's lost to a timeout, or while it's out of sight.

The text is put back in the form of that stage's output, and columns there are laid out for as many
bytes as it has in that form. In `html` and `json`, each syllabic is escaped as `&#5130;` or
`\u140a`. So is any other character that isn't ASCII, each of `& < > "` in `html`, and `\`, `"` and
control characters in `json`.

**Added bytes.** Here, as in a trace, bytes that a stage puts between a text and its end mark are
damage. If the stage also lost a copy or a mark, or the mark was already out of place, the text is
*in doubt*. No stage is blamed for it, a probe reports it as not tested, and the pipeline isn't
called clean.

**Lost records.** The stage has lost a text's records only if it writes that text less often than
its stand-in, and also less often than it read it, either with the end mark or without. So a stage
that writes back every record may add what it likes for ASCII names alone, such as a login.

## How often the commands run
Each stage runs three to six times, or up to about 900 if it fails on syllabics or loses records.
Each `--name` adds about one to the 900.

A stage may not write syllabics and names just as it writes ASCII letters, as when it pads by
characters, compresses, adds the time or spells its escapes otherwise than as above. Then each stage
runs up to ten times instead of six. A stage may then also run twice more for each later one that
harms text, and about 900 more for each later one that fails or loses records.

## Limits
### Faults that it can miss
A pipeline with one of these faults can be called clean.
- Harm to the start of a field, if it's only done to characters that start none of the names.
- Harm to a run of letters, a space or a Latin letter, unless one of the names has it.
- Bytes that are added before a name or elsewhere on a card, unless they aren't UTF-8.
- A broken character outside the names, if the stage reads or writes UTF-16, reads invalid UTF-8, or
  writes it for ASCII names too. None is looked for in the long run or the probes.
- Harm to a word on only some cards, or that only adds to it. One copy is enough, even inside a
  longer word, or in part of a name that a stage repeats without its tag. Words are only looked for
  in the first trace, and other text in `--header` or `--record` isn't followed at all.
- Decoding each block of the input by itself, if no block of the long run happens to end inside a
  character. With the default record that run is about 630 KB, and mostly syllabics. A miss is
  likelier if the blocks are larger, or if names are a small part of each record.
- Bytes that are added only where a field ends, as by `sed 's/ᙿ,/ᙿ?,/'`, or after an earlier stage
  has cut off the mark.
- Leaving out one of a text's two records, as `awk NR%2` does. After such a stage, harm to just the
  end of a field, or added bytes, may not be seen either. Losing one for just some texts is found,
  but may be missed after a stage that repeats only ASCII names.

### Sound stages that it can blame
- A stage that capitalizes names is blamed even for "Mary", since the tag starts the field.
- A link or other copy that's made from a name is blamed, and so is markup around its syllabics.
- A stage that writes RTF's escapes is blamed, since RTF isn't read. So is one that writes a given
  name with a reference that only HTML 5 has, such as `&Lstrok;` or `&QUOT;`.
- A stage that rewrites the digits of tags, as `sed s/12/11/g` does, may be blamed for turning one
  name into another.
- Any ZQ with four digits counts as a tag, in either case, so if a stage happens to form one, the
  text with that number can count as changed. A name that ends in z can form one, with the Q of its
  end mark and a column of digits.
- A stage that repeats only ASCII names, as for a login, is said to lose records if it also cuts off
  a mark or leaves out a copy of the name.

### Stages that follow a faulty one
A probe has to guess what an earlier stage would have written for a text that it harms. So mend the
first stage that's named, and run the program again.
- Columns that count characters are laid out for that text as if they counted bytes, if it's harmed
  by the stage that pads them, or by a later one that also reads or rewrites them. The stages after
  it may then be blamed wrongly for that text, or have some harmed texts reported as not tested.
  That doesn't happen if the faulty stage passes any ASCII on unchanged, as `iconv` does.
- In `html` and `json`, the faulty stage might really write hex or named references, capitals, `\"`
  or plain UTF-8. The later stages are then probed with a spelling that they'd never get, and that
  may not fit their columns. For that text they may be blamed wrongly, or cleared of a fault that
  only the real spelling shows.
- A sound CSV reader can be charged with harm after an earlier stage damages a name with a comma,
  since that name may be put back without its quotes.

### Where a report can mislead
- The bytes after can take in the next column, stop at a "q Z" that lost its space, or run on to a
  later `qz`. So keep QZ out of `--record` if you can. It may be taken for a mark that was cut off,
  and the cut is then reported as a change that isn't recognized.
- The report doesn't say which given name made a stage fail or lose records.
- A byte that's dropped from a UTF-16 unit, or added to one, is called "cut short". A cut inside a
  unit also puts the records after it out of step, and so out of sight.
- `iconv -f MACINTOSH` isn't recognized as Mac Roman for the four-byte syllabics.
- A stage that leaves out a name's one damaged record is said to have "restored" the name.

### What it can't check
Each of these gives exit code 3, unless damage is found as well.
- A stage can't be probed if its input or its output hides the tags, as compressed data does, or
  UTF-16 that no `--form` names.
- A filter that keeps only Inuktitut records drops the stand-ins, which turns off its own probe and
  the later ones.
- If both of a name's records in the long run are left out for their ids, as by `grep -v '202[56]'`,
  that name isn't seen.

### Time and memory
- A stage is over only when all that it started has ended, so a helper that it leaves running holds
  up each run.
- A stage's output has no limit and is all held in memory. One that writes without end can take
  gigabytes a second.

## What's proved
The compiler proves the statements below for every pipeline. In them, "intact" means just what How
it works says, except that in the start run a name has to come right before every copy of its tag.
A pipe is always judged by what it reads as in its form. So an intact text may still have a fault,
and a changed one may be sound, as Limits describes.

**The taps**
- A tap's recording is the bytes that it read, in order, however the reads divided them. It hands
  just those bytes to the next stage, and to nothing else.

**Given names**
- An accepted name is sent byte for byte, next to its own tag, in the first trace and the start run.
  It gets a result in every stage's probe. What's said of names below holds for given ones too,
  except that they aren't in the long run.

**Blame**
- Each stage's part of the trace is judged from the recordings of its own input and output.
- A stage is blamed for a name only if it's intact in its input and changed in its output. For bytes
  added before a mark, the name also has to have entered with its marks in place, and to have lost
  no copy and no QZ. If all of the stage's output was read, it's blamed for every such name.
- A stage that was writing a name intact isn't blamed for it, wherever the reading stopped, even
  inside an escape, a pair or a two-byte unit.
- A finding's bytes before and after are really in the pipes, next to the name's tag, at the offsets
  that it gives. That the bytes after are all that the name became, and no more, is only tested.
- A name is said to arrive intact only if it's intact in the last pipe. If it is, and no stage was
  blamed for it, that's always said. It's said to arrive changed only if it changed on the way.
- In the start run, a bad byte is found exactly if a stage was blamed for no name there, read valid
  UTF-8 and wrote invalid, and had written valid UTF-8 in the first trace. In the first trace, one
  is found exactly if a stage that isn't exempt read valid UTF-8 and wrote invalid. Either byte is
  in the pipe, at the offset that's given, and starts no character.

**Words**
- A word is found to be out of sight exactly if the last pipe has no copy of it outside the names
  that follow their tags. Neither the stage that's given nor a later one wrote such a copy, and the
  stage before it did, if there is one.

**The probes**
- Every stage gets a probe, and every syllabic and name gets a result in it.
- Unless that result is "not tested", the text went intact into a run of that stage. If it's
  "unharmed", it came out of that run intact. If it's damage, it came out changed, and the bytes
  shown are from that run. If the stage is said to stop or to lose records, that run wrote fewer
  tags than a run with ASCII in place of the texts, for that text or in all.
- As long as the earlier stages pass every text unharmed, a stage is run on just the bytes that the
  one before it wrote. It's then cleared only if every text came out intact. It's charged with no
  harm if, as well, it succeeded and wrote no fewer tags than with ASCII.
  That isn't proved once an earlier stage has a result other than "unharmed". The program may then
  rebuild the records, and they may differ from any that the stage would really get.

**The verdict**
- A trace is judged "clean" exactly if every stage succeeded, none was blamed, no bad byte or lost
  word was found, every name arrived intact, and each stage's probe succeeded with every text
  unharmed. It's only ever judged with results that cover every stage, name and syllabic.
- A trace is judged "damaged" if a stage was blamed or a probe found harm, and otherwise only if a
  name arrived changed.
- If a pipeline is called clean, then in all three runs every stage succeeded and the last pipe held
  each of that run's names intact. Each stage also had a run of its own that wrote every syllabic
  and name intact and then succeeded.
- Nor is a pipeline called clean if a stage that isn't exempt turned valid UTF-8 into invalid in the
  first trace or the start run, or if a word is out of sight in the first trace's last pipe.

The proofs are about runs of the program that reach their end. They don't rule out a panic.

## What's only tested
These are checked by tests on chosen and random inputs, and aren't proved.
- Reading a tag's number, and telling added bytes from a separator or a stray QZ. The proofs above
  share these with the code.
- Which character each escape, pair or unit stands for, and which form `--form` gives each pipe. The
  proofs share these too. So it's only tested that a sound rewriting from one form to another is
  clean, and that a form hides no change that's found in UTF-8.
- That the probes' texts include all 726 syllabics and the 15 made-up names, that the long run has
  its 3000, that no tag spells a year or a term, and the rest of each record, such as its id and its
  end mark.
- Which names are refused, that the others form no stray tag in the first stage's input, and that
  their findings are shown.
- That the probe's run which exempts a stage from bad bytes has ASCII in place of the texts, and
  that the byte that's given is the first.
- Starting, connecting and stopping the stages, and that a probe's run of a stage starts that
  stage's command. test/taps.sh compares real pipes with an untapped run.
- Naming the kind of damage, and deciding where a damaged name starts or ends.
- That a probe tests all that it can. The proofs would allow "not tested" for any text, though such
  a pipeline is never clean.
- Getting harmed text past a stage as ASCII, putting it back in a form, and finding which characters
  make a stage fail or lose records. The smaller runs for that have the text written over ASCII
  records, if that gave the real bytes for the whole run. Tests draw pipelines with columns, forms
  and faults, and test/columns.sh runs real ones and counts their runs.
- Finding the words in `--header` and `--record`, and their order. The proofs share that list.
- That a stage that writes back every record is never said to lose any.
- The counts of names that were restored or are in doubt, that a damaged trace makes the whole
  pipeline "damaged", and the exit code for each verdict.
- That sound pipelines are called clean, which the scripts in test/ try with real commands.
- Printing the report and saving the pipes. test/damage.sh, test/more_runs.sh and test/forms.sh
  check its bytes and offsets against the saved pipes.
