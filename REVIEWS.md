# Reviews

## 2027-01-07, at 9ea3b41
I read all of the code, and ran the built program with real commands in the C.UTF-8 locale. `awk`
was mawk, which counts bytes. I found six bugs, and each needs a `--name`.

These showed nothing wrong:
- 700 random pipelines with awkward names and forms, checked only for panics and slow runs.
- Refused names, 100 names of nearly 200 bytes, a 101st, and names such as `X`, `Q` and `{id}{name}`.
- A stage that hangs, ignores SIGTERM or opens /dev/stdin, and the program as its own stage.
- SIGINT, SIGTERM and SIGHUP, which leave no stage running, and a full disk for the report.
- `--save` onto a link or a plain file, which is refused with exit 2.
- Records of 2 KB, which take 1 s for three sound stages, and 19 s for one that fails on every
  syllabic.

### Bugs, worst first
**1. Adding a name makes a faulty pipeline clean.** This stage takes the first byte of the last word
of a name for an initial:

    tmp/main --name 'ᓯᓚ ᐊᕐᓇᖅ' "awk -F, '{n=split(\$2,w,\" \"); print \$0 \",\" substr(w[n],1,1)}'"

- Right: the bad byte, and exit 3. That's what the same command gives without `--name`: "It wrote a
  byte that isn't UTF-8: e1 (pipe 1, offset 19)". One more name that shows the fault can't clear it.
- Seen: "No damage", and exit 0, though the stage writes a lone `e1` for the given name in the first
  trace and for every name in the start run. README.md does exempt a stage whose first trace isn't
  UTF-8, but here the name that the user asked about is the only reason for that.

**2. A sound stage is charged with harm after an earlier one damages a name with a comma.**

    tmp/main --record '{id},"{name}",7,B' --name 'ᐊᕐᓇᖅ, ᓯᓚ' \
      'python3 -c "import csv,sys; csv.writer(sys.stdout).writerows(csv.reader(sys.stdin))"' \
      "sed 's/ᕐ/?/g; s/,B/,Good/'" \
      'python3 -c "import csv,sys; [print(r[1]) for r in csv.reader(sys.stdin)]"'

- Right: only stage 2 is named, by rule 5 of NOTES.md. Stage 1 always quotes that name, and stage 3
  reads it whole: those two alone are clean. The limits under Columns in README.md don't cover this,
  since there are no columns and no forms.
- Seen: stage 3's probe has "1 name: cut short", from "ᐊᕐᓇᖅ, ᓯᓚ" to "ᐊᕐᓇᖅ", and the report ends with
  "Stage 3 harms clean text when run alone".

**3. A stage that changes no name is blamed, for a name other than the one that was given.** The
given name fits its column with one character to spare, and ends in z:

    tmp/main --name 'Maria del Carmen Fernandez de la Cruz Lopez' \
      "perl -CS -F, -lane 'printf qq(%-50.50s%04d\n), @F[1,2]'"

- Right: clean, by rules 1 and 8, as it is for `Lopes`. Every name is whole in pipe 1, as `--save`
  shows.
- Seen: exit 1, and "1 name: cut short", from "ᐊᓂ-ᑕᖅᑭᖅ" to "" at offset 2328 of pipe 1. That's the
  end of the given name's line, `…LopezQ0007`.

**4. A name that's cut at a column's edge gets the wrong kind of damage and the wrong bytes.**

    tmp/main --name 'Mary Ann Qaunaq Brown' "awk -F, '{printf \"%-20.20s %s\n\", \$2, \$4}'"

- Right: "cut short", and after "Mary Ann Qauna" then " B\x0a". It's called that if `|` separates
  the columns.
- Seen: "characters dropped", and after "Mary Ann Qauna B". The " B" is the separator and the grade.

**5. The bytes after stop early if a name loses the space between q and Z, and has other damage.**

    tmp/main --name 'ᓯᓚ Aputiq Zawadski' "tr -d ' ' | iconv -t ASCII//TRANSLIT"

- Right: after "??AputiqZawadski". SPEC.md asks for the exact bytes, and NOTES.md says that a QZ
  made by dropping part of a name isn't its end mark.
- Seen: after "??Aputi", with no "then", as if the rest were lost. Likewise `tr -d ' ' | tr a-z A-Z`
  is said to turn "Aputiq Zawadski" into "APUTI".

**6. The report doesn't say which given name made a stage fail or lose records.**

    tmp/main --all --name Bob --name "Renée O'Neil" "grep -v \"'\""

- Right: it shows "Renée O'Neil". The ticket says that the bytes of a given name's finding are
  always shown, and a syllabic with the same result is named.
- Seen: "1 name: records went missing", and exit 1. The name is nowhere in the report, so it could
  be any of the 17. It's the same for "the stage stopped early", with `xargs -L1 echo`.

### For the owner to decide
README.md names these gaps. I tried each, and each could hurt a user.
- **Sound HTML escaping of a real name is blamed.** `--form 1=html --name "Renée O'Neil"` with
  `jq -Rr @html` exits with 1. So does Python's `html.escape` for a name with `"`. This is the open
  question in NOTES.md.
- **A `?` that's added at either end of a field is called clean,** as by `sed 's/ᖅ,/ᖅ?,/'` or
  `sed 's/,ᐅ/,?ᐅ/'`. The first is missed even for `--name 'ᓯᓚ ᐊᕐᓇᖅ'`, which it would really spoil.
- **Harm to a field's first character is called clean** if no name starts with it: `sed 's/,ᑭ/,?/'`.
- **Losing half of the records is called clean:** `awk NR%2`.
- **Decoding each block by itself is called clean** if the blocks are of 1 MiB.
- **A stage that writes without end can use up the memory.** `--timeout 200ms yes` took 1.5 GB.
- **`--save` removes a file that it didn't write,** without a word, if it has a name such as pipe-7.

## 2027-01-07, at 5b4e4cd
The review above dwelt on given names, so this one looked at the rest: sound stages that react to
the tags or to ASCII, the long run, text in `--record`, UTF-16, and what a stage inherits. I read all
of the code and ran the built program as above. I found four more bugs, and three need no `--name`.

These showed nothing wrong:
- 600 random pipelines of two to five stages, in all five forms, with padding, sorting, paging and
  known faults. Each exit code was right, and each probe listed just the characters that its stage
  harms.
- About 20 common filters that leave names whole, such as `sort`, `pr`, `column` and `paste`, and a
  pipeline of 100 stages.
- Faults after a `gzip` and `gunzip`, after `base64` and back, or after a stage that hangs.
- A stage's signals, open files, limits, locale and other settings. Only STET_ROOT isn't passed on.
- `--save` with `-` or an odd folder name, and timeouts of 1 ms and of years.

### Bugs, worst first
**1. A stage that updates the school year is blamed for turning one name into another.**

    tmp/main --record '{id},{name},2026,B' 'sed s/2026/2027/g'

- Right: no blame, by rules 1 and 8 of NOTES.md. `--save` shows every name whole in its own record.
- Seen: exit 1, and "Stage 1 changed 1 name" in the long run, from "ᔫ-ᓴᐃᒪᓂᖅ…" to "ᐃᓕᓴᐱ…". The bytes
  before are from record 4053, and those after from record 4051, whose tag was ZQ2026.
- README.md warns of a tag that a stage "happens to form", but this happens every time. A stage that
  adds a base64 SHA-512 signature to each record wasn't called clean with 8 of 100 keys. The sound
  `grep -v 2025` and `sed 's/Q1/Term 1/'` exit with 3.

**2. A stage that loses nothing is said to lose the records of every syllabic.** It passes each
record on whole, and adds a login: the name if that's plain ASCII, or else the student's number.

    tmp/main "perl -F, -lane 'print qq(\$_,), \$F[1] =~ /^\w+\$/ ? lc \$F[1] : qq(s\$F[0])'"

- Right: no harm, by rules 7 and 8. Every line that goes in comes out, with its name unchanged.
- Seen: "726 characters and 15 names: records went missing", "Stage 1 harms clean text when run
  alone", and exit 1.

**3. A stage that capitalizes names is said to spoil one that it leaves as it is.**

    tmp/main --name Mary "perl -F, -lane 'print ucfirst lc \$F[1]'"

- Right: no harm, by rule 8. By hand, the stage turns `1,Mary,7,B` into `Mary`. README.md says that
  capitalizing a name is damage, but this name is capitalized already.
- Seen: exit 1, and "Mary" changed to "mary", in the trace and the probe. No real card could show
  that, so it would seem to confirm a family's complaint against the wrong stage.

**4. A byte that's dropped from UTF-16, or added to it, is called a cut.** This is what a tool for
line endings does to a Windows file:

    tmp/main --form 1-2=utf-16le 'iconv -t UTF-16LE' "tr -d '\r'"

- Right: "bytes dropped from inside a character", from `0d 14` to `14`, as for `tr -d '\215'` in
  UTF-8. README.md says that dropped bytes are recognized. Nothing was cut, and the bytes of the end
  mark come right after.
- Seen: "3 characters: cut short", and after "", with the `14` shown only under "then". With
  `sed 's/$/\r/'`, which only adds bytes, 7 names are "cut short", and ᐊᒥ is said to become "".

Bug 4 of the review above doesn't need `--name` either. With `awk -F, '{printf "%-12.12s-%s\n", $2,
$3}'`, three made-up names that were cut are called "characters dropped", and take in the hyphen.

### For the owner to decide
I tried each of these, and each could hurt a user. None is in the list above.
- **Syllabics in `--record` or `--header` can be garbled, and the pipeline called clean.** This turns
  the subject on every card into question marks, and gets "no stage harms any syllabic" and exit 0.
  README.md doesn't list it under What it can't see.

      tmp/main --record '{id},{name},ᐃᓄᒃᑎᑐᑦ' "perl -F, -lane '\$F[2] =~ s/[^ -~]/?/g; print qq(@F)'"

- **A broken character on every card is called clean** if it comes from the name's end, as with
  `awk -F, '{print $0 "," substr($2,length($2)-3)}'`. README.md names this gap.
- **Records that are lost only in the long run are called clean.** This drops 6 of its 6000, where a
  block ends inside a character. Each is one of a name's two records, which README.md exempts.

      perl -e 'while (read STDIN,$b,65536) { for (split /^/, $b) { print if utf8::decode(my $c = $_) } }'

- **If anything can't be checked, the start run and the long run are skipped without a word.** A
  stage that decodes each 64 KiB by itself is blamed, but with `gzip` after it the report ends "No
  damage was found", with exit 3. A ticket asked for this, but README.md says that those runs follow
  whenever the others "find nothing".
- **A stage that picks out the Inuktitut records turns off its own probe and all the later ones.**
  After `grep -P '\p{Canadian_Aboriginal}'`, `sed 's/ᙿ/?/'` isn't found, and the exit code is 3.
- **A card that has the whole name is blamed for what's made from it or put around it,** such as a
  link (`jq -Rr 'split(",")[1] | "<a href=\(@uri)>\(.)</a>"'`), a copy in other letters, or a
  `<span lang=iu>` around each run of syllabics. NOTES.md's "every copy" allows this, and rule 8
  doesn't.
- **A `qz` later in a card, as in a base64 picture, spoils the account of a cut.** The cut isn't
  recognized, and the bytes after run on to that `qz`. README.md warns only of one in `--record`.
- **A stage that leaves a helper running holds up each run until the helper ends,** even if it has
  closed its pipes: `setsid sleep 4 >/dev/null 2>&1 </dev/null & cat` takes 20 s. With `--timeout 2s`
  nothing is tested.
- **Cards of 20 KB take two minutes if a stage fails on every syllabic,** as `iconv -t ASCII` does.
