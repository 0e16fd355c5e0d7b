# Reviews

## 2027-01-07, at 9ea3b41
I read all of the code, and ran the built program with real commands in the C.UTF-8 locale. `awk`
was mawk, which counts bytes. I found six bugs, and each needs a `--name`.

These showed nothing wrong:
- 700 random pipelines with awkward names and forms, checked only for panics and slow runs.
- Refused names, 100 names of nearly 200 bytes, a 101st, and names such as `X`, `Q` and `{id}{name}`.
- A stage that hangs, ignores SIGTERM or opens /dev/stdin, and the program as its own stage.
- SIGINT, SIGTERM and SIGHUP, which leave no stage running, and a full disk for the report.
- `--save` onto a link or a plain file, which is refused with exit 2.
- Records of 2 KB, which take 1 s for three sound stages, and 19 s for one that fails on every
  syllabic.

### Bugs, worst first
**1. Adding a name makes a faulty pipeline clean.** This stage takes the first byte of the last word
of a name for an initial:

    tmp/main --name 'ᓯᓚ ᐊᕐᓇᖅ' "awk -F, '{n=split(\$2,w,\" \"); print \$0 \",\" substr(w[n],1,1)}'"

- Right: the bad byte, and exit 3. That's what the same command gives without `--name`: "It wrote a
  byte that isn't UTF-8: e1 (pipe 1, offset 19)". One more name that shows the fault can't clear it.
- Seen: "No damage", and exit 0, though the stage writes a lone `e1` for the given name in the first
  trace and for every name in the start run. README.md does exempt a stage whose first trace isn't
  UTF-8, but here the name that the user asked about is the only reason for that.

**2. A sound stage is charged with harm after an earlier one damages a name with a comma.**

    tmp/main --record '{id},"{name}",7,B' --name 'ᐊᕐᓇᖅ, ᓯᓚ' \
      'python3 -c "import csv,sys; csv.writer(sys.stdout).writerows(csv.reader(sys.stdin))"' \
      "sed 's/ᕐ/?/g; s/,B/,Good/'" \
      'python3 -c "import csv,sys; [print(r[1]) for r in csv.reader(sys.stdin)]"'

- Right: only stage 2 is named, by rule 5 of NOTES.md. Stage 1 always quotes that name, and stage 3
  reads it whole: those two alone are clean. The limits under Columns in README.md don't cover this,
  since there are no columns and no forms.
- Seen: stage 3's probe has "1 name: cut short", from "ᐊᕐᓇᖅ, ᓯᓚ" to "ᐊᕐᓇᖅ", and the report ends with
  "Stage 3 harms clean text when run alone".

**3. A stage that changes no name is blamed, for a name other than the one that was given.** The
given name fits its column with one character to spare, and ends in z:

    tmp/main --name 'Maria del Carmen Fernandez de la Cruz Lopez' \
      "perl -CS -F, -lane 'printf qq(%-50.50s%04d\n), @F[1,2]'"

- Right: clean, by rules 1 and 8, as it is for `Lopes`. Every name is whole in pipe 1, as `--save`
  shows.
- Seen: exit 1, and "1 name: cut short", from "ᐊᓂ-ᑕᖅᑭᖅ" to "" at offset 2328 of pipe 1. That's the
  end of the given name's line, `…LopezQ0007`.

**4. A name that's cut at a column's edge gets the wrong kind of damage and the wrong bytes.**

    tmp/main --name 'Mary Ann Qaunaq Brown' "awk -F, '{printf \"%-20.20s %s\n\", \$2, \$4}'"

- Right: "cut short", and after "Mary Ann Qauna" then " B\x0a". It's called that if `|` separates
  the columns.
- Seen: "characters dropped", and after "Mary Ann Qauna B". The " B" is the separator and the grade.

**5. The bytes after stop early if a name loses the space between q and Z, and has other damage.**

    tmp/main --name 'ᓯᓚ Aputiq Zawadski' "tr -d ' ' | iconv -t ASCII//TRANSLIT"

- Right: after "??AputiqZawadski". SPEC.md asks for the exact bytes, and NOTES.md says that a QZ
  made by dropping part of a name isn't its end mark.
- Seen: after "??Aputi", with no "then", as if the rest were lost. Likewise `tr -d ' ' | tr a-z A-Z`
  is said to turn "Aputiq Zawadski" into "APUTI".

**6. The report doesn't say which given name made a stage fail or lose records.**

    tmp/main --all --name Bob --name "Renée O'Neil" "grep -v \"'\""

- Right: it shows "Renée O'Neil". The ticket says that the bytes of a given name's finding are
  always shown, and a syllabic with the same result is named.
- Seen: "1 name: records went missing", and exit 1. The name is nowhere in the report, so it could
  be any of the 17. It's the same for "the stage stopped early", with `xargs -L1 echo`.

### For the owner to decide
README.md names these gaps. I tried each, and each could hurt a user.
- **Sound HTML escaping of a real name is blamed.** `--form 1=html --name "Renée O'Neil"` with
  `jq -Rr @html` exits with 1. So does Python's `html.escape` for a name with `"`. This is the open
  question in NOTES.md.
- **A `?` that's added at either end of a field is called clean,** as by `sed 's/ᖅ,/ᖅ?,/'` or
  `sed 's/,ᐅ/,?ᐅ/'`. The first is missed even for `--name 'ᓯᓚ ᐊᕐᓇᖅ'`, which it would really spoil.
- **Harm to a field's first character is called clean** if no name starts with it: `sed 's/,ᑭ/,?/'`.
- **Losing half of the records is called clean:** `awk NR%2`.
- **Decoding each block by itself is called clean** if the blocks are of 1 MiB.
- **A stage that writes without end can use up the memory.** `--timeout 200ms yes` took 1.5 GB.
- **`--save` removes a file that it didn't write,** without a word, if it has a name such as pipe-7.
