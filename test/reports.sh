#!/bin/sh
# Compares whole reports, for real pipelines that go wrong in different ways.
. "$(dirname "$0")/helpers.sh"

# With --all, every finding's bytes are shown.
reports 1 --all --record '{name}' 'cut -b 1-84' <<'END'
Following 15 names through the pipeline

Stage 1: cut -b 1-84
  15 names entered intact, and 3 left changed.
  1 name: cut short
    before  "ᐃᓕᓴᐱᖃᐅᒪᔪᖅᑐᓗᒐᕐᔪᐊᖅᐊᕐᓇᑦᓯᐊᖅᑎᕆᒐᓂᐊᖅ" (pipe 0, offset 622)
            e1 90 83 e1 93 95 e1 93 b4 e1 90 b1 e1 96 83 e1 90 85 e1 92 aa e1 94 aa e1 96 85 e1 91 90
            e1 93 97 e1 92 90 e1 95 90 e1 94 aa e1 90 8a e1 96 85 e1 90 8a e1 95 90 e1 93 87 e1 91 a6
            e1 93 af e1 90 8a e1 96 85 e1 91 8e e1 95 86 e1 92 90 e1 93 82 e1 90 8a e1 96 85
    after   "ᐃᓕᓴᐱᖃᐅᒪᔪᖅᑐᓗᒐᕐᔪᐊᖅᐊᕐᓇᑦᓯᐊᖅᑎᕆᒐ" then "\x0a" (pipe 1, offset 622)
            e1 90 83 e1 93 95 e1 93 b4 e1 90 b1 e1 96 83 e1 90 85 e1 92 aa e1 94 aa e1 96 85 e1 91 90
            e1 93 97 e1 92 90 e1 95 90 e1 94 aa e1 90 8a e1 96 85 e1 90 8a e1 95 90 e1 93 87 e1 91 a6
            e1 93 af e1 90 8a e1 96 85 e1 91 8e e1 95 86 e1 92 90
  2 names: cut in the middle of a character
    before  "ᔫ-ᓴᐃᒪᓂᖅᐊᕐᕕᒐᕐᔪᐊᖅᑯᐸᓄᐊᖅᓇᑦᑎᕋᓛᖅᐅᒃᐱᒃ" (pipe 0, offset 812)
            e1 94 ab 2d e1 93 b4 e1 90 83 e1 92 aa e1 93 82 e1 96 85 e1 90 8a e1 95 90 e1 95 95 e1 92
            90 e1 95 90 e1 94 aa e1 90 8a e1 96 85 e1 91 af e1 90 b8 e1 93 84 e1 90 8a e1 96 85 e1 93
            87 e1 91 a6 e1 91 8e e1 95 8b e1 93 9b e1 96 85 e1 90 85 e1 92 83 e1 90 b1 e1 92 83
    after   "ᔫ-ᓴᐃᒪᓂᖅᐊᕐᕕᒐᕐᔪᐊᖅᑯᐸᓄᐊᖅᓇᑦᑎᕋᓛᖅ\xe1\x90" then "\x0a" (pipe 1, offset 792)
            e1 94 ab 2d e1 93 b4 e1 90 83 e1 92 aa e1 93 82 e1 96 85 e1 90 8a e1 95 90 e1 95 95 e1 92
            90 e1 95 90 e1 94 aa e1 90 8a e1 96 85 e1 91 af e1 90 b8 e1 93 84 e1 90 8a e1 96 85 e1 93
            87 e1 91 a6 e1 91 8e e1 95 8b e1 93 9b e1 96 85 e1 90
    before  "ᓖ-ᐋ-ᕿᒧᒃᓯᖅᑎᐊᒪᕈᐊᓕᒃᖃᕝᕕᒐᕐᔪᒃᓯᒃᓯᒃᐅᑲᓕᖅ" (pipe 0, offset 1004)
            e1 93 96 2d e1 90 8b 2d e1 95 bf e1 92 a7 e1 92 83 e1 93 af e1 96 85 e1 91 8e e1 90 8a e1
            92 aa e1 95 88 e1 90 8a e1 93 95 e1 92 83 e1 96 83 e1 95 9d e1 95 95 e1 92 90 e1 95 90 e1
            94 aa e1 92 83 e1 93 af e1 92 83 e1 93 af e1 92 83 e1 90 85 e1 91 b2 e1 93 95 e1 96 85
    after   "ᓖ-ᐋ-ᕿᒧᒃᓯᖅᑎᐊᒪᕈᐊᓕᒃᖃᕝᕕᒐᕐᔪᒃᓯᒃᓯᒃ\xe1" then "\x0a" (pipe 1, offset 962)
            e1 93 96 2d e1 90 8b 2d e1 95 bf e1 92 a7 e1 92 83 e1 93 af e1 96 85 e1 91 8e e1 90 8a e1
            92 aa e1 95 88 e1 90 8a e1 93 95 e1 92 83 e1 96 83 e1 95 9d e1 95 95 e1 92 90 e1 95 90 e1
            94 aa e1 92 83 e1 93 af e1 92 83 e1 93 af e1 92 83 e1

At the end: 12 intact, 3 changed, 0 not seen.

Probing each stage alone with 726 characters and 15 names

Stage 1: cut -b 1-84
  1 name: cut short
    before  "ᐃᓕᓴᐱᖃᐅᒪᔪᖅᑐᓗᒐᕐᔪᐊᖅᐊᕐᓇᑦᓯᐊᖅᑎᕆᒐᓂᐊᖅ"
            e1 90 83 e1 93 95 e1 93 b4 e1 90 b1 e1 96 83 e1 90 85 e1 92 aa e1 94 aa e1 96 85 e1 91 90
            e1 93 97 e1 92 90 e1 95 90 e1 94 aa e1 90 8a e1 96 85 e1 90 8a e1 95 90 e1 93 87 e1 91 a6
            e1 93 af e1 90 8a e1 96 85 e1 91 8e e1 95 86 e1 92 90 e1 93 82 e1 90 8a e1 96 85
    after   "ᐃᓕᓴᐱᖃᐅᒪᔪᖅᑐᓗᒐᕐᔪᐊᖅᐊᕐᓇᑦᓯᐊᖅᑎᕆᒐ" then "\x0a"
            e1 90 83 e1 93 95 e1 93 b4 e1 90 b1 e1 96 83 e1 90 85 e1 92 aa e1 94 aa e1 96 85 e1 91 90
            e1 93 97 e1 92 90 e1 95 90 e1 94 aa e1 90 8a e1 96 85 e1 90 8a e1 95 90 e1 93 87 e1 91 a6
            e1 93 af e1 90 8a e1 96 85 e1 91 8e e1 95 86 e1 92 90
  2 names: cut in the middle of a character
    before  "ᔫ-ᓴᐃᒪᓂᖅᐊᕐᕕᒐᕐᔪᐊᖅᑯᐸᓄᐊᖅᓇᑦᑎᕋᓛᖅᐅᒃᐱᒃ"
            e1 94 ab 2d e1 93 b4 e1 90 83 e1 92 aa e1 93 82 e1 96 85 e1 90 8a e1 95 90 e1 95 95 e1 92
            90 e1 95 90 e1 94 aa e1 90 8a e1 96 85 e1 91 af e1 90 b8 e1 93 84 e1 90 8a e1 96 85 e1 93
            87 e1 91 a6 e1 91 8e e1 95 8b e1 93 9b e1 96 85 e1 90 85 e1 92 83 e1 90 b1 e1 92 83
    after   "ᔫ-ᓴᐃᒪᓂᖅᐊᕐᕕᒐᕐᔪᐊᖅᑯᐸᓄᐊᖅᓇᑦᑎᕋᓛᖅ\xe1\x90" then "\x0a"
            e1 94 ab 2d e1 93 b4 e1 90 83 e1 92 aa e1 93 82 e1 96 85 e1 90 8a e1 95 90 e1 95 95 e1 92
            90 e1 95 90 e1 94 aa e1 90 8a e1 96 85 e1 91 af e1 90 b8 e1 93 84 e1 90 8a e1 96 85 e1 93
            87 e1 91 a6 e1 91 8e e1 95 8b e1 93 9b e1 96 85 e1 90
    before  "ᓖ-ᐋ-ᕿᒧᒃᓯᖅᑎᐊᒪᕈᐊᓕᒃᖃᕝᕕᒐᕐᔪᒃᓯᒃᓯᒃᐅᑲᓕᖅ"
            e1 93 96 2d e1 90 8b 2d e1 95 bf e1 92 a7 e1 92 83 e1 93 af e1 96 85 e1 91 8e e1 90 8a e1
            92 aa e1 95 88 e1 90 8a e1 93 95 e1 92 83 e1 96 83 e1 95 9d e1 95 95 e1 92 90 e1 95 90 e1
            94 aa e1 92 83 e1 93 af e1 92 83 e1 93 af e1 92 83 e1 90 85 e1 91 b2 e1 93 95 e1 96 85
    after   "ᓖ-ᐋ-ᕿᒧᒃᓯᖅᑎᐊᒪᕈᐊᓕᒃᖃᕝᕕᒐᕐᔪᒃᓯᒃᓯᒃ\xe1" then "\x0a"
            e1 93 96 2d e1 90 8b 2d e1 95 bf e1 92 a7 e1 92 83 e1 93 af e1 96 85 e1 91 8e e1 90 8a e1
            92 aa e1 95 88 e1 90 8a e1 93 95 e1 92 83 e1 96 83 e1 95 9d e1 95 95 e1 92 90 e1 95 90 e1
            94 aa e1 92 83 e1 93 af e1 92 83 e1 93 af e1 92 83 e1
  726 characters and 12 names: unharmed

Stage 1 changed 3 names: cut -b 1-84
END

# A stage passes everything on, and then fails.
reports 3 "cat; echo 'out of paper' >&2; exit 4" sort <<'END'
Following 15 names through the pipeline

Stage 1: cat; echo 'out of paper' >&2; exit 4
  15 names entered intact, and 0 left changed.
  It exited with code 4.
  Its last message: out of paper

Stage 2: sort
  15 names entered intact, and 0 left changed.

At the end: 15 intact, 0 changed, 0 not seen.

Probing each stage alone with 726 characters and 15 names

Stage 1: cat; echo 'out of paper' >&2; exit 4
  726 characters and 15 names: unharmed
  It exited with code 4.
  Its last message: out of paper

Stage 2: sort
  726 characters and 15 names: unharmed

No damage was found, but not everything could be checked.
END

# A stage writes nothing before the time runs out.
reports 3 --timeout 300ms 'sleep 60' <<'END'
Following 15 names through the pipeline

Stage 1: sleep 60
  15 names entered intact, and 0 left changed.
  It was still running when the time ran out.

At the end: 0 intact, 0 changed, 15 not seen.

Probing each stage alone with 726 characters and 15 names

Stage 1: sleep 60
  726 characters and 15 names: not tested, because the time ran out
  It was still running when the time ran out.

No damage was found, but not everything could be checked.
END

# The names go out of sight, and come back.
reports 3 'gzip -n' 'gzip -d' cat <<'END'
Following 15 names through the pipeline

Stage 1: gzip -n
  15 names entered intact, and 0 left changed.
  15 names went out of sight here.

Stage 2: gzip -d
  No name entered intact.

Stage 3: cat
  15 names entered intact, and 0 left changed.

At the end: 15 intact, 0 changed, 0 not seen.

Probing each stage alone with 726 characters and 15 names

Stage 1: gzip -n
  726 characters and 15 names: not tested, because this stage drops or hides even ASCII in their place

Stage 2: gzip -d
  726 characters and 15 names: not tested, because earlier stages cut, drop or hide even ASCII in their place

Stage 3: cat
  726 characters and 15 names: unharmed

No damage was found, but not everything could be checked.
END

# A later stage undoes the damage.
reports 1 "sed 's/ᒥ/@/g'" "sed 's/@/ᒥ/g'" <<'END'
Following 15 names through the pipeline

Stage 1: sed 's/ᒥ/@/g'
  15 names entered intact, and 2 left changed.
  2 names: changed in a way that isn't recognized
    before  "ᐊᒥ" (pipe 0, offset 8)
            e1 90 8a e1 92 a5
    after   "ᐊ@" (pipe 1, offset 8)
            e1 90 8a 40

Stage 2: sed 's/@/ᒥ/g'
  13 names entered intact, and 0 left changed.
  It restored 2 names.

At the end: 15 intact, 0 changed, 0 not seen.

Probing each stage alone with 726 characters and 15 names

Stage 1: sed 's/ᒥ/@/g'
  1 character and 2 names: changed in a way that isn't recognized
    ᒥ U+14A5
    before  "ᒥ"
            e1 92 a5
    after   "@"
            40
  725 characters and 13 names: unharmed

Stage 2: sed 's/@/ᒥ/g'
  726 characters and 15 names: unharmed

Stage 1 changed 2 names: sed 's/ᒥ/@/g'
Even so, the names that were followed all arrived intact.
END

# Only a probe finds the damage.
reports 1 "sed 's/ᙿ/ᙿ?/g'" cat <<'END'
Following 15 names through the pipeline

Stage 1: sed 's/ᙿ/ᙿ?/g'
  15 names entered intact, and 0 left changed.

Stage 2: cat
  15 names entered intact, and 0 left changed.

At the end: 15 intact, 0 changed, 0 not seen.

Probing each stage alone with 726 characters and 15 names

Stage 1: sed 's/ᙿ/ᙿ?/g'
  1 character: bytes added at the end
    ᙿ U+167F
    before  "ᙿ"
            e1 99 bf
    after   "ᙿ?"
            e1 99 bf 3f
  725 characters and 15 names: unharmed

Stage 2: cat
  726 characters and 15 names: unharmed

Stage 1 harms clean text when run alone: sed 's/ᙿ/ᙿ?/g'
Even so, the names that were followed all arrived intact.
END

# The first stage hides a character that stops the second.
reports 1 'iconv -f IBM437 -t UTF-8' \
  "perl -ne 'if (/ᙿ/) { warn \"bad name\n\"; exit 4 } print'" <<'END'
Following 15 names through the pipeline

Stage 1: iconv -f IBM437 -t UTF-8
  15 names entered intact, and 15 left changed.
  15 names: bytes read in the wrong encoding (DOS code page 437)
    before  "ᐊᒥ" (pipe 0, offset 8)
            e1 90 8a e1 92 a5
    after   "ßÉèßÆÑ" (pipe 1, offset 8)
            c3 9f c3 89 c3 a8 c3 9f c3 86 c3 91

Stage 2: perl -ne 'if (/ᙿ/) { warn "bad name\n"; exit 4 } print'
  No name entered intact.

At the end: 0 intact, 15 changed, 0 not seen.

Probing each stage alone with 726 characters and 15 names

Stage 1: iconv -f IBM437 -t UTF-8
  726 characters and 15 names: bytes read in the wrong encoding (DOS code page 437)
    ᐀ U+1400 to ᙿ U+167F, ᢰ U+18B0 to ᣵ U+18F5, 𑪰 U+11AB0 to 𑪿 U+11ABF
    before  "᐀"
            e1 90 80
    after   "ßÉÇ"
            c3 9f c3 89 c3 87

Stage 2: perl -ne 'if (/ᙿ/) { warn "bad name\n"; exit 4 } print'
  725 characters and 15 names: unharmed
  1 character: the stage stopped early and exited with code 4
    ᙿ U+167F
    Its last message: bad name

Stage 1 changed 15 names: iconv -f IBM437 -t UTF-8
Stage 2 harms clean text when run alone: perl -ne 'if (/ᙿ/) { warn "bad name\n"; exit 4 } print'
END

# A record that could form a tag is refused.
reports 2 --record 'ZQ{id},{name}' cat < /dev/null 2> errors
grep -qF -- --record errors
