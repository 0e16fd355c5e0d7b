#!/bin/sh
# Runs real pipelines that get as far as the start run or the long run.
. "$(dirname "$0")/helpers.sh"

# This decodes each 64 KiB by itself.
cat > blocks.pl <<'END'
while (read STDIN, $_, 65536) {
  s/^[\x80-\xbf]+/?/;
  s/\xe1[\x80-\xbf]?\z/?/;
  print;
}
END
reports_after_probes 1 cat 'perl blocks.pl' sort <<'END'
Following 3000 names through a long run

Stage 1: cat
  3000 names entered intact, and 0 left changed.

Stage 2: perl blocks.pl
  3000 names entered intact, and 6 left changed.
  6 names: replaced by ? or �
    before  "ᐃᓕᓴᐱᖃᐅᒪᔪᖅᑐᓗᒐᕐᔪᐊᖅᐊᕐᓇᑦᓯᐊᖅᑎᕆᒐᓂᐊᖅ" (pipe 1, offset 65422)
            e1 90 83 e1 93 95 e1 93 b4 e1 90 b1 e1 96 83 e1 90 85 e1 92 aa e1 94 aa e1 96 85 e1 91 90
            e1 93 97 e1 92 90 e1 95 90 e1 94 aa e1 90 8a e1 96 85 e1 90 8a e1 95 90 e1 93 87 e1 91 a6
            e1 93 af e1 90 8a e1 96 85 e1 91 8e e1 95 86 e1 92 90 e1 93 82 e1 90 8a e1 96 85
    after   "ᐃᓕᓴ??ᖃᐅᒪᔪᖅᑐᓗᒐᕐᔪᐊᖅᐊᕐᓇᑦᓯᐊᖅᑎᕆᒐᓂᐊᖅ" then ",7,B\x0a" (pipe 2, offset 65526)
            e1 90 83 e1 93 95 e1 93 b4 3f 3f e1 96 83 e1 90 85 e1 92 aa e1 94 aa e1 96 85 e1 91 90 e1
            93 97 e1 92 90 e1 95 90 e1 94 aa e1 90 8a e1 96 85 e1 90 8a e1 95 90 e1 93 87 e1 91 a6 e1
            93 af e1 90 8a e1 96 85 e1 91 8e e1 95 86 e1 92 90 e1 93 82 e1 90 8a e1 96 85

Stage 3: sort
  2994 names entered intact, and 0 left changed.

At the end: 2994 intact, 6 changed, 0 not seen.

Stage 2 changed 6 names: perl blocks.pl
END

# This drops a character that lies across two blocks.
cat > drop.pl <<'END'
while (read STDIN, $_, 65536) {
  s/^[\x80-\xbf]+//;
  s/\xe1[\x80-\xbf]?\z//;
  print;
}
END
reports_after_probes 1 --record '{id},{name},Grade 7,Mathematics,B' 'perl drop.pl' <<'END'
Following 3000 names through a long run

Stage 1: perl drop.pl
  3000 names entered intact, and 6 left changed.
  6 names: characters dropped
    before  "ᓖ-ᐋ-ᕿᒧᒃᓯᖅᑎᐊᒪᕈᐊᓕᒃᖃᕝᕕᒐᕐᔪᒃᓯᒃᓯᒃᐅᑲᓕᖅ" (pipe 0, offset 196440)
            e1 93 96 2d e1 90 8b 2d e1 95 bf e1 92 a7 e1 92 83 e1 93 af e1 96 85 e1 91 8e e1 90 8a e1
            92 aa e1 95 88 e1 90 8a e1 93 95 e1 92 83 e1 96 83 e1 95 9d e1 95 95 e1 92 90 e1 95 90 e1
            94 aa e1 92 83 e1 93 af e1 92 83 e1 93 af e1 92 83 e1 90 85 e1 91 b2 e1 93 95 e1 96 85
    after   "ᓖ-ᐋ-ᕿᒧᒃᓯᖅᑎᐊᒪᕈᐊᓕᖃᕝᕕᒐᕐᔪᒃᓯᒃᓯᒃᐅᑲᓕᖅ" then ",Grade 7,Mat" (pipe 1, offset 196565)
            e1 93 96 2d e1 90 8b 2d e1 95 bf e1 92 a7 e1 92 83 e1 93 af e1 96 85 e1 91 8e e1 90 8a e1
            92 aa e1 95 88 e1 90 8a e1 93 95 e1 96 83 e1 95 9d e1 95 95 e1 92 90 e1 95 90 e1 94 aa e1
            92 83 e1 93 af e1 92 83 e1 93 af e1 92 83 e1 90 85 e1 91 b2 e1 93 95 e1 96 85

At the end: 2994 intact, 6 changed, 0 not seen.

Stage 1 changed 6 names: perl drop.pl
END

# These harm no name, but don't get through a long input.
cat > strict.pl <<'END'
while (read STDIN, $_, 65536) {
  unless (utf8::decode(my $text = $_)) { print STDERR "not UTF-8\n"; exit 1 }
  print;
}
END
reports_after_probes 3 'perl strict.pl' <<'END'
Following 3000 names through a long run

Stage 1: perl strict.pl
  3000 names entered intact, and 0 left changed.
  3000 names went out of sight here.
  It exited with code 1.
  Its last message: not UTF-8

At the end: 0 intact, 0 changed, 3000 not seen.

No damage was found, but not everything could be checked.
END

reports_after_probes 3 'sed -n 1,4000p' <<'END'
Following 3000 names through a long run

Stage 1: sed -n 1,4000p
  3000 names entered intact, and 0 left changed.
  1000 names went out of sight here.

At the end: 2000 intact, 0 changed, 1000 not seen.

No damage was found, but not everything could be checked.
END

# A thousand names just fill their column, so that a label comes before their marks, on long cards.
cat > spill.pl <<'END'
while (<STDIN>) { printf "%-37s: grade %s%s\n", (split /,/)[1] =~ /(.{0,37})(.*)/, "." x 2000 }
END
timeout 60 "$PROGRAM" 'perl -CS spill.pl' cat cat > out

# This capitalizes a name's first byte as Latin-1.
cat > capital.pl <<'END'
use feature "unicode_strings";
while (<STDIN>) { @f = split /,/; $f[1] = ucfirst $f[1]; print join ",", @f }
END
reports_after_probes 1 'perl capital.pl' cat <<'END'
Following 15 names that start their fields

Stage 1: perl capital.pl
  15 names entered intact, and 15 left changed.
  15 names: changed in a way that isn't recognized
    before  "ᐊᒥ" (pipe 0, offset 2)
            e1 90 8a e1 92 a5
    after   "\xc1\x90\x8aᒥ" (pipe 1, offset 2)
            c1 90 8a e1 92 a5

Stage 2: cat
  No name entered intact.

At the end: 0 intact, 15 changed, 0 not seen.

Stage 1 changed 15 names: perl capital.pl
END

# This leaves out any name that doesn't start with a Latin letter.
reports_after_probes 3 "awk '/^[0-9]+,[A-Za-z]/'" <<'END'
Following 15 names that start their fields

Stage 1: awk '/^[0-9]+,[A-Za-z]/'
  15 names entered intact, and 0 left changed.
  15 names went out of sight here.

At the end: 0 intact, 0 changed, 15 not seen.

No damage was found, but not everything could be checked.
END

# This adds a name's first byte as an initial.
cat > initial.pl <<'END'
while (<STDIN>) { @f = split /,/; $f[1] = substr($f[1], 0, 1) . ". $f[1]"; print join ",", @f }
END
reports_after_probes 3 cat 'perl initial.pl' <<'END'
Following 15 names that start their fields

Stage 1: cat
  15 names entered intact, and 0 left changed.

Stage 2: perl initial.pl
  15 names entered intact, and 0 left changed.
  It wrote a byte that isn't UTF-8: e1 (pipe 2, offset 2)

At the end: 15 intact, 0 changed, 0 not seen.

No damage was found, but not everything could be checked.
END

# The same two are sound if they work by characters.
reports_after_probes 0 --header 'id,name,grade,mark' 'sed 1d' 'perl -CS capital.pl' \
  'perl -CS initial.pl' 'awk NR%2' <<'END'
No damage: every name arrived intact, and no stage harms any syllabic.
END

# The pipes that are saved are those of the last run that's printed.
check 1 --all --save pipes 'sort -r' 'perl capital.pl'
excerpts_are_saved 30
check 1 --all --save pipes cat 'perl blocks.pl' sort
excerpts_are_saved 12
check 0 --save pipes cat
[ "$(head -n 1 pipes/pipe-1)" = 1,ZQ0001ᐊᒥQZ,7,B ]
[ "$(wc -l < pipes/pipe-1)" = 30 ]

# Each run has the header and the record, and is only made if nothing has been found.
check 0 --header head --record '{id};{name}' "tee seen; sed -n '1,2p;\$s/;.*//p' seen >> inputs"
[ "$(echo $(tail -n 6 inputs))" \
  = 'head 1;ᐊᒥZQ0001 30 head 1;ZQ0001ᐃᓕᓴᐱᖃᐅᒪᔪᖅᑐᓗᒐᕐᔪᐊᖅᐊᕐᓇᑦᓯᐊᖅᑎᕆᒐᓂᐊᖅQZ 6000' ]
check 3 'echo >> runs; perl initial.pl' 'perl blocks.pl'
[ "$(wc -l < runs)" = 4 ]

# Each has the timeout too.
check 3 --timeout 3s 'tee seen; if grep -q ᐊᒥZQ seen; then sleep 60; fi'
says 'Following 15 names that start their fields'
says 'It was still running when the time ran out.'
check 3 --timeout 3s 'tee seen; if grep -q ZQ7000 seen; then sleep 60; fi'
says 'Following 3000 names through a long run'
says 'It was still running when the time ran out.'

# A bad byte ends its stage's section, and damage by another stage outranks it.
check 1 'tee seen | perl initial.pl; ! grep -q ᐊᒥZQ seen' "sed 's/ᐊᒥZQ/?ᒥZQ/'"
[ "$(grep -A 1 'It exited with code 1' out | tail -n 1)" \
  = "  It wrote a byte that isn't UTF-8: e1 (pipe 1, offset 2)" ]
[ "$(tail -n 1 out)" = "Stage 2 changed 1 name: sed 's/ᐊᒥZQ/?ᒥZQ/'" ]

# A stage that always writes a footer in Latin-1 is still clean, and so is the one after it.
check 0 "cat; printf '\351cole\n'" cat

# A change to the start of a name is reported even if a later stage undoes it.
check 1 "sed 's/,ᐊ/,@/'" "sed 's/,@/,ᐊ/'"
says 'It restored 3 names.'
says 'Even so, the names that were followed all arrived intact.'

# These are meant for a card's year and term, and there's nothing else for them to change.
reports_after_probes 0 --record '{id},{name},2026,Q1,B' 'sed s/2026/2027/g' 'grep -v 2025' \
  "sed 's/Q1/Term 1/'" <<'END'
No damage: every name arrived intact, and no stage harms any syllabic.
END
