#!/bin/sh
# Runs real commands that lay records out in columns, and read them from there.
. "$(dirname "$0")/helpers.sh"

# Writes a Perl program that counts characters or bytes, and runs some code for each line.
program() {
  if [ "$2" = characters ]; then echo 'use open qw(:std :utf8);'; fi > "$1"
  printf 'while (<STDIN>) { %s }\n' "$3" >> "$1"
}

# Writes pad.pl and card.pl, given what they count, the column's width and any fault of card.pl's.
columns() {
  program pad.pl "$1" 'chomp; @f = split /,/; printf "%-'"$2"'s%2d\n", $f[1], $f[2]'
  field=A
  if [ "$1" = bytes ]; then field=a; fi
  program card.pl "$1" '($n, $g) = unpack "'"$field$2 ${field}2"'"; $g =~ /\d/ or die "no grade\n";
    '"${3-}"'; print "$n: grade $g\n"'
}

cat > clean <<'END'
Following 15 names through the pipeline

Stage 1: perl pad.pl
  15 names entered intact, and 0 left changed.

Stage 2: perl card.pl
  15 names entered intact, and 0 left changed.

At the end: 15 intact, 0 changed, 0 not seen.

Probing each stage alone with 726 characters and 15 names

Stage 1: perl pad.pl
  726 characters and 15 names: unharmed

Stage 2: perl card.pl
  726 characters and 15 names: unharmed

No damage: every name arrived intact, and no stage harms any syllabic.
END

for layout in 'characters 50' 'characters 120' 'bytes 120'; do
  columns $layout
  reports 0 'perl pad.pl' 'perl card.pl' < clean
done

# The longest name just fills its column, so its end mark spills into the next.
program pad.pl characters 'chomp; @f = split /,/; printf "%-37s%2d\n", $f[1], $f[2]'
program card.pl characters '($n, $g) = unpack "A37 A2"; print "$n: grade $g\n"'
reports 0 --save pipes 'perl pad.pl' 'perl card.pl' < clean
grep -q 'ᖅ: grade QZ' pipes/pipe-2

# Two names in a record.
program pad.pl characters 'chomp; @f = split /,/; printf "%-120s%-120s\n", $f[1], $f[2]'
program card.pl characters '($n, $p) = unpack "A120 A120"; print "$n / $p\n"'
reports 0 --record '{id},{name},{name}' 'perl pad.pl' 'perl card.pl' < clean

# A culprit in front of the columns is named alone.
columns characters 120
reports 1 "tr '\200-\377' '?'" 'perl pad.pl' 'perl card.pl' <<'END'
Following 15 names through the pipeline

Stage 1: tr '\200-\377' '?'
  15 names entered intact, and 15 left changed.
  15 names: replaced by ? or �
    before  "ᐊᒥ" (pipe 0, offset 8)
            e1 90 8a e1 92 a5
    after   "??????" (pipe 1, offset 8)
            3f 3f 3f 3f 3f 3f

Stage 2: perl pad.pl
  No name entered intact.

Stage 3: perl card.pl
  No name entered intact.

At the end: 0 intact, 15 changed, 0 not seen.

Probing each stage alone with 726 characters and 15 names

Stage 1: tr '\200-\377' '?'
  726 characters and 15 names: replaced by ? or �
    ᐀ U+1400 to ᙿ U+167F, ᢰ U+18B0 to ᣵ U+18F5, 𑪰 U+11AB0 to 𑪿 U+11ABF
    before  "᐀"
            e1 90 80
    after   "???"
            3f 3f 3f

Stage 2: perl pad.pl
  726 characters and 15 names: unharmed

Stage 3: perl card.pl
  726 characters and 15 names: unharmed

Stage 1 changed 15 names: tr '\200-\377' '?'
END

# The stage that reads the columns harms one character.
columns characters 50 '$n =~ s/\x{1585}/?/g'
reports 1 'perl pad.pl' 'perl card.pl' <<'END'
Following 15 names through the pipeline

Stage 1: perl pad.pl
  15 names entered intact, and 0 left changed.

Stage 2: perl card.pl
  15 names entered intact, and 11 left changed.
  11 names: replaced by ? or �
    before  "ᓯᕿᓂᖅ" (pipe 1, offset 360)
            e1 93 af e1 95 bf e1 93 82 e1 96 85
    after   "ᓯᕿᓂ?" (pipe 2, offset 168)
            e1 93 af e1 95 bf e1 93 82 3f

At the end: 4 intact, 11 changed, 0 not seen.

Probing each stage alone with 726 characters and 15 names

Stage 1: perl pad.pl
  726 characters and 15 names: unharmed

Stage 2: perl card.pl
  1 character and 11 names: replaced by ? or �
    ᖅ U+1585
    before  "ᖅ"
            e1 96 85
    after   "?"
            3f
  725 characters and 4 names: unharmed

Stage 2 changed 11 names: perl card.pl
END

# Compares the lines of the probes' results with standard input.
probes() {
  cat > expected
  check "$@"
  sed -n '/^Probing/,$ s/^  \([^ ]\)/\1/p' out | diff expected - || { cat out; exit 1; }
}

# Culprits on either side of the padding hide a stage that stops at one character.
columns characters 50 'die "bad name\n" if /\x{1585}/'
probes 1 "sed 's/ᖅ/?/g'" 'perl pad.pl' "tr '\200-\377' '?'" 'perl card.pl' <<'END'
1 character and 11 names: replaced by ? or �
725 characters and 4 names: unharmed
726 characters and 15 names: unharmed
726 characters and 15 names: replaced by ? or �
725 characters and 4 names: unharmed
1 character and 11 names: the stage stopped early and exited with code 255
END

# The columns pass out of sight and back.
columns characters 50
probes 3 'perl pad.pl' gzip gunzip 'perl card.pl' <<'END'
726 characters and 15 names: unharmed
726 characters and 15 names: not tested, because this stage drops or hides even ASCII in their place
726 characters and 15 names: not tested, because earlier stages cut, drop or hide even ASCII in their place
726 characters and 15 names: unharmed
END

# A name that has too many bytes for its column would fail in ASCII too.
columns bytes 50
probes 3 'perl pad.pl' 'perl card.pl' <<'END'
726 characters and 15 names: unharmed
726 characters and 12 names: unharmed
3 names: not tested, because this stage drops or hides even ASCII in their place
It exited with code 255.
Its last message: no grade
END

# Prints how often each stage is run.
count_runs() {
  rm -f runs
  "$PROGRAM" "echo 1 >> runs; $1" "echo 2 >> runs; $2" > out || [ $? = 1 ]
  echo "$(grep -c 1 runs) $(grep -c 2 runs)"
}

# The stages are run no more often than README.md says.
columns bytes 120
[ "$(count_runs 'perl pad.pl' 'perl card.pl')" = '5 5' ]
[ "$(count_runs 'perl pad.pl' 'iconv -f UTF-8 -t ASCII')" = '3 825' ]
columns characters 50
[ "$(count_runs 'perl pad.pl' 'perl card.pl')" = '6 5' ]
[ "$(count_runs 'perl pad.pl' 'iconv -f UTF-8 -t ASCII')" = '826 825' ]
