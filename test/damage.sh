#!/bin/sh
# Runs pipelines of real commands, each with a known fault.
. "$(dirname "$0")/helpers.sh"

# Sound stages, which reshape the records and divide every character between writes.
check 0 --header 'id,name,grade,mark' 'tail -n +2' 'dd bs=1 2> /dev/null' 'sort -t , -k 2 -r' \
  "awk -F , '{ printf \"Report card\\n%-120s|%s\\n\", \$2, \$4 }'" 'tr A-Z a-z'
check 0 'head -c 9 > start; cat > rest; cat start; sleep 0.2; cat rest' cat

# The example in README.md.
check 1 "tr , '\t'" 'iconv -f UTF-8 -t ASCII//TRANSLIT' 'cut -b 1-30'
says '726 characters and 15 names: replaced by ?'
says 'Stage 2 changed 15 names'
says 'Stage 3 harms clean text when run alone'

check 1 cat 'iconv -c -f UTF-8 -t LATIN1'
says '726 characters and 15 names: characters dropped'

for pair in LATIN1:Latin-1 MACINTOSH:'Mac Roman' IBM437:'DOS code page 437' \
  IBM850:'DOS code page 850'; do
  check 1 "iconv -f ${pair%:*} -t UTF-8"
  says " names: bytes read in the wrong encoding (${pair#*:})"
done

# Windows-1252 has no character for byte 90, and iconv stops there.
check 1 'iconv -f CP1252 -t UTF-8'
says '612 characters and 2 names: bytes read in the wrong encoding (Windows-1252)'
says '114 characters and 13 names: the stage stopped early and exited with code 1'

check 1 "tr '\200-\377' '\000-\177'"
says '726 characters and 15 names: bytes read in the wrong encoding (7-bit ASCII)'

# This takes bytes 85 and a0 for white space at the end of a field.
check 1 "perl -Mfeature=unicode_strings -pe 's/\s+,/,/g'"
says '22 characters and 9 names: cut in the middle of a character'

# These add bytes after a character, which only the end mark shows.
check 1 "sed 's/ᙿ/ᙿ?/g'"
says '1 character: bytes added at the end'
says 'after   "ᙿ?"'
check 1 "sed 's/ᖅ/ᖅᖅ/g'" cat
says '15 names entered intact, and 11 left changed.'
says '4 names entered intact, and 0 left changed.'
says '725 characters and 4 names: unharmed'
says '726 characters and 15 names: unharmed'

# A QZ in the rest of a record is neither taken for an addition, nor hides one.
check 0 --record '{id},{name},qz' cat
check 1 --record '{id},{name},qz,{name}' "sed 's/ᙿ/ᙿ?/'"
check 3 --record '{id},{name},qz,{name}' 'sed 1d'
says '1 name may have had bytes added, here or earlier.'
says 'At the end: 14 intact, 0 changed, 1 in doubt, 0 not seen.'
says "1 character: not tested, because it can't be told whether this stage added bytes"

# The added space passes for a separator until cut has run, but cut isn't blamed for it.
check 1 --record '{id},{name},Grade 7' "sed 's/ᖅ/ᖅ /g'" 'cut -d , -f 2'
says 'At the end: 4 intact, 11 changed, 0 not seen.'
[ "$(tail -n 1 out)" = "Stage 1 changed 7 names: sed 's/ᖅ/ᖅ /g'" ]

# A command line needn't be UTF-8.
check 1 "tr -d $(printf '\205')"
says 'Stage 1: tr -d \x85'
says 'bytes dropped from inside a character'

# A later stage gets probes in its own format.
check 1 "tr , '|'" "awk -F '|' 'NF == 4 { sub(/ᖅ/, \"?\", \$2); print \$2 }'"
says '    ᖅ U+1585'
says '725 characters and 4 names: unharmed'

# A stage that fails on every character is run no more often than README.md says.
check 1 'echo >> runs; iconv -f UTF-8 -t ASCII'
says '726 characters and 15 names: the stage stopped early and exited with code 1'
[ "$(wc -l < runs)" -le 900 ]
check 3 'echo >> late_runs; tee seen; ! grep -q -v "^[ -~]*$" seen'
says '726 characters and 15 names: came out intact, but the stage then exited with code 1'
[ "$(wc -l < late_runs)" -le 900 ]

check 1 'grep -v ᙿ'
says '1 character: records went missing'
says '725 characters and 15 names: unharmed'

# A signal is a failure like any other.
check 3 'cat; kill -9 $$'
says 'It was killed by signal 9.'
check 3 'tee seen; if grep -q ᙿ seen; then kill -9 $$; fi'
says '1 character: came out intact, but the stage then was killed by signal 9'

# These write every record, and only then go wrong, at a character that's in no name.
check 3 'perl -ne '\''print; $b = 1 if /\xe1\x99\xbf/; END { $? = $b + 0 }'\'
says '1 character: came out intact, but the stage then exited with code 1'
says '    ᙿ U+167F'
check 3 --timeout 3s 'perl -ne '\''$| = 1; print; $b = 1 if /ᙿ/; END { sleep 60 if $b }'\'
says 'With syllabics, it was still running when the time ran out.'

# This loses records only when it has seen many syllabics, so no one of them is at fault.
check 3 'perl -ne '\''$n++ if /[\x80-\xff]/; print if $n < 1000'\'
says "not tested, because records go missing when they're all sent"

check 3 gzip gunzip
says 'At the end: 15 intact'

# Each run of bytes in a report is in the saved pipe, at the offset that's given.
check 1 --all --save pipes 'cut -b 1-60' 'fold -b -w 31' 'iconv -c -f LATIN1 -t UTF-8'
excerpts_are_saved 30

# This passes each record on whole, and adds a login. For an ASCII name, that repeats the tag.
cat > login.pl <<'END'
while (<STDIN>) { chomp; @F = split /,/; print "$_,", $F[1] =~ /^\w+$/ ? lc $F[1] : "s$F[0]", "\n" }
END
check 0 'perl login.pl' "printf '\311l\350ve\n'; cat"

# This writes as many records for each text as it reads, but for some they all have the mark.
check 1 "sed p | grep -v 'ᖅ,'"
says '725 characters and 6 names: unharmed'
says '1 character and 9 names: records went missing'
