#!/bin/sh
# Runs real pipelines that pass every name intact, but write a bad byte or lose a word elsewhere on
# the first trace's cards.
. "$(dirname "$0")/helpers.sh"

# This ends each card with part of a character, in the first trace as well as the start run.
cat > tail.pl <<'END'
while (<STDIN>) { chomp; print "$_,", substr((split /,/)[1], -4), "\n" }
END
reports_after_probes 3 --save pipes cat 'perl tail.pl' cat <<'END'
Stage 2 wrote a byte that isn't UTF-8: 92 (pipe 2, offset 21)
No damage was found, but not everything could be checked.
END
[ "$(od -A n -t x1 -j 21 -N 1 pipes/pipe-2)" = ' 92' ]
[ "$(wc -l < pipes/pipe-2)" = 30 ]

# Each stage that does so is given, in any form but UTF-16, even if a later one takes the byte out.
reports_after_probes 3 --form 3=html 'perl tail.pl' 'cut -d , -f 1-4' \
  'perl tail.pl' 'cut -d , -f 2' <<'END'
Stage 1 wrote a byte that isn't UTF-8: 92 (pipe 1, offset 21)
Stage 3 wrote a byte that isn't UTF-8: 92 (pipe 3, offset 21)
No damage was found, but not everything could be checked.
END

# That's left unsaid if any run finds something else.
check 3 'perl tail.pl' 'sed -n 1,4000p'
[ "$(grep -c "isn't UTF-8" out)" = 0 ]

# The last field of each card becomes question marks, and then the header is left out.
reports_after_probes 3 --header 'id,ᐊᑎᖅ,ᐅᑭᐅᖅ,ᐃᓕᓐᓂᐊᒐᖅ' \
  --record '{id},{name},ᐃᓕᓐᓂᐊᒐᖅ,ᐃᓄᒃᑎᑐᑦ' "perl -pe 's/[^,\\n]*\$/???/ if \$. > 1'" 'sed 1d' <<'END'
The word "ᐊᑎᖅ" went out of sight in stage 2.
The word "ᐅᑭᐅᖅ" went out of sight in stage 2.
The word "ᐃᓄᒃᑎᑐᑦ" went out of sight in stage 1.
No damage was found, but not everything could be checked.
END

# Words that are only left in the names are gone, and bad bytes come first.
reports_after_probes 3 --save pipes --record '{id},{name},ᐊᒥ,ᐅᑭᐅᖅ' \
  'cut -d , -f 1-2' 'perl tail.pl' <<'END'
Stage 2 wrote a byte that isn't UTF-8: 92 (pipe 2, offset 17)
The word "ᐊᒥ" went out of sight in stage 1.
The word "ᐅᑭᐅᖅ" went out of sight in stage 1.
No damage was found, but not everything could be checked.
END
[ "$(head -n 1 pipes/pipe-1)" = 1,ZQ0001ᐊᒥQZ ]

# They're found right next to a name, and after a stage that brings them back.
check 0 --header ᐊᑎᖅ --record 'ᐊᒥ{name}ᖅ' 'sed 1s/.*/name/' 'sed 1s/name/ᐊᑎᖅ/'

# They aren't listed if any run finds something else.
check 3 --header ᐊᑎᖅ 'sed 1d' 'sed -n 1,4000p'
[ "$(grep -c 'The word' out)" = 0 ]
