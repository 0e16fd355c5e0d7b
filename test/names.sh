#!/bin/sh
# Sends names of our own through real commands.
. "$(dirname "$0")/helpers.sh"

# Sound stages, and a name that repeats a made-up one.
reports 0 --name 'ᓯᓚ ᐊᕐᓇᖅ' --name "Renée O'Neil" --name ᐊᒥ sort 'cut -d, -f2,4' <<'END'
Following 18 names through the pipeline

Stage 1: sort
  18 names entered intact, and 0 left changed.

Stage 2: cut -d, -f2,4
  18 names entered intact, and 0 left changed.

At the end: 18 intact, 0 changed, 0 not seen.

Probing each stage alone with 726 characters and 18 names

Stage 1: sort
  726 characters and 18 names: unharmed

Stage 2: cut -d, -f2,4
  726 characters and 18 names: unharmed

No damage: every name arrived intact, and no stage harms any syllabic.
END

# Harm to a run of letters that no made-up name has.
reports 1 --name ᐅᖅᓱᖅᑑᖅ cat "sed 's/ᖅᓱ/?ᓱ/'" <<'END'
Following 16 names through the pipeline

Stage 1: cat
  16 names entered intact, and 0 left changed.

Stage 2: sed 's/ᖅᓱ/?ᓱ/'
  16 names entered intact, and 1 left changed.
  1 name: replaced by ? or �
    before  "ᐅᖅᓱᖅᑑᖅ" (pipe 1, offset 1402)
            e1 90 85 e1 96 85 e1 93 b1 e1 96 85 e1 91 91 e1 96 85
    after   "ᐅ?ᓱᖅᑑᖅ" (pipe 2, offset 1402)
            e1 90 85 3f e1 93 b1 e1 96 85 e1 91 91 e1 96 85

At the end: 15 intact, 1 changed, 0 not seen.

Probing each stage alone with 726 characters and 16 names

Stage 1: cat
  726 characters and 16 names: unharmed

Stage 2: sed 's/ᖅᓱ/?ᓱ/'
  1 name: replaced by ? or �
    before  "ᐅᖅᓱᖅᑑᖅ"
            e1 90 85 e1 96 85 e1 93 b1 e1 96 85 e1 91 91 e1 96 85
    after   "ᐅ?ᓱᖅᑑᖅ"
            e1 90 85 3f e1 93 b1 e1 96 85 e1 91 91 e1 96 85
  726 characters and 15 names: unharmed

Stage 2 changed 1 name: sed 's/ᖅᓱ/?ᓱ/'
END

# The given names' findings follow the example.
reports 1 --name 'ᓯᓚ ᐊᕐᓇᖅ' --name Mary --name Renée "tr -d '\200-\377'" <<'END'
Following 18 names through the pipeline

Stage 1: tr -d '\200-\377'
  18 names entered intact, and 17 left changed.
  17 names: characters dropped
    before  "ᐊᒥ" (pipe 0, offset 8)
            e1 90 8a e1 92 a5
    after   "" (pipe 1, offset 8)
    before  "ᓯᓚ ᐊᕐᓇᖅ" (pipe 0, offset 1402)
            e1 93 af e1 93 9a 20 e1 90 8a e1 95 90 e1 93 87 e1 96 85
    after   " " (pipe 1, offset 468)
            20
    before  "Renée" (pipe 0, offset 1508)
            52 65 6e c3 a9 65
    after   "Rene" (pipe 1, offset 538)
            52 65 6e 65

At the end: 1 intact, 17 changed, 0 not seen.

Probing each stage alone with 726 characters and 18 names

Stage 1: tr -d '\200-\377'
  726 characters and 17 names: characters dropped
    ᐀ U+1400 to ᙿ U+167F, ᢰ U+18B0 to ᣵ U+18F5, 𑪰 U+11AB0 to 𑪿 U+11ABF
    before  "᐀"
            e1 90 80
    after   ""
    before  "ᓯᓚ ᐊᕐᓇᖅ"
            e1 93 af e1 93 9a 20 e1 90 8a e1 95 90 e1 93 87 e1 96 85
    after   " "
            20
    before  "Renée"
            52 65 6e c3 a9 65
    after   "Rene"
            52 65 6e 65
  1 name: unharmed

Stage 1 changed 17 names: tr -d '\200-\377'
END

# Harm to the start of a field.
reports 1 --name ᖁᓪᓕᖅ "sed 's/,ᖁ/,?/'" cat <<'END'
Following 16 names through the pipeline

Stage 1: sed 's/,ᖁ/,?/'
  16 names entered intact, and 0 left changed.

Stage 2: cat
  16 names entered intact, and 0 left changed.

At the end: 16 intact, 0 changed, 0 not seen.

Probing each stage alone with 726 characters and 16 names

Stage 1: sed 's/,ᖁ/,?/'
  726 characters and 16 names: unharmed

Stage 2: cat
  726 characters and 16 names: unharmed

Following 16 names that start their fields

Stage 1: sed 's/,ᖁ/,?/'
  16 names entered intact, and 1 left changed.
  1 name: replaced by ? or �
    before  "ᖁᓪᓕᖅ" (pipe 0, offset 1366)
            e1 96 81 e1 93 aa e1 93 95 e1 96 85
    after   "?ᓪᓕᖅ" (pipe 1, offset 1366)
            3f e1 93 aa e1 93 95 e1 96 85

Stage 2: cat
  15 names entered intact, and 0 left changed.

At the end: 15 intact, 1 changed, 0 not seen.

Stage 1 changed 1 name: sed 's/,ᖁ/,?/'
END

# A space is dropped between escapes.
reports 1 --form 1-2=json --name 'ᓯᓚ ᐊᕐᓇᖅ' 'perl json.pl' "tr -d ' '" 'perl unjson.pl' <<'END'
Following 16 names through the pipeline

Stage 1: perl json.pl
  16 names entered intact, and 0 left changed.

Stage 2: tr -d ' '
  16 names entered intact, and 1 left changed.
  1 name: characters dropped
    before  "\u14ef\u14da \u140a\u1550\u14c7\u1585" (pipe 1, offset 2352)
            5c 75 31 34 65 66 5c 75 31 34 64 61 20 5c 75 31 34 30 61 5c 75 31 35 35 30 5c 75 31 34 63
            37 5c 75 31 35 38 35
            as json: "ᓯᓚ ᐊᕐᓇᖅ"
    after   "\u14ef\u14da\u140a\u1550\u14c7\u1585" (pipe 2, offset 2352)
            5c 75 31 34 65 66 5c 75 31 34 64 61 5c 75 31 34 30 61 5c 75 31 35 35 30 5c 75 31 34 63 37
            5c 75 31 35 38 35
            as json: "ᓯᓚᐊᕐᓇᖅ"

Stage 3: perl unjson.pl
  15 names entered intact, and 0 left changed.

At the end: 15 intact, 1 changed, 0 not seen.

Probing each stage alone with 726 characters and 16 names

Stage 1: perl json.pl
  726 characters and 16 names: unharmed

Stage 2: tr -d ' '
  1 name: characters dropped
    before  "\u14ef\u14da \u140a\u1550\u14c7\u1585"
            5c 75 31 34 65 66 5c 75 31 34 64 61 20 5c 75 31 34 30 61 5c 75 31 35 35 30 5c 75 31 34 63
            37 5c 75 31 35 38 35
            as json: "ᓯᓚ ᐊᕐᓇᖅ"
    after   "\u14ef\u14da\u140a\u1550\u14c7\u1585"
            5c 75 31 34 65 66 5c 75 31 34 64 61 5c 75 31 34 30 61 5c 75 31 35 35 30 5c 75 31 34 63 37
            5c 75 31 35 38 35
            as json: "ᓯᓚᐊᕐᓇᖅ"
  726 characters and 15 names: unharmed

Stage 3: perl unjson.pl
  726 characters and 16 names: unharmed

Stage 2 changed 1 name: tr -d ' '
END

# Sound escaping with named references, and then with numbers.
cat > named.pl <<'END'
while (<STDIN>) { s/&/&amp;/g; s/</&lt;/g; s/>/&gt;/g; s/"/&quot;/g; s/\x27/&apos;/g;
  s/é/&eacute;/g; s/É/&Eacute;/g; s/’/&rsquo;/g; print }
END
reports 0 --form 1-2=html --record '{id},{name},ᐃᓄᒃᑎᑐᑦ' --name "Renée O'Neil" \
  --name 'Élise "Sila" D’Arcy' --name 'ᓯᓚ <Mary> & Co' 'perl named.pl' 'perl html.pl' <<'END'
Following 18 names through the pipeline

Stage 1: perl named.pl
  18 names entered intact, and 0 left changed.

Stage 2: perl html.pl
  18 names entered intact, and 0 left changed.

At the end: 18 intact, 0 changed, 0 not seen.

Probing each stage alone with 726 characters and 18 names

Stage 1: perl named.pl
  726 characters and 18 names: unharmed

Stage 2: perl html.pl
  726 characters and 18 names: unharmed

No damage: every name arrived intact, and no stage harms any syllabic.
END

# The named references are escaped again.
reports 1 --form 1-2=html --name "Renée O'Neil" 'perl named.pl' "sed 's/&/\&amp;/g'" <<'END'
Following 16 names through the pipeline

Stage 1: perl named.pl
  16 names entered intact, and 0 left changed.

Stage 2: sed 's/&/\&amp;/g'
  16 names entered intact, and 1 left changed.
  1 name: turned into escapes (html)
    before  "Ren&eacute;e O&apos;Neil" (pipe 1, offset 1402)
            52 65 6e 26 65 61 63 75 74 65 3b 65 20 4f 26 61 70 6f 73 3b 4e 65 69 6c
            as html: "Renée O'Neil"
    after   "Ren&amp;eacute;e O&amp;apos;Neil" (pipe 2, offset 1402)
            52 65 6e 26 61 6d 70 3b 65 61 63 75 74 65 3b 65 20 4f 26 61 6d 70 3b 61 70 6f 73 3b 4e 65
            69 6c
            as html: "Ren&eacute;e O&apos;Neil"

At the end: 15 intact, 1 changed, 0 not seen.

Probing each stage alone with 726 characters and 16 names

Stage 1: perl named.pl
  726 characters and 16 names: unharmed

Stage 2: sed 's/&/\&amp;/g'
  1 name: turned into escapes (html)
    before  "Ren&eacute;e O&apos;Neil"
            52 65 6e 26 65 61 63 75 74 65 3b 65 20 4f 26 61 70 6f 73 3b 4e 65 69 6c
            as html: "Renée O'Neil"
    after   "Ren&amp;eacute;e O&amp;apos;Neil"
            52 65 6e 26 61 6d 70 3b 65 61 63 75 74 65 3b 65 20 4f 26 61 6d 70 3b 61 70 6f 73 3b 4e 65
            69 6c
            as html: "Ren&eacute;e O&apos;Neil"
  726 characters and 15 names: unharmed

Stage 2 changed 1 name: sed 's/&/\&amp;/g'
END

# This adds the first byte of a name's last word. In the first trace, only the given name shows that.
cat > initial.pl <<'END'
while (<STDIN>) { chomp; print "$_,", (split /,/)[1] =~ /([^ ])[^ ]*$/, "\n" }
END
reports 3 --name 'ᓯᓚ ᐊᕐᓇᖅ' 'perl initial.pl' <<'END'
Following 16 names through the pipeline

Stage 1: perl initial.pl
  16 names entered intact, and 0 left changed.

At the end: 16 intact, 0 changed, 0 not seen.

Probing each stage alone with 726 characters and 16 names

Stage 1: perl initial.pl
  726 characters and 16 names: unharmed

Stage 1 wrote a byte that isn't UTF-8: e1 (pipe 1, offset 1488)
No damage was found, but not everything could be checked.
END

# A single character counts as a name.
reports 1 --name ᙿ "sed 's/ᙿ/?/'" <<'END'
Following 16 names through the pipeline

Stage 1: sed 's/ᙿ/?/'
  16 names entered intact, and 1 left changed.
  1 name: replaced by ? or �
    before  "ᙿ" (pipe 0, offset 1402)
            e1 99 bf
    after   "?" (pipe 1, offset 1402)
            3f

At the end: 15 intact, 1 changed, 0 not seen.

Probing each stage alone with 726 characters and 16 names

Stage 1: sed 's/ᙿ/?/'
  1 character and 1 name: replaced by ? or �
    ᙿ U+167F
    before  "ᙿ"
            e1 99 bf
    after   "?"
            3f
    before  "ᙿ"
            e1 99 bf
    after   "?"
            3f
  725 characters and 15 names: unharmed

Stage 1 changed 1 name: sed 's/ᙿ/?/'
END

# Names that are empty, have a line break or aren't UTF-8 are refused before any stage runs.
for name in '' "$(printf 'ᓯᓚ\nᐊᕐᓇᖅ')" "$(printf 'Ren\351e')" "$(printf '\355\240\200')"; do
  reports 2 --name "$name" 'touch ran' 2> errors < /dev/null
  grep -qF -- --name errors
  [ ! -e ran ]
done

# Each name is sent just as it's given, in a record that needn't be UTF-8. The longest has 200 bytes.
record=$(printf '\351')
for name in ' {id} {name} ' '-R&D\n"' "$(printf '\364\217\272\205')" "$(printf 'é%.0s' $(seq 100))"; do
  : > seen
  check 0 --record "$record{name}," "--name=$name" 'tee -a seen'
  [ "$(grep -acxF -- "${record}ZQ0742${name}QZ," seen)" = 2 ]  # The first trace and the probe.
  [ "$(grep -acxF -- "${record}ZQ0742$name," seen)" = 2 ]
  [ "$(grep -acxF -- "$record${name}ZQ0742," seen)" = 2 ]  # The start run.
  [ "$(grep -acF -- "$name" seen)" = 6 ]  # The long run has none.
done

# As many names as there may be, and as long.
set --
for number in $(seq 100 199); do set -- "$@" --name "$(printf 'ᐊ%.0s' $(seq 65))é$number"; done
check 0 "$@" sort 'cut -d , -f 2'
grep -qF '726 characters and 115 names: unharmed' out
check 1 "$@" "sed 's/é/e/'" cat
[ "$(grep -c '^    before' out)" = 200 ]
