#!/bin/sh
# Runs real commands that write text as HTML, JSON or UTF-16.
. "$(dirname "$0")/helpers.sh"

# Sound stages, through every form.
cat > hex.pl <<'END'
use open qw(:std :utf8);
while (<STDIN>) { s/([^\0-\x7f]|-)/sprintf "&#x%X;", ord $1/ge; print }
END
reports 0 --form 1=json --form 3=utf-16le --form 4=utf-16be --form 6-7=html \
  'perl json.pl' 'perl unjson.pl' 'iconv -f UTF-8 -t UTF-16LE' \
  'iconv -f UTF-16LE -t UTF-16BE' 'iconv -f UTF-16BE -t UTF-8' 'perl hex.pl' sort <<'END'
Following 15 names through the pipeline

Stage 1: perl json.pl
  15 names entered intact, and 0 left changed.

Stage 2: perl unjson.pl
  15 names entered intact, and 0 left changed.

Stage 3: iconv -f UTF-8 -t UTF-16LE
  15 names entered intact, and 0 left changed.

Stage 4: iconv -f UTF-16LE -t UTF-16BE
  15 names entered intact, and 0 left changed.

Stage 5: iconv -f UTF-16BE -t UTF-8
  15 names entered intact, and 0 left changed.

Stage 6: perl hex.pl
  15 names entered intact, and 0 left changed.

Stage 7: sort
  15 names entered intact, and 0 left changed.

At the end: 15 intact, 0 changed, 0 not seen.

Probing each stage alone with 726 characters and 15 names

Stage 1: perl json.pl
  726 characters and 15 names: unharmed

Stage 2: perl unjson.pl
  726 characters and 15 names: unharmed

Stage 3: iconv -f UTF-8 -t UTF-16LE
  726 characters and 15 names: unharmed

Stage 4: iconv -f UTF-16LE -t UTF-16BE
  726 characters and 15 names: unharmed

Stage 5: iconv -f UTF-16BE -t UTF-8
  726 characters and 15 names: unharmed

Stage 6: perl hex.pl
  726 characters and 15 names: unharmed

Stage 7: sort
  726 characters and 15 names: unharmed

No damage: every name arrived intact, and no stage harms any syllabic.
END

# A cut by bytes, after the names were escaped.
reports 1 --form 1-2=html 'perl html.pl' 'cut -b 1-150' <<'END'
Following 15 names through the pipeline

Stage 1: perl html.pl
  15 names entered intact, and 0 left changed.

Stage 2: cut -b 1-150
  15 names entered intact, and 3 left changed.
  2 names: cut in the middle of a character
    before  "&#5123;&#5333;&#5364;&#5169;&#5507;&#5125;&#5290;&#5418;&#5509;&#5200;&#5335;&#5264;&#5456;&#5418;&#5130;&#5509;&#5130;&#5456;&#5319;&#5222;&#5359;&#5130;&#5509;&#5198;&#5446;&#5264;&#5314;&#5130;&#5509;" (pipe 1, offset 1328)
            26 23 35 31 32 33 3b 26 23 35 33 33 33 3b 26 23 35 33 36 34 3b 26 23 35 31 36 39 3b 26 23
            35 35 30 37 3b 26 23 35 31 32 35 3b 26 23 35 32 39 30 3b 26 23 35 34 31 38 3b 26 23 35 35
            30 39 3b 26 23 35 32 30 30 3b 26 23 35 33 33 35 3b 26 23 35 32 36 34 3b 26 23 35 34 35 36
            3b 26 23 35 34 31 38 3b 26 23 35 31 33 30 3b 26 23 35 35 30 39 3b 26 23 35 31 33 30 3b 26
            23 35 34 35 36 3b 26 23 35 33 31 39 3b 26 23 35 32 32 32 3b 26 23 35 33 35 39 3b 26 23 35
            31 33 30 3b 26 23 35 35 30 39 3b 26 23 35 31 39 38 3b 26 23 35 34 34 36 3b 26 23 35 32 36
            34 3b 26 23 35 33 31 34 3b 26 23 35 31 33 30 3b 26 23 35 35 30 39 3b
            as html: "ᐃᓕᓴᐱᖃᐅᒪᔪᖅᑐᓗᒐᕐᔪᐊᖅᐊᕐᓇᑦᓯᐊᖅᑎᕆᒐᓂᐊᖅ"
    after   "&#5123;&#5333;&#5364;&#5169;&#5507;&#5125;&#5290;&#5418;&#5509;&#5200;&#5335;&#5264;&#5456;&#5418;&#5130;&#5509;&#5130;&#5456;&#5319;&#5222;&" then "\x0a" (pipe 2, offset 1328)
            26 23 35 31 32 33 3b 26 23 35 33 33 33 3b 26 23 35 33 36 34 3b 26 23 35 31 36 39 3b 26 23
            35 35 30 37 3b 26 23 35 31 32 35 3b 26 23 35 32 39 30 3b 26 23 35 34 31 38 3b 26 23 35 35
            30 39 3b 26 23 35 32 30 30 3b 26 23 35 33 33 35 3b 26 23 35 32 36 34 3b 26 23 35 34 35 36
            3b 26 23 35 34 31 38 3b 26 23 35 31 33 30 3b 26 23 35 35 30 39 3b 26 23 35 31 33 30 3b 26
            23 35 34 35 36 3b 26 23 35 33 31 39 3b 26 23 35 32 32 32 3b 26
            as html: "ᐃᓕᓴᐱᖃᐅᒪᔪᖅᑐᓗᒐᕐᔪᐊᖅᐊᕐᓇᑦ&"
  1 name: cut short
    before  "&#5419;-&#5364;&#5123;&#5290;&#5314;&#5509;&#5130;&#5456;&#5461;&#5264;&#5456;&#5418;&#5130;&#5509;&#5231;&#5176;&#5316;&#5130;&#5509;&#5319;&#5222;&#5198;&#5451;&#5339;&#5509;&#5125;&#5251;&#5169;&#5251;" (pipe 1, offset 1764)
            26 23 35 34 31 39 3b 2d 26 23 35 33 36 34 3b 26 23 35 31 32 33 3b 26 23 35 32 39 30 3b 26
            23 35 33 31 34 3b 26 23 35 35 30 39 3b 26 23 35 31 33 30 3b 26 23 35 34 35 36 3b 26 23 35
            34 36 31 3b 26 23 35 32 36 34 3b 26 23 35 34 35 36 3b 26 23 35 34 31 38 3b 26 23 35 31 33
            30 3b 26 23 35 35 30 39 3b 26 23 35 32 33 31 3b 26 23 35 31 37 36 3b 26 23 35 33 31 36 3b
            26 23 35 31 33 30 3b 26 23 35 35 30 39 3b 26 23 35 33 31 39 3b 26 23 35 32 32 32 3b 26 23
            35 31 39 38 3b 26 23 35 34 35 31 3b 26 23 35 33 33 39 3b 26 23 35 35 30 39 3b 26 23 35 31
            32 35 3b 26 23 35 32 35 31 3b 26 23 35 31 36 39 3b 26 23 35 32 35 31 3b
            as html: "ᔫ-ᓴᐃᒪᓂᖅᐊᕐᕕᒐᕐᔪᐊᖅᑯᐸᓄᐊᖅᓇᑦᑎᕋᓛᖅᐅᒃᐱᒃ"
    after   "&#5419;-&#5364;&#5123;&#5290;&#5314;&#5509;&#5130;&#5456;&#5461;&#5264;&#5456;&#5418;&#5130;&#5509;&#5231;&#5176;&#5316;&#5130;&#5509;&#5319;" then "\x0a" (pipe 2, offset 1630)
            26 23 35 34 31 39 3b 2d 26 23 35 33 36 34 3b 26 23 35 31 32 33 3b 26 23 35 32 39 30 3b 26
            23 35 33 31 34 3b 26 23 35 35 30 39 3b 26 23 35 31 33 30 3b 26 23 35 34 35 36 3b 26 23 35
            34 36 31 3b 26 23 35 32 36 34 3b 26 23 35 34 35 36 3b 26 23 35 34 31 38 3b 26 23 35 31 33
            30 3b 26 23 35 35 30 39 3b 26 23 35 32 33 31 3b 26 23 35 31 37 36 3b 26 23 35 33 31 36 3b
            26 23 35 31 33 30 3b 26 23 35 35 30 39 3b 26 23 35 33 31 39 3b
            as html: "ᔫ-ᓴᐃᒪᓂᖅᐊᕐᕕᒐᕐᔪᐊᖅᑯᐸᓄᐊᖅᓇ"

At the end: 12 intact, 3 changed, 0 not seen.

Probing each stage alone with 726 characters and 15 names

Stage 1: perl html.pl
  726 characters and 15 names: unharmed

Stage 2: cut -b 1-150
  3 names: cut in the middle of a character
    before  "&#5123;&#5333;&#5364;&#5169;&#5507;&#5125;&#5290;&#5418;&#5509;&#5200;&#5335;&#5264;&#5456;&#5418;&#5130;&#5509;&#5130;&#5456;&#5319;&#5222;&#5359;&#5130;&#5509;&#5198;&#5446;&#5264;&#5314;&#5130;&#5509;"
            26 23 35 31 32 33 3b 26 23 35 33 33 33 3b 26 23 35 33 36 34 3b 26 23 35 31 36 39 3b 26 23
            35 35 30 37 3b 26 23 35 31 32 35 3b 26 23 35 32 39 30 3b 26 23 35 34 31 38 3b 26 23 35 35
            30 39 3b 26 23 35 32 30 30 3b 26 23 35 33 33 35 3b 26 23 35 32 36 34 3b 26 23 35 34 35 36
            3b 26 23 35 34 31 38 3b 26 23 35 31 33 30 3b 26 23 35 35 30 39 3b 26 23 35 31 33 30 3b 26
            23 35 34 35 36 3b 26 23 35 33 31 39 3b 26 23 35 32 32 32 3b 26 23 35 33 35 39 3b 26 23 35
            31 33 30 3b 26 23 35 35 30 39 3b 26 23 35 31 39 38 3b 26 23 35 34 34 36 3b 26 23 35 32 36
            34 3b 26 23 35 33 31 34 3b 26 23 35 31 33 30 3b 26 23 35 35 30 39 3b
            as html: "ᐃᓕᓴᐱᖃᐅᒪᔪᖅᑐᓗᒐᕐᔪᐊᖅᐊᕐᓇᑦᓯᐊᖅᑎᕆᒐᓂᐊᖅ"
    after   "&#5123;&#5333;&#5364;&#5169;&#5507;&#5125;&#5290;&#5418;&#5509;&#5200;&#5335;&#5264;&#5456;&#5418;&#5130;&#5509;&#5130;&#5456;&#5319;&#5222" then "\x0a"
            26 23 35 31 32 33 3b 26 23 35 33 33 33 3b 26 23 35 33 36 34 3b 26 23 35 31 36 39 3b 26 23
            35 35 30 37 3b 26 23 35 31 32 35 3b 26 23 35 32 39 30 3b 26 23 35 34 31 38 3b 26 23 35 35
            30 39 3b 26 23 35 32 30 30 3b 26 23 35 33 33 35 3b 26 23 35 32 36 34 3b 26 23 35 34 35 36
            3b 26 23 35 34 31 38 3b 26 23 35 31 33 30 3b 26 23 35 35 30 39 3b 26 23 35 31 33 30 3b 26
            23 35 34 35 36 3b 26 23 35 33 31 39 3b 26 23 35 32 32 32
            as html: "ᐃᓕᓴᐱᖃᐅᒪᔪᖅᑐᓗᒐᕐᔪᐊᖅᐊᕐᓇ&#5222"
  726 characters and 12 names: unharmed

Stage 2 changed 3 names: cut -b 1-150
END

# Escaping twice.
reports 1 --form 1-2=html 'perl html.pl' "sed 's/&/\&amp;/g'" <<'END'
Following 15 names through the pipeline

Stage 1: perl html.pl
  15 names entered intact, and 0 left changed.

Stage 2: sed 's/&/\&amp;/g'
  15 names entered intact, and 15 left changed.
  15 names: turned into escapes (html)
    before  "&#5130;&#5285;" (pipe 1, offset 8)
            26 23 35 31 33 30 3b 26 23 35 32 38 35 3b
            as html: "ᐊᒥ"
    after   "&amp;#5130;&amp;#5285;" (pipe 2, offset 8)
            26 61 6d 70 3b 23 35 31 33 30 3b 26 61 6d 70 3b 23 35 32 38 35 3b
            as html: "&#5130;&#5285;"

At the end: 0 intact, 15 changed, 0 not seen.

Probing each stage alone with 726 characters and 15 names

Stage 1: perl html.pl
  726 characters and 15 names: unharmed

Stage 2: sed 's/&/\&amp;/g'
  726 characters and 15 names: turned into escapes (html)
    ᐀ U+1400 to ᙿ U+167F, ᢰ U+18B0 to ᣵ U+18F5, 𑪰 U+11AB0 to 𑪿 U+11ABF
    before  "&#5120;"
            26 23 35 31 32 30 3b
            as html: "᐀"
    after   "&amp;#5120;"
            26 61 6d 70 3b 23 35 31 32 30 3b
            as html: "&#5120;"

Stage 2 changed 15 names: sed 's/&/\&amp;/g'
END

# UTF-16 is read, and all but ASCII is replaced.
cat > ascii.pl <<'END'
local $/;
print map { $_ < 128 ? chr : "?" } grep { $_ >> 10 != 0x37 } unpack "v*", <STDIN>;
END
reports 1 --form 1=utf-16le 'iconv -f UTF-8 -t UTF-16LE' 'perl ascii.pl' <<'END'
Following 15 names through the pipeline

Stage 1: iconv -f UTF-8 -t UTF-16LE
  15 names entered intact, and 0 left changed.

Stage 2: perl ascii.pl
  15 names entered intact, and 15 left changed.
  15 names: replaced by ? or �
    before  "\x0a\x14\xa5\x14" (pipe 1, offset 16)
            0a 14 a5 14
            as utf-16le: "ᐊᒥ"
    after   "??" (pipe 2, offset 8)
            3f 3f

At the end: 0 intact, 15 changed, 0 not seen.

Probing each stage alone with 726 characters and 15 names

Stage 1: iconv -f UTF-8 -t UTF-16LE
  726 characters and 15 names: unharmed

Stage 2: perl ascii.pl
  726 characters and 15 names: replaced by ? or �
    ᐀ U+1400 to ᙿ U+167F, ᢰ U+18B0 to ᣵ U+18F5, 𑪰 U+11AB0 to 𑪿 U+11ABF
    before  "\x00\x14"
            00 14
            as utf-16le: "᐀"
    after   "?"
            3f

Stage 2 changed 15 names: perl ascii.pl
END

# Each byte is escaped by itself.
cat > bytes.pl <<'END'
while (<STDIN>) { s/([^\0-\x7f])/"&#" . ord($1) . ";"/ge; print }
END
reports 1 --form 1=html 'perl bytes.pl' <<'END'
Following 15 names through the pipeline

Stage 1: perl bytes.pl
  15 names entered intact, and 15 left changed.
  15 names: bytes read in the wrong encoding (Latin-1)
    before  "ᐊᒥ" (pipe 0, offset 8)
            e1 90 8a e1 92 a5
    after   "&#225;&#144;&#138;&#225;&#146;&#165;" (pipe 1, offset 8)
            26 23 32 32 35 3b 26 23 31 34 34 3b 26 23 31 33 38 3b 26 23 32 32 35 3b 26 23 31 34 36 3b
            26 23 31 36 35 3b
            as html: "á\xc2\x90\xc2\x8aá\xc2\x92¥"

At the end: 0 intact, 15 changed, 0 not seen.

Probing each stage alone with 726 characters and 15 names

Stage 1: perl bytes.pl
  726 characters and 15 names: bytes read in the wrong encoding (Latin-1)
    ᐀ U+1400 to ᙿ U+167F, ᢰ U+18B0 to ᣵ U+18F5, 𑪰 U+11AB0 to 𑪿 U+11ABF
    before  "᐀"
            e1 90 80
    after   "&#225;&#144;&#128;"
            26 23 32 32 35 3b 26 23 31 34 34 3b 26 23 31 32 38 3b
            as html: "á\xc2\x90\xc2\x80"

Stage 1 changed 15 names: perl bytes.pl
END

# Five digits are no pair. The next stage gets those characters soundly escaped.
cat > five.pl <<'END'
use open qw(:std :utf8);
while (<STDIN>) { s/([^\0-\x7f])/sprintf "\\u%04x", ord $1/ge; print }
END
reports 1 --form 1-2=json 'perl five.pl' "tr -d '\200-\377'" <<'END'
Following 15 names through the pipeline

Stage 1: perl five.pl
  15 names entered intact, and 1 left changed.
  1 name: changed in a way that isn't recognized
    before  "𑪲ᓇ𑪸ᖅ" (pipe 0, offset 726)
            f0 91 aa b2 e1 93 87 f0 91 aa b8 e1 96 85
    after   "\u11ab2\u14c7\u11ab8\u1585" (pipe 1, offset 1110)
            5c 75 31 31 61 62 32 5c 75 31 34 63 37 5c 75 31 31 61 62 38 5c 75 31 35 38 35
            as json: "ᆫ2ᓇᆫ8ᖅ"

Stage 2: tr -d '\200-\377'
  14 names entered intact, and 0 left changed.

At the end: 14 intact, 1 changed, 0 not seen.

Probing each stage alone with 726 characters and 15 names

Stage 1: perl five.pl
  16 characters and 1 name: changed in a way that isn't recognized
    𑪰 U+11AB0 to 𑪿 U+11ABF
    before  "𑪰"
            f0 91 aa b0
    after   "\u11ab0"
            5c 75 31 31 61 62 30
            as json: "ᆫ0"
  710 characters and 14 names: unharmed

Stage 2: tr -d '\200-\377'
  726 characters and 15 names: unharmed

Stage 1 changed 1 name: perl five.pl
END

# Escapes in a UTF-8 pipe.
reports 1 'perl json.pl' <<'END'
Following 15 names through the pipeline

Stage 1: perl json.pl
  15 names entered intact, and 15 left changed.
  15 names: turned into escapes (json)
    before  "ᐊᒥ" (pipe 0, offset 8)
            e1 90 8a e1 92 a5
    after   "\u140a\u14a5" (pipe 1, offset 8)
            5c 75 31 34 30 61 5c 75 31 34 61 35

At the end: 0 intact, 15 changed, 0 not seen.

Probing each stage alone with 726 characters and 15 names

Stage 1: perl json.pl
  726 characters and 15 names: turned into escapes (json)
    ᐀ U+1400 to ᙿ U+167F, ᢰ U+18B0 to ᣵ U+18F5, 𑪰 U+11AB0 to 𑪿 U+11ABF
    before  "᐀"
            e1 90 80
    after   "\u1400"
            5c 75 31 34 30 30

Stage 1 changed 15 names: perl json.pl
END

# A pipe that's given twice is refused before any stage runs.
reports 2 --form 1-2=html --form 2=json 'touch ran; cat' cat < /dev/null 2> errors
grep -q -e --form errors
[ ! -e ran ]

# A byte order mark, and escapes and units that are divided between writes.
check 0 --form 1-2=utf-16le --form 4-5=json "printf '\377\376'; iconv -f UTF-8 -t UTF-16LE" \
  'dd bs=999 2> /dev/null' 'iconv -f UTF-16 -t UTF-8' 'perl json.pl' 'dd bs=5 2> /dev/null'

# Columns that count characters, and are then escaped or written in UTF-16.
echo 'while (<STDIN>) { printf "%-50s%2d\n", (split /,/)[1, 2] }' > pad.pl
echo 'while (<STDIN>) { ($n, $g) = unpack "A50 A2"; $g =~ /\d/ or die; print "$n: $g\n" }' > card.pl
check 0 --form 2=json --form 4=utf-16be 'perl -CS pad.pl' 'perl json.pl' 'perl unjson.pl' \
  'iconv -f UTF-8 -t UTF-16BE' 'iconv -f UTF-16BE -t UTF-8' 'perl -CS card.pl'

# The run is stopped after the first byte of ᐊ, which is a line feed, and then inside an escape.
check 3 --timeout 1s --form 1=utf-16le 'iconv -f UTF-8 -t UTF-16LE | head -c 17; sleep 60'
check 3 --timeout 1s --form 1=html 'perl html.pl | head -c 12; sleep 60'

# The same bytes are a cut if the stage ends there.
check 1 --form 1=utf-16le 'iconv -f UTF-8 -t UTF-16LE | head -c 17'
says '1 name: cut in the middle of a character'
says 'after   "\x0a" then "" (pipe 1, offset 16)'

# Each line is cut to 10 units, which divides a pair. "then" has all of the line break.
cat > units.pl <<'END'
local $/;
print map { substr($_, 0, 20) . "\n\0" } split /\n\0/, <STDIN>;
END
check 1 --all --form 1-2=utf-16le 'iconv -f UTF-8 -t UTF-16LE' 'perl units.pl'
says '1 name: cut in the middle of a character'
says 'after   "\x06\xd8" then "\x0a\x00"'

# The saved pipes are what the same commands write with no taps.
check 1 --all --save pipes --form 1=utf-16le --form 2-3=json \
  "printf '\377\376'; iconv -f UTF-8 -t UTF-16LE" \
  "iconv -f UTF-16 -t UTF-8 | sed 's/ᒥ/?/' | perl json.pl" 'fold -w 30'
excerpts_are_saved 30
{ printf '\377\376'; iconv -f UTF-8 -t UTF-16LE < pipes/pipe-0; } | cmp - pipes/pipe-1
fold -w 30 < pipes/pipe-2 | cmp - pipes/pipe-3

# Only the start run sees this. The byte order mark isn't part of the first name's field.
check 1 --all --save pipes --record '{name},7' --form 1=utf-16be \
  "printf '\376\377'; sed 's/^ᐊ/?/' | iconv -f UTF-8 -t UTF-16BE"
says 'Following 15 names that start their fields'
says '3 names: replaced by ? or �'
excerpts_are_saved 6

# Only the long run sees this, which unescapes each 256 KiB by itself.
cat > blocks.pl <<'END'
binmode STDOUT, ":utf8";
while (read STDIN, $_, 262144) { s/&#(\d+);/chr $1/ge; print }
END
check 1 --all --save pipes --form 1=html 'perl html.pl' 'perl blocks.pl'
says 'Following 3000 names through a long run'
says '5 names: turned into escapes (html)'
excerpts_are_saved 10

# A bad byte is found in a pipe's own bytes.
check 3 --form 1-2=html 'perl html.pl' "sed 's/,&/,\xe1. \&/'"
says "It wrote a byte that isn't UTF-8: e1 (pipe 2, offset 2)"
