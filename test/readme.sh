#!/bin/sh
# Runs each example in README.md as it's shown. The indented lines that follow one, up to the next
# example or heading, have to be in its report, in order.
. "$(dirname "$0")/helpers.sh"

project=$(cd "$(dirname "$0")/.." && pwd)
mkdir tmp
ln -s "$PROGRAM" tmp/main
ln -s "$project/test" test

perl -0777 -ne '
  @examples = /^    (tmp\/main (?:.*\\\n)*.*)\n((?:(?!#|    tmp\/main ).*\n)*)/gm;
  @examples or die "README.md has no examples";
  while (($command, $rest) = splice @examples, 0, 2) {
    @shown = grep { $_ ne "…" } $rest =~ /^    (.+)/gm or die "no report is shown for $command";
    for $line (split /\n/, `$command`) { shift @shown if @shown and $line eq $shown[0] }
    die "$command: its report lacks \"$shown[0]\"" if @shown;
  }
' "$project/README.md"
