# What the scripts share. It also copies the programs in stages/ to the script's own folder.
set -eu
export LC_ALL=C
cp "$(dirname "$0")"/stages/*.pl .

# Takes an exit code and the program's arguments. It leaves the report in the file out.
check() {
  expected_code=$1
  shift
  code=0
  "$PROGRAM" "$@" > out || code=$?
  [ "$code" = "$expected_code" ] || { echo "$*: exit code $code"; cat out; exit 1; }
}

# Also compares the whole report with standard input.
reports() {
  cat > expected
  check "$@"
  diff expected out || { echo "$*: wrong report"; exit 1; }
}

# The same, if neither the first trace nor the probes find anything. Standard input has only the
# part that follows the probes.
reports_after_probes() {
  { nothing_found "$@"; cat; } | reports "$@"
}

# Prints the first trace and the probes of such a pipeline, given the arguments of `check`.
nothing_found() {
  shift
  while [ "${1#--}" != "$1" ]; do shift 2; done
  printf 'Following 15 names through the pipeline\n\n'
  each_stage '15 names entered intact, and 0 left changed.' "$@"
  printf 'At the end: 15 intact, 0 changed, 0 not seen.\n\n'
  printf 'Probing each stage alone with 726 characters and 15 names\n\n'
  each_stage '726 characters and 15 names: unharmed' "$@"
}

each_stage() {
  finding=$1
  shift
  number=0
  for stage; do
    number=$((number + 1))
    printf 'Stage %d: %s\n  %s\n\n' "$number" "$stage" "$finding"
  done
}

says() {
  grep -qF -- "$1" out || { echo "expected '$1' in:"; cat out; exit 1; }
}

# Checks that the report has this many runs of bytes, each in the saved pipe at its offset.
excerpts_are_saved() {
  COUNT=$1 perl -0777 -ne '
    while (/\(pipe (\d+), offset (\d+)\)\n((?: {12}[0-9a-f ]+\n)*)/g) {
      my ($pipe, $offset, $hex) = ($1, $2, $3);
      my $shown = pack "H*", $hex =~ s/\s//gr;
      open my $file, "<", "pipes/pipe-$pipe" or die $!;
      substr(<$file>, $offset, length $shown) eq $shown or die "pipe $pipe differs at $offset";
      $checked++;
    }
    $checked == $ENV{COUNT} or die "checked $checked excerpts";
  ' out
}
