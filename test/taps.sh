#!/bin/sh
# Checks with real pipes and processes that the taps alter nothing.
set -eu

# Runs the program, whatever it concludes about the stages.
tap() {
  code=0
  "$PROGRAM" "$@" > out || code=$?
  case $code in 0 | 1 | 3) ;; *) echo "$*: exit code $code"; exit 1 ;; esac
}

# Each pipe holds what the same commands write with no taps, even if it's binary.
tap --save pipes 'gzip -n' 'gzip -d' 'cut -b 1-20' 'sort -r'
gzip -n < pipes/pipe-0 | cmp - pipes/pipe-1
cmp pipes/pipe-0 pipes/pipe-2
cut -b 1-20 < pipes/pipe-0 | cmp - pipes/pipe-3
cut -b 1-20 < pipes/pipe-0 | sort -r | cmp - pipes/pipe-4

# Far more than a pipe can hold gets through, while a stage also fills its standard error.
head -c 20000000 /dev/urandom > noise
tap --save pipes 'cat noise; head -c 1000000 noise >&2' 'cat' 'cksum'
cmp noise pipes/pipe-2
cksum < noise | cmp - pipes/pipe-3

# A stage that stops reading ends the one before it, as it does in a shell.
tap --save pipes 'yes | head -c 50000000' 'head -n 1'
[ "$(cat pipes/pipe-2)" = y ]
[ "$(wc -c < pipes/pipe-1)" -lt 1000000 ]

# What a stage leaves running in the background may still write.
tap --save pipes '(sleep 0.2; echo late) &' 'cat'
[ "$(cat pipes/pipe-2)" = late ]

# A timeout kills all that a stage started.
tap --timeout 1s 'sleep 60 & echo $! >> pids; wait'
for pid in $(cat pids); do
  if kill -0 "$pid" 2> /dev/null; then echo "process $pid is still running"; exit 1; fi
done

# Saving removes the higher pipes of an earlier, longer pipeline, and nothing else.
tap --save kept cat cat cat cat cat cat cat cat cat cat
mkdir kept/pipe-11
ln -s pipe-0 kept/pipe-12
for name in notes old-pipe-3 pipe- pipe-+3 pipe-03 pipe-3.txt pipe-11/pipe-3; do
  : > "kept/$name"
done
rm kept/pipe-5
tap --save kept cat cat
[ "$(echo $(LC_ALL=C ls kept))" \
  = 'notes old-pipe-3 pipe- pipe-+3 pipe-0 pipe-03 pipe-1 pipe-11 pipe-12 pipe-2 pipe-3.txt' ]
[ -f kept/pipe-11/pipe-3 ]
