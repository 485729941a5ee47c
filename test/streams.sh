#!/bin/sh
# How input and output pass through real terminals and pipes.
set -eu
. "$(dirname "$0")/helpers.sh"

expect_exit 0 roomy sh -c 'test -t 1 && test -t 2'
expect_exit 1 --pipe roomy test -t 1

# Any bytes pass through unchanged, and a marker is found after a huge line and many short ones.
{ echo BEGIN a; head -c 1000000 /dev/urandom; head -c 50000000 /dev/zero; seq 2000000; echo END a; } > large
for option in --pipe --; do
  expect_exit 0 $option roomy cat < large
  cmp large out
  expect_report '^  a +complete'
done

# sed buffers what it writes to a pipe, so only a terminal gets its marker in time.
expect_exit 124 tight sh -c '{ echo go a; sleep 60; } | sed s/go/BEGIN/'
expect_report 'Used up the deadline: a,'

# Markers count if a logger passes them on just after the command exits.
expect_exit 0 roomy sh -c 'printf "BEGIN a\nEND a\n" | { sleep 0.1; cat; } &'
expect_report '^  a +complete'

# The deadline holds for a command that closes its output, or never stops writing.
expect_exit 124 tight sh -c 'exec sleep 60 >&- 2>&-'
"$PROGRAM" tight yes > /dev/null 2> err || true
expect_report 'nothing left to borrow'

# It also holds while nobody reads our output.
"$PROGRAM" --pipe tight sh -c 'echo $$ > flooder; exec cat /dev/zero' 2> err |
  { eventually is_gone flooder; cat > /dev/null; }
expect_report 'nothing left to borrow'

# A slow reader loses nothing, and the report mentions it.
size=$("$PROGRAM" --pipe roomy head -c 100000000 /dev/zero 2> err | { sleep 5; wc -c; })
[ "$size" = 100000000 ] || fail "a slow reader got $size bytes"
expect_report 'slow reader'

# Lost output is a failure, but the command still runs to its end.
code=0
"$PROGRAM" roomy cat large > /dev/full 2> err || code=$?
[ "$code" = 125 ] || fail "a full disk gave exit code $code"
expect_report '^  a +complete'
"$PROGRAM" roomy cat large 2> err | true
expect_report '^  a +complete'
expect_report 'output was lost'
