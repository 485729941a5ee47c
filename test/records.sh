#!/bin/sh
# Records real runs, and replays them.
set -eu
. "$(dirname "$0")/helpers.sh"

# Replays run.rec under this plan, and leaves the report where expect_report looks.
expect_replay() {
  expect_exit "$1" --replay run.rec "$2"
  [ ! -s err ] || fail "a replay complained: $(cat err)"
  mv out err
}

# Records a shell command, and checks that its replay has the same exit code and report.
expect_round_trip() {
  rm -f run.rec
  expect_exit "$1" --record run.rec --grace 2s "$2" sh -c "$3"
  sed -n '/^Timeline$/,$p' err > live  # The runtime may print a notice before the report.
  expect_replay "$1" "$2"
  cmp -s live err || fail "$3: the replay differs: $(diff live err | head)"
}

printf 'deadline: 10s\nload: 5s\n' > plan
expect_round_trip 137 plan \
  'echo BEGIN load; echo BEGIN audit; echo END load; echo BEGIN load; kill -KILL $$'
expect_report '^  load +RESTARTED'
grep -v 'command ended$' run.rec | cut -d ' ' -f 2- > out
expect_output 'start load' 'start audit' 'end load' 'start load' 'killed 9'

# The command doesn't start if the file exists or can't be created.
cp run.rec before
ln -s nowhere link
for name in run.rec plan link . /dev/null missing/run.rec plan/run.rec; do
  expect_exit 125 --record "$name" plan echo ran
  expect_report "can't create $name: "
  [ ! -s out ] || fail "the command ran without $name"
done
cmp before run.rec
expect_exit 127 --record unused plan ./missing
[ ! -e unused ] || fail "a missing command left a record"

# Each way to end, and each warning that a script can cause.
expect_round_trip 0 roomy 'echo BEGIN a; printf "END a"'
expect_round_trip 125 roomy 'echo BEGIN a; kill -TTIN $$'
expect_round_trip 124 tight 'trap "echo BEGIN b" TERM; echo BEGIN a; while :; do sleep 9; done'
expect_report '^  b +STARTED LATE'
expect_report "didn't stop when asked"
expect_round_trip 137 roomy \
  'echo BEGIN a; echo END a; printf "BEGIN a"; trap "" TERM; sleep 60 & kill -KILL $$'

# That leftover lasted 3s, which is past this plan's cutoff.
expect_replay 137 tight
expect_report '^  a +RESTARTED'
expect_report 'killed by SIGKILL after 2s of 1m2s'
expect_report 'left processes running'

# A skip frees its minimum at once, and is replayed under a plan with no skip marker too.
{ cat tight; echo 'skip marker: SKIP {stage}'; } > optional
expect_round_trip 0 optional 'echo BEGIN a; echo SKIP b; sleep 3; echo END a'
expect_replay 0 tight
expect_report 'b +is skipped, and returns 1m$'

# One that comes during the stop is recorded, and changes nothing.
expect_round_trip 124 optional 'trap : TERM; echo BEGIN a; sleep 8; echo SKIP b'
expect_report '^  b +not reached'
grep -q ' late skip b$' run.rec || fail "the late skip wasn't recorded: $(cat run.rec)"

# Odd characters in names come out the same on both streams.
name=$(printf 'a\t\001\177\302\205\342\200\216\342\200\250\342\200\256\357\273\277\\z')
printf 'deadline: 1m\n%s: 1s\n' "$name" > odd
{ printf 'BEGIN %s\n' "$name"; head -c 200000 /dev/urandom | LC_ALL=C sed 's/^/BEGIN /'; } > names
expect_round_trip 3 odd 'cat names; exit 3'

# An interruption is recorded.
rm run.rec
"$PROGRAM" --record run.rec roomy sh -c 'echo BEGIN a; exec sleep 60' > out 2> live &
eventually test -s run.rec
kill -TERM $!
wait $! || true
expect_replay 143 roomy
tail -n +2 live | cmp - err

# A marker is written while output floods in, and outlasts this program.
rm run.rec
"$PROGRAM" --record run.rec --pipe roomy sh -c 'echo BEGIN a; exec yes' > /dev/null 2> err &
eventually test -s run.rec
kill -KILL $!
expect_replay 125 roomy
expect_report '^The record ends in a '

# The ending doesn't wait for a stalled reader.
rm run.rec
"$PROGRAM" --record run.rec roomy seq 100000 2> err |
  { eventually grep -qs 'exit 0$' run.rec; cat > /dev/null; }

# A write that fails partway is reported after the report, and what's left is still a record.
rm run.rec
(
  ulimit -f 1
  "$PROGRAM" --record run.rec roomy sh -c 'yes BEGIN a | head -n 500; echo END a' || echo "code $?"
) 2>&1 | tail -n 3 > err
expect_report '^The command succeeded'
expect_report "record couldn't be written: .run.rec"
expect_report '^code 125$'
expect_replay 125 roomy

# A million markers.
expect_round_trip 0 roomy 'yes "BEGIN a
END a" | head -n 1000000'

# A million that name no stage, after a very long one, make a short report and a whole record.
expect_round_trip 0 roomy 'printf "BEGIN %060000d\n" 0; seq -f "END invoice %.0f" 1000000'
expect_report '^Other markers that name no stage: 999901$'
[ "$(wc -c < err)" -lt 20000 ] || fail "the report has $(wc -c < err) bytes"
[ "$(grep -c ' end invoice ' run.rec)" = 1000000 ] || fail "the record lost some markers"
[ "$(head -n 1 run.rec | wc -c)" -gt 60000 ] || fail "the record cut a name"

code=0
"$PROGRAM" --replay run.rec roomy > /dev/full 2> err || code=$?
[ "$code" = 125 ] || fail "a replay to a full disk gave exit code $code"
