#!/bin/sh
# How real processes start, crash and are stopped.
set -eu
. "$(dirname "$0")/helpers.sh"

expect_exit 127 roomy ./missing
expect_report "can't run ./missing"
[ ! -s out ] || fail "a missing command printed: $(cat out)"
expect_exit 126 roomy ./roomy

# A crash cuts its stage short, even partway through a line that looks like its end marker.
expect_exit 137 roomy sh -c 'echo BEGIN a; printf "END a"; kill -KILL $$'
expect_report '^  a +CUT SHORT'
expect_report 'killed by SIGKILL in a '

# A second attempt isn't complete if it crashes or runs out of time.
printf 'deadline: 10s\nload: 4s\npublish: 4s\n' > plan
expect_exit 137 plan sh -c 'echo BEGIN load; echo END load; echo BEGIN load; kill -KILL $$'
expect_report '^  load +RESTARTED'
expect_report '^  publish +not reached'
printf 'deadline: 2s\nload: 1s\n' > plan
expect_exit 124 plan sh -c 'echo BEGIN load; echo END load; echo BEGIN load; exec sleep 8'
expect_report '^  load +RESTARTED'

# Nor is one that starts only as the command is being stopped.
expect_exit 124 plan sh -c \
  'trap "echo BEGIN load; exit" TERM; echo BEGIN load; echo END load; sleep 60 & wait'
expect_report '^  load +RESTARTED'

# A stage that first starts then isn't passed off as not reached.
printf 'deadline: 3s\nload: 500ms\npublish: 2s minimum 2s\n  post: 1s\n  mail: 1s\n' > plan
expect_exit 124 plan sh -c 'exec 2>/dev/null; trap : TERM; echo BEGIN load; sleep 8
  echo END load; echo BEGIN post; echo END post'
expect_output 'BEGIN load' 'END load' 'BEGIN post' 'END post'
expect_report '^the run +STOPPED +3s +[^ ]+ +[^ ]+ +1s '
expect_report '^  load +CUT SHORT'
expect_report '^  publish +STARTED LATE +2s$'
expect_report '^    post +STARTED LATE +1s$'
expect_report '^    mail +not reached'
expect_no_report 'Marker problems'

# A stopped command may clean up and print, but can't turn the stop into a success.
expect_exit 124 tight sh -c 'trap "seq 50000; echo END a; exit 0" TERM; echo BEGIN a; sleep 60 & wait'
expect_report '^  a +CUT SHORT'
expect_report 'stopped in a after 2s of 1m2s'
[ "$(tail -n 1 out)" = "END a" ] || fail "the cleanup's output was lost"

# Something is blamed even if nothing is over its plan.
printf 'deadline: 3s\nload: 2s minimum 2s\n' > plan
expect_exit 124 plan sh -c "exec 2>/dev/null; trap 'exit 0' TERM; sleep 8; exit 0"
expect_report "^Used up the deadline: the run, whose own work took 1s, and wasn't finished\.$"
expect_report '^  load +not reached'

# Processes are killed even if they ignore SIGTERM and leave the session.
expect_exit 124 --grace 200ms tight sh -c 'trap "" TERM; setsid sleep 60 & echo $! > escaped; wait'
expect_report "didn't stop when asked"
is_gone escaped || fail "a process outlived the stop"
expect_exit 124 --grace 200ms tight sh -c '(trap "" TERM; sleep 60) & wait'
expect_report "didn't stop when asked"

# So is a command that's paused, and so are the workers of one that crashes.
expect_exit 124 --grace 200ms tight sh -c 'echo $$ > paused; kill -STOP $$'
is_gone paused || fail "a paused command outlived the stop"
expect_exit 137 --grace 200ms roomy sh -c \
  'trap "" TERM; echo BEGIN a; setsid sleep 60 & echo $! > worker; kill -KILL $$'
expect_report '^  a +CUT SHORT'
is_gone worker || fail "a worker outlived the crash"

# A process that's left behind doesn't keep the run waiting.
expect_exit 0 roomy sh -c 'sleep 60 & echo $! > leftover'
expect_report 'left processes running'
is_gone leftover || fail "a process outlived the run"

# SIGTERM reaches the command, and there's still a report.
"$PROGRAM" roomy sh -c 'echo $$ > terminated; echo BEGIN a; exec sleep 60' > live 2> err &
eventually test -s live
kill -TERM $!
code=0
wait $! || code=$?
[ "$code" = 143 ] || fail "SIGTERM gave exit code $code"
expect_report 'interrupted by SIGTERM in a '
is_gone terminated || fail "the command outlived SIGTERM"

# A second signal doesn't end this program while it's still stopping the command.
"$PROGRAM" --grace 2s roomy sh -c \
  'trap "echo asked" HUP TERM; echo $$ > stubborn; echo BEGIN a; while :; do sleep 1; done' \
  > stopping 2> err &
eventually test -s stopping
kill -TERM $!
eventually grep -q asked stopping
kill -HUP $! 2> /dev/null || true  # On a slow machine, the grace period may be over.
code=0
wait $! || code=$?
[ "$code" = 143 ] || fail "two signals gave exit code $code"
expect_report "didn't stop when asked"
is_gone stubborn || fail "the command outlived two signals"

# The command doesn't run on unwatched if this program is killed.
"$PROGRAM" roomy sh -c 'sleep 60 & echo $! > orphan; wait' > out 2> err &
eventually test -s orphan
kill -KILL $!
eventually is_gone orphan

# A command that the kernel pauses for using the terminal doesn't wait for the deadline.
expect_exit 125 --grace 200ms roomy sh -c 'kill -TTIN $$'
expect_report 'tried to use your terminal'
