#!/bin/sh
# What becomes of the processes that outlive the command, and of their markers.
set -eu
. "$(dirname "$0")/helpers.sh"

# An end marker that a worker prints as it's being stopped doesn't complete its stage.
printf 'deadline: 10s\nload: 5s\n' > plan
worker='echo BEGIN load; (trap : TERM; sleep 6; echo END load) 2>/dev/null & sleep 0.2'
expect_exit 137 plan sh -c "$worker; kill -KILL \$\$"
expect_output 'BEGIN load' 'END load'
expect_report '^  load +CUT SHORT'
expect_report 'killed by SIGKILL in load '
expect_exit 0 plan sh -c "$worker; exit 0"
expect_output 'BEGIN load' 'END load'
expect_report '^  load +no end marker'
expect_report 'load  end marker missing'

# One that comes before then does, as does a successful command's last line with no line break.
expect_exit 3 plan sh -c 'echo BEGIN load; (sleep 0.3; echo END load) & exit 3'
expect_output 'BEGIN load' 'END load'
expect_report '^  load +complete'
expect_no_report 'processes'
expect_exit 0 plan sh -c 'echo BEGIN load; printf "END load"; sleep 20 &'
expect_report '^  load +complete'
expect_report 'left processes running'

# A leftover that never stops writing is still stopped.
"$PROGRAM" roomy sh -c 'yes &' > /dev/null 2> err
expect_report 'left processes running'

# None runs on if this program is killed before it has stopped it.
"$PROGRAM" roomy sh -c '{ sleep 0.2; sh -c "echo \$\$ > orphan; exec sleep 60"; } &' > out 2> err &
eventually test -s orphan
kill -KILL $! 2> /dev/null || true  # On a slow machine, the second may be over.
eventually is_gone orphan

# A leftover is stopped at the cutoff, and doesn't hide the command's success or failure.
printf 'deadline: 4s\nload: 3.8s\n' > plan
expect_exit 0 plan sh -c 'echo BEGIN load; sleep 3.3; echo END load; sleep 20 & echo $! > helper'
expect_output 'BEGIN load' 'END load'
expect_report '^the run +exit 0 +4s +[^ ]+ +[^ ]+ +4s '
expect_report '^  load +complete'
expect_report 'left processes running'
is_gone helper || fail "a helper outlived the cutoff"
printf 'deadline: 4s\nload: 1s\npublish: 3s minimum 3s\n' > plan
expect_exit 3 plan sh -c 'echo BEGIN load; sleep 20 & sleep 0.3; exit 3'
expect_output 'BEGIN load'
expect_report 'failed with exit code 3 in load after 1s of 4s'
expect_report '^  load +CUT SHORT'
expect_report '^  publish +not reached'
expect_no_report 'Used up the deadline'

# Nor is the result lost if this program is paused, and first sees it after the cutoff.
printf 'deadline: 2s\nload: 1s\n' > plan
sh -c 'exec "$0" plan sh -c "echo BEGIN load; sleep 0.2; kill -STOP $$; echo END load; : > ended"' \
  "$PROGRAM" > out 2> err &
eventually test -e ended
sleep 2.5
kill -CONT $!
wait $! || fail "a pause gave exit code $?"
expect_report '^  load +complete'
expect_no_report 'Used up the deadline|processes'

# A stage that a leftover starts as it's being stopped isn't said to have had no markers.
expect_exit 0 roomy sh -c '(trap : TERM; sleep 6; echo BEGIN a) 2>/dev/null &'
expect_report '^  a +STARTED LATE'
expect_no_report 'Marker problems'
