#!/bin/sh
# How a signal ends the wait for a reader that has stalled.
set -eu
. "$(dirname "$0")/helpers.sh"
ulimit -c 0  # SIGQUIT would dump core.

# Starts the program, with its output going to a pipe that nobody reads, and its report to the file
# that's named first. Returns once the command, which has to save its ID in `command`, is over.
start_stalled() {
  report_file=$1
  shift
  rm -f stalled command
  mkfifo stalled
  exec 3<> stalled
  "$PROGRAM" "$@" > stalled 2> "$report_file" 3>&- &
  echo $! > phases
  eventually is_gone command
  sleep 1
  ! is_gone phases || fail "$*: it didn't wait for its reader"
}

# Sends the signal with this number, and checks that it ends the program.
expect_end_by() {
  kill "-$1" "$(cat phases)"
  eventually is_gone phases
  code=0
  wait "$(cat phases)" 2> /dev/null || code=$?
  [ "$code" = $((128 + $1)) ] || fail "signal $1 gave exit code $code"
}

load='echo $$ > command; echo BEGIN a; seq 100000; echo END a'
start_stalled err roomy sh -c "$load"
expect_end_by 15
expect_report '^  a +complete'
expect_report '^The command succeeded'
expect_report 'output was lost'

# The same goes for each signal, however the run ended, and with a queue that's full.
start_stalled err roomy sh -c "$load; exit 3"
expect_end_by 2
expect_report '^The command failed with exit code 3'
expect_report 'output was lost'
start_stalled err --pipe tight sh -c "$load; exec cat /dev/zero"
expect_end_by 1
expect_report '^With nothing left to borrow'
expect_report 'output was lost'

# A signal that stops the command, or comes during that stop, doesn't give up the output.
start_stalled err roomy sh -c \
  "$load; trap '' TERM; sleep 0.3; kill \$(cat phases); sleep 0.3; kill \$(cat phases); sleep 0.3"
expect_end_by 3
expect_report '^The run was interrupted by SIGTERM'
expect_report 'output was lost'

# If standard error is stalled too, the report waits for it until any further signal.
for signal in 1 2 3 15; do
  start_stalled stalled roomy sh -c "$load"
  dd if=/dev/zero of=stalled bs=1 oflag=nonblock 2> /dev/null || true  # This leaves no room at all.
  kill "-$signal" "$(cat phases)"
  sleep 1
  ! is_gone phases || fail "signal $signal didn't wait to print the report"
  expect_end_by "$signal"
done
