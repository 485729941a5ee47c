# Shared by the scripts beside it, which test the built program, $PROGRAM, in an empty folder.

fail() {
  echo "$*"
  exit 1
}

# Runs the program, saves what it prints in the files out and err, and checks its exit code.
expect_exit() {
  expected_code=$1
  shift
  code=0
  "$PROGRAM" "$@" > out 2> err || code=$?
  [ "$code" = "$expected_code" ] || fail "$*: exited with $code, not $expected_code: $(cat err)"
}

expect_report() {
  grep -qE -- "$1" err || fail "expected '$1' in: $(cat err)"
}

expect_no_report() {
  ! grep -qE -- "$1" err || fail "didn't expect '$1' in: $(cat err)"
}

# Checks that the output was just these lines.
expect_output() {
  printf '%s\n' "$@" | cmp -s - out || fail "expected the lines '$*', but got: $(cat out)"
}

# Waits up to 20 seconds for a command to succeed.
eventually() {
  for _ in $(seq 200); do
    if "$@"; then return; fi
    sleep 0.1
  done
  fail "this never became true: $*"
}

# Whether the process whose ID is in this file has ended.
is_gone() {
  [ -s "$1" ] && ! kill -0 "$(cat "$1")" 2> /dev/null
}

printf 'deadline: 2m\na: 1m\n' > roomy
printf 'deadline: 62s\na: 1s\nb: 1m minimum 1m\n' > tight
