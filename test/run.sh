#!/bin/sh
# Runs the built program on files and pipes, and checks its output and exit codes.
set -eu

expect_exit() {
  expected=$1
  shift
  code=0
  "$@" > out 2> err || code=$?
  [ "$code" = "$expected" ] || { echo "$*: exit code $code, not $expected: $(cat err)"; exit 1; }
}

expect_text() {
  grep -qF -- "$2" "$1" || { echo "expected '$2' in: $(cat "$1")"; exit 1; }
}

printf 'rows 1-30 ABC|DEF\noccupied all\n' > flight
printf 'rule Random\ngroup all\nrule Outside in\ngroup window\ngroup middle\ngroup aisle\n' > rules

expect_exit 0 "$PROGRAM" flight rules
expect_text out '0  2.05e-45%'
expect_text out '0  100.000%'
expect_text out 'Best rule: Outside in'

mv out from_files
cat flight rules | "$PROGRAM" - > from_pipe
diff from_files from_pipe

# The denominator is 6^60.
expect_exit 0 "$PROGRAM" --exact flight rules
expect_text out ' 1/48873677980689257489322752273774603865660850176 '

echo 'party 31A' > slip
expect_exit 1 "$PROGRAM" flight rules slip
expect_text err "slip:1: 31A names a seat that isn't in the cabin"
expect_exit 2 "$PROGRAM" absent
expect_exit 2 "$PROGRAM" --effort 0 flight rules
[ ! -c /dev/full ] || expect_exit 2 sh -c '"$PROGRAM" flight rules > /dev/full'
