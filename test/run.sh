#!/bin/sh
# Tests the output and exit codes of the built program, $PROGRAM. It runs in an empty folder.
set -eu

# Runs a command, saves what it prints in the files out and err, and checks its exit code.
expect_exit() {
  expected_code=$1
  shift
  code=0
  "$@" > out 2> err || code=$?
  if [ "$code" != "$expected_code" ]; then
    echo "$*: expected exit code $expected_code, but got $code: $(cat err)"
    exit 1
  fi
}

expect_text() {
  grep -qF -- "$2" "$1" || { echo "expected '$2' in $1, but got: $(cat "$1")"; exit 1; }
}

cat > chart <<'END'
room |29 Qad|30 Qad|1 Hijj|
floor 1
101  |   [Ali##]   |      |
102  |      |   [Omar=]   |
END
cat > expected <<'END'
room |29 Qad|30 Qad|1 Hijj|
floor 1
101  |   [Ali##][Omar=]   |
102  |   {Java========}   |
one floor: {Java}
> Java fits, 29 Qad to 1 Hijj, in room 102.
> 1 move, the fewest possible:
>   102 -> 101  30 Qad to 1 Hijj  Omar
END
set -- --today 29Qad --group Java --arrive 29Qad --depart 1Hijj

expect_exit 0 "$PROGRAM" chart "$@" --rooms 1 --one-floor
diff expected out

expect_exit 1 "$PROGRAM" - "$@" --rooms 2 < chart
expect_text out 'too few rooms are free'

expect_exit 2 "$PROGRAM" missing "$@" --rooms 1
expect_text err 'no such file or folder'

if [ -w /dev/full ]; then
  expect_exit 4 sh -c 'exec "$@" > /dev/full' sh "$PROGRAM" chart "$@" --rooms 1
  expect_text err 'the output is incomplete'
fi
