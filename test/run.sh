#!/bin/sh
# Tests the output and exit codes of the built program, $PROGRAM. It runs in an empty folder.
set -eu

# Runs a command, saves what it prints in the files out and err, and checks its exit code.
expect_exit() {
  expected_code=$1
  shift
  code=0
  "$@" > out 2> err || code=$?
  if [ "$code" != "$expected_code" ]; then
    echo "$*: expected exit code $expected_code, but got $code: $(cat err)"
    exit 1
  fi
}

expect_text() {
  grep -qF -- "$2" "$1" || { echo "expected '$2' in $1, but got: $(cat "$1")"; exit 1; }
}

cat > study.json <<'END'
{
  "train": { "length_m": 100, "top_speed_kmh": 80, "reaction_s": 2 },
  "slopes": [{ "from_m": 0, "to_m": 1000, "permille": 0 }],
  "sections": [{ "from_m": 0, "to_m": 1000, "permille": 0 }],
  "restrictions": [{ "name": "Points", "from_m": 500, "to_m": 600, "speed_kmh": 25 }]
}
END
expect_exit 0 "$PROGRAM" study.json
expect_text out ' 700  80.0  25.0   -55.0'
expect_text out 'clearing Points'

echo '{}' > empty.json
expect_exit 1 "$PROGRAM" empty.json
expect_text err train

expect_exit 2 "$PROGRAM" missing
expect_text err 'no such file or folder'

expect_exit 0 "$PROGRAM" --help
expect_text out usage
