#!/bin/sh
# Runs the built program, $PROGRAM, in an empty folder, and checks its output and exit codes.
set -eu

cat > flights.txt <<'END'
flight IN   A/1 09:45 10:00 H/1 11:00 +0=60% +30=40%
flight LAST H/2 11:20 11:35 Z/1 13:00 +0=100%
walk H 10
END

expect_exit() {
  expected_code=$1
  timetable=$2
  code=0
  "$PROGRAM" "$timetable" --from A/1 --at 09:00 --to Z --by 13:00 2> err || code=$?
  if [ "$code" != "$expected_code" ]; then
    echo "expected exit code $expected_code, but got $code: $(cat err)" >&2
    exit 1
  fi
}

expect_exit 0 flights.txt > out
grep -qxF 'Book IN: on time 60.00%, overnight 40.00%.' out

cat flights.txt | expect_exit 0 - > piped
diff out piped

expect_exit 2 missing.txt
grep -qF 'no such file or folder' err

if [ -w /dev/full ]; then
  expect_exit 3 flights.txt > /dev/full
  grep -qF 'output was lost' err
fi
