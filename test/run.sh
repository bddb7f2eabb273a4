#!/bin/sh
# Tests the built program, $PROGRAM, with its Rust module. It runs in an empty folder.
set -eu
here=$(dirname "$0")
plans=$here/../plans

# Runs the program, saves what it prints in the files out and err, and checks its exit code.
expect_exit() {
  expected_code=$1
  shift
  code=0
  "$PROGRAM" "$@" > out 2> err || code=$?
  if [ "$code" != "$expected_code" ]; then
    echo "$*: expected exit code $expected_code, but got $code: $(cat err)"
    exit 1
  fi
}

expect_text() {
  grep -qF -- "$2" "$1" || { echo "expected '$2' in $1, but got: $(cat "$1")"; exit 1; }
}

expect_exit 0 check "$plans/barge.plan"
diff "$here/barge.out" out

# A pass that couldn't be printed doesn't exit with 0.
code=0
"$PROGRAM" check "$plans/barge.plan" > /dev/full 2> err || code=$?
[ "$code" = 5 ] || { echo "expected exit code 5 for a full disk, but got $code"; exit 1; }
expect_text err 'the report is incomplete'

sed 's/^tank fresh-water .*/tank fresh-water 2.001/' "$plans/coaster.plan" > overfull.plan
for command in 'check overfull.plan' 'compare overfull.plan' 'invent overfull.plan 1'; do
  expect_exit 2 $command
  expect_text err 'outside the table for fresh-water'
done

# Every tank as a percentage, which reads the whole of every table.
sed -E 's/^(tank [^ ]+) .*/\1 98%/' "$plans/coaster-arrival.plan" > percentages.plan
expect_exit 0 check percentages.plan
expect_text out 'fuel-port at 2.947 m'

# The most strips, and a cargo of 100,000 parcels.
{ cat "$plans/coaster.plan"; seq -f 'cargo parcel%g 0.001 3' 100000; } > parcels.plan
expect_exit 0 check parcels.plan --strips 10000 --step 1
expect_text out 2011.308

# A thousand openings, each a millimetre lower than the last.
{ cat "$plans/coaster.plan"; seq -f 'opening vent %.3f 4.5' 7.299 -0.001 6.2995; } > vents.plan
expect_exit 1 check vents.plan
expect_text out 'Floods at degrees     29.42   29.42'

for ship in barge coaster; do
  expect_exit 0 compare "$plans/$ship.plan"
  expect_text out 'over 200 loads afloat'
  expect_text out 'The curves agree within 2.00 mm at every whole degree.'
done
