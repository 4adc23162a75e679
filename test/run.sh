#!/bin/sh
# Tests the output and exit codes of the built program, $PROGRAM. It runs in an empty folder.
set -eu

# Runs a command, saves what it prints in the files out and err, and checks its exit code.
expect_exit() {
  expected_code=$1
  shift
  code=0
  "$@" > out 2> err || code=$?
  if [ "$code" != "$expected_code" ]; then
    echo "$*: expected exit code $expected_code, but got $code: $(cat err)"
    exit 1
  fi
}

expect_text() {
  grep -qF -- "$2" "$1" || { echo "expected '$2' in $1, but got: $(cat "$1")"; exit 1; }
}

expect_exit 2 "$PROGRAM" draw missing
expect_text err 'no such file or folder'

expect_exit 0 "$PROGRAM" --help
expect_text out usage

# The longest sample, which is more than most teams sail in a year.
"$PROGRAM" sample --hours 1000 > season.csv
expect_exit 0 "$PROGRAM" draw season.csv -o season.svg
expect_text season.svg 'Log rows: 3,600,000'
expect_exit 0 "$PROGRAM" targets season.csv --winds "$(seq -s , 2 2 60)" --format pol -o season.pol
expect_text season.pol 'TWA\TWS'
expect_text err '3,600,000'

# The same as a thousand joined logs, saved in place of the first result.
awk -F, 'NR > 1 { if (NR % 3600 == 2) print "awa;aws;bsp;time"; print $4 ";" $3 ";" $2 ";" $1 }' season.csv > joined.csv
cp season.pol joined.pol
expect_exit 0 "$PROGRAM" targets joined.csv --winds "$(seq -s , 2 2 60)" --format pol -o joined.pol
expect_text err 'header of another log'
cmp season.pol joined.pol

# The same, less the first half of every hour.
skips=$(awk 'BEGIN { for (t = 1790000000; t < 1793600000; t += 3600) printf "--skip %d/%d ", t, t + 1799 }')
expect_exit 0 "$PROGRAM" draw season.csv $skips
expect_text out '>skipped<'
expect_text out 'Log rows: 3,600,000'

# A log isn't overwritten through a link, even if it's compressed.
"$PROGRAM" sample --hours 1 > day.csv
printf '\037\213\010\377' > packed.gz
cp packed.gz kept.gz
ln -s packed.gz link.svg
expect_exit 2 "$PROGRAM" draw day.csv -o link.svg
expect_exit 2 "$PROGRAM" targets day.csv -o link.svg
cmp packed.gz kept.gz

# A device holds nothing that could be lost.
expect_exit 0 "$PROGRAM" draw day.csv -o /dev/null

# A thousand rows a second, so that each reading has ten thousand neighbors.
awk 'BEGIN { print "time,bsp,aws,awa"; for (i = 0; i < 500000; i++) printf "%.3f,6,10,53\n", i / 1000 }' > fast.csv
expect_exit 0 "$PROGRAM" draw fast.csv
expect_text out '>480,000<'
