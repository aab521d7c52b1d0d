#!/bin/sh
# Tests the output and exit codes of the built program, $PROGRAM. It runs in an empty folder.
set -eu

# Runs a command, saves what it prints in the files out and err, and checks its exit code.
expect_exit() {
  expected_code=$1
  shift
  code=0
  "$@" > out 2> err || code=$?
  if [ "$code" != "$expected_code" ]; then
    echo "$*: expected exit code $expected_code, but got $code: $(cat err)"
    exit 1
  fi
}

expect_text() {
  grep -qF -- "$2" "$1" || { echo "expected '$2' in $1, but got: $(cat "$1")"; exit 1; }
}

printf 'laptop,model,attempt,Wi-Fi\nA1,Slate,1,fail\n' > in.csv
expect_exit 0 "$PROGRAM" in.csv
expect_text out '1 laptop'
mv out printed.svg

# The limits in package.stet have to allow saving, and reading and saving in other folders.
mkdir from to
mv in.csv from/
expect_exit 0 "$PROGRAM" from/in.csv -o to/chart.svg
cmp to/chart.svg printed.svg
expect_exit 0 "$PROGRAM" - --out to/chart.svg < from/in.csv
cmp to/chart.svg printed.svg

# However the input is given, and however the output names the same file, the results are kept.
cp from/in.csv results.csv
ln -s from/in.csv link.svg
ln -s from linked
ln from/in.csv hard.svg
names="from/in.csv to/../from/in.csv link.svg linked/in.csv hard.svg"
for input in $names /dev/stdin -; do
  for output in $names; do
    expect_exit 2 "$PROGRAM" "$input" -o "$output" < from/in.csv
    expect_text err '--out names the input file'
    cmp "$output" results.csv
  done
done

# The same goes for the fixes, which the limits also have to allow reading.
printf 'fix,check,model\nDriver,Wi-Fi,\n' > fixes.csv
cp fixes.csv from/in.csv
for input in $names /dev/stdin -; do
  expect_exit 0 "$PROGRAM" results.csv --fixes "$input" --text < from/in.csv
  expect_text out Driver
  for output in $names; do
    expect_exit 2 "$PROGRAM" results.csv --fixes "$input" -o "$output" < from/in.csv
    expect_text err '--out names the file of fixes'
    cmp "$output" fixes.csv
  done
done

expect_exit 2 "$PROGRAM" missing
expect_text err 'no such file or folder'

expect_exit 0 "$PROGRAM" --help
expect_text out usage
