#!/bin/sh
# Checks that plan refuses bad records and arguments.
. test/helpers.sh
build plan

# expect_refusal MESSAGE ARGUMENT...
# Checks that plan prints nothing but this message, and exits with 1.
expect_refusal() {
  message=$1
  shift
  status=0
  plan "$@" > output.txt 2> message.txt || status=$?
  expect_equal "$(cat message.txt)" "plan: $message"
  expect_equal "exit code $status" "exit code 1"
  if [ -s output.txt ]; then cat output.txt; exit 1; fi
}

# ---- Records ----

check "only whole years can repeat"
sample_between 2009,7 2009,7 > july.csv
sample_between 2009,1 2023,11 > to-november.csv
for record in july.csv to-november.csv; do
  expect_refusal "refused: a record that repeats needs a multiple of 12 months, \
so give whole years or ask for one run" $record
done

check "a missing month is refused"
sed 50d "$sample" > gap.csv
expect_refusal "refused: record[48] isn't the month after the entry before it" gap.csv

# The rows from 2015 on hold the critical drought. If they can't be read, there must be no table.
check "rows that were appended from a file whose lines end in a bare carriage return are refused"
{ sed 73q "$sample"; sed 1,73d "$sample" | tr '\n' '\r'; } > appended.csv
expect_refusal "appended.csv: line 74 isn't three whole numbers" appended.csv

check "rows that were lost in a crash, which left zero bytes in their place, are refused"
{ sed 73q "$sample"; head -c 2000 /dev/zero; } > zeroed.csv
expect_refusal "zeroed.csv: line 74 isn't three whole numbers" zeroed.csv

check "an empty line after the heading is skipped but counted, and a line of one space is refused"
{ sed 2q "$sample"; printf '\n \n'; sed 1,2d "$sample"; } > spaced.csv
expect_refusal "spaced.csv: line 4 isn't three whole numbers" spaced.csv

check "an empty line before the heading is refused"
{ echo; cat "$sample"; } > late.csv
expect_refusal "late.csv: expected the heading year,month,inflow" late.csv

check "an empty file, and one with only the heading, have no months"
: > empty.csv
sed 1q "$sample" > heading.csv
for record in empty.csv heading.csv; do
  expect_refusal "refused: the record has no months" $record
done

# ---- Arguments ----

check "a trace's capacity or draw that's out of range is refused, by month and by year"
for option in "" --years; do
  expect_refusal "refused: storages[0] has a capacity that the area table doesn't cover" \
    $option "$sample" 800000001 1
  expect_refusal "refused: the draw isn't from 0 to 1000000000000000" $option "$sample" 800000000 -1
done

check "a water year's month that's out of range is refused"
for month in 13 0; do
  expect_refusal "refused: the month that begins a water year isn't from 1 to 12" \
    --water-year $month "$sample"
done

check "a limit or a step that's out of range is refused as a bad target"
for option in "--limit -1" "--limit 1000000000000001" \
  "--round 0" "--round -1" "--round 1000000000000001"; do
  expect_refusal "refused: targets[0] doesn't have 0 < met <= out_of, \
or its limit isn't from 0 to 1000000000000000, \
or its step isn't from 1 to 1000000000000000" $option "$sample"
done

check "a trace takes no limit and no step"
for options in "--limit 0" "--years --limit 5"; do
  expect_refusal "--limit: a trace has no target to limit" $options "$sample" 480000000 1
done
for options in "--round 5" "--years --round 5"; do
  expect_refusal "--round: a trace has no yield to round" $options "$sample" 480000000 1
done

check "an option that lacks a whole number, is given twice or follows the file gets the usage"
usage="usage: plan [--once] [--water-year M] [--years] [--limit N] [--round N] \
RECORD.csv [CAPACITY DRAW]"
for options in --limit "--limit 2e7" "--limit 1 --limit 2" "--water-year November" "--once --once" \
  --round "--round 1e6" "--round 5 --round 5"; do
  expect_refusal "$usage" $options "$sample"
done
expect_refusal "$usage" --water-year
expect_refusal "$usage" "$sample" --years

# ---- Output ----

check "a table that can't be written, as on a full disk, is reported"
test -c /dev/full
ln -s /dev/full output.txt
expect_refusal "output: couldn't be written" "$sample"
