#!/bin/sh
set -eu
# Builds the library for C, and runs the programs in hosts/c against it.

stet build --lib c reservoir.stet -o dist/c

compile() {
  cc -O2 -Wall -Wextra -Werror -iquote dist/c "hosts/c/$1.c" dist/c/libreservoir.a \
    -pthread -o "dist/$1"
}

compile tests
dist/tests

compile plan

# A spreadsheet's "CSV UTF-8" begins with a byte-order mark.
{ printf '\357\273\277'; cat hosts/c/sample.csv; } > dist/marked.csv

for record in hosts/c/sample.csv dist/marked.csv; do
  for option in "" --once; do
    dist/plan $option "$record" > dist/yields.txt
    diff test/sample-yields.txt dist/yields.txt
  done
done

# Prints the largest dam's yield at 100%.
firm_yield() {
  dist/plan "$@" | awk '$1 == 480000000 && $2 == "100/100" { print $3 }'
}

# Prints the storage that the largest dam's trace starts with, at the whole sample's firm yield.
trace_start() {
  dist/plan "$@" 480000000 226273127 | awk -F, 'NR == 2 { print $2 }'
}

grep -E '^(year|201[5-7]),' hosts/c/sample.csv > dist/drought.csv
sed '/^2018,1,/,$d' hosts/c/sample.csv > dist/to-2017.csv
grep -E '^(year|2009,7),' hosts/c/sample.csv > dist/july.csv

test "$(firm_yield --once dist/drought.csv)" = 270796871
test "$(firm_yield --once dist/to-2017.csv)" = 257411283
test "$(firm_yield --once dist/july.csv)" = 9976700000
test "$(trace_start --once hosts/c/sample.csv)" = 480000000

test "$(firm_yield dist/drought.csv)" = 137853214
test "$(firm_yield dist/to-2017.csv)" = 226844410
test "$(trace_start hosts/c/sample.csv)" = 444818299

# Only whole years can repeat.
sed '$d' hosts/c/sample.csv > dist/to-november.csv
for record in dist/july.csv dist/to-november.csv; do
  if dist/plan "$record" 2> dist/refusal.txt; then exit 1; fi
  grep -qF "give whole years or ask for one run" dist/refusal.txt
done

# The table's firm yield for the largest dam has no short month, and one unit more has one.
short_months() {
  dist/plan hosts/c/sample.csv 480000000 "$1" | awk -F, 'NR > 1 && $5 < $4 { n++ } END { print n + 0 }'
}

test "$(short_months 226273127)" = 0
test "$(short_months 226273128)" = 1

# A record that stops in June 2018 ends in that drought, so its last entry is the one that's named.
sed '/^2018,7,/,$d' hosts/c/sample.csv > dist/unfinished.csv
dist/plan --once dist/unfinished.csv > dist/yields.txt
grep -qxF "480000000  100/100   226273127      0  from 2014-11, dry 2018-04, not full by 2018-06" \
  dist/yields.txt

sed 50d hosts/c/sample.csv > dist/gap.csv
if dist/plan dist/gap.csv 2> dist/refusal.txt; then exit 1; fi
grep -qxF "plan: refused: record[48] isn't the month after the entry before it" dist/refusal.txt

# The rows from 2015 on hold the critical drought. If they can't be read, there must be no table.
expect_unreadable_2015() {
  if dist/plan "$1" 2> dist/refusal.txt; then exit 1; fi
  grep -qxF "plan: $1: line 74 isn't three whole numbers" dist/refusal.txt
}

# They were appended from a file whose lines end in a bare carriage return.
{ sed 73q hosts/c/sample.csv; sed 1,73d hosts/c/sample.csv | tr '\n' '\r'; } > dist/appended.csv
expect_unreadable_2015 dist/appended.csv

# They were lost in a crash, which left zero bytes in their place.
{ sed 73q hosts/c/sample.csv; head -c 2000 /dev/zero; } > dist/zeroed.csv
expect_unreadable_2015 dist/zeroed.csv
