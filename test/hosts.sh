#!/bin/sh
set -eu
# Builds the library for C, and runs the programs in hosts/c against it.

stet build --lib c reservoir.stet -o dist/c

compile() {
  cc -O2 -Wall -Wextra -Werror -iquote dist/c "hosts/c/$1.c" dist/c/libreservoir.a \
    -pthread -o "dist/$1"
}

compile tests
dist/tests

compile plan

# A spreadsheet's "CSV UTF-8" begins with a byte-order mark.
{ printf '\357\273\277'; cat hosts/c/sample.csv; } > dist/marked.csv

for record in hosts/c/sample.csv dist/marked.csv; do
  for option in "" --once; do
    dist/plan $option "$record" > dist/yields.txt
    sed '$d' dist/yields.txt | diff test/sample-yields.txt -
  done
done

# Prints the largest dam's yield at 100%.
firm_yield() {
  dist/plan "$@" | awk '$1 == 480000000 && $2 == "100/100" { print $3 }'
}

# Prints the storage that the largest dam's trace starts with, at the whole sample's firm yield.
trace_start() {
  dist/plan "$@" 480000000 226273127 | awk -F, 'NR == 2 { print $2 }'
}

grep -E '^(year|201[5-7]),' hosts/c/sample.csv > dist/drought.csv
sed '/^2018,1,/,$d' hosts/c/sample.csv > dist/to-2017.csv
grep -E '^(year|2009,7),' hosts/c/sample.csv > dist/july.csv

test "$(firm_yield --once dist/drought.csv)" = 270796871
test "$(firm_yield --once dist/to-2017.csv)" = 257411283
test "$(firm_yield --once dist/july.csv)" = 9976700000
test "$(trace_start --once hosts/c/sample.csv)" = 480000000

test "$(firm_yield dist/drought.csv)" = 137853214
test "$(firm_yield dist/to-2017.csv)" = 226844410
test "$(trace_start hosts/c/sample.csv)" = 444818299

# Only whole years can repeat.
sed '$d' hosts/c/sample.csv > dist/to-november.csv
for record in dist/july.csv dist/to-november.csv; do
  if dist/plan "$record" 2> dist/refusal.txt; then exit 1; fi
  grep -qF "give whole years or ask for one run" dist/refusal.txt
done

# The table's firm yield for the largest dam has no short month, and one unit more has one.
short_months() {
  dist/plan hosts/c/sample.csv 480000000 "$1" | awk -F, 'NR > 1 && $5 < $4 { n++ } END { print n + 0 }'
}

test "$(short_months 226273127)" = 0
test "$(short_months 226273128)" = 1

# A record that stops in June 2018 ends in that drought, so its last entry is the one that's named.
sed '/^2018,7,/,$d' hosts/c/sample.csv > dist/unfinished.csv
dist/plan --once dist/unfinished.csv > dist/yields.txt
grep -qxF "480000000  100/100   226273127      0  from 2014-11, dry 2018-04, not full by 2018-06" \
  dist/yields.txt

# One that stops after 2017 and repeats goes on into 2009, which was wet.
dist/plan dist/to-2017.csv > dist/yields.txt
across="from 2014-11, dry 2009-04, full 2013-07, across the record's end"
grep -qxF "480000000  100/100   226844410      0  $across" dist/yields.txt

sed 50d hosts/c/sample.csv > dist/gap.csv
if dist/plan dist/gap.csv 2> dist/refusal.txt; then exit 1; fi
grep -qxF "plan: refused: record[48] isn't the month after the entry before it" dist/refusal.txt

# The rows from 2015 on hold the critical drought. If they can't be read, there must be no table.
expect_unreadable_2015() {
  if dist/plan "$1" 2> dist/refusal.txt; then exit 1; fi
  grep -qxF "plan: $1: line 74 isn't three whole numbers" dist/refusal.txt
}

# They were appended from a file whose lines end in a bare carriage return.
{ sed 73q hosts/c/sample.csv; sed 1,73d hosts/c/sample.csv | tr '\n' '\r'; } > dist/appended.csv
expect_unreadable_2015 dist/appended.csv

# They were lost in a crash, which left zero bytes in their place.
{ sed 73q hosts/c/sample.csv; head -c 2000 /dev/zero; } > dist/zeroed.csv
expect_unreadable_2015 dist/zeroed.csv

# Prints the largest dam's yield at a target, its short months and years, its worst year with its
# shortfall, and what stops it.
entry() {
  target=$1
  shift
  dist/plan "$@" hosts/c/sample.csv |
    awk -v target="$target" '$1 == 480000000 && $2 == target { print $3, $4, $5, $6, $7, $8 }'
}

test "$(entry 90/100 --water-year 11)" = "347735370 18 4 2016-11 211480531 count"
test "$(entry 90/100 --water-year 11 --years)" = "277744362 6 1 2017-11 141958620 count"
test "$(entry 90/100 --years | cut -d' ' -f1)" = 257411283

limited="--years --water-year 11 --limit 20000000"
test "$(entry 90/100 $limited | cut -d' ' -f1,4-)" = "233745537 2017-11 20000000 limit"
test "$(entry 98/100 $limited)" = "226273127 0 0 none - count"
test "$(entry 100/100 --limit 0)" = "226273127 0 0 none - both"

# The options may come in any order.
dist/plan --once $limited hosts/c/sample.csv > dist/yields.txt
for options in "$limited --once" "--limit 20000000 --once --water-year 11 --years"; do
  dist/plan $options hosts/c/sample.csv | diff dist/yields.txt -
done

# Prints the largest dam's trace, at the yield for 90 out of 100 years from November.
trace() {
  dist/plan "$@" hosts/c/sample.csv 480000000 277744362
}

# Naming a month leaves a trace as it was.
trace > dist/months.csv
trace --water-year 11 | diff dist/months.csv -

# By year, it's the months added up, with those before the first November in the last year.
awk -F, '
  BEGIN { print "first_month,months,demand,supply,short_months,last_month" }
  NR > 1 {
    year = substr($1, 1, 4) - (substr($1, 6) + 0 < 11)
    if (year == 2008) year = 2023
    demand[year] += $4; supply[year] += $5; short[year] += $5 < $4
  }
  END {
    for (y = 2009; y <= 2023; y++) {
      printf "%d-11,12,%d,%d,%d,%d-10\n", y, demand[y], supply[y], short[y], y < 2023 ? y + 1 : 2009
    }
  }' dist/months.csv > dist/years.csv
trace --water-year 11 --years | diff dist/years.csv -
trace --years --once --water-year 11 > dist/years.csv
test "$(cut -d, -f1,2,6 dist/years.csv | sed -n '2p; 3p; $p' | paste -sd' ')" \
  = "2009-01,10,2009-10 2009-11,12,2010-10 2023-11,2,2023-12"

# Cut off after 2017, the sample's last year from November goes on in 2009, where it's short.
note="* This year goes on in the record's first months."
dist/plan --water-year 11 dist/to-2017.csv > dist/yields.txt
grep -qE '^480000000 +98/100 +237165460 +2 +1 +2017-11\* +27606780 ' dist/yields.txt
test "$(sed '1,10d; $d' dist/yields.txt)" = "$note"

dist/plan --water-year 11 --years dist/to-2017.csv 480000000 237165460 > dist/years.csv
test "$(tail -n 2 dist/years.csv | paste -sd' ')" \
  = "2016-11,12,237165465,237165465,0,2017-10 2017-11,12,237165465,209558685,2,2009-10"

# With no such year, there's no mark and no note.
test "$(entry 98/100 --water-year 11 | cut -d' ' -f4)" = 2017-11
for arguments in "--water-year 11 hosts/c/sample.csv" "--once --water-year 11 dist/to-2017.csv" \
  "--water-year 1 dist/to-2017.csv"; do
  dist/plan $arguments > dist/yields.txt
  if grep -F '*' dist/yields.txt; then exit 1; fi
done

# Checks that the planner prints nothing but a refusal with these words.
expect_refusal() {
  words=$1
  shift
  status=0
  dist/plan "$@" > dist/output.txt 2> dist/refusal.txt || status=$?
  test "$status" = 1
  test ! -s dist/output.txt
  grep -qF -- "$words" dist/refusal.txt
}

for month in 13 0; do
  expect_refusal "water year isn't from 1 to 12" --water-year $month hosts/c/sample.csv
done

for limit in -1 1000000000000001; do
  expect_refusal "its limit isn't from 0 to" --limit $limit hosts/c/sample.csv
done

expect_refusal "a trace has no target" --limit 0 hosts/c/sample.csv 480000000 1
expect_refusal "a trace has no target" --years --limit 5 hosts/c/sample.csv 480000000 1

for options in --limit "--limit 2e7" "--water-year November" "--limit 1 --limit 2" "--once --once"; do
  expect_refusal usage $options hosts/c/sample.csv
done

expect_refusal usage --water-year
expect_refusal usage hosts/c/sample.csv --years

# With a step, the exact yield is followed by the rounded one, and then by the other columns.
test "$(entry 100/100 --round 1000000)" = "226273127 226000000 0 from 2014-11, dry"
test "$(entry 100/100 --round 1000 | cut -d' ' -f1,2)" = "226273127 226273000"
test "$(entry 100/100 --round 1 | cut -d' ' -f1,2)" = "226273127 226273127"
test "$(entry 100/100 --round 1000000000000000 | cut -d' ' -f1,2)" = "226273127 0"

for options in "--round 500000 $limited" "$limited --round 500000"; do
  dist/plan $options hosts/c/sample.csv > dist/yields.txt
  grep -qF "yield/year     rounded  short  short years  worst year" dist/yields.txt
  grep -qE "^480000000 +90/100 +233745537 +233500000 +2 +1 +2017-11 +20000000 +limit " dist/yields.txt
done

# It adds one column, and none about years.
dist/plan --round 5000000 hosts/c/sample.csv | sed '$d' > dist/rounded.txt
cut -c1-30,43- dist/rounded.txt | diff test/sample-yields.txt -
test "$(awk '{ print $4 }' dist/rounded.txt | paste -sd' ')" = "rounded \
135000000 155000000 230000000 175000000 190000000 285000000 225000000 245000000 345000000"

# Each rounded yield meets its target when it's replayed. Three of the nearest multiples wouldn't.
sed 1d dist/rounded.txt | while read -r capacity target _ rounded _; do
  dist/plan hosts/c/sample.csv "$capacity" "$rounded" > dist/months.csv
  awk -F, -v met="${target%/100}" '
    NR > 1 { supplied += $5 == $4 }
    END { exit !(NR == 181 && supplied * 100 >= met * 180) }' dist/months.csv
done

for step in 0 -1 1000000000000001; do
  expect_refusal "its step isn't from 1 to" --round $step hosts/c/sample.csv
done

for options in --round "--round 1e6" "--round 5 --round 5"; do
  expect_refusal usage $options hosts/c/sample.csv
done

expect_refusal "a trace has no yield" --round 5 hosts/c/sample.csv 480000000 1
expect_refusal "a trace has no yield" --years --round 5 hosts/c/sample.csv 480000000 1

# A table ends by saying what it is, and a trace doesn't.
last_line() {
  dist/plan "$@" | tail -n 1
}

test "$(last_line hosts/c/sample.csv)" \
  = "Record 2009-01 to 2023-12, repeated. Targets count months."
test "$(last_line --once --years --limit 20000000 dist/to-2017.csv)" = "Record 2009-01 to 2017-12, \
run once. Targets count years. No water year may lack more than 20000000."
test "$(trace | tail -n 1 | cut -d, -f1)" = 2023-12
test "$(trace --years | tail -n 1 | cut -d, -f1)" = 2023-01

# Checks the last line of the table for a record and its span, with every mix of the options.
expect_last_lines() {
  for once in "" --once; do for years in "" --years; do for limit in "" 0 1000000000000000; do
    for others in "" "--water-year 11" "--round 1000"; do
      case $once in --once) runs="run once" ;; *) runs=repeated ;; esac
      case $years in --years) periods=years ;; *) periods=months ;; esac
      line="Record $2, $runs. Targets count $periods."
      test "$(last_line $once $years ${limit:+--limit $limit} $others "$1")" \
        = "$line${limit:+ No water year may lack more than $limit.}"
    done
  done; done; done
}

sed -n '1p; /^2010,7,/,/^2018,6,/p' hosts/c/sample.csv > dist/from-july.csv
expect_last_lines dist/from-july.csv "2010-07 to 2018-06"
expect_last_lines dist/drought.csv "2015-01 to 2017-12"
test "$(last_line --once dist/july.csv)" \
  = "Record 2009-07 to 2009-07, run once. Targets count months."
