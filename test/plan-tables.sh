#!/bin/sh
# Checks the yield tables that plan prints.
. test/helpers.sh
build plan

sample_yields=$project/test/sample-yields.txt
limited="--years --water-year 11 --limit 20000000"

# expect_row TARGET WORDS ARGUMENT...
# Checks the words that follow the target in the largest dam's row, as far as they're given.
expect_row() {
  target=$1 words=$2
  shift 2
  plan "$@" > table.txt
  row=$(grep -E "^480000000 +$target " table.txt | tr -s ' ' | cut -d' ' -f3-)
  case "$row " in "$words "*) ;; *) expect_equal "$row" "$words ..." ;; esac
}

# expect_line NUMBER LINE ARGUMENT...
# Checks one whole line of a table, with its spacing. The last line's number is $.
expect_line() {
  number=$1 line=$2
  shift 2
  plan "$@" > table.txt
  expect_equal "$(sed -n "${number}p" table.txt)" "$line"
}

# ---- Records ----

check "the sample's table is as it was, with or without a spreadsheet's byte-order mark"
{ printf '\357\273\277'; cat "$sample"; } > marked.csv
for record in "$sample" marked.csv; do
  plan "$record" > repeated.txt
  diff "$sample_yields" repeated.txt
  plan --once "$record" > once.txt
  sed 's/repeated/run once/' "$sample_yields" | diff - once.txt
done

check "a record that's run once yields more than one that repeats"
sample_between 2015,1 2017,12 > drought.csv
expect_row 100/100 270796871 --once drought.csv
expect_row 100/100 137853214 drought.csv
sample_between 2009,1 2017,12 > to-2017.csv
expect_row 100/100 257411283 --once to-2017.csv
expect_row 100/100 226844410 to-2017.csv

check "one month can be run once"
sample_between 2009,7 2009,7 > july.csv
expect_row 100/100 9976700000 --once july.csv
expect_line '$' "Record 2009-07 to 2009-07, run once. Targets count months." --once july.csv

# ---- Droughts ----

check "a drought that the record ends in names the record's last month"
sample_between 2009,1 2018,6 > unfinished.csv
expect_line 8 \
  "480000000  100/100   226273127      0  from 2014-11, dry 2018-04, not full by 2018-06" \
  --once unfinished.csv

check "a record that stops after 2017 and repeats goes on into 2009, which was wet"
sample_between 2009,1 2017,12 > to-2017.csv
across="from 2014-11, dry 2009-04, full 2013-07, across the record's end"
expect_line 8 "480000000  100/100   226844410      0  $across" to-2017.csv

# ---- Water years and limits ----
# After the yield come its short months and years, its worst year and shortfall, and what stops it.

check "naming a water year adds the columns about years"
expect_row 90/100 "347735370 18 4 2016-11 211480531 count" --water-year 11 "$sample"
expect_row 98/100 "246748580 3 1 2017-11" --water-year 11 "$sample"

check "the targets may count years"
expect_row 90/100 "277744362 6 1 2017-11 141958620 count" --water-year 11 --years "$sample"
expect_row 90/100 257411283 --years "$sample"

check "a yield is stopped by the limit, the count or both"
expect_row 90/100 "233745537 2 1 2017-11 20000000 limit" $limited "$sample"
expect_row 98/100 "226273127 0 0 none - count" $limited "$sample"
expect_row 100/100 "226273127 0 0 none - both" --limit 0 "$sample"

check "a worst year that goes on in the record's first months has a mark and a note"
sample_between 2009,1 2017,12 > to-2017.csv
expect_row 98/100 "237165460 2 1 2017-11* 27606780" --water-year 11 to-2017.csv
plan --water-year 11 to-2017.csv > marked.txt
expect_equal "$(sed '1,10d; $d' marked.txt)" "* This year goes on in the record's first months."

check "with no such year, there's no mark and no note"
sample_between 2009,1 2017,12 > to-2017.csv
plan --water-year 11 "$sample" > tables.txt
plan --once --water-year 11 to-2017.csv >> tables.txt
plan --water-year 1 to-2017.csv >> tables.txt
expect_equal "$(grep -F '*' tables.txt)" ""

# ---- Rounding ----

check "with a step, the exact yield is followed by the rounded one, and then by the other columns"
expect_row 100/100 "226273127 226000000 0 from 2014-11, dry" --round 1000000 "$sample"
expect_row 100/100 "226273127 226273000" --round 1000 "$sample"
expect_row 100/100 "226273127 226273127" --round 1 "$sample"
expect_row 100/100 "226273127 0" --round 1000000000000000 "$sample"

check "a step adds one column, and none about years"
plan --round 5000000 "$sample" > rounded.txt
sed -E '$! s/^(.{30}).{12}/\1/' rounded.txt | diff "$sample_yields" -
expect_equal "$(awk '/^Record/ { next } { print $4 }' rounded.txt | paste -sd' ')" "rounded \
135000000 155000000 230000000 175000000 190000000 285000000 225000000 245000000 345000000"

# Three of the nearest multiples wouldn't.
check "each rounded yield meets its target when it's replayed"
plan --round 5000000 "$sample" > rounded.txt
grep -F /100 rounded.txt > rows.txt
while read -r capacity target _ rounded _; do
  plan "$sample" "$capacity" "$rounded" > trace.csv
  awk -F, -v met="${target%/100}" '
    NR > 1 { supplied += $5 == $4 }
    END { exit !(NR == 181 && supplied * 100 >= met * 180) }' trace.csv
done < rows.txt

# ---- Options together ----

check "the options may come in any order"
plan --once $limited "$sample" > first.txt
for options in "$limited --once" "--limit 20000000 --once --water-year 11 --years"; do
  plan $options "$sample" | diff first.txt -
done

check "a step may come before or after the options about years"
heading=" capacity   target  yield/year     rounded  short  short years  worst year   shortfall"
heading="$heading  stopped by  critical drought"
for options in "--round 500000 $limited" "$limited --round 500000"; do
  expect_line 1 "$heading" $options "$sample"
  expect_row 90/100 "233745537 233500000 2 1 2017-11 20000000 limit" $options "$sample"
done

check "every column lines up under its heading, with a mark and a note"
sample_between 2009,1 2017,12 > to-2017.csv
plan --water-year 11 --limit 20000000 --round 5000000 to-2017.csv > table.txt
cat > expected.txt <<'END'
 capacity   target  yield/year     rounded  short  short years  worst year   shortfall  stopped by  critical drought
480000000  100/100   226844410   225000000      0            0        none           -       count  from 2014-11, dry 2009-04, full 2013-07, across the record's end
480000000   98/100   234332518   230000000      2            1     2017-11*   19999998       limit  from 2014-11, dry 2009-03, full 2013-07, across the record's end
480000000   90/100   234332518   230000000      2            1     2017-11*   19999998       limit  from 2014-11, dry 2009-03, full 2013-07, across the record's end
* This year goes on in the record's first months.
Record 2009-01 to 2017-12, repeated. Targets count months. No water year may lack more than 20000000.
END
sed 2,7d table.txt | diff expected.txt -

# Checks the last line of the table for a record and its span, with every mix of the options.
expect_last_lines() {
  for once in "" --once; do for years in "" --years; do for limit in "" 0 1000000000000000; do
    for others in "" "--water-year 11" "--round 1000"; do
      case $once in --once) runs="run once" ;; *) runs=repeated ;; esac
      case $years in --years) periods=years ;; *) periods=months ;; esac
      basis="Record $2, $runs. Targets count $periods."
      expect_line '$' "$basis${limit:+ No water year may lack more than $limit.}" \
        $once $years ${limit:+--limit $limit} $others "$1"
    done
  done; done; done
}

check "a table ends by saying what it is"
sample_between 2009,1 2017,12 > to-2017.csv
expect_line '$' "Record 2009-01 to 2017-12, run once. Targets count years. \
No water year may lack more than 20000000." --once --years --limit 20000000 to-2017.csv
sample_between 2010,7 2018,6 > from-july.csv
expect_last_lines from-july.csv "2010-07 to 2018-06"
sample_between 2015,1 2017,12 > drought.csv
expect_last_lines drought.csv "2015-01 to 2017-12"
