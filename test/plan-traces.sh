#!/bin/sh
# Checks the traces that plan prints, by month and by water year.
. test/helpers.sh
build plan

# The largest dam's yields, at 100% of months and at 90 out of 100 years from November.
firm_yield=226273127
yearly_yield=277744362

# trace DRAW OPTION...
# Prints the largest dam's trace of the sample.
trace() {
  draw=$1
  shift
  plan "$@" "$sample" 480000000 "$draw"
}

first_storage() { awk -F, 'NR == 2 { print $2 }' "$1"; }

count_short_months() { awk -F, 'NR > 1 && $5 < $4 { n++ } END { print n + 0 }' "$1"; }

check "one run starts full, and the lowest of those that repeat starts lower"
trace $firm_yield --once > once.csv
expect_equal "$(first_storage once.csv)" 480000000
trace $firm_yield > repeated.csv
expect_equal "$(first_storage repeated.csv)" 444818299

check "the firm yield has no short month, and one unit more has one"
trace $firm_yield > firm.csv
expect_equal "$(count_short_months firm.csv)" 0
trace $((firm_yield + 1)) > more.csv
expect_equal "$(count_short_months more.csv)" 1

check "naming a water year leaves a trace by month"
trace $yearly_yield > months.csv
trace $yearly_yield --water-year 11 | diff months.csv -

check "a trace by year adds up the months, with those before the first November in the last year"
trace $yearly_yield > months.csv
awk -F, '
  BEGIN { print "first_month,months,demand,supply,short_months,last_month" }
  NR > 1 {
    year = substr($1, 1, 4) - (substr($1, 6) + 0 < 11)
    if (year == 2008) year = 2023
    demand[year] += $4; supply[year] += $5; short[year] += $5 < $4
  }
  END {
    for (y = 2009; y <= 2023; y++) {
      printf "%d-11,12,%d,%d,%d,%d-10\n", y, demand[y], supply[y], short[y], y < 2023 ? y + 1 : 2009
    }
  }' months.csv > years.csv
trace $yearly_yield --water-year 11 --years | diff years.csv -

check "a record that's run once has a part-year at each end"
trace $yearly_yield --years --once --water-year 11 > years.csv
expect_equal "$(cut -d, -f1,2,6 years.csv | sed -n '2p; 3p; $p' | paste -sd' ')" \
  "2009-01,10,2009-10 2009-11,12,2010-10 2023-11,2,2023-12"

check "cut off after 2017, the last year from November goes on in 2009, where it's short"
sample_between 2009,1 2017,12 > to-2017.csv
plan --water-year 11 --years to-2017.csv 480000000 237165460 > years.csv
expect_equal "$(tail -n 2 years.csv | paste -sd' ')" \
  "2016-11,12,237165465,237165465,0,2017-10 2017-11,12,237165465,209558685,2,2009-10"

check "a trace ends with its last month or year, and not with a table's last line"
expect_equal "$(trace $yearly_yield | tail -n 1 | cut -d, -f1)" 2023-12
expect_equal "$(trace $yearly_yield --years | tail -n 1 | cut -d, -f1)" 2023-01
