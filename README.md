# reservoir

This is a library for C programs that finds how much water a reservoir can promise each year. It's
for drought planners, who need to know what they could still supply if past dry spells came back.

You give it a *record* of monthly inflows, each month's share of a year's demand, evaporation rates
and a table of volumes and surface areas. A *draw* is the water that's asked for each year, and a
*target* says how often the demand has to be met in full. The library's main job is to find the
*yield*, which is the largest draw that meets the target, for each size of reservoir and each target
that you list. It can also replay any draw, to give a *trace* of where each month's water went.

## Try it
`plan` is a small program that calls the library, and its source is hosts/c/plan.c. Run these
commands from the project's top folder, to build them both.
```sh
stet build --lib c reservoir.stet -o dist/c
cc -O2 -iquote dist/c hosts/c/plan.c dist/c/libreservoir.a -pthread -o dist/plan
```
Then run it on the sample record, whose inflows are made up and aren't Cape Town's.
```sh
dist/plan hosts/c/sample.csv
```
```text
 capacity   target  yield/year  short  critical drought
120000000  100/100   135704225      0  from 2016-11, dry 2018-04, full 2018-07
120000000   98/100   157570710      3  from 2016-10, dry 2018-01, full 2018-07
120000000   90/100   233436412     18  from 2014-11, dry 2015-04, full 2018-07
240000000  100/100   175648400      0  from 2014-11, dry 2018-04, full 2018-09
240000000   98/100   190842814      3  from 2014-11, dry 2018-01, full 2019-07
240000000   90/100   286093783     18  from 2014-11, dry 2016-02, full 2020-07
480000000  100/100   226273127      0  from 2014-11, dry 2018-04, full 2020-09
480000000   98/100   246748580      3  from 2014-11, dry 2018-01, full 2020-09
480000000   90/100   347735370     18  from 2009-10, dry 2012-04, full 2021-09
Record 2009-01 to 2023-12, repeated. Targets count months.
```
Volumes are in cubic metres. The last row says that a reservoir of 480 million can promise about 348
million a year, if only 90 out of 100 months have to get all that they ask for. At that yield, 18
months are *short*, which means that they get less. The *critical drought* is the worst one if one
cubic metre more is drawn. In it, the reservoir was last full as October 2009 began, ran dry in
April 2012, and was full again in September 2021. The closing line says what the table rests on.

**Only the inflows come from the file.** The rest is fixed in plan.c, so edit it and build it again
to study your own dam. That's the made-up dam's area table and evaporation, the demand shares, the
three storages, which all begin full, and the three targets.

The file begins with this heading. It then has a line for each month, oldest first and with none
left out. Each line has three whole numbers, which are the year, the month from 1 to 12, and the
inflow in cubic metres. The record has to be whole years, unless it's run once, as described below.
```text
year,month,inflow
2009,1,4340000
2009,2,3005000
```

## The model
Volumes are whole cubic metres, areas are square metres, and evaporation is millimetres a month.
Each month, the inflow is added to storage, and then:
1. **Evaporation** takes the month's depth times the area at the starting storage, rounded up. The
   area lies on a straight line between the table's rows.
2. **Supply** meets as much of the demand as it can. The demand is the month's share of the year's
   draw, rounded up. Nothing is held back, since restrictions are for the planners to decide.
3. **Spill** takes whatever exceeds the capacity.

A month is *short* if its supply is less than its demand. A target of 98 out of 100 allows 2% of the
months that *ask for water* to be short. Those are the record's months whose share is above 0. A
*drought* runs from when the reservoir was last full until it's full again. The *critical* one has
the greatest shortfall when one cubic metre more than the yield is drawn.

A *storage* is a capacity and an initial volume, and a yield table has an *entry* for each storage
at each target. Names such as `is_run_once` are fields of the library's structs. NOTES.md has the
finer rules, for both the library and `plan`.

### A record repeats
The first run through the record begins with your initial volume, and each later run begins with
what the one before it left, without end. So the record has to be whole years, though it may begin
in any month. A draw meets a target only if every run does, each counted on its own.

A trace shows the *lowest run*, which is the one that begins with the least storage, so its first
month may start below your initial volume. An entry's short months are those in its yield's trace,
and its drought is picked from the trace at one cubic metre more.

If that trace ends with the storage that it began with, **a drought that runs off the record's end
goes on in its first months.** That's one drought, with one shortfall. It has refilled, and it has
`crosses_end` set. Its three months are still indexes into your record, so **`last_month` is then
less than `first_month`,** and `dry_month` may be too. Nothing is joined if the record is run once,
if the trace ends higher than it began, or if no month ends full. A drought that the record ends in
is then marked as not refilled.

For a short outlook from today's storage, set `is_run_once` in the inputs. The record is then run
once from the initial volume, and may have any length.

### Water years and limits
A *water year* begins in the calendar month that you name, or else in the record's first month. It's
short if any of its months is, and its *shortfall* is its demand less its supply. Years are listed,
and named, by their first month's index in the record. The record's ends may cut one.
- If the record repeats, a run's last months and that same run's first months make one whole year,
  which is listed last. It has `joins_ends` set, in a replay and as an entry's worst year, since its
  short months may be at the record's start.
- If it's run once, each *part-year* stands alone, and is treated as a year.

Each target counts months or years, and a table may mix them. A target of 98 out of 100 years allows
2% of the record's whole water years to be short, rounded down. So a part-year can use up the
allowance, but never adds to it. Either kind may have a *limit*, which is the greatest shortfall
that any water year may have. A run meets a target if it keeps both the count and the limit.

Every entry gives the short years in its yield's trace, and the *worst year* there, which has the
greatest shortfall or is the earliest listed of those that tie. It also says whether one cubic metre
more would break the count, the limit or both.

### Round numbers
Each target may have a *step*, from 1 to 10^15 cubic metres a year. An entry's `rounded_draw` is the
figure to publish: its yield **rounded down** to a multiple of the step, which may be 0. With no
step, it's the exact yield. It's never rounded up, even if that multiple is nearer, because any draw
above the exact yield misses the target.

The rest of the entry describes the exact yield, which is what "yield" alone means on this page.

## The options of `plan`
Options go before the file's name, in any order.

| Option | What it does |
|-|-|
| `--once` | It runs the record just once. |
| `--water-year M` | It begins each water year in month M, where January is 1. |
| `--years` | It makes the targets count water years. |
| `--limit N` | It lets no water year lack more than N cubic metres. |
| `--round N` | It puts a step of N cubic metres on every target, and adds a column of rounded yields. |

With `--water-year`, `--years` or `--limit`, the table also has each entry's short years, its worst
year with the shortfall, and what stops it. A worst year that joins the record's ends has `*` after
it, and a note below the rows. A drought that crosses the end is followed by `, across the record's
end`, and one that hasn't refilled says `not full by`. The closing line says `run once` or `years`
where those apply, and goes on to give any limit.
```sh
dist/plan --years --water-year 11 --limit 20000000 --round 5000000 hosts/c/sample.csv
```
```text
 capacity   target  yield/year     rounded  short  short years  worst year   shortfall  stopped by  critical drought
120000000  100/100   135704225   135000000      0            0        none           -       count  from 2016-11, dry 2018-04, full 2018-07
120000000   98/100   135704225   135000000      0            0        none           -       count  from 2016-11, dry 2018-04, full 2018-07
120000000   90/100   150755150   150000000      3            1     2017-11    19999990       limit  from 2016-11, dry 2018-02, full 2018-07
240000000  100/100   175648400   175000000      0            0        none           -       count  from 2014-11, dry 2018-04, full 2018-09
240000000   98/100   175648400   175000000      0            0        none           -       count  from 2014-11, dry 2018-04, full 2018-09
240000000   90/100   183481300   180000000      3            1     2017-11    19999992       limit  from 2014-11, dry 2018-02, full 2018-10
480000000  100/100   226273127   225000000      0            0        none           -       count  from 2014-11, dry 2018-04, full 2020-09
480000000   98/100   226273127   225000000      0            0        none           -       count  from 2014-11, dry 2018-04, full 2020-09
480000000   90/100   233745537   230000000      2            1     2017-11    20000000       limit  from 2014-11, dry 2018-03, full 2020-09
Record 2009-01 to 2023-12, repeated. Targets count years. No water year may lack more than 20000000.
```
To get a trace in place of the table, put a capacity and a draw after the file's name, as in
`dist/plan hosts/c/sample.csv 480000000 226273127`. That reservoir begins full too. The trace is
CSV, with a line for each month, which gives its starting storage, inflow, demand, supply,
evaporation, spill and ending storage. Only `--years` makes it a line for each water year, which
gives its first month, its number of months, its demand, supply and short months, and its last
month. A trace has no target, so `--limit` and `--round` are refused with one.

## What can flatter a yield
The figures are cubic metres a year, for the sample record and the largest storage in `plan`. Its
yield at 100% is 226 million.
- **One run spends the initial storage,** and may end with the reservoir empty. The years 2015 to
  2017 give 271 million that way, from an inflow of 159 million. When they repeat, they give 138.
- **A low initial volume isn't tried against the worst drought.** It only meets the record's first
  months, and the reservoir may fill before the drought comes. Begun 10% full, the dam yields 161
  million. If the same months begin in June 2009, it yields 226 million, just as it does when full.
- **A target counts months unless you ask for years,** and only a limit bounds how short they are.
  So 98% of months isn't a "1 in 50 years" assurance. At 90% the yield is 348 million, but 5 of the
  15 years are short, and the worst delivers 98 million.
- **A limit is for each water year, and not for any twelve months.** A shortage that crosses from
  one year into the next may lack the limit in both. At 90% with a limit of 20 million, years from
  April give 237 million that way, and years from any other month give 234. A part-year gets the
  whole limit, however few months it has.
- **A pool below the outlet needn't refill.** Storage can't go below zero, so what the pool loses
  while the reservoir is empty is forgotten. That matters if it stands empty through dry months.
- **Only a negative inflow means "no reading".** A marker of 99999999 in place of July 2017 is taken
  for water, and gives 248 million.
- **The area at the month's start evaporates.** That understates the loss while the level rises,
  and overstates it while the level falls. On a shelf that's shallow enough to dry up, the loss is
  cut.
- **Whole years that are missing from either end can't be noticed,** and nor can any months there if
  the record is run once. Cut off after 2016, the sample gives 292 million. So check the dates in
  the table's last line.
- **A file that's cut inside its last number can't be noticed.** If the sample loses the end of its
  last line, 7716000 may be read as 771. The dates are still right, so check that number too.
- **The critical drought is the one with the greatest shortfall.** That changes no yield, but below
  100% it needn't be the longest drought, or the one whose next short month breaks the target.

## Calling it from C
This program finds one yield.
```c
#include <stdio.h>
#include "reservoir.h"

int main(void) {
  reservoir_Inflow record[] = {
    {2017, 7, 900}, {2017, 8, 700}, {2017, 9, 400}, {2017, 10, 200}, {2017, 11, 90}, {2017, 12, 0},
    {2018, 1, 0},   {2018, 2, 0},   {2018, 3, 40},  {2018, 4, 100},  {2018, 5, 300}, {2018, 6, 650},
  };
  reservoir_AreaRow areas[] = {{.volume = 0, .area = 0}, {.volume = 1000, .area = 200}};
  reservoir_Inputs inputs = {
    .record = {record, 12},
    .shares = {{12, 11, 10, 8, 7, 6, 6, 6, 7, 8, 9, 10}},
    .evaporation = {{230, 190, 160, 100, 60, 45, 45, 60, 85, 135, 185, 220}},
    .areas = {areas, 2},
  };
  reservoir_StudyOrRefusal study = reservoir_Study_new(&inputs);
  if (study.kind == reservoir_StudyOrRefusal_failed) return 1;  // study.failed says why.

  reservoir_Storage storage = {.capacity = 500, .initial = 500};
  reservoir_Reliability target = {.met = 98, .out_of = 100};
  reservoir_Yield yield;
  reservoir_NothingOrRefusal filled = reservoir_fill_yield_table(
    &study.ok, (reservoir_StorageSlice){&storage, 1}, (reservoir_ReliabilitySlice){&target, 1},
    (reservoir_MutableYieldSlice){&yield, 1});
  reservoir_drop_Study(&study.ok);
  if (filled.kind == reservoir_NothingOrRefusal_failed) return 1;

  printf("%lld cubic metres a year\n", (long long)yield.draw);
}
```
Build the library as above, save the program as dist/example.c, and run it.
```sh
cc -iquote dist/c dist/example.c dist/c/libreservoir.a -pthread -o dist/example
dist/example
```
```text
1080 cubic metres a year
```
To ship the library, build it with `release` in place of `build`. It has these six calls.

| Function | What it does |
|-|-|
| `reservoir_Study_new` | It checks and copies one sequence and its site. Free it with `reservoir_drop_Study`. Threads may share it. |
| `reservoir_fill_yield_table` | It fills your array with a row for each storage, and a column for each target. |
| `reservoir_fill_trace` | It fills your array with each month's balance, for one storage and one draw. |
| `reservoir_count_water_years` | It says how many water years the record has, including any part-years. |
| `reservoir_fill_water_years` | It fills your array with each water year's totals, from the same run as the trace. |
| `reservoir_Refusal_message` | It says why a call was refused. Free the text with `reservoir_drop_Text`. |

dist/c/reservoir.h describes each field, and hosts/c/plan.c uses all six calls. Entries and water
years have padding, so compare them by their fields and not with `memcmp`.

Build the inputs and targets with initializers, as above, so that any field you leave out is zero.
That means no named month, a target that counts months, no limit and no step. These lines set them.
```c
inputs.water_year_start = (reservoir_IntOrNone){.is_some = true, .value = 11};
reservoir_Reliability one_in_fifty = {
  .met = 49, .out_of = 50, .counts_years = true, .limit = {.is_some = true, .value = 20000000}};
one_in_fifty.step = (reservoir_IntOrNone){.is_some = true, .value = 1000000};
```

## Speed
One entry of a table takes about 0.2 s on a record of 10,000 years, or 0.1 s if it's run once. A
storage of 10^15 that's very slow to settle took up to 0.5 s. The time grows in step with the
record. Nine entries on 100,000 years took 13 s, or 8 s when run once, and 111 MB.

Years and limits usually add nothing to that. But a strict one can bring a large storage's yield
down to where it's slow to settle, and the entry then takes about as long as one at 100%. That was
up to 2.4 times as long as the same entry by months, with no limit.

## What's proved
The library is written in Stet, whose compiler proves claims about the code. These hold for every
input, whether the record repeats or is run once. `stet prove` checks them.

**Traces**
- Every month balances exactly, and starts where the last one ended. Storage stays between zero and
  capacity. A month is short only if it ends empty, and spills only if it ends full.
- A trace is the lowest of the runs that follow from your initial volume, so it may start below that
  volume. If the record repeats, the trace ends with at least the storage that it began with.
- A month's evaporation is its depth times the area at its starting storage, rounded up, and no more
  than the water that's there. The one exception is a shelf in your area table that's shallower than
  that depth. There the loss is cut, just enough that a fuller reservoir isn't left with less than
  an emptier one (src/loss_rule.stet).
- Every month is in exactly one water year, and the years follow the calendar from your month. Each
  year's figures are the totals of its months, and together they add up to the trace's. A year says
  that it joins the record's ends just when it does.
- A whole water year with no shortage delivers at least the draw, and less than 12 cubic metres
  more. So do any twelve months in a row with no shortage.

**Yields**
- A yield meets its target, both the count and any limit, in every run. Each larger draw, up to
  10^15, misses it in some run. A target of months is judged among the months that ask for water,
  and no others (src/proofs/asking.stet).
- At a yield with a limit, no water year lacks more than that, even one that begins in one run and
  ends in the next (src/limit_rule.stet).
- A rounded yield is the exact yield rounded down to a multiple of the step, or just the exact yield
  if there's no step. It too meets the target in every run, and keeps any limit in every water year.
- A step changes only its own target's rounded yields. One that's in range never gets a table
  refused (src/proofs/steps.stet).
- If the record repeats, a yield with no short month is no more than the mean yearly inflow.
- An entry's short months, short years and worst year are those of its yield's trace. It rightly
  says whether that year joins the record's ends, and whether one cubic metre more would break the
  count, the limit or both.
- An entry's drought has the greatest shortfall in the trace at one cubic metre more than the yield,
  and has the earliest first month if several tie. Its three months are inside your record, and are
  in order, counting on past the record's end if it says that it crosses it.
- If that trace repeats, fills the reservoir and ends as it began, the drought begins full and ends
  full. No months in a row lack more without a refill, even if the record's end falls among them.

**Refusals**
- A record is refused if a month inside it is missing, repeated, out of order or has a negative
  inflow. One that repeats is also refused unless it's whole years.
- Inputs within the limits in NOTES.md are accepted, unless even a draw of 10^15 meets a target.
  That refuses the whole table.
- A refused call leaves your array as it was. A bad storage, target or table size is refused before
  any yield is searched for.
- A refusal's reason is true of your input, and its index is that of the first bad entry in the
  array that it names. If several things are wrong, you may get any one of the reasons.
- No number in a record, site, storage, target or draw makes the library overflow or abort.

None of these rules rests on checking an answer at run time. The proofs show that the library
follows the model above, and not that the model suits your dam or that your record is complete at
its ends. "What can flatter a yield" lists those gaps. The proofs also leave out `plan`, and the
code that passes values to and from C.

## What's only tested
`stet test --scripts` runs all of the tests.

- Tests check the words of each refusal's message, and that the largest numbers allowed are those in
  NOTES.md.
- Tests time the calls. On 10,000 ordinary years, a table that repeats has to take at most three
  times as long as one that's run once. Three targets with years or limits each have to take at most
  twice as long as by months alone, for an ordinary storage and for one that's slow to settle.
- Tests make the calls from C. Yields, rounded yields, droughts, water years and evaporation on
  10,000 years are checked by sums done in C, and several threads share a study.
- All of `plan` is only tested. Its table is compared with one that it printed earlier. It has to
  refuse a file that it can't read in full, and to report output that it can't write. It accepts one
  byte-order mark, at the very start. Its options are tried on the sample, and its trace by year is
  compared with its months added up. Its rounded yields at one step are replayed against their
  targets. Its marks for a drought or a year that goes past the record's end are checked on the
  sample, and its last line with each mix of the options.

A claim can be misstated, so the tests also compare traces, water years, yields and droughts with a
plain version, which goes through the runs one by one. It tries every draw on reservoirs of up to 30
cubic metres, and replays the yield and one unit more on those of up to 10^10. On the small ones, it
also finds each rounded yield, as the nearest multiple that meets the target. Small records that
repeat are also begun in each of their months, and have to name the same drought or one that ties.

Your program has to pass true pointers and sizes, and only studies and refusals that the library
made. Running out of memory aborts it, unless the call is made inside `reservoir_TRY`, which
reservoir_rt.h describes.
