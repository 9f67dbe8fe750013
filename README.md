# reservoir

A library for C that finds how much water a reservoir can promise each year. Give it a record of
monthly inflows, seasonal demand shares, evaporation rates and a table of volumes and areas. It
fills a table with the largest steady draw for each storage size and reliability target, names the
critical drought of each, and replays any draw into a month-by-month trace.

## Try it
```sh
stet build --lib c reservoir.stet -o dist/c
cc -O2 -iquote dist/c hosts/c/plan.c dist/c/libreservoir.a -pthread -o dist/plan
dist/plan hosts/c/sample.csv                        # a yield table
dist/plan hosts/c/sample.csv 480000000 226273127    # a trace, for a capacity and a draw
```
These are the largest dam's rows. The sample's dam and inflows are made up, and aren't Cape Town's.
```text
 capacity   target  yield/year  short  critical drought
480000000  100/100   226273127      0  from 2014-11, dry 2018-04, full 2020-09
480000000   98/100   246748580      3  from 2014-11, dry 2018-01, full 2020-09
480000000   90/100   347735370     18  from 2009-10, dry 2012-04, full 2021-09
```
To ship the library, build it with `release` in place of `build`.

## Calling it
```c
#include <stdio.h>
#include "reservoir.h"

int main(void) {
  reservoir_Inflow record[] = {{2017, 11, 900}, {2017, 12, 100}, {2018, 1, 0}, {2018, 2, 900}};
  reservoir_AreaRow areas[] = {{.volume = 0, .area = 0}, {.volume = 1000, .area = 200}};
  reservoir_Inputs inputs = {
    .record = {record, 4},
    .shares = {{12, 11, 10, 8, 7, 6, 6, 6, 7, 8, 9, 10}},
    .evaporation = {{230, 190, 160, 100, 60, 45, 45, 60, 85, 135, 185, 220}},
    .areas = {areas, 2},
  };
  reservoir_StudyOrRefusal study = reservoir_Study_new(&inputs);
  if (study.kind == reservoir_StudyOrRefusal_failed) return 1;  // study.failed says why.

  reservoir_Storage storage = {.capacity = 500, .initial = 500};
  reservoir_Reliability target = {.met = 98, .out_of = 100};
  reservoir_Yield yield;
  reservoir_NothingOrRefusal filled = reservoir_fill_yield_table(
    &study.ok, (reservoir_StorageSlice){&storage, 1}, (reservoir_ReliabilitySlice){&target, 1},
    (reservoir_MutableYieldSlice){&yield, 1});
  reservoir_drop_Study(&study.ok);
  if (filled.kind == reservoir_NothingOrRefusal_failed) return 1;

  printf("%lld cubic metres a year\n", (long long)yield.draw);
}
```

| Function | What it does |
|-|-|
| `reservoir_Study_new` | Checks and copies one sequence and its site. Free it with `reservoir_drop_Study`. Threads may share it. |
| `reservoir_fill_yield_table` | Fills your array with a row for each storage, and a column for each target. |
| `reservoir_fill_trace` | Fills your array with each month's balance, for one storage and one draw. |
| `reservoir_Refusal_message` | Says why a call was refused. Free the text with `reservoir_drop_Text`. |

dist/c/reservoir.h describes each field, and hosts/c/plan.c uses all four calls.

## The model
Volumes are whole cubic metres, areas are square metres, and evaporation is millimetres a month.
Each month, the inflow is added to storage, and then:
1. **Evaporation** takes the month's depth times the area at the starting storage, rounded up. The
   area lies on a straight line between the table's rows.
2. **Supply** meets as much of the demand as it can. The demand is the month's share of the year's
   draw, rounded up. Nothing is held back, since restrictions are for the planners to decide.
3. **Spill** takes whatever exceeds the capacity.

A month is *short* if its supply is less than its demand. A target of 98 out of 100 allows 2% of the
record's months to be short. A *drought* runs from when the reservoir was last full until it's full
again. The *critical* one has the greatest shortfall when one cubic metre more than the yield is
drawn.

A yield holds for one run through your record, which may end with the reservoir empty. So a short
record, or one that ends in a drought, can give more than the river sustains. Below 100%, nothing
limits how little a short month delivers. NOTES.md has examples of both, the finer rules, and the
questions that the brief left open.

One entry of a table takes about 0.07 s on a record of 10,000 years, and the time grows in step with
the record. Nine entries on 100,000 years took 6 to 8 s and 115 MB.

## What's proved
For every input:
- Every month of a trace balances exactly, and starts where the last one ended. Storage stays
  between zero and capacity. Only an empty reservoir is short, and only a full one spills.
- A month's evaporation is your depth for that calendar month times your table's area at the
  starting storage, rounded up, and no more than the water that's there. It's cut only if the table
  has a shelf that's shallower than that depth, and then just enough that a fuller reservoir isn't
  left with less. src/loss_rule.stet states the rule.
- Every yield meets its target when it's replayed, with the number of short months that the table
  gives. No larger draw meets it, up to the limit of 10^15.
- Every entry's drought is in the trace that you get by drawing one cubic metre more than the yield.
  No drought there has more unmet demand, and no earlier one has as much. Its three months are in
  order, and each is an index into your record.
- Any twelve months in a row with no shortage deliver at least the draw, and less than 12 cubic
  metres more.
- A record is refused if a month inside it is missing, repeated, out of order or has a negative
  inflow. Months that are missing from either end can't be noticed.
- Inputs within the limits in NOTES.md are accepted, unless a target is so low that even a draw of
  10^15 meets it. That refuses the whole table. A refused call leaves your array as it was.
- A bad storage, target or table size is refused before any yield is searched for.
- A refusal's reason is true of your input, and its index is that of the first bad entry in the
  array that it names. If several things are wrong, the proofs don't say which reason you get.
- No number in a record, site, storage, target or draw makes the library overflow or abort.

The proofs stop at the library's Stet functions, and don't cover the code that passes values to and
from C. They show that the library follows the model above, and not that the model suits your dam.
None of these rules rests on checking an answer at run time. That the limits have the values in
NOTES.md is only tested.

## What's only tested
- The words of each refusal's message.
- The calls from C. Yields, droughts and evaporation on 10,000 years are checked by sums done in C,
  and several threads share a study.
- The sample program. Its table is compared with one that it printed earlier, and it has to refuse
  a file that it can't read in full.

A claim can be misstated, so the tests also compare traces, yields and droughts with a plain
version. It tries every draw on reservoirs of up to 30 cubic metres, and replays the yield and one
unit more on those of up to 10^10.

Your program has to pass true pointers and sizes, and only studies and refusals that the library
made. Running out of memory aborts it, unless the call is made inside `reservoir_TRY`, which
reservoir_rt.h describes.
