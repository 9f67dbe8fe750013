# Notes

## Rules that must always hold
Each holds for a record that repeats, and for one that's run once.

1. No water appears or vanishes. Every month, starting storage plus inflow equals supply,
   evaporation, spill and ending storage exactly, and the next month starts where this one ended.
2. Storage never goes below zero or above capacity.
3. A yield that we're given meets its whole target, both the count and any limit, when we replay it.
   Unless we ask for one run, it meets it in every run, however often the record repeats. That goes
   for a rounded yield too.
4. No draw larger than the exact yield would have met that target.
5. A whole year with no shortage delivers at least the water that was promised.
6. A sequence with a missing month is refused.
7. A bad number is refused with a reason. It never stops our program, or half fills a table.
8. A refusal names something that's really wrong, at the first bad entry of that array.
9. Evaporation comes from the depths and the area table that we gave.
10. An exact yield's drought is the worst one at one unit more, and its months are inside our
    record.
11. A trace is a run that really happens from our initial volume, and no run begins lower.
12. At a yield with a limit, no water year lacks more than that, in any run or across the join of
    two runs.
13. Every month is in exactly one water year, and the years' figures add up to the trace's exactly.
14. A rounded yield is a multiple of its step, and is less than one step from the exact yield. It's
    always rounded down, since a published figure has to meet its target.
15. A step changes nothing else in its entry, and nothing in any other entry.
16. Where a repeating trace fills the reservoir and ends as it began, the critical drought is the
    worst whole one, wherever the record's ends fall.
17. A yield that meets M out of N months meets it among the months that ask for water, and no larger
    draw does.

## Other rules
- A negative inflow is taken for a missing reading, such as -9999, and is refused. So is a negative
  evaporation rate, so rain on the lake has to be counted in the inflow.
- Where several things are wrong with a call, any true reason may be given.
- The area table begins at a volume of 0, its volumes rise, and its areas never fall. A capacity
  beyond its last row is refused. The area at 0 may be positive, for a pool below the outlet.
- Evaporation may take the month's inflow as well as the storage, but no more than those.
- Where the area grows so steeply that a fuller reservoir would be left with less than an emptier
  one, the loss is cut to leave them the same. A shallow shelf dries up, and stops losing water.
- The caller chooses each storage's initial volume, which is what the first run begins with.
- A named month for the water year has to be from 1 to 12. Naming 0 is refused, and isn't taken for
  naming none.
- A target's allowance of short months or years rounds down, and a target of 0 is refused. Only
  whole water years earn an allowance, so a record with none allows no short year.
- A limit is from 0 to 10^15, and a limit of 0 allows no shortage. A part-year gets the whole limit.
- A step is from 1 to 10^15. A step of 0 is refused, and isn't taken for having none.
- A limit or a step that's out of range is refused as a bad target, whose one message names all of a
  target's rules.
- If even a draw of 10^15 meets a target, the whole table is refused, and the refusal names that
  entry. That happens when none of the record's months asks for water, or when there's really enough
  water for such a draw to meet the target.
- If water years tie for the greatest shortfall, the earliest listed is the worst.
- One cubic metre more breaks the count, or the limit, if it does so in any run.
- If droughts tie, the one whose first month is earliest in the record is critical. So one that
  crosses the record's end loses every tie.
- A drought that ends full in the record's last month doesn't cross the end, and nor does one that
  begins full in its first.
- A capacity of 0 is always full, so each short month is then a drought of its own, and is marked as
  refilled even if it's the record's last.
- The sample program skips blank lines, and refuses any other line that isn't three whole numbers.
  Lines end in a line feed, with or without carriage returns before it. The last needn't have one.
  The file may begin with one UTF-8 byte-order mark. A mark anywhere else is refused.
- The sample program refuses an option that's given twice. Without `--years`, its trace is by month
  even if a water year is named.
- An array to fill must have exactly the right size.
- Volumes, draws and shares go up to 10^15, areas to 10^12, and evaporation to 10^6 mm a month, so
  that the arithmetic fits in 64 bits.
