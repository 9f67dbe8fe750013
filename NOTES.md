# Notes

## Rules that must always hold
Each holds for a record that repeats, and for one that's run once.

1. No water appears or vanishes. Every month, starting storage plus inflow equals supply,
   evaporation, spill and ending storage exactly, and the next month starts where this one ended.
   Storage never goes below zero or above capacity.
2. Evaporation comes from the depths and the area table that we gave.
3. A trace is a run that really happens from our initial volume, and no run begins lower.
4. Every month is in exactly one water year, and the years' figures add up to the trace's exactly.
5. A whole year with no shortage delivers at least the water that was promised.
6. A yield meets its whole target when we replay it, in every run, and no larger draw does. A target
   of M out of N months is met among the months that ask for water. With a limit, no water year
   lacks more than that, in any run or across the join of two runs.
7. A rounded yield meets its whole target too, so it's always rounded down. It's a multiple of its
   step, and is less than one step from the exact yield. A step changes nothing else in the table.
8. A yield's drought is the worst one at one unit more, and its months are inside our record. Where
   a repeating trace fills the reservoir and ends as it began, it's the worst whole one, wherever
   the record's ends fall.
9. A bad number, or a sequence with a missing month, is refused. It never stops our program, or half
   fills a table. The refusal names something that's really wrong, at the first bad entry of that
   array.

## Other rules
What the library accepts:
- Volumes, draws and shares go up to 10^15, areas to 10^12, and evaporation to 10^6 mm a month, so
  that the arithmetic fits in 64 bits.
- A negative evaporation rate is refused, so rain on the lake has to be counted in the inflow.
- The area table begins at a volume of 0, its volumes rise, and its areas never fall. A capacity
  beyond its last row is refused. The area at 0 may be positive, for a pool below the outlet.
- A named month for the water year has to be from 1 to 12. A month of 0 or a step of 0 is refused,
  and isn't taken for having none.
- A target of 0 is refused. A limit is from 0 to 10^15, and a limit of 0 allows no shortage.
- A limit or a step that's out of range is refused as a bad target, whose one message names all of a
  target's rules.
- A table that's refused because even a draw of 10^15 meets a target names that entry. That happens
  when none of the record's months asks for water, or when there's really enough water for such a
  draw to meet the target.
- An array to fill must have exactly the right size.

What it answers:
- A target's allowance of short months rounds down, as one of short years does. A record with no
  whole water year allows no short year.
- One cubic metre more breaks the count, or the limit, if it does so in any run.
- A drought that crosses the record's end loses every tie, since its first month is the latest.
- A drought that ends full in the record's last month doesn't cross the end, and nor does one that
  begins full in its first.
- A capacity of 0 is always full, so each short month is then a drought of its own, and is marked as
  refilled even if it's the record's last.

What `plan`, the program in hosts/c/plan.c, accepts:
- It skips an empty line after the heading, but still counts it in the line numbers. It refuses an
  empty line before the heading, and any other row that isn't three whole numbers, even one that
  holds only a space.
- Lines end in a line feed, with or without carriage returns before it. The last needn't have one.
- The file may begin with one UTF-8 byte-order mark. A mark anywhere else is refused.
- An empty file, or one with only the heading, is refused as a record that has no months.
- It refuses an option that's given twice.
- A refusal prints nothing but its message, and exits with 1. Output that can't be written is
  reported, and exits with 1 too.
