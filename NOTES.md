# Notes

## Open questions about the spec
- **Is reliability counted in months, years or volume?** It's the share of the record's months in
  which the demand is met in full. That's weaker than the same share of years, so 98% here is not a
  "1 in 50 years" assurance. A month with no demand counts as met.
- **Which drought is critical once shortages are allowed?** The one with the greatest total
  shortfall when one unit more than the yield is drawn. At 100% that's the drought that limits the
  yield.
- **Which area evaporates?** The area at the start of the month. That overstates the loss while the
  level falls, and understates it while the level rises.
- **Must a record be whole years?** No. It may begin and end in any month, so a month that's missing
  from either end can't be noticed.

## Rules that must always hold
1. No water appears or vanishes. Every month, starting storage plus inflow equals supply,
   evaporation, spill and ending storage exactly, and the next month starts where this one ended.
2. Storage never goes below zero or above capacity.
3. A yield that we're given meets its reliability target when we replay it.
4. No larger draw would have met that target.
5. A year with no shortage delivers at least the water that was promised.
6. A sequence with a missing month is refused.
7. A bad number is refused with a reason. It never stops our program, or half fills a table.
8. A refusal names something that's really wrong, at the first bad entry of that array.
9. Evaporation comes from the depths and the area table that we gave.
10. A yield's drought is the worst one at one unit more, and its months are inside our record.

## Other rules
- A negative inflow is taken for a missing reading, such as -9999, and is refused. So is a negative
  evaporation rate, so rain on the lake has to be counted in the inflow.
- The area table begins at a volume of 0, its volumes rise, and its areas never fall. A capacity
  beyond its last row is refused. The area at 0 may be positive, for a pool below the outlet.
- Evaporation may take the month's inflow as well as the storage, but no more than those.
- Where the area grows so steeply that a fuller reservoir would be left with less than an emptier
  one, the loss is cut to leave them the same. A shallow shelf dries up, and stops losing water.
- The caller chooses each storage's initial volume. The record is run once, and the reservoir needn't
  be full at its end, so a short record flatters a large reservoir.
- A target's allowance of short months rounds down, and a target of 0 is refused.
- If a target is so low that even a draw of 10^15 meets it, the whole table is refused, and the
  refusal names that entry. That happens when every month with a demand is allowed to be short.
- If droughts tie, the earliest is critical. One that the record ends in is marked as not refilled.
- A capacity of 0 is always full, so each short month is then a drought of its own.
- An array to fill must have exactly the right size.
- Volumes, draws and shares go up to 10^15, areas to 10^12, and evaporation to 10^6 mm a month, so
  that the arithmetic fits in 64 bits.
