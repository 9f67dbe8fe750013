# Notes

## Open questions about the spec
- **Is reliability counted in months, years or volume?** It's the share of the record's months in
  which the demand is met in full. That's weaker than the same share of years, so 98% here is not a
  "1 in 50 years" assurance. A month with no demand counts as met.
- **Which drought is critical once shortages are allowed?** The one with the greatest total
  shortfall when one unit more than the yield is drawn. At 100% that's the drought that limits the
  yield.
- **Which area evaporates?** The area at the start of the month. That overstates the loss while the
  level falls, and understates it while the level rises.
- **Must a record be whole years?** No. It may begin and end in any month, so a month that's missing
  from either end can't be noticed.

## Rules that must always hold
1. No water appears or vanishes. Every month, starting storage plus inflow equals supply,
   evaporation, spill and ending storage exactly, and the next month starts where this one ended.
2. Storage never goes below zero or above capacity.
3. A yield that we're given meets its reliability target when we replay it.
4. No larger draw would have met that target.
5. A year with no shortage delivers at least the water that was promised.
6. A sequence with a missing month is refused.
7. A bad number is refused with a reason. It never stops our program, or half fills a table.
