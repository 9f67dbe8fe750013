# Notes

## Open questions about the spec
The figures are cubic metres a year, for the sample's record and its largest dam unless they say
otherwise. Its yield at 100% is 226 million, and its mean inflow is 371 million.

- **Must the reservoir end the record as full as it began?** No. The record is run once, so the
  initial storage counts as water to spend. The years 2015 to 2017 alone give 271 million at 100%,
  from an inflow of 159 million. The only hint is a drought that's marked as not refilled. The
  alternative is to require that the draw still holds when the record repeats.
- **Must a record be whole years?** No. It may begin and end in any month, so a month that's missing
  from either end can't be noticed. July 2009 alone gives 9,977 million, and a record that's cut off
  after 2016 gives 342 million. Requiring whole years would refuse the first. Only having the caller
  state the last month would refuse the second.
- **Is reliability counted in months, years or volume?** It's the share of the record's months in
  which the demand is met in full. That's weaker than the same share of years, so 98% here is not a
  "1 in 50 years" assurance. At 90% the yield is 348 million, but 5 of the 15 years are short, and
  the worst delivers 98 million. A month with no demand counts as met, so where half the months
  have none, 90% lets a fifth of the others be short.
- **Must a pool below the outlet refill before supply resumes?** No. Storage can't go below zero, so
  what the pool loses while the reservoir is empty is forgotten. That flatters a yield if the
  reservoir stands empty through dry months. With a pool of 9 km² and no summer inflow, a dam of 5
  million that's drawn only in winter gets 45 million at 100%, or 16 if the pool has to refill. The
  alternative is to take the pool's volume as an input.
- **Can a large number mean "no reading"?** No, only a negative one does. 99999999 in place of July
  2017 is taken for water, and raises the yield to 248 million. The alternative is for the caller to
  name its marker.
- **Which drought is critical once shortages are allowed?** The one with the greatest total
  shortfall when one unit more than the yield is drawn. At 100% that's the drought that limits the
  yield. The alternative is the longest, or the one whose next short month breaks the target.
- **Which area evaporates?** The area at the start of the month. That overstates the loss while the
  level falls, and understates it while the level rises. The area at the month's mean storage would
  raise the sample's yields at 100% by about 1%.

## Rules that must always hold
1. No water appears or vanishes. Every month, starting storage plus inflow equals supply,
   evaporation, spill and ending storage exactly, and the next month starts where this one ended.
2. Storage never goes below zero or above capacity.
3. A yield that we're given meets its reliability target when we replay it.
4. No larger draw would have met that target.
5. A year with no shortage delivers at least the water that was promised.
6. A sequence with a missing month is refused.
7. A bad number is refused with a reason. It never stops our program, or half fills a table.
8. A refusal names something that's really wrong, at the first bad entry of that array.
9. Evaporation comes from the depths and the area table that we gave.
10. A yield's drought is the worst one at one unit more, and its months are inside our record.

## Other rules
- A negative inflow is taken for a missing reading, such as -9999, and is refused. So is a negative
  evaporation rate, so rain on the lake has to be counted in the inflow.
- The area table begins at a volume of 0, its volumes rise, and its areas never fall. A capacity
  beyond its last row is refused. The area at 0 may be positive, for a pool below the outlet.
- Evaporation may take the month's inflow as well as the storage, but no more than those.
- Where the area grows so steeply that a fuller reservoir would be left with less than an emptier
  one, the loss is cut to leave them the same. A shallow shelf dries up, and stops losing water.
- The caller chooses each storage's initial volume.
- A target's allowance of short months rounds down, and a target of 0 is refused.
- If a target is so low that even a draw of 10^15 meets it, the whole table is refused, and the
  refusal names that entry. That happens when every month with a demand is allowed to be short.
- If droughts tie, the earliest is critical. One that the record ends in is marked as not refilled.
- A capacity of 0 is always full, so each short month is then a drought of its own, and is marked as
  refilled even if it's the record's last.
- The sample program skips blank lines, and refuses any other line that isn't three whole numbers.
  Lines end in a line feed, with or without carriage returns before it. The last needn't have one.
  The file may begin with one UTF-8 byte-order mark. A mark anywhere else is refused.
- An array to fill must have exactly the right size.
- Volumes, draws and shares go up to 10^15, areas to 10^12, and evaporation to 10^6 mm a month, so
  that the arithmetic fits in 64 bits.
