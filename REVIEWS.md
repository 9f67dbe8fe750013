# Reviews
Each review describes the commit that it names. Gaps 1, 7, 9 and 10 have since been closed. For gap
2, a table now gives its record's dates, and README.md warns of gap 11.

## 2027-01-09, at d683077
**No bug was found.**

### What was tried
- About 100,000 random studies, called from C and compared with a model written for this review.
  Every trace, water year and entry agreed, and each yield, rounded yield and one unit more was
  replayed run by run. They had ties, empty dams, shelves, part-years, limits, steps and volumes up
  to 10^15. About 2% more took over 60 runs to settle, and weren't compared.
- The sample begun in each of its 180 months, which changed no yield. Numbers out of range, up to
  both ends of 64 bits, were refused. So were an empty record and an empty area table.
- Size. One entry on 10,000 years took 0.06 to 0.7 s, or 4 s with a million rows of areas. Nine on
  100,000 years took 13 s, and 20,000 on 100 years took 34 s.
- The planner, with files that were cut short, doubled, linked, piped or empty, with its own output,
  and with a spreadsheet's number formats. Repeated options and a full disk were reported.
- Not tried: threads, and a build made by `stet release`.

### For the owner to decide
README.md or NOTES.md names each of these, so none is a bug. But each could mislead a planner, and
no answer warns of it. Figures are for the sample's largest dam at 100/100, unless they say not.

1. **A record that ends in its worst drought can name the wrong years.** Cut off after 2017, the
   sample's critical drought is "from 2009-01, dry 2009-04, full 2013-07". But 2009 is a wet year.
   The dam starts it 16% full because of 2015 to 2017, which the entry never mentions. The yield of
   226,844,410 is right. Should a drought that crosses the record's end be given as one?
2. **A file that's cut short is accepted.** Losing the years after 2016 raises the yield from
   226,273,127 to 292,081,855. A cut inside the last number is missed too, so 7716000 is read as
   771. Should callers say which month their record ends in?
3. **A positive marker for "no reading" is taken for water.** 99999999 for July 2017 gives
   247,920,880. Should callers be able to name their marker?
4. **Evaporation can be left out.** Take an empty dam with 1 km² of pool that loses 100 mm a month,
   and with all its demand and 1,200,000 of inflow in December. The pool would lose all of that in a
   year, but the yield is 1,100,000. And a dam with no area when empty loses nothing in a month that
   it starts empty, even if 10,000,000 flows in.
5. **90/100 counts months unless years are asked for.** At that yield, 347,735,370, 5 of the 15
   years are short, and 2017 delivers 97,937,184. The planner's plain table shows neither figure.
6. **A limit doesn't bound one shortage.** With `--water-year 4 --limit 20000000`, the yield at
   90/100 is 236,911,857, and March and April 2018 together lack 28,501,949.
7. **One run spends the storage.** With `--once`, 2015 to 2017 give 270,796,871, and they give
   137,853,214 when they repeat. The planner's table doesn't say which was asked for.
8. Settled by the owner: a yield is always rounded down. That's rule 14 in NOTES.md.

NOTES.md says that the planner skips blank lines, but it refuses one that's before the heading or
that holds a space. That gives no wrong answer.

## 2027-01-09, a second review, at aba296b
**No bug was found.** This one looked where the review above didn't, and used a build made by
`stet release`.

### What was tried
- Studies that are slow to settle, which weren't compared above. 200,000 random ones agreed with a
  new model in their entries, traces and water years. About 91,000 took over 60 runs to settle.
  Shares, areas, depths, steps and `out_of` went up to their limits.
- Known answers. On 2,000 records, the storage that the sequent-peak method gives for a draw yielded
  exactly that draw, and one cubic metre less storage yielded less. On 1,500 more, changing one
  argument never moved a yield the wrong way. Nor did scaling the shares or the target change it.
- Threads and memory. Sixteen threads shared a study whose inputs had been overwritten, while some
  of their calls ran out of memory inside `reservoir_TRY`. Each allocation was also failed in turn,
  which left the table as it was. Valgrind found no leak or race. Null, empty arrays did no harm.
- Other callers. The README's example ran as C99, C11 and C++, and Python called a shared build. The
  planner and the C tests from before each of the last two tickets needed only recompiling, and the
  planner gave the same table on 10,000 years, as fast.
- The planner's printing, under sanitizers. On 1,500 records with options in random order, every
  column matched the library's entry.
- Time, on 10,000 years of steady, random and declining inflows. An entry by months took at most
  0.6 s, and years or a limit made that at most 2.3 times as long.

### For the owner to decide
These add to the list above, and likewise follow the rules in README.md and NOTES.md. Figures are
for the sample's largest dam.

9. **A worst year can be one in which nothing was short.** Cut the sample off after 2017, and use
   `--water-year 11`. At 98/100 the worst year is "2017-11", lacking 27,606,780. But the only short
   months in that trace are March and April 2009, which are counted in the last year. Likewise, the
   whole sample with the dam begun empty names 2023-11 for January to March 2009. Should an entry
   say when its worst year joins the record's two ends?
10. **Months with no demand earn an allowance.** With equal shares from October to March and none in
    the rest, 90/100 gives 384,691,572, with 18 short months. That's a fifth of the 90 months that
    ask for water. Allowing a tenth of those gives 313,916,544. Should only they be counted?
11. **A low initial volume meets only the record's first months.** Begun 10% full, the dam yields
    226,273,127 at 100/100, just as it does when full, if the record is turned to begin in June
    2009. It yields 161,349,070 from January, and 128,053,175 from November. A planner who enters
    today's storage may think that it has been tried against the worst drought. Should README.md
    list this under "What can flatter a yield"?

Two other named gaps were small. On the sample's three dams, taking the area at the month's start
gives firm yields up to 1% *below* those from the month's mean storage. And the cut on a shelf
raised the yield of a flat-bottomed dam by 0.7%.
