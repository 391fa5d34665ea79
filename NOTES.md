# Notes

## Open questions for the owner
- **Might a reader know the method?** We take "everything published" to be the visible cells, the row and column totals, and that no count is negative. A reader who also has this library and the threshold can rule out each table that would have led to another mask. With the rows 2 21 0, 33 12 2 and 6 19 0 and a threshold of 5, that reveals both 2s, though their ranges are 0 to 2. It revealed a small count in 7% of 3,489 random 3 by 3 tables, and none in one of 254 counties by 18 ages. Resisting it would take wider ranges or a secret, random choice of cells. Other tables of the same people can reveal more too.
- **Is a small total safe to publish?** The spec publishes every total and never alters one, so a county of 2 people shows a total of 2. Only its cells are hidden. The alternative is to refuse the table.
- **Are two values enough?** The spec asks for no more, so a hidden cell's range may be as narrow as 1 to 2, which shows that somebody is there. The ranges let the office see that before it publishes. A minimum width would hide more cells.
- **May a zero be hidden to protect another cell?** We say yes, since some tables can't be protected otherwise. A zero that everybody knows, such as children in a prison, has to be marked public. In the README's sample, a reader who knows that nobody in Dunes is 85 or over can work out all four cells.
- **What is "inexpensive"?** We take it to be the fewest people hidden, and then the fewest cells. Loops are chosen one at a time, so with the rows 26 3 33, 43 3 3 and 7 32 3 and a threshold of 5, the added cells hold 65 people where 33 would do. An exact search would only suit small tables.
- **Will real files go through `publish`?** It's a sample caller, and has to trust a file's layout. If the header or the column of names is missing, the counts there are printed as labels, since ages and county codes are numbers too. A total under a name such as "All ages" is taken for counts, and can give hidden cells away. Telling it which labels to expect would stop both.
- **Will tables be much larger than a state's counties?** Time can grow faster than the square of the rows, and README.md has the figures. Tables of a nation's tracts would need faster searches.

## Rules that must always hold
1. Every nonzero count below the threshold is hidden.
2. Nobody can work out a hidden cell: at least two whole numbers fit everything that's published.
3. Counts and totals are never altered.
4. A cell that's already public is never hidden, and a cell that the office hid is never shown.
5. If a table is refused, its mask stays untouched.
6. A well-formed table is refused only if no mask could protect it.
7. A cell's range is exactly what a reader could work out, no wider and no narrower.

## Other rules
- A small count that's marked public is refused, since it can be neither shown nor hidden.
- A cell that the totals alone reveal is refused, as in a table with one row, or a hidden zero in a row of zeros.
- If several cells can't be protected, a refusal names the first small public one in reading order, or else the first of the others.
- Each hidden cell, in reading order, gets the loop that's cheapest given what's hidden so far. Then the added cells that turn out to be spare are shown again, dearest first.
- A threshold of 1 makes no count small, and only protects the cells that the office hid.
- The library accepts an empty table.
- The same input always gives the same mask, and protecting a protected mask changes nothing.
- `publish` prints labels in full, so it refuses a file whose rows seem to have run into them: one with nothing below its header, or with a label that has both a line break and a comma.
- `publish` reads its threshold in decimal, and uses 5 if there's none. It refuses any argument that isn't one of its flags.
- `publish` refuses a row or column named "total", "totals" or "grand total", in upper or lower case.
