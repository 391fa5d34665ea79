# Notes

## Open questions for the owner
None.

## Rules that must always hold
README.md says what *reader*, *added*, *width*, *guarded*, *goal* and *short* mean.
1. Every nonzero count below the threshold is hidden.
2. Nobody can work out a hidden cell: at least two whole numbers fit everything that's published.
3. Counts and totals are never altered.
4. A cell that's already public is never hidden, and a cell that the office hid is never shown. A sensitive cell counts as hidden in every call, and keeps its mark.
5. If a table is refused, its mask stays untouched.
6. A well-formed table is refused only if no mask could keep rules 1, 2, 4 and 8.
7. A cell's range is exactly what a reader could work out, no wider and no narrower.
8. Every guarded cell reaches its goal: the lesser of the width asked for and the width that it would have if every cell were hidden, public ones too.
9. No added cell is spare: showing any one or more of them again would break rule 2 or 8.
10. The order of the rows tells a reader nothing new: tables that are published alike get the same order.
11. An order has every row exactly once, and changes no count, mark or range.
12. When `publish` prints a table, it names a row or column just when that has three or more hidden cells and all of them hold 1.

## Other rules
- "Inexpensive" means few people hidden, and then few cells. The hidden cells get their loops in reading order, each the cheapest given what's hidden so far, so the same input always gives the same mask.
- A refusal names the first cell, in reading order, of the first of these kinds that the table has:
  1. A small count that's marked public.
  2. A cell that has to be hidden and can't have two values. Either that needs a public cell, or the totals alone reveal it, as in a table with one row.
  3. A guarded cell whose goal needs a public cell. Only this kind has a greatest width above 0, and gives it in the message. It's the whole table's, so another cell may set it.
- The library accepts an empty table. One with no rows has no columns to order it by.
- If a table is malformed and also lacks the column to order it by, the error names the table's fault.
- A nation's counties are the largest table that matters. With a threshold of 10, each of these invented tables takes under ten seconds:
  - 254 by 101 and 3,144 by 18, at a width of 10.
  - 3,144 by 101, at a width of 1 or 10, with its counties of under 20,000 people wholly hidden, or every second county, or every tenth. So does an audit of the finished mask.
  - A small table with huge widths and counts.
- `publish` reads its threshold and width in decimal, and refuses any argument that isn't one of its flags.
- `publish` refuses a file that has any of these:
  - Nothing below its header, or a label with both a line break and a comma. Its rows may have run into a label, which would be printed in full.
  - A row or column named "total", "totals" or "grand total", in upper or lower case.
  - A count that's marked with both `!` and `?`.
- `publish` checks the label of `-by` after it reads the file and before it protects the table, so a bad label is reported ahead of a refusal. `-by ""` names a column whose label is empty.
- `publish` warns of the short cells, then the rows of 1s and then the columns, each in the order of the file, even with `-by`. A warning takes one line, with a space for any line break in its labels, and gives no count. Warnings change neither the table nor the exit code, and a run that prints no table has none.
