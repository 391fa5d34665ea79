# Notes

## Open questions for the owner
None.

## Rules that must always hold
README.md says what *width*, *guarded*, *goal* and *short* mean.
1. Every nonzero count below the threshold is hidden.
2. Nobody can work out a hidden cell: at least two whole numbers fit everything that's published.
3. Counts and totals are never altered.
4. A cell that's already public is never hidden, and a cell that the office hid is never shown. A sensitive cell counts as hidden in every call, and keeps its mark.
5. If a table is refused, its mask stays untouched.
6. A well-formed table is refused only if no mask could keep rules 1, 2, 4 and 8.
7. A cell's range is exactly what a reader could work out, no wider and no narrower.
8. Every guarded cell reaches its goal: the lesser of the width asked for and the width that it would have if every cell were hidden, public ones too.
9. No added cell is spare: showing any one or more of them again would break rule 2 or 8.
10. The order of the rows tells a reader nothing new: tables that are published alike get the same order.
11. An order has every row exactly once, and changes no count, mark or range.
12. When `publish` prints a table, it names a row or column just when that has three or more hidden cells and all of them hold 1.

## Other rules
The owner has decided these:
- A reader knows the visible cells, the totals and that no count is negative. One who also knows the method isn't guarded against. Rows and columns of 1s get a warning (rule 12), and no other mask.
- Small totals are published.
- Two values are enough, unless the office asks for a greater width.
- A zero may be hidden to protect another cell.
- "Inexpensive" means few people hidden, and then few cells. The mask needn't be the cheapest, or within any bound of it.
- A row whose cell in the `-by` column is hidden goes by the low end of that cell's range.
- A width doesn't settle where a range starts, so a wide range needn't include 0.
- `publish` stays a sample, which trusts a file's layout.
- A nation's counties are the largest table that matters. With a threshold and width of 10, invented tables of 254 by 101 and 3,144 by 18 each take under ten seconds. Huge widths and counts don't make a small table slow.
- An invented nation of 3,144 by 101 takes under ten seconds at a width of 1 or 10 with its small counties wholly hidden, or every second county, or every tenth. So does an audit of the finished mask.

And the rest:
- A width below 1 is malformed input. A width of 1 gives the same mask as asking for none.
- A small count that's marked public is refused, since it can be neither shown nor hidden.
- A cell that the totals alone reveal is refused, as in a table with one row, or a hidden zero in a row of zeros.
- If several cells can't be protected, a refusal names the first small public one in reading order, or else the first of the others.
- Those refusals come first at any width, and give 0 as the greatest width. Otherwise a refusal names the first guarded cell whose goal needs a public cell, and gives the greatest width that the whole table would be accepted at, which another cell may set.
- Each hidden cell, in reading order, gets the loop that's cheapest given what's hidden so far, and a guarded cell gets more until it reaches its goal. Then the added cells that turn out to be spare are shown again, dearest first.
- A threshold of 1 makes no count small, and only protects the cells that the office hid.
- The library accepts an empty table. One with no rows has no columns to order it by.
- If a table is malformed and also lacks the column to order it by, the error names the table's fault.
- The same input always gives the same mask, and protecting a protected mask again, at the same width or less, changes nothing.
- `publish` prints labels in full, so it refuses a file whose rows seem to have run into them: one with nothing below its header, or with a label that has both a line break and a comma.
- `publish` reads its threshold and width in decimal, and uses 5 and 1 if they're left out. It refuses any argument that isn't one of its flags.
- `publish` refuses a row or column named "total", "totals" or "grand total", in upper or lower case.
- `publish` refuses a count that's marked with both `!` and `?`.
- `publish` names each short cell on one line of standard error, with a space for any line break in its labels, and without its count. That changes neither the table nor the exit code.
- The lines for rows and columns of 1s follow those for short cells: rows and then columns, each in the order of the file, even with `-by`. They too have a space for a line break, and change neither the table nor the exit code. A run that prints no table has none.
- `publish` checks the label of `-by` after it reads the file and before it protects the table, so a bad label is reported ahead of a refusal. `-by ""` names a column whose label is empty.
- A refusal's message gives the greatest width, unless that's 0.
