# Reviews

## 2027-01-08, at c8cf134
One bug, which is of speed. No wrong mask, range, refusal or order was found.

### What was tried
- 200,000 random tables of up to 7 by 6 through the Go package, from 50 goroutines at once, with all four marks, many zeros and ties, and counts and widths up to int64's limit. A separate maximum-flow reader agreed on which are refused, and on every range, goal, short cell, greatest width and order. No added cell was spare, protecting again changed nothing, and memory didn't grow.
- Empty, ragged, negative and overflowing tables, marks that don't exist, and columns out of range.
- `publish` with the README's examples, odd and repeated labels, a byte-order mark, CR LF, its own output and a full disk. With `-by` on every column of two invented states, only the order changed.
- About 70 timed runs of up to 3,144 by 101: sorted, transposed, sparse and tied tables, with public and sensitive cells, at many widths. `inventTable`, below, is in hosts/go/size_test.go.

### Bugs
1. **A nation whose small counties are hidden takes four minutes, at the default width.**
   - **Input:** take `inventTable(3144, 101)`, mark every cell `Hidden` in the 1,772 counties of under 20,000 people, and call `Protect` with a threshold of 10. Or put `?` on those cells, and run `publish -threshold 10`.
   - **Right:** the answer in seconds. NOTES.md says that a nation's counties matter, and withholding the counties below some size is an ordinary use of a mask. A few lines of Go, using the reader in reader_test.go, got all the same ranges for the finished mask in 0.9 s, by merging the other rows that hide the same columns.
   - **Seen:** the right ranges, after 244 s and 251 s in `Protect`, and a table after 254 s in `publish`. The same counts take 0.9 s with no cell marked, and 17 s with every cell marked. With every tenth county marked they take 30 s, and with every second, 122 s. The README's hardest case is 62 s, with half of the counties hidden.

### For the owner to decide
Each of these was seen, and could hurt a user, though it breaks no rule. A slash separates rows, and the threshold is 5 unless another is given.
1. **The list of short cells can give a count away.** With `-width 5`, `Ash,1,20 / Oak,0,30` and `Ash,0,21 / Oak,1,29` print the same table, but standard error names the county that has the 1. It would be natural to print that list as a footnote. The README didn't warn of this, and now does.
2. **Two widths of one table give each other away.** `Ash,1,5,6 / Oak,20,9,9` prints `Ash,x,x,6,12`, and with `-width 7`, `Ash,x,5,x,12`. So an office that publishes again at a greater width, to be safer, reveals the 1, unless it first marks what it has shown as public.
3. **`-by` can put a much smaller row first** (the open question in NOTES.md). By the first column, `Ash,2,9000 / Elm,9000,9000 / Fir,5!,5` lists Fir, Ash and then Elm. In `inventTable(254, 18)`, with a threshold and width of 10, a hidden 60 in column 16 comes below 103 smaller counts.
4. **`-by` doesn't undo an earlier sort.** `Elm,30,50 / Oak,1,20 / Ash,0,10` was sorted by hand by its first column, and keeps that order. Oak and Ash are both 0..1, so Oak's place shows that it has the 1.
5. **`publish` trusts a file's layout** (decided already). `Ash,2,0,2 / Oak,30,40,70 / Elm,50,60,110`, with "All ages" as the last column, prints `Ash,x,0,x,4`, which reveals the 2. A file with no header has its first row's small counts printed. Both exit with 0.
6. **A reader who knows the method** (decided already). The README's example holds: of the three tables that fit, only the real one gets that mask.
7. **Large widths are slow,** as the README says. With a threshold of 10, `inventTable(254, 101)` took 1.4 s at a width of 200, 27 s at 500 and 322 s at 1,000.

### What the README calls proved
Each rule has claims that cover it, but for one. "An order tells a reader nothing new" is proved only for a reader who already knows the order that the rows came in, and item 4 shows the difference. The README now says so.

## 2027-01-08, a second review, at 1caea2a
No new bug was found. The code hasn't changed since the review above, so its bug is still open.

### What was tried
- **The README's steps from a clean clone:** the release build, the first sample, and a separate Go module that calls the package.
- **The boundary between Go and the library.** The Go tests pass with `-race`, and with `GOEXPERIMENT=cgocheck2`. The answers were right for rows kept in globals, in structs that hold pointers, in one flat array and in read-only memory, and for one row of counts passed three times. Memory didn't grow over 20,000 stopped calls, or 20,000 threads that each made one call.
- **48 timed runs** of up to 3,144 by 101: thresholds from 1 to 1,000, sparse tables such as deaths, whole columns hidden or sensitive, the largest counties sensitive, zeros marked public or sensitive, and a finished mask widened with its shown cells public. The slowest took 20 s, and none used more than 44 MB.
- **The cost,** against the best of all masks, on about 75,000 tables of up to 3 by 4 with counts from 0 to 10,000, at widths of 1, 5 and 10. In all, the added cells held under 1% more people than the best masks' did. A search for the worst tables led to item 2.
- **What a reader can tell** from the published form of 16 large tables, at widths of 1 and 10.
- **`publish`** with two files joined, a county given twice, a file cut short, a column of county codes, UTF-16, Latin-1, signed counts and flags in odd places.

### For the owner to decide
Each of these was seen, and breaks no rule. Tables are written as above, and the threshold is 5 unless another is given.
1. **In a sparse table, counting a row's x's gives hundreds of 1s away.** Zeros are almost never hidden, so a row with three x's that add up to 3 holds three 1s. `Ash,1,1,1,0 / Elm,4,3,4,20 / Oak,30,40,50,60` has such a row, though with `-width 3` each of its ranges is 0..3 and no cell is short.
   - In `inventTable(254, 101)` with each count divided by 100, at a threshold and width of 10, 37 rows have three or more x's and just as many hidden people. Guessing 1 for each got 2,235 cells right and none wrong, and only 11 of them were listed as short. With random noise in the counts, it got 507 right in the state and 5,200 in the nation, and again none wrong.
   - This reader knows part of the method, which the owner has decided not to guard against. But it takes no program, and the README's "none in one of 254 by 18" suggests that large tables are safe. Divided by 100, that size gives away 188. It may be worth deciding again before publishing deaths or a small group.
2. **A mask can hide a hundred times more people than it needs to.** Take the row 9000 8000 200 30, and then 253 rows of 500 100 0 2. `Protect` hides every 100, which is 25,300 people. Hiding the last two columns instead adds only 230, and `Protect` accepts that mask as it is. The table is contrived, and the mask needn't be the cheapest, but the README's "about twice as many" shouldn't be read as a limit. Even at 3 by 4, `115 0 1 190 / 0 115 0 0 / 3 4 114 2` adds 344 people where 115 would do.
3. **A wide range can still show that somebody is there,** which is the README's reason for asking for one. With `-width 10 -ranges`, `Ash,4,20,50 / Oak,30,0,50 / Elm,60,70,80` prints Ash's 4 as 4..24, and names no short cell. A sensitive 900 can likewise be 900..920. In the invented state, and the nation by 18 ages, every small count's range began at 0.
4. **A pipeline that runs `go mod vendor` no longer builds.** Follow "Call it from Go", vendor the module, and `go run .` stops with `lib/smallcounts.h: No such file or directory`. The README doesn't warn of it.
5. **More layouts that `publish` trusts** (decided already). Each exits with 0.
   - A column named `Total` with a no-break space after it is taken for counts, though one with a plain space is refused. `Ash,2,0,2 / Oak,30,40,70 / Elm,50,60,110` then prints `Ash,x,0,x,4`, which reveals the 2.
   - So is a column of county codes. `Ash,001,2,90 / Oak,003,30,40 / Elm,005,50,60` prints `Ash,x,x,90,93`, and anyone who knows Ash's code has the 2.
