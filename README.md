# smallcounts
Hides the small counts in a two-way table, such as people by county and age, and then enough other cells that subtraction from the row and column totals can't reveal them. It's written in Stet, for a Go program that keeps the data and does the publishing.

Each hidden cell links its row to its column. Around a loop of links, counts can go up and down in turn without changing a total, so a reader can't tell which are real. The library closes the cheapest loops for each cell until its range is wide enough, gives back any cells that turn out to be spare, and reports each cell's possible range.

## Try it
You need Stet, Go 1.22 or later, and a C compiler.

```sh
stet release smallcounts.stet --lib c -o hosts/go/lib
cd hosts/go
go run ./publish -threshold 5 -ranges < publish/counties.csv
```
```
county,under 18,18 to 64,65 to 84,85 and over,total
Alder,5210,14880,3120,410,23620
Birch,840,2310,655,71,3876
Cedar,96..98,301,88,1..3,488
Dunes,0..2,41,17,0..2,60
Elk Flat,28,115,46,9,198
total,6176,17647,3926,493,28242
```
The input's first row and first column are labels, which are printed as they are. It mustn't have totals or subtotals, since those can give a hidden cell away. A count that ends in `!` is already public, and one that ends in `?` is sensitive. Without `-ranges`, a hidden cell is printed as `x`. `-width N` asks for [wider ranges](#wider-ranges), and names each short cell on standard error. `-by LABEL` lists the [largest rows first](#largest-first). Standard error also names any [rows and columns of 1s](#rows-of-1s).

## Call it from Go
Build the library as above. In your go.mod, write `require smallcounts v0.0.0` and `replace smallcounts => PATH/hosts/go`. Then import `"smallcounts"`:

```go
counts := [][]int64{
	{2, 50, 10},
	{60, 70, 80},
	{12, 90, 11},
}
mask := smallcounts.NewMask(counts)
mask[2][2] = smallcounts.Public // An earlier report gave this one.

ranges, err := smallcounts.Protect(counts, 5, mask)
if err != nil {
	log.Fatal(err) // The mask is untouched, so don't publish.
}
fmt.Println(mask[0][0] == smallcounts.Hidden, ranges[0][0])
// Output: true {0 12}
```
- Pass the counts without any totals or subtotals.
- A mask marks each cell as `Shown`, `Hidden`, `Public` or `Sensitive`, and `Protect` edits it in place. Cells that you hid yourself are protected too.
- A `Sensitive` cell is hidden and keeps its mark, so use `mark.Hides()` to decide what to leave out, and not `== Hidden`.
- If no mask could protect the table, the error is a `*Refusal`, which names a cell and the reason.
- `PossibleRanges(counts, mask)` audits any mask. A hidden cell whose `Low` equals its `High` can be worked out.
- `go mod vendor` copies all that a build needs, including the library as you built it, for one kind of machine. Run it again whenever you rebuild the library.

## Wider ranges
Two values may be too few: a range of 1 to 2 all but gives the count. `ProtectToWidth` asks for more:

```go
counts := [][]int64{
	{2, 0, 0},
	{30, 40, 50},
	{20, 9, 9},
}
mask := smallcounts.NewMask(counts)
mask[1][0] = smallcounts.Sensitive

ranges, short, err := smallcounts.ProtectToWidth(counts, 5, 10, mask)
if err != nil {
	log.Fatal(err)
}
fmt.Println(ranges[1][0], short) // A county of two can't give a width of 10.
// Output: {21 52} [{0 0}]
```
- A range's *width* is its high end minus its low end. A width of 1 gives the same mask as `Protect`.
- **A width doesn't settle where a range starts, so it needn't include 0,** and may still show that somebody is there. With the rows 4 20 50, 30 0 50 and 60 70 80, a threshold of 5 and a width of 10, the 4 is published as 4..24.
- A cell is *guarded* if its count is small or it's marked `Sensitive`. Every other hidden cell needs only two values.
- A guarded cell's *goal* is the width that you ask for, or the width that it would have with every cell hidden, public ones too, if that's less. It's *short* if it ends up narrower than you asked.
- A refusal is a `*WidthRefusal`, which adds the `GreatestWidth` that would be accepted, or 0 if none would. Besides what `Protect` refuses, it refuses a goal that needs a public cell.

## Largest first
`-by` takes a column's label, exactly as the header has it, or `total` for the rows' totals:

```sh
go run ./publish -by "under 18" -ranges < publish/counties.csv
```
```
county,under 18,18 to 64,65 to 84,85 and over,total
Alder,5210,14880,3120,410,23620
Birch,840,2310,655,71,3876
Cedar,96..98,301,88,1..3,488
Elk Flat,28,115,46,9,198
Dunes,0..2,41,17,0..2,60
total,6176,17647,3926,493,28242
```
- Only the order of the rows changes, and those that tie keep the order of the file. A label that names no column of counts, or more than one, is an error.
- **A hidden cell goes by the low end of its range,** with or without `-ranges`. If it went by its count, the rows above and below could give that away. So its row may be above one with a larger count, or below one with a smaller.
- In Go, `OrderByColumn(counts, mask, column)` and `OrderByTotal(counts, mask)` return the row numbers in that order. A column that the table doesn't have is `ErrNoSuchColumn`. Protect the table first, and pass the mask that you'll publish, since any cell that it doesn't hide goes by its real count.

## Rows of 1s
A sparse table can give its 1s away, however large it is:

```sh
printf 'county,a,b,c,d\nAsh,1,1,1,0\nElm,4,3,4,20\nOak,30,40,50,60\n' | go run ./publish
```
```
county,a,b,c,d,total
Ash,x,x,x,0,3
Elm,x,x,x,20,31
Oak,30,40,50,60,180
total,35,44,55,80,214
```
Ash has three people in three hidden cells, so anyone who sees that zeros are shown can guess 1 for each. In an invented sparse table of 254 counties by 101 ages, at a threshold and width of 10, that guess got 2,235 cells right and none wrong.

So `publish` names each row and each column that has three or more hidden cells, if all of them hold 1. Sensitive cells count as hidden. The lines go to standard error, after any for short cells, and change neither the table nor the exit code. The Go package gives no such warning.
```
publish: a reader may guess the hidden cells of row Ash
```
- **A width doesn't cure it.** With `-width 3`, each of Ash's ranges is 0..3, and the guess is still right.
- **The lines must stay in the office,** since each says just what its hidden cells hold.
- **A table without them may still be guessed at.** A row that hides only two 1s gets no line, and nor does one that hides ten 1s and a 2.
- **The remedy is to hide the zeros too, except in a row or column whose total is 0.** The total reveals those, so hiding one gets the table refused. Write `0?` in the file, or in Go mark the zeros `Hidden` or `Sensitive`. Ash is then printed as `Ash,x,x,x,x,3`. A row of 1s that has no zeros is still named.

## What it doesn't protect against
- **A reader who knows the method** and the threshold can rule out each table that would have led to another mask. With the rows 2 21 0, 33 12 2 and 6 19 0 and a threshold of 5, that reveals both 2s, though their ranges are 0 to 2. At a width of 1, it revealed a small count in 7% of 3,489 random 3 by 3 tables. Large tables and wide ranges don't escape such a reader, who needs no program to guess a [row of 1s](#rows-of-1s).
- **A reader who knows more,** such as other tables of the same people. Keep refusals, the list of short cells and the lines for rows of 1s in the office too, since they're worked out from the hidden counts, and can give one away.
- **Rows that were sorted beforehand** by a column with hidden cells. Their order tells a reader about those counts, and `-by` keeps it among ties. Give the rows in an order that isn't secret, such as by name.
- **Small totals** are published, so a county of 2 people shows a total of 2.
- **Narrow ranges.** The default is only two values, and a short cell may have no more at any width. Even a wide range needn't include 0.
- **A zero that everybody knows,** such as children in a prison, may be hidden to protect another cell unless you mark it public. In the first sample, a reader who knows that nobody in Dunes is 85 or over can work out all four cells.
- **A file with the wrong layout.** `publish` is a sample, and trusts it. If the header or the column of names is missing, the counts there are printed as labels. A total under a name such as "All ages" is taken for counts, and can give hidden cells away.

## The cost has no bound
Loops are chosen for one cell at a time, so a mask can hide far more people than the best one would, and no bound is promised. Take the row 9000 8000 200 30, and then 253 rows of 500 100 0 2, with a threshold of 5. Every 100 is hidden, which adds 25,300 people. Hiding the last two columns would add only 230.

The office can hide cheaper cells itself beforehand, since a loop through hidden cells costs nothing. With the third column and the 30 marked sensitive, just the last two columns are hidden, and each 2 is 0..2.

## Speed
These times are for a threshold of 10, on a machine where a run can take nearly twice as long as the one before.

An invented state of 254 counties by 101 ages takes about 15 ms, and a nation of 3,144 counties 0.7 s and 30 MB. Taller tables slow down quickly: with 18 columns, 20,000 rows take about 20 s, and 85,000 over ten minutes.

Withholding whole counties adds little, since rows that hide the same columns share their work. At a width of 1 or 10, the nation takes about 1.2 s with its 1,772 counties of under 20,000 people wholly hidden, 1.5 s with every second county, 1 s with every tenth, and 4 s with all of them. An audit of the finished mask takes no longer. But many rows that are mostly hidden, each in different columns, are still slow. Hiding all but the zeros of those small counties took 20 s, and hiding all but a scattered 2% of their larger counts, which were public, took three minutes.

At a width of 10, the state takes about 20 ms, and 3,144 counties by 18 ages 0.3 s. At a width of 100 they take 0.3 s and 1.2 s. Time goes by how many loops each cell needs, and not by the size of the numbers: a 30 by 30 table of counts up to 10^15 took under 0.1 s at each width that we tried, including the largest. But a large table is slow at a width that's far above its small counties' counts. At the largest width, 100 by 18 took 0.3 s and 254 by 18 took 11 s, and 254 by 101 took over seven minutes at a width of 1,000.

On the state and the nation, ordering the rows adds too little time to measure.

## What's proved
Here a *reader* knows the visible cells, the row and column totals, and that no count is negative. Someone who [knows more](#what-it-doesnt-protect-against) can sometimes work out a hidden count. It can be enough to know how this library chooses its cells, or which cells are short, or to have seen the same table with another mask.

Proved of the Stet library, for every table, threshold, width and mask:
- Every call finishes, with an answer or one of the errors below. None stops on an overflow, a bad index or a check of its own.
- Input is called malformed just when the rows are ragged, the mask has another shape, a count is negative, the total doesn't fit in an int64, the threshold or the width is below 1, or the table lacks the column to order it by. The error names a fault that the input really has, and for a negative count, a cell that holds one.
- Any other table is protected, unless that can't be done by hiding more of its `Shown` cells. Only then is it refused.
- Once it's protected, every nonzero count below the threshold is hidden, each hidden cell has at least two possible values, and each guarded cell reaches its goal.
- The short cells are just the guarded ones that are narrower than was asked, in reading order.
- Protecting only ever turns `Shown` cells into `Hidden` ones, and if it fails, the mask is untouched. It can only read the counts, so they and their totals never change.
- No added cell can be spared. Showing any one or more of them again would leave a hidden cell with one value, or a guarded cell under its goal.
- A refusal names a cell, and gives the right reason for it. Going in reading order, that cell is:
  1. the first small count that's marked public, or else
  2. the first cell that has to be hidden but can't be given two values, or else
  3. the first guarded cell that could reach its goal only if a public cell were hidden.
- A refused table would be accepted at every width from 1 to the greatest that the refusal gives, and at no other.
- Each range is exact: for all that a reader knows, the cell could hold any whole number in it, and no other.
- An order has each row once. It goes from largest to smallest by the rows' totals, or by the column's visible counts and the low ends of its hidden cells' ranges, and ties stay as they came. Asking for it can only read the counts and the mask.
- An order depends only on what's published and on the order that the rows came in. So it tells a reader nothing new about the counts, unless you sorted the rows by hidden counts beforehand.
- If a reader can already tell that one row's count is larger than another's, that row comes first, even if the counts are hidden.

Where the proofs stop:
- They assume that memory doesn't run out, and take Stet's compiler and standard library on trust. They don't say how long a call takes.
- They don't say that the mask is cheap, only that no part of it is spare.
- They end at the library's four exports, so they don't cover any Go code.

Every call of `Protect` or `ProtectToWidth` also looks over the ranges before it changes the mask, and would end with `ErrStopped` if a hidden cell had only one value. That's proved never to happen.

Only tested:
- **The cost.** Each loop is the cheapest when it's chosen, and spare cells are given back dearest first. On small tables at a width of 1, the mask is compared with that of a plain version which lists every loop. It may not be the cheapest possible: over 200 random 3 by 4 tables, the added cells held 3.4% more people than the best masks' did. That's only what was measured, and [no bound is promised](#the-cost-has-no-bound). On three invented tables of 254 to 3,144 counties, two masks hide the fewest people possible, and the third is within 12%.
- **The cost of wider ranges.** Over 200 random 3 by 4 tables of counts up to 99, less those refused, with a threshold of 10, the added cells held 3.9% more people than the best masks' did at a width of 10, 4.1% at 50 and 2.5% at 100. The worst of those tables' held 1.9 times as many, which isn't a bound either.
- **Protecting a result again,** at the same width or less, changes nothing.
- **The Go package and its caller,** which test/hosts.sh builds and tests. On three invented tables of 254 counties, a reader written in Go, which shares no code with the library, works out every range again and checks that each added cell is needed. It also checks the ranges and goals of a state (254 by 101) and a nation (3,144 by 18) at a width of 10, which have to take under ten seconds each. The order of both tables by each column is checked against that reader's ranges. A nation by 101 ages with whole counties hidden has to be protected in under ten seconds too, and audited in as long, and that reader checks a sample of its ranges. That `-by` finds the right column, and changes nothing but the order, is only tested. So is which rows and columns of 1s are named.

The tests also compare the proved answers with those of a reader who tries every small table, in case a claim says the wrong thing.

## Files
| File | What it has |
|-|-|
| smallcounts.stet | The four exports, and their claims |
| grid.stet | Cells, marks and the checks on input |
| links.stet | Loops of hidden cells |
| goals.stet | The width that each cell needs |
| spread.stet | The low and high tables that show a cell's width |
| cheapest.stet, complement.stet | The choice of extra cells to hide |
| audit.stet | The ranges |
| twins.stet | The ranges of rows that hide the same columns as another |
| order.stet | The order of the rows |
| reader.stet | What a reader knows, in the terms that the claims use |
| proofs/ | Why a cell can move just when it has a loop, why the searches miss none, why one row's ranges give its twins', why a goal's limit is right, why the chosen cells are enough, and why an order reveals nothing |
| model.tests, cost.tests | The slow, plain versions that the tests compare with |
| width.tests | The tests of protecting to a width |
| row_order.tests | The tests of ordering the rows |
| hosts/go/ | The Go package, with a small caller in publish/ |
