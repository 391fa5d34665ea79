# smallcounts
This library is for an office that publishes a table of counts, such as people by county and age, with its row and column totals. It hides each *small* count, which is one that's above 0 and below a threshold. Then it hides enough *added* cells that subtraction from the totals can't reveal any of them, and reports the *range* of values that each cell could still hold.

The library is written in Stet and called from Go. It comes with a sample caller, `publish`, which protects a CSV file. Before you publish real counts, read [what it doesn't protect against](#what-it-doesnt-protect-against).

## Try it
You need Stet, Go 1.22 or later, and a C compiler. Run these commands in this folder:

```sh
stet release smallcounts.stet --lib c -o hosts/go/lib
cd hosts/go
go run ./publish -threshold 5 -ranges < publish/counties.csv
```
```
county,under 18,18 to 64,65 to 84,85 and over,total
Alder,5210,14880,3120,410,23620
Birch,840,2310,655,71,3876
Cedar,96..98,301,88,1..3,488
Dunes,0..2,41,17,0..2,60
Elk Flat,28,115,46,9,198
total,6176,17647,3926,493,28242
```
The four hidden cells make a *loop*. Their counts can go up and down in turn without changing a total, so a reader can't tell which values are real.

The file's first row and first column are labels, which are printed as they are. Put `!` after a count that's already *public*, and so can't be hidden. Put `?` after a *sensitive* count, which is then protected like a small one, whatever its size. If the table can't be protected, `publish` *refuses* it, and names a cell and the reason.

| Flag | What it does |
|-|-|
| `-threshold N` | It sets the threshold, which is 5 by default. |
| `-ranges` | It prints each hidden cell's range, in place of `x`. |
| `-width N` | It asks for [wider ranges](#wider-ranges). |
| `-by LABEL` | It lists the [largest rows first](#largest-first). |

### Wider ranges
A range's *width* is its high end minus its low end. The default width is 1, or two possible values, and a range of 1..2 all but gives the count away.

A greater width applies to the *guarded* cells, which are the small and the sensitive ones. Other hidden cells still need only two values. A guarded cell's *goal* is the width that you ask for, or the width that it would have with every cell hidden, public ones too, if that's less. A table is refused if a goal needs a public cell to be hidden.

A guarded cell that ends up narrower than you asked is *short*, and may have only two values at any width. `publish` names each short cell on standard error.

### Largest first
`-by` takes a column's label, exactly as the header has it, or `total` for the rows' totals. A label that names no column of counts, or more than one, is an error. Only the order of the rows changes, and those that tie keep the order of the file.

A hidden cell goes by the low end of its range, with or without `-ranges`, since the rows above and below could otherwise give its count away. So its row may be above one with a larger count, or below one with a smaller.

## Call it from Go
Build the library as above. In your go.mod, write `require smallcounts v0.0.0` and `replace smallcounts => PATH/hosts/go`. Then import `"smallcounts"`:

```go
counts := [][]int64{
	{2, 50, 10},
	{60, 70, 80},
	{12, 90, 11},
}
mask := smallcounts.NewMask(counts)
mask[2][2] = smallcounts.Public // An earlier report gave this one.

ranges, err := smallcounts.Protect(counts, 5, mask)
if err != nil {
	log.Fatal(err) // The mask is untouched, so don't publish.
}
fmt.Println(mask[0][0] == smallcounts.Hidden, ranges[0][0])
// Output: true {0 12}
```
A *mask* marks each cell as `Shown`, `Hidden`, `Public` or `Sensitive`. A sensitive cell keeps its mark, so use `mark.Hides()` to decide what to leave out, and not `== Hidden`.

- `Protect(counts, threshold, mask)` edits the mask in place, and also protects the cells that you hid yourself. A refusal is a `*Refusal`.
- `ProtectToWidth(counts, threshold, width, mask)` also returns the short cells, and at a width of 1 gives the same mask. Its `*WidthRefusal` adds the `GreatestWidth` that would be accepted, or 0 if none would.
- `PossibleRanges(counts, mask)` *audits* any mask, by returning its ranges. A hidden cell whose `Low` equals its `High` can be worked out.
- `OrderByColumn(counts, mask, column)` and `OrderByTotal(counts, mask)` return the row numbers, largest first. A missing column is `ErrNoSuchColumn`. Protect the table first, and pass the mask that you'll publish, since any cell that it doesn't hide goes by its real count.

`go mod vendor` copies all that a build needs, including the library as you built it, for one kind of machine. Run it again whenever you rebuild the library.

## What it doesn't protect against
The library guards against a *reader* who knows only the visible cells, the totals, and that no count is negative.

- **Someone who knows the method and the threshold can rule out each table that would have led to another mask.** With the rows 2 21 0, 33 12 2 and 6 19 0 and a threshold of 5, that reveals both 2s, though their ranges are 0..2. At a width of 1, it revealed a small count in 7% of 3,489 random 3 by 3 tables.
- **Other tables of the same people can reveal a count,** and so can the same table with another mask or width.
- **A zero that everybody knows may be hidden to protect another cell,** unless you mark it public. In the first example, anyone who knows that nobody in Dunes is 85 or over can work out all four cells.
- **Refusals, the list of short cells and the warnings about 1s must stay in the office.** They're worked out from the hidden counts, and can give those away.
- **Small totals are published,** so a county of 2 people shows a total of 2.
- **A wide range needn't include 0,** so it may still show that somebody is there. With the rows 4 20 50, 30 0 50 and 60 70 80, a threshold of 5 and a width of 10, the 4 is published as 4..24.
- **Rows that you sorted beforehand by hidden counts tell a reader about them,** and `-by` keeps that order among ties. Give the rows in an order that isn't secret, such as by name.
- **Totals or subtotals in your input can give hidden cells away,** so leave them out, in a file or in Go. `publish` takes a total under a name such as "All ages" for counts.
- **`publish` is a sample, and trusts a file's layout.** If the header or the column of names is missing, the counts there are printed as labels.

### Rows of 1s
A sparse table can give its 1s away, however large it is:

```sh
printf 'county,a,b,c,d\nAsh,1,1,1,0\nElm,4,3,4,20\nOak,30,40,50,60\n' | go run ./publish
```
```
county,a,b,c,d,total
Ash,x,x,x,0,3
Elm,x,x,x,20,31
Oak,30,40,50,60,180
total,35,44,55,80,214
publish: a reader may guess the hidden cells of row Ash
```
Ash has three people in three hidden cells, so anyone who sees that zeros are shown can guess 1 for each. A width doesn't cure this. In an invented sparse table of 254 by 101, at a threshold and width of 10, the guess got 2,235 cells right and none wrong.

So `publish` warns on standard error of each row and column that has three or more hidden cells, sensitive ones included, if all of them hold 1. A table with no warning may still be guessed at, since two 1s get none, and nor do ten 1s and a 2. The Go package gives no such warning.

**The remedy is to hide the zeros too.** Write `0?` in the file, or in Go mark them `Hidden` or `Sensitive`. Leave those in a row or column whose total is 0, since the total reveals them and the table would be refused. A row of 1s that has no zeros is still named.

## Cost
The *cost* of a mask is the number of people in its added cells. The library closes the cheapest loops for one cell at a time, and then shows again any cell that turns out to be spare. These costs were measured on the tables that it accepted:

| Tables | Width | Cost above the best masks' |
|-|-|-|
| 200 random, 3 by 4 | 1 | 3.4% |
| 200 random, 3 by 4, with a threshold of 10 | 10, 50, 100 | 3.9%, 4.1%, 2.5% |
| The worst of those | 100 | 86% |
| Three invented, of 254 to 3,144 counties | 1 | 0%, 0%, at most 12% |

**The cost has no bound.** Take the row 9000 8000 200 30, and then 253 rows of 500 100 0 2, with a threshold of 5. Every 100 is hidden, which costs 25,300 people, where the last two columns would cost 230. You can hide cheaper cells yourself beforehand, since a loop through hidden cells is free. With the third column and the 30 marked sensitive, just the last two columns are hidden.

## Speed
These times are for invented tables of counties by ages, with a threshold of 10, on a machine where one run can take nearly twice as long as another. A small county has under 20,000 people.

| Table | Hidden beforehand | Width | Time |
|-|-|-|-|
| A state, 254 by 101 | | 1 or 10 | 15 to 20 ms |
| The state | | 100 | 0.3 s |
| The state | | 1,000 | **over 7 minutes** |
| 100 by 18 | | the largest | 0.3 s |
| 254 by 18 | | the largest | **11 s** |
| 30 by 30, with counts up to 10^15 | | up to the largest | under 0.1 s |
| 3,144 by 18 | | 10, 100 | 0.3 s, 1.2 s |
| 20,000 by 18 | | 1 | **20 s** |
| 85,000 by 18 | | 1 | **over 10 minutes** |
| A nation, 3,144 by 101 | | 1 | 0.7 s, in 30 MB |
| The nation | Its small counties, or every second or tenth | 1 or 10 | 1 to 1.5 s |
| The nation | Every county | 1 or 10 | 4 s |
| The nation | Its small counties, except their zeros | | **20 s** |
| The nation | Its small counties, except a public 2% of their larger counts | | **3 minutes** |

So three things are slow: a very tall table, a large one at a width far above its small counties' counts, and many rows that are mostly hidden, each in different columns. Large numbers alone aren't slow. An audit takes no longer than protecting did, and ordering the state or the nation adds too little time to measure.

## What's proved
These rules are proved of the Stet library, for every table, threshold, width and mask:
- Every call finishes, and none stops on an overflow, a bad index or a check of its own. Protecting still checks that each hidden cell has two values, and would end with `ErrStopped` if one didn't.
- Input is called malformed just when the rows are ragged, the mask has another shape, a count is negative, the total doesn't fit in an int64, the threshold or the width is below 1, or the table lacks the column to order it by. The error names a fault that the input really has, and for a negative count, a cell that holds one.
- Any other table is refused only if it can't be protected by hiding more of its shown cells.
- Once it's protected, every small count is hidden, each hidden cell has at least two possible values, and each guarded cell reaches its goal. The list of short cells is exact, and in reading order.
- Protecting only turns `Shown` cells into `Hidden` ones, and if it fails, the mask is untouched. No other call changes the mask, and no call changes a count.
- No added cell is spare. Showing any one or more of them again would leave a hidden cell with one value, or a guarded cell under its goal.
- A refusal names the first cell at fault, in the order that NOTES.md gives, with the right reason. The table would be accepted at every width from 1 to the greatest that the refusal gives, and at no other.
- Each range is exact: for all that a reader knows, the cell could hold any whole number in it, and no other.
- An order has each row once, and goes [largest first](#largest-first), with ties as they came. If a reader can already tell that one row's count is larger than another's, that row comes first, even if both are hidden.
- An order depends only on what's published and on the order that the rows came in.

The proofs assume that memory doesn't run out, and take Stet's compiler and standard library on trust. In case a claim says the wrong thing, the tests also compare the answers with those of a reader who tries every small table.

## What's only tested
- **The cost is only tested,** including that each loop is the cheapest when it's chosen, and that spare cells are shown again dearest first. On small tables at a width of 1, the mask is compared with that of a plain version which lists every loop.
- **The speed is only tested,** against the limits in NOTES.md.
- **Protecting a result again,** at the same width or less, changes nothing in the tests.
- **No Go code is proved.** That includes how `publish` reads a file, finds the column for `-by`, moves the rows and warns of 1s. On large invented tables, a reader written in Go, which shares no code with the library, checks the ranges, goals and orders, and that no added cell is spare. On the nation with counties hidden, it checks only a sample of the ranges.

To run the proofs and all the tests, use `stet prove --thorough` and `stet test --thorough --scripts`.

## Files
| File | What it has |
|-|-|
| smallcounts.stet | The four exports, and their claims |
| reader.stet, terms/ | The claims' terms for a reader, a protected mask and a refusal |
| steps.stet | The smaller steps of protecting a table |
| grid.stet | Cells, marks and the checks on input |
| links.stet, moves.stet | Finding loops, and moving people around them |
| goals.stet, spread.stet | The width that a cell needs, and the width that it has |
| cheapest.stet, added_cells.stet | The choice of added cells |
| range.stet, audit.stet, twins.stet | The ranges, with a shortcut for rows that hide the same columns |
| order.stet | The order of the rows |
| proofs/ | The longer proofs, each of which begins with what it shows |
| *.tests | The tests, with their slow, plain versions in model.tests and cost.tests |
| hosts/go/ | The Go package and its tests, with the sample caller in publish/ |
