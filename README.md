# smallcounts
Hides the small counts in a two-way table, such as people by county and age, and then enough other cells that subtraction from the row and column totals can't reveal them. It's written in Stet, for a Go program that keeps the data and does the publishing.

Each hidden cell links its row to its column. Around a loop of links, counts can go up and down in turn without changing a total, so a reader can't tell which are real. The library closes the cheapest loop for each cell that lacks one, gives back any cells that turn out to be spare, and reports each cell's possible range.

## Try it
You need Stet, Go 1.22 or later, and a C compiler.

```sh
stet release smallcounts.stet --lib c -o hosts/go/lib
cd hosts/go
go run ./publish -threshold 5 -ranges < publish/counties.csv
```
```
county,under 18,18 to 64,65 to 84,85 and over,total
Alder,5210,14880,3120,410,23620
Birch,840,2310,655,71,3876
Cedar,96..98,301,88,1..3,488
Dunes,0..2,41,17,0..2,60
Elk Flat,28,115,46,9,198
total,6176,17647,3926,493,28242
```
The input's first row and first column are labels, which are printed as they are. It mustn't have totals or subtotals, since those can give a hidden cell away. A count that ends in `!` is already public. Without `-ranges`, a hidden cell is printed as `x`.

## Call it from Go
Build the library as above. In your go.mod, write `require smallcounts v0.0.0` and `replace smallcounts => PATH/hosts/go`. Then import `"smallcounts"`:

```go
counts := [][]int64{
	{2, 50, 10},
	{60, 70, 80},
	{12, 90, 11},
}
mask := smallcounts.NewMask(counts)
mask[2][2] = smallcounts.Public // An earlier report gave this one.

ranges, err := smallcounts.Protect(counts, 5, mask)
if err != nil {
	log.Fatal(err) // The mask is untouched, so don't publish.
}
fmt.Println(mask[0][0] == smallcounts.Hidden, ranges[0][0])
// Output: true {0 12}
```
- Pass the counts without any totals or subtotals.
- A mask marks each cell as `Shown`, `Hidden` or `Public`, and `Protect` edits it in place. Cells that you hid yourself are protected too.
- If no mask could protect the table, the error is a `*Refusal`, which names a cell and the reason.
- `PossibleRanges(counts, mask)` audits any mask. A hidden cell whose `Low` equals its `High` can be worked out.

An invented state of 254 counties by 101 ages takes about 12 ms, and a nation of 3,144 counties 0.6 s and 45 MB. The hardest tables that we tried at those sizes took 0.4 s and, with half of the nation's counties wholly hidden, 62 s. Taller tables slow down quickly: with 18 columns, 20,000 rows take 7 s, and 85,000 over three minutes.

## What's proved
Here a *reader* knows the visible cells, the row and column totals, and that no count is negative. Someone who knows more, even just how this library chooses its cells, can sometimes work out a hidden count. [NOTES.md](NOTES.md) has an example.

Proved of the Stet library, for every table, threshold and mask:
- Every call finishes, with an answer or one of the errors below. None stops on an overflow, a bad index or a check of its own.
- Input is called malformed just when the rows are ragged, the mask has another shape, a count is negative, the total doesn't fit in an int64 or the threshold is below 1. The error names a fault that the input really has, and for a negative count, a cell that holds one.
- Any other table is protected, unless no mask could protect it. Only then is it refused.
- Once it's protected, every nonzero count below the threshold is hidden, and each hidden cell has at least two possible values.
- `Protect` only ever turns `Shown` cells into `Hidden` ones, and if it fails, the mask is untouched. It can only read the counts, so they and their totals never change.
- No added cell can be spared. Showing any one or more of them again would expose a hidden cell.
- A refusal names the first small public count in reading order, or else the first cell that has to be hidden and that no mask can protect. Its reason is the right one for that cell.
- A reader has to allow every whole number in a range, and can rule out every other.

Where the proofs stop:
- They assume that memory doesn't run out, and take Stet's compiler and standard library on trust. They don't say how long a call takes.
- They don't say that the mask is cheap, only that no part of it is spare.
- They end at the library's two exports, so they don't cover any Go code.

Every call of `Protect` also looks over the ranges before it changes the mask, and would end with `ErrStopped` if a hidden cell had only one value. That's proved never to happen.

Only tested:
- **The cost.** Each loop is the cheapest when it's chosen, and spare cells are given back dearest first. On small tables, the mask is compared with that of a plain version which lists every loop. It may not be the cheapest possible: over 200 random 3 by 4 tables, the added cells held 3.4% more people than the best masks' did, though a single table's can hold about twice as many. On three invented tables of 254 to 3,144 counties, two masks hide the fewest people possible, and the third is within 12%.
- **The Go package and its caller,** which test/hosts.sh builds and tests. On three invented tables of 254 counties, a reader written in Go, which shares no code with the library, works out every range again and checks that each added cell is needed.

The tests also compare the proved answers with those of a reader who tries every small table, in case a claim says the wrong thing.

## Files
| File | What it has |
|-|-|
| smallcounts.stet | The two exports, and their claims |
| grid.stet | Cells, marks and the checks on input |
| links.stet | Loops of hidden cells |
| cheapest.stet, complement.stet | The choice of extra cells to hide |
| audit.stet | The ranges |
| reader.stet | What a reader knows, in the terms that the claims use |
| proofs/ | Why a cell can move just when it has a loop, why the searches miss none, and why the chosen cells are enough |
| model.tests, cost.tests | The slow, plain versions that the tests compare with |
| hosts/go/ | The Go package, with a small caller in publish/ |
