# smallcounts
Hides the small counts in a two-way table, such as people by county and age, and then enough other cells that subtraction from the row and column totals can't reveal them. It's written in Stet, for a Go program that keeps the data and does the publishing.

Each hidden cell links its row to its column. Around a loop of links, counts can go up and down in turn without changing a total, so a reader can't tell which are real. The library closes the cheapest loop for each cell that lacks one, gives back any cells that turn out to be spare, and reports each cell's possible range.

## Try it
You need Stet, Go 1.22 or later, and a C compiler.

```sh
stet release smallcounts.stet --lib c -o hosts/go/lib
cd hosts/go
go run ./publish -threshold 5 -ranges < publish/counties.csv
```
```
county,under 18,18 to 64,65 to 84,85 and over,total
Alder,5210,14880,3120,410,23620
Birch,840,2310,655,71,3876
Cedar,96..98,301,88,1..3,488
Dunes,0..2,41,17,0..2,60
Elk Flat,28,115,46,9,198
total,6176,17647,3926,493,28242
```
The input has no totals, and a count that ends in `!` is already public. Without `-ranges`, a hidden cell is printed as `x`.

## Call it from Go
Build the library as above. In your go.mod, write `require smallcounts v0.0.0` and `replace smallcounts => PATH/hosts/go`. Then import `"smallcounts"`:

```go
counts := [][]int64{
	{2, 50, 10},
	{60, 70, 80},
	{12, 90, 11},
}
mask := smallcounts.NewMask(counts)
mask[2][2] = smallcounts.Public // An earlier report gave this one.

ranges, err := smallcounts.Protect(counts, 5, mask)
if err != nil {
	log.Fatal(err) // The mask is untouched, so don't publish.
}
fmt.Println(mask[0][0] == smallcounts.Hidden, ranges[0][0])
// Output: true {0 12}
```
- A mask marks each cell as `Shown`, `Hidden` or `Public`, and `Protect` edits it in place. Cells that you hid yourself are protected too.
- If no mask could protect the table, the error is a `*Refusal`, which names a cell and the reason.
- `PossibleRanges(counts, mask)` audits any mask. A hidden cell whose `Low` equals its `High` can be worked out.

An invented state of 254 counties by 101 ages takes about 12 ms, and a nation of 3,144 counties 0.6 s and 45 MB. The hardest tables that we tried at those sizes took 0.4 s and 17 s.

## What's proved
Here a *reader* knows the visible cells, the row and column totals, and that no count is negative. [NOTES.md](NOTES.md) says what that leaves out.

Proved, for every call that finishes:
- If `Protect` succeeds, every nonzero count below the threshold is hidden.
- It only ever turns `Shown` cells into `Hidden` ones, and if it fails, the mask is untouched. It can only read the counts, so they and their totals never change.
- A reader has to allow both ends of each range, and can rule out everything beyond them.
- Input is called malformed just when the rows are ragged, the mask has another shape, a count is negative, the total doesn't fit in an int64 or the threshold is below 1.

Checked on every call, against those proved ranges:
- Each hidden cell has at least two possible values.
- A table is refused only if no mask could protect it.

The library also checks that it never picks a public cell, and that no table it tries has a negative count. If any check fails, the call ends with `ErrStopped` and the mask is untouched.

Only tested, mostly against a reader who tries every small table and a search of every mask:
- Calls finish, and those checks never fail.
- Every whole number between a range's ends is possible.
- A refusal names the right cell and reason.
- Each loop is the cheapest when it's chosen, and no added cell can be spared. The mask as a whole may not be the cheapest possible.
- The Go package and its caller, which test/hosts.sh builds and tests.

## Files
| File | What it has |
|-|-|
| smallcounts.stet | The two exports, and their claims |
| grid.stet | Cells, marks and the checks on input |
| links.stet | Loops of hidden cells |
| cheapest.stet, complement.stet | The choice of extra cells to hide |
| audit.stet | The ranges |
| reader.stet, proofs/ | What a reader knows, and why a cell with no loop can't move |
| hosts/go/ | The Go package, with a small caller in publish/ |
