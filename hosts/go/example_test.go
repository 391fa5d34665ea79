package smallcounts_test

import (
	"fmt"
	"log"

	"smallcounts"
)

func ExampleProtect() {
	counts := [][]int64{
		{2, 50, 10},
		{60, 70, 80},
		{12, 90, 11},
	}
	mask := smallcounts.NewMask(counts)
	mask[2][2] = smallcounts.Public // An earlier report gave this one.

	ranges, err := smallcounts.Protect(counts, 5, mask)
	if err != nil {
		log.Fatal(err) // The mask is untouched, so don't publish.
	}
	fmt.Println(mask[0][0] == smallcounts.Hidden, ranges[0][0])
	// Output: true {0 12}
}

func ExampleProtectToWidth() {
	counts := [][]int64{
		{2, 0, 0},
		{30, 40, 50},
		{20, 9, 9},
	}
	mask := smallcounts.NewMask(counts)
	mask[1][0] = smallcounts.Sensitive

	ranges, short, err := smallcounts.ProtectToWidth(counts, 5, 10, mask)
	if err != nil {
		log.Fatal(err)
	}
	fmt.Println(ranges[1][0], short) // A county of two can't give a width of 10.
	// Output: {21 52} [{0 0}]
}

func ExampleOrderByColumn() {
	counts := [][]int64{
		{2, 40, 10},
		{600, 300, 80},
		{12, 40, 11},
		{30, 500, 25},
	}
	mask := smallcounts.NewMask(counts)
	if _, err := smallcounts.Protect(counts, 5, mask); err != nil {
		log.Fatal(err)
	}

	order, err := smallcounts.OrderByColumn(counts, mask, 1)
	if err != nil {
		log.Fatal(err)
	}
	fmt.Println(order)
	// Output: [3 1 0 2]
}
