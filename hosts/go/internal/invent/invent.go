// Package invent makes up large tables, for the tests of both the library and publish.
package invent

import (
	"math"
	"math/rand"
	"strings"
)

// Table makes counties of very different sizes, each with fewer people at older ages.
func Table(counties, ages int) [][]int64 {
	random := rand.New(rand.NewSource(1))
	counts := make([][]int64, counties)
	for county := range counts {
		perAge := math.Exp(9.8+1.7*random.NormFloat64()) / float64(ages)
		for age := range ages {
			surviving := 1 / (1 + math.Exp(22*(float64(age)/float64(ages)-0.78)))
			mean := perAge * surviving
			count := max(0, math.Round(mean+math.Sqrt(mean)*random.NormFloat64()))
			counts[county] = append(counts[county], int64(count))
		}
	}
	return counts
}

// AwkwardTable has few small counts, so that they rarely protect each other, and enough zeros and
// public cells that many loops have to go a long way round. The picture of its mask has a word for
// each row, in which . is shown, x hidden and P public.
func AwkwardTable(counties, ages int) (counts [][]int64, picture string) {
	random := rand.New(rand.NewSource(2))
	counts = make([][]int64, counties)
	words := make([]string, counties)
	for i := range counts {
		for range ages {
			count, mark := 10+random.Int63n(5000), "."
			switch draw := random.Intn(1000); {
			case draw < 6:
				count = 1 + random.Int63n(9)
			case draw < 8:
				mark = "x"
			case draw < 20:
				count = 0
			case draw < 800:
				mark = "P"
			}
			counts[i], words[i] = append(counts[i], count), words[i]+mark
		}
	}
	return counts, strings.Join(words, " ")
}
