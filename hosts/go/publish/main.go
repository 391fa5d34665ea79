// Publish reads a CSV table of counts from standard input, and prints it with its totals, and with
// its small counts hidden.
//
// The first row and the first column are labels. A count that ends in "!" is already public, and one
// that ends in "?" is sensitive. The warnings on standard error can give hidden counts away, so they
// mustn't be published.
package main

import (
	"encoding/csv"
	"errors"
	"flag"
	"fmt"
	"io"
	"os"
	"regexp"
	"slices"
	"strconv"
	"strings"

	"smallcounts"
)

type table struct {
	header    []string
	rowLabels []string
	counts    [][]int64
	mask      [][]smallcounts.Mark
}

// options holds what the command line asks for.
type options struct {
	threshold, width int64
	showRanges       bool
	by               *string // It's nil without -by, since a column's label may be empty.
}

var defaults = options{threshold: 5, width: 1}

func main() {
	if err := publish(os.Stdin, os.Stdout, os.Stderr, parseFlags()); err != nil {
		fmt.Fprintln(os.Stderr, "publish:", err)
		os.Exit(1)
	}
}

// parseFlags exits with 2 if the command line is wrong.
func parseFlags() options {
	opts := defaults
	decimalFlag(&opts.threshold, "threshold", "hide nonzero counts below this `number`")
	decimalFlag(&opts.width, "width", "widen each small or sensitive count's range to this `number`")
	flag.BoolVar(&opts.showRanges, "ranges", false, "print each hidden cell's range in place of x")
	flag.Func("by", "list the rows largest first, by the column with this `label`, or by total", func(label string) error {
		opts.by = &label
		return nil
	})
	flag.Parse()

	// Parsing stops at the first word that isn't a flag, so a threshold after it would be ignored.
	if flag.NArg() > 0 {
		fmt.Fprintf(os.Stderr, "unexpected argument %q\n", flag.Arg(0))
		flag.Usage()
		os.Exit(2)
	}
	return opts
}

// decimalFlag stands in for flag.Int64Var, which would read 010 as 8.
func decimalFlag(value *int64, name, usage string) {
	flag.Func(name, fmt.Sprintf("%s (default %d)", usage, *value), func(text string) (err error) {
		*value, err = strconv.ParseInt(text, 10, 64)
		return err
	})
}

func publish(input io.Reader, output, warnings io.Writer, opts options) error {
	t, err := readTable(input)
	if err != nil {
		return err
	}
	orderRows, err := t.findOrdering(opts.by)
	if err != nil {
		return err
	}

	ranges, short, err := smallcounts.ProtectToWidth(t.counts, opts.threshold, opts.width, t.mask)
	var refusal *smallcounts.WidthRefusal
	if errors.As(err, &refusal) {
		return errors.New(refusal.Explain(t.cellName(refusal.Row, refusal.Column)))
	}
	if err != nil {
		return err
	}

	// The rows are moved only now, since their order affects which cells are hidden.
	order, err := orderRows(t.counts, t.mask)
	if err != nil {
		return err
	}
	if err := csv.NewWriter(output).WriteAll(t.published(order, ranges, opts.showRanges)); err != nil {
		return err
	}

	for _, cell := range short {
		name := lineBreak.ReplaceAllString(t.cellName(cell.Row, cell.Column), " ")
		fmt.Fprintf(warnings, "publish: the totals keep %s narrower than was asked\n", name)
	}
	for _, name := range t.guessable() {
		fmt.Fprintf(warnings, "publish: a reader may guess the hidden cells of %s\n", lineBreak.ReplaceAllString(name, " "))
	}
	return nil
}

// guessable names the rows, and then the columns, that hide three or more 1s and nothing else. Zeros
// are seldom hidden, so a reader who finds as many hidden people as cells will put one in each.
func (t *table) guessable() (names []string) {
	inRow, inColumn := make([][]int64, len(t.counts)), make([][]int64, len(t.header)-1)
	for i, row := range t.counts {
		for j, count := range row {
			if t.mask[i][j].Hides() {
				inRow[i], inColumn[j] = append(inRow[i], count), append(inColumn[j], count)
			}
		}
	}

	for i, hidden := range inRow {
		if isGuessable(hidden) {
			names = append(names, "row "+t.rowLabels[i])
		}
	}
	for j, hidden := range inColumn {
		if isGuessable(hidden) {
			names = append(names, "column "+t.header[j+1])
		}
	}
	return names
}

func isGuessable(hidden []int64) bool {
	return len(hidden) >= 3 && slices.Min(hidden) == 1 && slices.Max(hidden) == 1
}

func readTable(input io.Reader) (*table, error) {
	records, err := csv.NewReader(input).ReadAll()
	if err != nil {
		return nil, err
	}
	// A file with another separator would pass for one column of labels, and be printed in full.
	if len(records) == 0 || len(records[0]) < 2 {
		return nil, errors.New("expected a header with at least two columns, separated by commas")
	}
	// With other line ends, it would pass for one row of them.
	if len(records) < 2 {
		return nil, errors.New("expected rows of counts below the header, on lines that end in LF or CR LF")
	}

	t := &table{header: records[0]}
	for i, record := range records[1:] {
		t.rowLabels = append(t.rowLabels, record[0])
		counts, marks := make([]int64, len(record)-1), make([]smallcounts.Mark, len(record)-1)
		for j, field := range record[1:] {
			var digits string
			digits, marks[j] = cutMark(strings.TrimSpace(field))
			if counts[j], err = strconv.ParseInt(digits, 10, 64); err != nil {
				return nil, fmt.Errorf("%s isn't a count", t.cellName(i, j))
			}
		}
		t.counts, t.mask = append(t.counts, counts), append(t.mask, marks)
	}
	if err := t.checkLabels(); err != nil {
		return nil, err
	}
	return t, nil
}

func cutMark(field string) (string, smallcounts.Mark) {
	if digits, found := strings.CutSuffix(field, "!"); found {
		return digits, smallcounts.Public
	}
	if digits, found := strings.CutSuffix(field, "?"); found {
		return digits, smallcounts.Sensitive
	}
	return field, smallcounts.Shown
}

var lineBreak = regexp.MustCompile("[\n\v\f\r\u0085\u2028\u2029]")

var totalLabel = regexp.MustCompile(`(?i)^\s*(grand )?totals?\s*$`)

func (t *table) checkLabels() error {
	for i, label := range slices.Concat(t.header, t.rowLabels) {
		// The rows between two stray quotes become one label, which would be printed in full.
		if lineBreak.MatchString(label) && strings.Contains(label, ",") {
			return errors.New("a label has a line break and a comma, so look for a stray quote")
		}
		// A loop through the file's own totals would hide nothing, since ours give those away.
		if isCorner := i == 0; !isCorner && totalLabel.MatchString(label) {
			return fmt.Errorf("leave out %q, since totals are added here", label)
		}
	}
	return nil
}

func (t *table) cellName(row, column int) string {
	return fmt.Sprintf("%s (%s)", t.rowLabels[row], t.header[column+1])
}

func (t *table) published(order []int, ranges [][]smallcounts.Range, showRanges bool) [][]string {
	records := [][]string{append(t.header, "total")}
	columnTotals := make([]int64, len(t.header)-1)
	for _, i := range order {
		row := t.counts[i]
		record := []string{t.rowLabels[i]}
		for j, count := range row {
			columnTotals[j] += count
			switch {
			case !t.mask[i][j].Hides():
				record = append(record, fmt.Sprint(count))
			case showRanges:
				record = append(record, fmt.Sprintf("%d..%d", ranges[i][j].Low, ranges[i][j].High))
			default:
				record = append(record, "x")
			}
		}
		records = append(records, append(record, fmt.Sprint(sum(row))))
	}

	totals := []string{"total"}
	for _, total := range columnTotals {
		totals = append(totals, fmt.Sprint(total))
	}
	return append(records, append(totals, fmt.Sprint(sum(columnTotals))))
}

func sum(counts []int64) (total int64) {
	for _, count := range counts {
		total += count
	}
	return total
}
