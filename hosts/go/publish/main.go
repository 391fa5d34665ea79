// Publish reads a CSV table of counts from standard input, and prints it with its totals, and with
// its small counts hidden.
//
// The first row and the first column are labels. A count that ends in "!" is already public, and one
// that ends in "?" is sensitive. The warnings on standard error can give hidden counts away, so they
// mustn't be published.
package main

import (
	"flag"
	"fmt"
	"io"
	"os"
	"strconv"
)

// options holds what the command line asks for.
type options struct {
	threshold, width int64
	showRanges       bool
	by               *string // It's nil without -by, since a column's label may be empty.
}

var defaults = options{threshold: 5, width: 1}

func main() {
	if err := publish(os.Stdin, os.Stdout, os.Stderr, parseFlags()); err != nil {
		fmt.Fprintln(os.Stderr, "publish:", err)
		os.Exit(1)
	}
}

// parseFlags exits with 2 if the command line is wrong.
func parseFlags() options {
	opts := defaults
	decimalFlag(&opts.threshold, "threshold", "hide nonzero counts below this `number`")
	decimalFlag(&opts.width, "width", "widen each small or sensitive count's range to this `number`")
	flag.BoolVar(&opts.showRanges, "ranges", false, "print each hidden cell's range in place of x")
	flag.Func("by", "list the rows largest first, by the column with this `label`, or by total", func(label string) error {
		opts.by = &label
		return nil
	})
	flag.Parse()

	// Parsing stops at the first word that isn't a flag, so a threshold after it would be ignored.
	if flag.NArg() > 0 {
		fmt.Fprintf(os.Stderr, "unexpected argument %q\n", flag.Arg(0))
		flag.Usage()
		os.Exit(2)
	}
	return opts
}

// decimalFlag stands in for flag.Int64Var, which would read 010 as 8.
func decimalFlag(value *int64, name, usage string) {
	flag.Func(name, fmt.Sprintf("%s (default %d)", usage, *value), func(text string) (err error) {
		*value, err = strconv.ParseInt(text, 10, 64)
		return err
	})
}

// publish reports a fault in the file first, then a bad label for -by, and then a refusal.
func publish(input io.Reader, output, warnings io.Writer, opts options) error {
	t, err := readTable(input)
	if err != nil {
		return err
	}
	orderRows, err := t.findOrdering(opts.by)
	if err != nil {
		return err
	}
	protected, err := t.protect(opts.threshold, opts.width)
	if err != nil {
		return err
	}

	// The rows are ordered only now, since a hidden cell goes by its range.
	order, err := orderRows(protected.counts, protected.mask)
	if err != nil {
		return err
	}
	if err := protected.print(output, order, opts.showRanges); err != nil {
		return err
	}
	protected.warn(warnings)
	return nil
}
