module smallcounts

go 1.22
