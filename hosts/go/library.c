#include "lib/smallcounts_rt.c"
#include "lib/smallcounts_try.c"
