#include "lib/appeals_rt.c"
#include "lib/appeals_try.c"
