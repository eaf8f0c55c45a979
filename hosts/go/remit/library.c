#include "lib/remit_rt.c"
#include "lib/remit_try.c"
