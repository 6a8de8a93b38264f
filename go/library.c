#include "lib/guesser_rt.c"
#include "lib/guesser_try.c"
