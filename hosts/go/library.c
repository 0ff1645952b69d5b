#include "lib/rollout_rt.c"
#include "lib/rollout_try.c"
