// The C side of erand48.stet.
#include <pthread.h>
#include <stdlib.h>
#include "stet.h"

// erand48 keeps its multiplier in a global that it sets on first use, so calls take turns.
static pthread_mutex_t turn = PTHREAD_MUTEX_INITIALIZER;

static Batch erand48_generate(State state, uint16_t count) {
  unsigned short words[3] = {state.low, state.middle, state.high};
  F64List numbers = {0};

  pthread_mutex_lock(&turn);
  for (uint16_t i = 0; i < count; i++) stet_push(&numbers, erand48(words));
  pthread_mutex_unlock(&turn);

  return (Batch){.numbers = numbers, .next_state = {words[0], words[1], words[2]}};
}
