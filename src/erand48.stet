// The GNU C library's erand48. erand48.c answers the port, and keeps nothing between calls.

// The generator's 48 bits, in the three words that erand48 takes.
pub data State { low: u16, middle: u16, high: u16 }

pub data Batch { numbers: List<F64>, next_state: State }

pub port Erand48 {
  // Returns the next `count` numbers just as C made them. The draws module checks their range.
  generate(state: State, count: u16) readonly -> Batch
}
