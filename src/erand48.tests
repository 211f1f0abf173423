// These tests call the real C code, in its sandbox.

// POSIX defines erand48 by this formula, so a seed means the same on every machine.
test "C follows the formula in POSIX" (start: State, count: u8) {
  var x = u64(start.low) | (u64(start.middle) << 16) | (u64(start.high) << 32)
  var expected = List<F64>()
  for _ in 0..count {
    x = (x *% 0x5_deec_e66d +% 0xb) & 0xffff_ffff_ffff
    expected.push(F64(x) / F64(1 << 48))
  }

  next_state = State { low: u16.wrap(x), middle: u16.wrap(x >> 16), high: u16.wrap(x >> 32) }
  expect Erand48.generate(start, count) == Batch { numbers: expected, next_state }
}
