// Sums of bytes, written so that each becomes one vector instruction.

// The four bytes of lane `k`, each times its weight.
pub inline fn of(bytes: [u8; 64], weights: [i8; 64], k: Int) -> i32 {
  require 0 <= k < 16

  i32(bytes[4 * k]) * i32(weights[4 * k])
    + i32(bytes[4 * k + 1]) * i32(weights[4 * k + 1])
    + i32(bytes[4 * k + 2]) * i32(weights[4 * k + 2])
    + i32(bytes[4 * k + 3]) * i32(weights[4 * k + 3])
}
