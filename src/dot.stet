// Sums of bytes, written so that each becomes one vector instruction.
pub type Weights = [i8; 64]

pub const ones: Weights = [1; 64]

pub fn weights(weight: fn(Int) -> Int) -> Weights {
  var all = [i8(0); 64]
  for k in 0..64 { all[k] = i8(weight(k)) }
  all
}

// The four bytes of lane `k`, each times its weight.
pub inline fn of(bytes: [u8; 64], factors: Weights, k: Int) -> i32 {
  require 0 <= k < 16

  i32(bytes[4 * k]) * i32(factors[4 * k])
    + i32(bytes[4 * k + 1]) * i32(factors[4 * k + 1])
    + i32(bytes[4 * k + 2]) * i32(factors[4 * k + 2])
    + i32(bytes[4 * k + 3]) * i32(factors[4 * k + 3])
}
