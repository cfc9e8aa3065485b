// A model's error, as an integer that sorts as the error does, so that an index can rank by it.

const sign_bit: u64 = 1 << 63
pub const infinity = 0x7FF0_0000_0000_0000

// Lower is better. It's the bits of the error's magnitude, with the error's sign, so 0 and -0 tie.
pub type Score = Int where -infinity < it < infinity

// Returns none unless `error` is finite.
pub fn of_error(error: F64) -> Score? {
  magnitude = Int(error.bits() & ~sign_bit)
  Score.of(if error.bits() < sign_bit { magnitude } else { -magnitude })
}

pub fn to_error(score: Score) -> F64 {
  if score < 0 { F64.from_bits(u64(-score) | sign_bit) } else { F64.from_bits(u64(score)) }
}

expect of_error(0.0) == of_error(-0.0)
expect of_error(F64.infinity()) is none and of_error(-F64.infinity()) is none
expect of_error(F64.from_bits(0x7FF8_0000_0000_0000)) is none
expect of_error(F64.max_value()) is not none and of_error(-F64.max_value()) is not none

pub proof fn keeps_order(a: F64, b: F64) {
  claim if of_error(a) is some(first) and of_error(b) is some(second) {
    (first < second) == (a < b)
  }
}

pub proof fn loses_nothing(error: F64) {
  claim if of_error(error) is some(score) { to_error(score) == error }
  claim (of_error(error) is not none) == (-F64.infinity() < error < F64.infinity())
}

test "scores sort as errors do, and lose nothing" (a: F64, b: F64) {
  if of_error(a) is some(first) and of_error(b) is some(second) {
    expect (first < second) == (a < b)
    expect to_error(first) == a
  }
}
