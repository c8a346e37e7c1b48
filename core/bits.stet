// A u64 as a set of the numbers from 0 to 63.

pub type Position = Int where 0 <= it < 64

pub spec fn has_bit(bits: u64, position: Int) -> Bool {
  opaque
  0 <= position < 64 and (bits >> position) & 1 == 1
}

pub fn with_bit(bits: u64, position: Position) -> u64 {
  claim result != 0
  claim every other in 0..64 {
    has_bit(result, other) == (has_bit(bits, other) or other == position)
  }

  bits | (u64(1) << position)
}

pub fn without_bit(bits: u64, position: Position) -> u64 {
  claim every other in 0..64 {
    has_bit(result, other) == (has_bit(bits, other) and other != position)
  }

  bits & ~(u64(1) << position)
}

pub fn bits_above(bits: u64, position: Position) -> u64 {
  claim every other in 0..64 {
    has_bit(result, other) == (has_bit(bits, other) and other > position)
  }

  bits & (~u64(1) <<% position)
}

pub fn lowest_bit(bits: u64) -> Position {
  proved require bits != 0
  claim has_bit(bits, result)
  claim every other in 0..64 { other >= result or not has_bit(bits, other) }

  bits.trailing_zeros()
}

pub fn without_lowest_bit(bits: u64) -> u64 {
  proved require bits != 0
  claim every other in 0..64 {
    has_bit(result, other) == (has_bit(bits, other) and other != lowest_bit(bits))
  }

  bits & (bits - 1)
}

pub proof fn all_bits(bits: u64) {
  claim (bits == u64.max_value()) == every position in 0..64 { has_bit(bits, position) }
}
