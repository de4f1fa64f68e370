// The numbers that a vector's lanes can hold. Narrower ones are faster, so a round of scoring uses
// the narrowest that it fits in.

pub trait Lane: Number {
  const largest: Int

  // Keeps the low bits, so a negative number is added by `wrapping_add` as it should be.
  low_bits(n: Int) -> Self
  int(self) -> Int
  wrapping_add(self, n: Self) -> Self
  wrapping_sub(self, n: Self) -> Self
  wrapping_mul(self, n: Self) -> Self
  capped_add(self, n: Self) -> Self
}

// A lane has the low bits of `n`.
pub spec fn wraps<T: Lane>(n: Int, lane: T) -> Bool {
  (n - lane.int()) % (if T.largest > 0xffff_ffff { 1 << 64 } else { T.largest + 1 }) == 0
}

// The number that such a lane holds.
pub spec fn wrapped<T: Lane>(n: Int) -> Int {
  if T.largest > 0xffff_ffff {
    (n + (1 << 63)).floor_mod(1 << 64) - (1 << 63)
  } else {
    n.floor_mod(T.largest + 1)
  }
}

pub u16 is Lane {
  largest = 0xffff
  inline fn low_bits(n: Int) -> u16 { u16.wrap(n) }
  inline fn int(self) -> Int { self }
  inline fn wrapping_add(self, n: u16) -> u16 { self +% n }
  inline fn wrapping_sub(self, n: u16) -> u16 { self -% n }
  inline fn wrapping_mul(self, n: u16) -> u16 { self *% n }
  inline fn capped_add(self, n: u16) -> u16 { @saturating_add(n) }
}

pub u32 is Lane {
  largest = 0xffff_ffff
  inline fn low_bits(n: Int) -> u32 { u32.wrap(n) }
  inline fn int(self) -> Int { self }
  inline fn wrapping_add(self, n: u32) -> u32 { self +% n }
  inline fn wrapping_sub(self, n: u32) -> u32 { self -% n }
  inline fn wrapping_mul(self, n: u32) -> u32 { self *% n }
  inline fn capped_add(self, n: u32) -> u32 { min(self, ~n) +% n }
}

// Jars keep every sum far below the largest Int, so nothing here needs to be capped.
pub Int is Lane {
  largest = Int.max_value()
  inline fn low_bits(n: Int) -> Int { n }
  inline fn int(self) -> Int { self }
  inline fn wrapping_add(self, n: Int) -> Int { self +% n }
  inline fn wrapping_sub(self, n: Int) -> Int { self -% n }
  inline fn wrapping_mul(self, n: Int) -> Int { self *% n }
  inline fn capped_add(self, n: Int) -> Int { self + n }
}
