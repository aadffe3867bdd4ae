// How a key becomes the 64 bits that choose its two slots.

pub module

// Integers are already Hashed. For a key with several fields, use each field's hash as the seed of
// the next, as in `@channel.hash(@bus.hash(seed))`.
//
// Equal keys must have equal hashes, and the work should be the same for every key, since a table
// doesn't count it in its steps. A call hashes its own key once, and one more for each move. A poor
// hash makes a table refuse keys early, but can't lose one.
pub trait Hashed: Plain + Key { hash(self, seed: u64) -> u64 uses nothing }

// This is SplitMix64. It spreads runs and strides well, but isn't meant to resist an attacker.
u64 is Hashed {
  fn hash(self, seed: u64) -> u64 {
    var bits = self *% 0x9e37_79b9_7f4a_7c15 +% seed
    bits = (bits ^ (bits >> 30)) *% 0xbf58_476d_1ce4_e5b9
    bits = (bits ^ (bits >> 27)) *% 0x94d0_49bb_1331_11eb
    bits ^ (bits >> 31)
  }
}

u8 is Hashed {
  fn hash(self, seed: u64) -> u64 { u64(self).hash(seed) }
}

u16 is Hashed {
  fn hash(self, seed: u64) -> u64 { u64(self).hash(seed) }
}

u32 is Hashed {
  fn hash(self, seed: u64) -> u64 { u64(self).hash(seed) }
}

i8 is Hashed {
  fn hash(self, seed: u64) -> u64 { u64.wrap(self).hash(seed) }
}

i16 is Hashed {
  fn hash(self, seed: u64) -> u64 { u64.wrap(self).hash(seed) }
}

i32 is Hashed {
  fn hash(self, seed: u64) -> u64 { u64.wrap(self).hash(seed) }
}

Int is Hashed {
  fn hash(self, seed: u64) -> u64 { u64.wrap(self).hash(seed) }
}

i128 is Hashed {
  fn hash(self, seed: u64) -> u64 { u64.wrap(self).hash(u64.wrap(self >> 64).hash(seed)) }
}
