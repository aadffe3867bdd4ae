import ./cuckoo { Limits, Table }

test "the hashes of 1, 2 and 3 are SplitMix64's first three numbers" {
  expect u64(1).hash(0) == 0xe220_a839_7b1d_cdaf
  expect u64(2).hash(0) == 0x6e78_9e6a_a1b9_65f4
  expect u64(3).hash(0) == 0x06c4_5d18_8009_454f
}

test "a number has the same hash at 8 to 64 bits" (unsigned: u8, signed: i8, seed: u64) {
  for hash in [unsigned.hash(seed), u16(unsigned).hash(seed), u32(unsigned).hash(seed)] {
    expect hash == u64(unsigned).hash(seed)
  }

  for hash in [signed.hash(seed), i16(signed).hash(seed), i32(signed).hash(seed)] {
    expect hash == Int(signed).hash(seed)
  }
}

// Otherwise a new seed would only shuffle the same collisions among the keys.
test "neighboring seeds give a run of keys different hashes" {
  var hashes = Set<u64>()
  for seed in 0..8 {
    for key in -128..128 { hashes.add(key.hash(u64(seed))) }
  }

  expect hashes.size == 8 * 256
}

test "an i128 can be a key" {
  var table = Table<i128, u8>.new(Limits { slots: 30 })
  _ = table.insert(1 << 100, 7)
  expect table.get(1 << 100).value == 7 and table.get(0).value is none
}

// Whether a change to any one of a key's bits changes its hash.
fn uses_every_bit<K: Hashed>(width: Size, bits: i128, seed: u64, key_for: fn(i128) -> K) -> Bool {
  flipped = List.filled_by(width, bit => key_for(bits ^ (i128(1) <<% bit)))
  flipped.all(key => key.hash(seed) != key_for(bits).hash(seed))
}

// These are all of Stet's integer types.
test "every type of integer is hashed, by all of its bits" (bits: i128, seed: u64) {
  expect uses_every_bit(8, bits, seed, n => u8.wrap(n))
  expect uses_every_bit(16, bits, seed, n => u16.wrap(n))
  expect uses_every_bit(32, bits, seed, n => u32.wrap(n))
  expect uses_every_bit(64, bits, seed, n => u64.wrap(n))
  expect uses_every_bit(8, bits, seed, n => i8.wrap(n))
  expect uses_every_bit(16, bits, seed, n => i16.wrap(n))
  expect uses_every_bit(32, bits, seed, n => i32.wrap(n))
  expect uses_every_bit(64, bits, seed, n => Int.wrap(n))
  expect uses_every_bit(128, bits, seed, n => n)
}
