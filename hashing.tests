import ./cuckoo { Limits, Table }

test "the hashes of 1, 2 and 3 are SplitMix64's first three numbers" {
  expect u64(1).hash(0) == 0xe220_a839_7b1d_cdaf
  expect u64(2).hash(0) == 0x6e78_9e6a_a1b9_65f4
  expect u64(3).hash(0) == 0x06c4_5d18_8009_454f
}

test "a number has the same hash at every width" (unsigned: u8, signed: i8, seed: u64) {
  for hash in [unsigned.hash(seed), u16(unsigned).hash(seed), u32(unsigned).hash(seed)] {
    expect hash == u64(unsigned).hash(seed)
  }

  for hash in [signed.hash(seed), i16(signed).hash(seed), i32(signed).hash(seed)] {
    expect hash == Int(signed).hash(seed)
  }
}

// Otherwise a new seed would only shuffle the same collisions among the keys.
test "neighboring seeds give a run of keys different hashes" {
  var hashes = Set<u64>()
  for seed in 0..8 {
    for key in -128..128 { hashes.add(key.hash(u64(seed))) }
  }

  expect hashes.size == 8 * 256
}

test "an i128 can be a key" {
  var table = Table<i128, u8>.new(Limits { slots: 30 })
  _ = table.insert(1 << 100, 7)
  expect table.get(1 << 100).value == 7 and table.get(0).value is none
}
