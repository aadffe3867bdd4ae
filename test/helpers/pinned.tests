import cuckoo { Limits, Table }
import cuckoo/hashing { Hashed }

// A key that names its own two slots, in a table with `half_size` slots to each half. Keys that
// differ only in their ids have the same hash.
pub data Pinned<half_size> { lower: u8, upper: u8, id: Int }
  where lower < half_size and upper < half_size

pub Pinned<half_size> is Hashed {
  // A table reads each 32-bit half of a hash as a fraction of the way through one half of its
  // slots. The high bits choose the lower slot, and the low bits the upper one.
  fn hash(self, _seed: u64) -> u64 {
    one_slot = u64((1 << 32) / half_size)
    ((u64(@lower) * one_slot) << 32) | (u64(@upper) * one_slot)
  }
}

test "pinned keys get in each other's way only if they name the same slot" {
  var table = Table<Pinned<4>, u8>.new(Limits { slots: 8 })
  (lower, upper) = (u8(each(0..4)), u8(each(0..4)))
  for id in 0..2 { _ = table.insert(Pinned { lower: 1, upper: 2, id }, 0) }

  key = Pinned<4> { lower, upper, id: 2 }
  _ = table.insert(key, 0)
  expect table.queued() == Int(lower == 1 and upper == 2)
  if lower != 1 { expect table.get(key).steps == 1 }
}
