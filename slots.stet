// The slots, in two halves. Each key has one possible slot in each half.

import ./hashing { Hashed }

pub type SlotCount = Size where it >= 2
pub type Half = lower | upper
pub data Entry<K: Hashed, V: Plain> { key: K, value: V }

pub type Slots<K: Hashed, V: Plain> { pub readonly cells: List<Entry<K, V>?>, seed: u64 }
  where cells.size >= 2

pub fn Slots.new(count: SlotCount, seed: u64) -> Slots<K, V> {
  Slots { cells: List.filled(count, none), seed }
}

// The key's slot in one half. Multiplying scales the hash to any size without a division, and goes
// by its top bits, so rotating it gives the upper half bits of its own.
pub fn Slots.slot_for(self, key: K, half: Half) -> Size {
  claim result < @cells.size

  hash = key.hash(@seed)
  middle = @cells.size / 2
  match half {
    :lower => scale(hash, middle)
    :upper => middle + scale(hash.rotate_left(32), @cells.size - middle)
  }
}

fn scale(hash: u64, size: Size) -> Size {
  require size > 0
  claim result < size

  Size(hash.mul_high(u64(size)))
}

// Whatever is in the key's slot in one half, which may be another key's entry.
pub fn Slots.occupant(self, key: K, half: Half) -> Entry<K, V>? { @cells[@slot_for(key, half)] }

pub fn Slots.get(self, key: K, half: Half) -> V? {
  entry = try @occupant(key, half)
  if entry.key == key { entry.value } else { none }
}

// Puts an entry in its slot in one half, and returns the entry that was there.
pub fn Slots.put(edit self, entry: Entry<K, V>, half: Half) -> Entry<K, V>? {
  slot = @slot_for(entry.key, half)
  replace(edit @cells[slot], entry)
}

pub fn Slots.clear(edit self, key: K, half: Half) {
  slot = @slot_for(key, half)
  @cells[slot] = none
}
