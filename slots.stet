// The slots, in two halves. Each key has one possible slot in each half.

import ./hashing { Hashed }

const empty_tag: u8 = 0xff

pub type SlotCount = Size where it >= 2
pub type Half = lower | upper
pub data Entry<K: Hashed, V: Plain> { key: K, value: V }

// This is smaller than an optional Entry, since its case can go in the padding beside the key.
type Cell<K: Hashed, V: Plain> = unused | used(K, V)

pub type Slots<K: Hashed, V: Plain> {
  // A cell keeps its last entry after a removal. Only the tag says whether a slot is empty.
  cells: List<Cell<K, V>>,
  // A few bits of each occupant's hash. These stay in the cache when the cells don't, and spare a
  // search the unpredictable branch on whether a slot is empty.
  tags: List<u8>,
  seed: u64,
} where cells.size >= 2 and tags.size == cells.size
  // A slot that isn't empty has an entry, with its own tag, in its own slot of that half.
  tested claim every slot, tag in @tags {
    tag == empty_tag
      or (@cells[slot] is :used(key, _)
        and tag == tag_for(key, @seed)
        and slot == slot_for(key, half_of(slot, @cells.size), @cells.size, @seed))
  }

pub fn Slots.new(count: SlotCount, seed: u64) -> Slots<K, V> {
  tested claim result.filled() == 0
  tested claim every key: K {
    result.get(key, :lower) is none and result.get(key, :upper) is none
  }

  // `List.filled` would leave pages of zeros for the system to supply in the middle of a later
  // call.
  cells = List.filled_by(count, _ => Cell<K, V>.unused)
  Slots { cells, tags: List.filled(count, empty_tag), seed }
}

// The key's slot in one half. Multiplying scales the hash to any size without a division, and goes
// by its top bits, so rotating it gives the upper half bits of its own.
fn slot_for(key: any Hashed, half: Half, count: SlotCount, seed: u64) -> Size {
  claim result < count and half_of(result, count) == half

  hash = key.hash(seed)
  middle = count / 2
  match half {
    :lower => scale(hash, middle)
    :upper => middle + scale(hash.rotate_left(32), count - middle)
  }
}

spec fn half_of(slot: Int, count: Int) -> Half {
  if slot < count / 2 { :lower } else { :upper }
}

fn Slots.slot_for(self, key: K, half: Half) -> Size { slot_for(key, half, @cells.size, @seed) }

fn scale(hash: u64, size: Size) -> Size {
  require size > 0
  claim result < size

  Size(hash.mul_high(u64(size)))
}

fn tag_for(key: any Hashed, seed: u64) -> u8 { u8(key.hash(seed) % 128) }

pub fn Slots.is_free(self, key: K, half: Half) -> Bool { @tags[@slot_for(key, half)] == empty_tag }

pub fn Slots.get(self, key: K, half: Half) -> V? {
  slot = @slot_for(key, half)
  if @tags[slot] != tag_for(key, @seed) { return none }
  if @cells[slot] is :used(held, value) and held == key { value } else { none }
}

// Puts an entry in its slot in one half, and returns the entry that was there.
pub fn Slots.put(edit self, entry: Entry<K, V>, half: Half) -> Entry<K, V>? {
  tested claim identical(@get(entry.key, half), some(entry.value))
  tested claim (result is none) == (old self).is_free(entry.key, half)
  tested claim @filled() == (old self).filled() + Int(result is none)
  tested claim if (old self).get(entry.key, half) is not none { result?.key == entry.key }
  tested claim if result is some(displaced) {
    identical((old self).get(displaced.key, half), some(displaced.value))
      and (displaced.key == entry.key or @get(displaced.key, half) is none)
  }

  tested claim every other: K {
    every side: Half {
      (side == half and (other == entry.key or result?.key == other))
        or identical(@get(other, side), (old self).get(other, side))
    }
  }

  slot = @slot_for(entry.key, half)
  displaced = @occupant(slot)
  @tags[slot] = tag_for(entry.key, @seed)
  @cells[slot] = :used(entry.key, entry.value)
  displaced
}

fn Slots.occupant(self, slot: Size) -> Entry<K, V>? {
  require slot < @cells.size

  if @tags[slot] == empty_tag { return none }
  if @cells[slot] is :used(key, value) { Entry { key, value } } else { none }
}

pub fn Slots.clear(edit self, key: K, half: Half) {
  proved require @get(key, half) is not none
  tested claim @get(key, half) is none and @filled() == (old self).filled() - 1
  tested claim every other: K {
    every side: Half {
      (side == half and other == key) or identical(@get(other, side), (old self).get(other, side))
    }
  }

  @tags[@slot_for(key, half)] = empty_tag
}

pub spec fn Slots.filled(self) -> Int { @tags.count(tag => tag != empty_tag) }
