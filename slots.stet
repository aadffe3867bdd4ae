// The slots, in two halves. Each key has one possible slot in each half.
//
// Emptying them all can't take time for each one. So it only marks every block of slots as stale,
// and a stale block counts as empty, whatever its tags say. Those are wiped when an entry is next
// put in the block.

import ./agenda { Agenda }
import ./hashing { Hashed }
import ./pages
import ./proofs/walk { holds, is_arranged }

const empty_tag: u8 = 0xff

// A block's tags are wiped within one step, so they're no larger than a cache line.
const block_size = 64

pub type SlotCount = Size where it >= 2
pub type Half = lower | upper
pub data Entry<K: Hashed, V: Plain> { key: K, value: V }

// A key with its tag and its two slots, so that a call only has to hash it once.
pub data Probe<K: Hashed> { key: K, tag: u8, lower: Size, upper: Size }

pub inline fn Probe.slot(self, half: Half) -> Size {
  if half is :lower { @lower } else { @upper }
}

spec fn Probe.admits(self, slot: Int, tag: u8) -> Bool {
  tag == @tag and (slot == @lower or slot == @upper)
}

// Where keys go. It has the size of each half, so that no call has to work those out.
pub type Layout { lower_count: Size, upper_count: Size, pub readonly seed: u64 }
  where lower_count >= 1 and upper_count >= 1 and lower_count + upper_count <= Size.largest()

// Multiplying scales the hash to any size without a division, and goes by its top bits, so rotating
// it gives the upper half bits of its own.
pub inline fn Layout.probe<K: Hashed>(self, key: K) -> Probe<K> {
  hash = key.hash(@seed)
  Probe {
    key,
    tag: u8(hash % 128),
    lower: scale(hash, @lower_count),
    upper: @lower_count + scale(hash.rotate_left(32), @upper_count),
  }
}

fn scale(hash: u64, size: Size) -> Size {
  require size > 0
  claim result < size

  Size(hash.mul_high(u64(size)))
}

// This is smaller than an optional Entry, since its case can go in the padding beside the key.
type Contents<K: Hashed, V: Plain> = unused | used(K, V)

pub type Slots<K: Hashed, V: Plain> {
  // A slot keeps its last entry after a removal. Only `is_free` says whether a slot is empty.
  contents: List<Contents<K, V>>,
  // A few bits of each occupant's hash. These stay in the cache when the contents don't, and let a
  // search choose a slot without a branch.
  tags: List<u8>,
  // Unlike a generation number on each block, this can't wrap, however often they're emptied.
  stale_blocks: Agenda,
  pub readonly layout: Layout,
}
  where contents.size == layout.lower_count + layout.upper_count
    and tags.size == contents.size
    and stale_blocks.job_count() == tags.size.ceil_div(block_size)
  claim @layout.lower_count == @contents.size / 2

  // A slot that has a tag has an entry, with that tag, in one of its own two slots.
  claim every slot, tag in @tags {
    tag == empty_tag
      or (@contents.get(slot) is some(:used(key, _)) and @layout.probe(key).admits(slot, tag))
  }

  // No key is in both of its slots.
  claim every key: K { @get_in(key, :lower) is none or @get_in(key, :upper) is none }

  // A key's slots never change.
  claim every method { @layout == old @layout }

pub fn Slots.new(count: SlotCount, seed: u64) -> Slots<K, V> {
  claim result.count() == count and result.filled() == 0 and result.layout.seed == seed
  claim every key: K { result.get(key) is none }

  contents = pages.filled(count, Contents<K, V>.unused)
  layout = Layout { lower_count: count / 2, upper_count: count - count / 2, seed }
  stale_blocks = Agenda.new(count.ceil_div(block_size))
  Slots { contents, tags: List.filled(count, empty_tag), stale_blocks, layout }
}

pub fn Slots.count(self) -> Int { @tags.size }

// Whether every key has the same two slots in both.
pub spec fn Slots.has_layout_of(self, other: Slots<K, V>) -> Bool { @layout == other.layout }

pub inline fn Slots.probe(self, key: K) -> Probe<K> {
  // A key has one slot in each half, so its two slots are never the same.
  claim result.key == key and result.lower < @count() / 2 <= result.upper < @count()

  @layout.probe(key)
}

spec fn Slots.get_in(self, key: K, half: Half) -> V? { @look(@probe(key), @probe(key).slot(half)) }

pub spec fn Slots.get(self, key: K) -> V? { @get_in(key, :lower) else @get_in(key, :upper) }

pub spec fn Slots.slot_of(self, key: K) -> Int? {
  opaque

  claim (result is none) == (@get(key) is none)
  claim if result is some(slot) { 0 <= slot < @count() and @occupant(slot)?.key == key }

  if @get_in(key, :lower) is not none { return @probe(key).lower }
  if @get_in(key, :upper) is not none { @probe(key).upper } else { none }
}

pub spec fn Slots.filled(self) -> Int { @seats().count(seat => seat is not none) }

// The key in each slot.
pub spec fn Slots.seats(self) -> List<Probe<K>?> {
  opaque

  claim result.size == @count() and is_arranged(result)
  claim every slot in 0..@count() { identical(result[slot], @seat(slot)) }
  claim every key: K { holds(result, key) == (@get(key) is not none) }

  range_list(0, @count()).map(slot => @seat(slot))
}

spec fn Slots.seat(self, slot: Int) -> Probe<K>? {
  if @tags.get(slot) == empty_tag or @is_stale(slot) { return none }
  if @contents.get(slot) is some(:used(key, _)) { @probe(key) } else { none }
}

// Whether the probe was made for these slots, and the slot is one of its two.
spec fn Slots.matches(self, probe: Probe<K>, slot: Size) -> Bool {
  probe == @probe(probe.key) and (slot == probe.lower or slot == probe.upper)
}

// The first slot that the key could be in, going by the lower slot's tag.
pub inline fn Slots.likely_slot(self, probe: Probe<K>) -> Size {
  require probe.lower < @tags.size

  // In a large table, a call then waits for memory once, and not for each tag and entry in turn.
  @tags.prefetch(probe.upper)
  @contents.prefetch(probe.lower)
  @contents.prefetch(probe.upper)
  if @tags[probe.lower] == probe.tag { probe.lower } else { probe.upper }
}

pub inline fn Slots.is_free(self, slot: Size) -> Bool {
  require slot < @tags.size

  // The tag is too random to branch on, so it has to come last.
  @is_stale(slot) or @tags[slot] == empty_tag
}

// A table that's never emptied only pays for the first test.
inline fn Slots.is_stale(self, slot: Int) -> Bool {
  @stale_blocks.left > 0 and @stale_blocks.is_due(slot / block_size)
}

// The key's value, if it's in this slot.
pub inline fn Slots.look(self, probe: Probe<K>, slot: Size) -> V? {
  require slot < @tags.size

  if @tags[slot] != probe.tag { return none }
  if @contents[slot] is :used(key, value) and key == probe.key and not @is_stale(slot) {
    value
  } else {
    none
  }
}

// Puts a new key in one of its slots, and returns the entry that was there.
pub inline fn Slots.put(edit self, probe: Probe<K>, slot: Size, value: V) -> Entry<K, V>? {
  proved require @matches(probe, slot) and @get(probe.key) is none
  claim identical(@get(probe.key), some(value))
  claim (result is none) == (old self).is_free(slot)
  claim @filled() == (old self).filled() + Int(result is none)
  claim if result is some(displaced) {
    identical((old self).get(displaced.key), some(displaced.value)) and @get(displaced.key) is none
  }

  claim every other: K {
    other == probe.key or result?.key == other or identical(@get(other), (old self).get(other))
  }

  claim @slot_of(probe.key) == slot
  claim every other: K {
    other == probe.key
      or @slot_of(other)
        == if (old self).slot_of(other) == slot { none } else { (old self).slot_of(other) }
  }

  claim if result is some(displaced) { (old self).slot_of(displaced.key) == slot }
  claim identical(@seats(), (old self).seats().with_item_at(slot, some(probe)))
  claim if result is some(displaced) {
    identical((old self).seats()[slot], some(@probe(displaced.key)))
  } else {
    (old self).seats()[slot] is none
  }

  // A move would otherwise wait for the tag before it asked for the entry.
  @contents.prefetch(slot)
  if @is_stale(slot) { @wipe_block_of(slot) }
  displaced = @occupant(slot)
  @tags[slot] = probe.tag
  @contents[slot] = :used(probe.key, value)
  displaced
}

// Makes a stale block's tags say that it's empty, so that it can be used again.
fn Slots.wipe_block_of(edit self, slot: Size) {
  require slot < @tags.size
  proved require @is_stale(slot)
  claim not @is_stale(slot)
  claim identical(@contents, old @contents) and identical(@seats(), (old self).seats())
  claim every key: K {
    identical(@get(key), (old self).get(key)) and @slot_of(key) == (old self).slot_of(key)
  }

  claim every other in 0..@count() {
    @is_free(other) == (old self).is_free(other)
      and (@is_free(other) or @tags[other] == (old @tags)[other])
  }

  block = slot / block_size
  first = block * block_size
  @tags[first..min(first + block_size, @tags.size)].fill(empty_tag)
  @stale_blocks.skip(block)
}

pub inline fn Slots.occupant(self, slot: Size) -> Entry<K, V>? {
  require slot < @tags.size

  if @is_free(slot) { return none }
  if @contents[slot] is :used(key, value) { Entry { key, value } } else { none }
}

pub inline fn Slots.set_value(edit self, probe: Probe<K>, slot: Size, value: V) {
  proved require @matches(probe, slot) and @look(probe, slot) is not none
  claim identical(@get(probe.key), some(value)) and @filled() == (old self).filled()
  claim identical(@seats(), (old self).seats())
  claim every key: K { @slot_of(key) == (old self).slot_of(key) }
  claim every other: K {
    other == probe.key or identical(@get(other), (old self).get(other))
  }

  @contents[slot] = :used(probe.key, value)
}

pub inline fn Slots.remove(edit self, probe: Probe<K>, slot: Size) {
  proved require @matches(probe, slot) and @look(probe, slot) is not none
  claim @get(probe.key) is none and @filled() == (old self).filled() - 1
  claim identical(@seats(), (old self).seats().with_item_at(slot, none))
  claim every other: K {
    other == probe.key or @slot_of(other) == (old self).slot_of(other)
  }

  claim every other: K {
    other == probe.key or identical(@get(other), (old self).get(other))
  }

  @tags[slot] = empty_tag
}

pub fn Slots.clear(edit self) {
  claim @filled() == 0 and every key: K { @get(key) is none }

  @stale_blocks.restart()
}
