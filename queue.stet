// The entries that have no slot. The parked ones come first, and then those that are waiting, in
// the order that they'll be worked on. The first of those is the head, and only its chain is under
// way.

import ./chain { Chain }
import ./hashing { Hashed }
import ./proofs/outline { Line }
import ./ring { Ring }
import ./slots { Entry, Half }

pub type Queue<K: Hashed, V: Plain> {
  pub readonly entries: Ring<Entry<K, V>>,
  // The number of parked entries, and so the head's position.
  pub readonly parked: Size,
  // The head's chain.
  pub readonly chain: Chain<K>,
} where parked <= entries.size
  // No entry inherits another's chain.
  claim @parked < @entries.size or @chain.moves == 0

  // No key is queued twice.
  claim every i in 0..@entries.size {
    every j in 0..@entries.size { i == j or @entries.at(i).key != @entries.at(j).key }
  }

  claim every method { @entries.capacity() == (old @entries).capacity() }

pub fn Queue.new(capacity: Size) -> Queue<K, V> {
  require capacity > 0
  claim result.entries.capacity() == capacity

  Queue { entries: Ring.new(capacity), parked: 0, chain: Chain.new() }
}

pub fn Queue.has_room(self) -> Bool { @entries.size < @entries.capacity() }

pub fn Queue.has_head(self) -> Bool { @parked < @entries.size }

pub inline fn Queue.head(self) -> Entry<K, V> {
  require @has_head()

  @entries.at(@parked)
}

pub spec fn Queue.is_head(self, key: K) -> Bool { @has_head() and @head().key == key }

// Looks at each entry in turn, up to the key's, and returns its position.
pub fn Queue.find(self, key: K) -> Size? {
  claim Queue.has_key_at.calls.size == if result is some(at) { at + 1 } else { @entries.size }
  claim if result is some(position) {
    position < @entries.size and @entries.at(position).key == key
  } else {
    every position in 0..@entries.size { @entries.at(position).key != key }
  }

  for position in 0..@entries.size {
    if @has_key_at(position, key) { return position }
  }

  none
}

// This is one step of a search.
pub fn Queue.has_key_at(self, position: Size, key: K) -> Bool {
  require position < @entries.size

  @entries.at(position).key == key
}

pub spec fn Queue.get(self, key: K) -> V? { @entries.at(try @find(key)).value }

pub spec fn Queue.cell_of(self, key: K) -> Int? {
  opaque

  claim (result is none) == (@get(key) is none)
  claim if result is some(cell) {
    0 <= cell < @entries.capacity() and @entries.in_cell(cell)?.key == key
  }

  @entries.cell_for(try @find(key))
}

// The keys, and how far the work on them has got.
pub spec fn Queue.line(self) -> Line<K> {
  opaque

  claim result.parked == @parked and identical(result.chain, @chain)
  claim result.keys.size == @entries.size
  claim every position in 0..@entries.size { result.keys[position] == @entries.at(position).key }

  keys = range_list(0, @entries.size).map(position => @entries.at(position).key)
  Line { keys, parked: @parked, chain: @chain }
}

pub spec fn Queue.is_parked(self, key: K) -> Bool {
  any position in 0..@parked { @entries.at(position).key == key }
}

// Whether the same keys are parked as before, and any chain is where it was.
spec fn Queue.continues(self, before: Queue<K, V>) -> Bool {
  @parked == before.parked
    and identical(@chain, before.chain)
    and (not before.has_head() or (@has_head() and @head().key == before.head().key))
    and every key: K { @is_parked(key) == before.is_parked(key) }
}

pub fn Queue.push(edit self, entry: Entry<K, V>) {
  require @has_room()
  proved require @get(entry.key) is none
  claim @entries.size == old @entries.size + 1 and @continues(old self)
  claim identical(@line(), (old self).line().pushed(entry.key))
  claim identical(@get(entry.key), some(entry.value))
  claim @cell_of(entry.key) == (old @entries).cell_for(old @entries.size)
  claim every other: K {
    other == entry.key or @cell_of(other) == (old self).cell_of(other)
  }

  claim every other: K {
    other == entry.key or identical(@get(other), (old self).get(other))
  }

  @entries.push(entry)
}

pub fn Queue.set_value(edit self, position: Size, value: V) {
  require position < @entries.size
  spec key = (old @entries).at(position).key
  claim @entries.size == old @entries.size and @continues(old self)
  claim identical(@get(key), some(value)) and identical(@line(), (old self).line())
  claim every other: K { @cell_of(other) == (old self).cell_of(other) }
  claim every other: K {
    other == key or identical(@get(other), (old self).get(other))
  }

  @entries.set(position, Entry { key: @entries.at(position).key, value })
}

// The half of the slots that the head goes to next.
pub fn Queue.next_half(self) -> Half { @chain.next_half() }

// The head has taken another entry's slot, so that entry carries the chain on, or is parked if the
// chain is endless.
pub fn Queue.replace_head(edit self, displaced: Entry<K, V>) {
  require @has_head()
  proved require @get(displaced.key) is none
  spec placed = (old @entries).at(old @parked).key
  claim @entries.size == old @entries.size
  claim identical(@line(), (old self).line().with_head_replaced(displaced.key))
  claim @get(placed) is none and identical(@get(displaced.key), some(displaced.value))
  claim every other: K {
    other == placed or other == displaced.key or identical(@get(other), (old self).get(other))
  }

  claim @cell_of(displaced.key) == (old @entries).cell_for(old @parked)
  claim every other: K {
    other == placed or other == displaced.key or @cell_of(other) == (old self).cell_of(other)
  }

  spec next = (old self).chain.after_move(placed)
  claim if next.would_repeat(displaced.key) {
    @parked == old @parked + 1 and @chain.moves == 0
  } else {
    @parked == old @parked and identical(@chain, next) and identical(@head(), displaced)
  }

  claim every key: K {
    @is_parked(key)
      == ((old self).is_parked(key) or (@parked > old @parked and key == displaced.key))
  }

  @chain.record_move(@entries.at(@parked).key)
  @entries.set(@parked, displaced)
  if @chain.would_repeat(displaced.key) { @park_head() }
}

// Ends the chain under way, and leaves its entry in the queue.
pub fn Queue.park_head(edit self) {
  require @has_head()
  claim identical(@entries, old @entries) and @parked == old @parked + 1 and @chain.moves == 0
  claim identical(@line(), (old self).line().with_head_parked())
  claim every key: K { identical(@get(key), (old self).get(key)) }
  claim every key: K { @cell_of(key) == (old self).cell_of(key) }

  @parked += 1
  @chain.reset()
}

// Gives every parked entry another try, ahead of any that are waiting.
pub fn Queue.unpark(edit self) {
  require @chain.moves == 0
  claim identical(@entries, old @entries) and @parked == 0 and @chain.moves == 0
  claim identical(@line(), Line { ..(old self).line(), parked: 0 })
  claim every key: K { identical(@get(key), (old self).get(key)) }
  claim every key: K { @cell_of(key) == (old self).cell_of(key) }

  @parked = 0
}

// The position of the entry that would take a removed one's cell. It's at one end, since closing
// the gap would take a step for each entry. No waiting entry ever moves further from the head.
pub fn Queue.filler_for(self, position: Size) -> Size {
  require position < @entries.size

  if position > @parked { @entries.size - 1 } else { 0 }
}

pub fn Queue.remove(edit self, position: Size) {
  require position < @entries.size
  spec key = (old @entries).at(position).key
  claim @entries.size == old @entries.size - 1 and @get(key) is none
  claim identical(@line(), (old self).line().without(position))
  claim every other: K {
    other == key or identical(@get(other), (old self).get(other))
  }

  spec gap = (old @entries).cell_for(position)
  spec filler = (old @entries).cell_for((old self).filler_for(position))
  claim every other: K {
    other == key
      or @cell_of(other)
        == if (old self).cell_of(other) == filler { some(gap) } else { (old self).cell_of(other) }
  }

  claim if position == old @parked { @parked == old @parked and @chain.moves == 0 }
  claim position == old @parked or identical(@chain, (old self).chain)
  claim every other: K {
    if @is_parked(other) { (old self).is_parked(other) }
  }

  @entries.set(position, @entries.at(@filler_for(position)))
  if position > @parked {
    @entries.drop_last()
    return
  }

  if position == @parked { @chain.reset() } else { @parked -= 1 }
  @entries.drop_first()
}

pub fn Queue.clear(edit self) {
  claim @entries.size == 0 and identical(@line(), Line<K>.empty())

  @chain.reset()
  @parked = 0
  @entries.clear()
}
