// The entries that have no slot. The parked ones come first, and then those that are waiting, in
// the order that they'll be worked on. The first of those is the head, and only its chain is under
// way.

import ./chain { Chain }
import ./hashing { Hashed }
import ./ring { Ring }
import ./slots { Entry, Half }

pub type Queue<K: Hashed, V: Plain> {
  pub readonly entries: Ring<Entry<K, V>>,
  // The number of parked entries, and so the head's position.
  pub readonly parked: Size,
  chain: Chain<K>,
} where parked <= entries.size

pub fn Queue.new(capacity: Size) -> Queue<K, V> {
  require capacity > 0

  Queue { entries: Ring.new(capacity), parked: 0, chain: Chain.new() }
}

pub fn Queue.has_room(self) -> Bool { @entries.size < @entries.capacity() }

pub fn Queue.has_head(self) -> Bool { @parked < @entries.size }

// Looks at each entry in turn, up to the key's, and returns its position.
pub fn Queue.find(self, key: K) -> Size? {
  for position in 0..@entries.size {
    if @entries.at(position).key == key { return position }
  }

  none
}

pub fn Queue.push(edit self, entry: Entry<K, V>) {
  require @has_room()

  @entries.push(entry)
}

pub fn Queue.set_value(edit self, position: Size, value: V) {
  require position < @entries.size

  @entries.set(position, Entry { key: @entries.at(position).key, value })
}

// The half of the slots that the head goes to next.
pub fn Queue.next_half(self) -> Half { @chain.next_half() }

// The head has taken another entry's slot, so that entry carries the chain on, or is parked if the
// chain is endless.
pub fn Queue.replace_head(edit self, displaced: Entry<K, V>) {
  require @has_head()

  @chain.record_move(@entries.at(@parked).key)
  @entries.set(@parked, displaced)
  if @chain.would_repeat(displaced.key) {
    @parked += 1
    @chain = Chain.new()
  }
}

// Gives every parked entry another try.
pub fn Queue.unpark(edit self) {
  require not @has_head()

  @parked = 0
}

// Fills the gap from one end, since closing it would take a step for each entry. No waiting entry
// ever moves further from the head.
pub fn Queue.remove(edit self, position: Size) {
  require position < @entries.size

  if position > @parked {
    @entries.set(position, @entries.at(@entries.size - 1))
    @entries.drop_last()
    return
  }

  if position == @parked { @chain = Chain.new() } else { @parked -= 1 }
  @entries.set(position, @entries.at(0))
  @entries.drop_first()
}
