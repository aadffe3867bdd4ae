// The entries that have no slot, in the order that they'll be worked on. The first is the head.

import ./hashing { Hashed }
import ./ring { Ring }
import ./slots { Entry, Half }

pub type Queue<K: Hashed, V: Plain> { pub readonly entries: Ring<Entry<K, V>>, half: Half = :lower }

pub fn Queue.new(capacity: Size) -> Queue<K, V> {
  require capacity > 0

  Queue { entries: Ring.new(capacity) }
}

pub fn Queue.has_room(self) -> Bool { @entries.size < @entries.capacity() }

// Looks at each entry in turn, up to the key's, and returns its position.
pub fn Queue.find(self, key: K) -> Size? {
  for position in 0..@entries.size {
    if @entries.at(position).key == key { return position }
  }

  none
}

pub fn Queue.push(edit self, entry: Entry<K, V>) {
  require @has_room()

  @entries.push(entry)
}

pub fn Queue.set_value(edit self, position: Size, value: V) {
  require position < @entries.size

  @entries.set(position, Entry { key: @entries.at(position).key, value })
}

// The half of the slots that the head goes to next.
pub fn Queue.next_half(self) -> Half { @half }

// The head has taken another entry's slot, so that entry carries the chain on in the other half.
pub fn Queue.replace_head(edit self, displaced: Entry<K, V>) {
  require @entries.size > 0

  @entries.set(0, displaced)
  @half = if @half is :lower { :upper } else { :lower }
}

// Fills the gap from one end, since closing it would take a step for each entry. No entry ever
// moves further from the head.
pub fn Queue.remove(edit self, position: Size) {
  require position < @entries.size

  if position > 0 {
    @entries.set(position, @entries.at(@entries.size - 1))
    @entries.drop_last()
  } else {
    @entries.drop_first()
    @half = :lower
  }
}
