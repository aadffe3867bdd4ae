// Numbers the slots and the queue's cells as the locations that sweeps visit.

part of cuckoo

// The queue's cells are the first locations, so a cell's location is its own number.
inline fn Table.queued_location(self, position: Size) -> Size {
  require position <= @queue.entries.capacity()

  @queue.entries.cell_for(position)
}

inline fn Table.slot_location(self, slot: Size) -> Int { @queue.entries.capacity() + slot }

inline fn Table.entry_at(self, location: Int) -> Entry<K, V>? {
  require 0 <= location < @sweeps.location_count
  claim every key: K {
    (location_of(@slots, @queue, key) == location) == (result?.key == key)
  }

  claim if result is some(entry) { identical(@value_of(entry.key), some(entry.value)) }

  if location < @queue.entries.capacity() { return @queue.entries.in_cell(location) }
  @slots.occupant(location - @queue.entries.capacity())
}

// Removing a queued entry moves another into its cell, and the sweeps have to follow that one.
inline fn dequeue<K: Hashed, V: Plain>(
  edit queue: Queue<K, V>,
  edit sweeps: Sweeps,
  position: Size,
) {
  require position < queue.entries.size and queue.entries.capacity() <= sweeps.location_count

  sweeps.swap(queue.entries.cell_for(position), queue.entries.cell_for(queue.filler_for(position)))
  queue.remove(position)
}
