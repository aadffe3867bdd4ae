// Shows that the sweeps follow the entries when those change locations.

part of cuckoo

spec fn location_of<K: Hashed, V: Plain>(slots: Slots<K, V>, queue: Queue<K, V>, key: K) -> Int? {
  if slots.slot_of(key) is some(slot) {
    queue.entries.capacity() + slot
  } else {
    queue.cell_of(key)
  }
}

// Whether each key that's there now was there before, and is due in the same sweeps.
spec fn has_followed<K: Hashed, V: Plain>(
  before: Table<K, V>,
  slots: Slots<K, V>,
  queue: Queue<K, V>,
  sweeps: Sweeps,
) -> Bool {
  every key: K {
    if location_of(slots, queue, key) is some(location) {
      location_of(before.slots, before.queue, key) is some(old_location) and every sweep: Int {
        sweeps.is_due(sweep, location) == before.sweeps.is_due(sweep, old_location)
      }
    }
  }
}
