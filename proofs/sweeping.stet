// Shows that the sweeps follow the entries when those change cells.

part of cuckoo

spec fn cell_of<K: Hashed, V: Plain>(slots: Slots<K, V>, queue: Queue<K, V>, key: K) -> Int? {
  if slots.slot_of(key) is some(slot) {
    queue.entries.capacity() + slot
  } else {
    queue.cell_of(key)
  }
}

// Whether each key that's there now was there before, and is due in the same sweeps.
spec fn has_followed<K: Hashed, V: Plain>(
  before: Table<K, V>,
  slots: Slots<K, V>,
  queue: Queue<K, V>,
  sweeps: Sweeps,
) -> Bool {
  every key: K {
    if cell_of(slots, queue, key) is some(cell) {
      cell_of(before.slots, before.queue, key) is some(old_cell) and every sweep: Int {
        sweeps.is_due(sweep, cell) == before.sweeps.is_due(sweep, old_cell)
      }
    }
  }
}
