// Ties the table to the model of its chains, to show that its moves make progress.

part of cuckoo

spec fn walk_of<K: Hashed, V: Plain>(slots: Slots<K, V>, queue: Queue<K, V>) -> Walk<K> {
  require queue.has_head()
  claim result.is_valid()

  Walk { seats: slots.seats(), head: slots.probe(queue.head().key), chain: queue.chain }
}

// The head's chain has to end, then each waiting entry's, and then any that are tried again.
spec fn moves_needed<K: Hashed, V: Plain>(
  slots: Slots<K, V>,
  queue: Queue<K, V>,
  is_retry_due: Bool,
) -> Int {
  chain = longest_chain(slots.count())
  retries = if is_retry_due { queue.entries.size * chain } else { 0 }
  if not queue.has_head() { return retries }
  moves_to_end(walk_of(slots, queue)) + (queue.entries.size - queue.parked - 1) * chain + retries
}
