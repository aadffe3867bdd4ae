// Finds where a key is.
//
// This takes a probe, whose key has already been hashed. The prover can't tell what an unknown hash
// would call, so only a function that doesn't hash can make claims about its looks and writes.

part of cuckoo

type Outcome = in_slot(Size) | in_queue(Size) | absent
type Search<V: Plain> { outcome: Outcome, value: V?, steps: Int }

// Which slot has a key is too random to branch on. So this chooses one by a tag, and has only
// branches that nearly always go the same way for a key that's there, or for one that isn't.
inline fn Table.search(self, probe: Probe<K>) -> Search<V> {
  proved require probe == @slots.probe(probe.key)
  claim identical(result.value, @value_of(probe.key)) and 1 <= result.steps <= 2 + @queued()
  claim match result.outcome {
    :in_slot(slot) =>
      (slot == probe.lower or slot == probe.upper) and @slots.look(probe, slot) is not none
    :in_queue(position) => position < @queued() and @queue.entries.at(position).key == probe.key
    :absent => result.value is none
  }

  claim has_taken<K, V>(result.steps)

  slot = @slots.likely_slot(probe)
  if @slots.look(probe, slot) is some(value) {
    return Search { outcome: :in_slot(slot), value, steps: 1 + Int(slot > probe.lower) }
  }

  // The lower slot's tag may have been another key's.
  if slot == probe.lower and @slots.look(probe, probe.upper) is some(value) {
    return Search { outcome: :in_slot(probe.upper), value, steps: 2 }
  }

  if @queued() == 0 { return Search { outcome: :absent, value: none, steps: 2 } }
  @search_queue(probe.key)
}

// This is apart from `search` so that its loop isn't inlined.
fn Table.search_queue(self, key: K) -> Search<V> {
  // An importer's `must not panic` needs these for the guards of the callers.
  claim result.outcome is not :in_slot(_) and 2 <= result.steps <= 2 + @queued()
  claim if result.outcome is :in_queue(position) { position < @queued() }

  if @queue.find(key) is some(position) {
    value = @queue.entries.at(position).value
    return Search { outcome: :in_queue(position), value, steps: 2 + position + 1 }
  }

  Search { outcome: :absent, value: none, steps: 2 + @queued() }
}
