// Stores or removes the caller's entry. Like the search, these take a probe and never hash a key.

part of cuckoo

// An insertion, up to its moves.
inline fn Table.store(edit self, probe: Probe<K>, value: V) -> Answer<V> fails QueueFull {
  proved require probe == @slots.probe(probe.key)
  spec previous = (old self).value_of(probe.key)

  claim fails == (previous is none and not (old self).has_room())
  claim if fails { identical(self, old self) }
  claim if succeeds {
    identical(@value_of(probe.key), some(value)) and identical(result.value, previous)
  }

  claim if succeeds { @size == old @size + Int(previous is none) }
  claim every other: K {
    other == probe.key or identical(@value_of(other), (old self).value_of(other))
  }

  claim @carries_sweeps_from(old self)
  claim if succeeds {
    identical(@outline(), (old self).outline().with_stored(probe.key, previous is none))
  }

  claim if previous is not none { @moves_left() == (old self).moves_left() }
  claim @queue.chain.moves == (old @queue).chain.moves
  claim if succeeds { 1 <= result.steps <= 3 + @limits.queue_capacity }
  claim if succeeds { has_taken<K, V>(result.steps) }
  claim if fails QueueFull { steps } { 1 <= steps <= 2 + @queued() and has_taken<K, V>(steps) }

  search = @search(probe)
  match search.outcome {
    :in_slot(slot) => @slots.set_value(probe, slot, value)
    :in_queue(position) => @queue.set_value(position, value)
    :absent => {
      if not @has_room() { fail QueueFull { steps: search.steps } }
      @add(probe, value)
    }
  }

  Answer { value: search.value, steps: search.steps + 1 }
}

// A removal, up to its moves.
inline fn Table.erase(edit self, probe: Probe<K>) -> Answer<V> {
  proved require probe == @slots.probe(probe.key)
  claim @value_of(probe.key) is none and identical(result.value, (old self).value_of(probe.key))
  claim @size == old @size - Int(result.value is not none)
  claim every other: K {
    other == probe.key or identical(@value_of(other), (old self).value_of(other))
  }

  claim @carries_sweeps_from(old self)
  claim identical(@outline(), (old self).outline().with_erased(probe.key))
  claim if result.value is none { identical(self, old self) }
  claim @queue.chain.moves == (old @queue).chain.moves or (old @queue).is_head(probe.key)
  claim 1 <= result.steps <= 3 + @limits.queue_capacity
  claim has_taken<K, V>(result.steps)

  search = @search(probe)
  match search.outcome {
    :in_slot(slot) => {
      prove @outline().seat_of(probe.key) == slot
      @slots.remove(probe, slot)
    }
    :in_queue(position) => {
      prove @outline().seat_of(probe.key) is none and @queue.line().keys.find(probe.key) == position
      dequeue(edit @queue, edit @sweeps, position)
    }
    :absent => return Answer { value: none, steps: search.steps }
  }

  // Even a queued key's removal can make room, since the chain that displaced it may have left
  // behind a key that could move out again.
  @retry.request()
  @size = @size -% 1
  Answer { value: search.value, steps: search.steps + 1 }
}

inline fn Table.add(edit self, probe: Probe<K>, value: V) {
  require @has_room()
  proved require probe == @slots.probe(probe.key) and @value_of(probe.key) is none
  claim writes() == 1
  claim identical(@outline(), (old self).outline().with_added(probe.key))
  claim @carries_sweeps_from(old self)
  claim identical(@value_of(probe.key), some(value)) and @size == old @size + 1
  claim every other: K {
    other == probe.key or identical(@value_of(other), (old self).value_of(other))
  }

  slot = if @slots.is_free(probe.lower) { probe.lower } else { probe.upper }
  if @slots.is_free(slot) {
    @sweeps.skip(@slot_location(slot))
    _ = @slots.put(probe, slot, value)
    proof filling_keeps_parking(old @slots, @queue, @slots, probe, slot)
  } else {
    @sweeps.skip(@queued_location(@queued()))
    @queue.push(Entry { key: probe.key, value })
  }

  @size = @size +% 1
}
