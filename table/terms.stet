// The terms that the calls' claims are written in. None of them is ever run, and a user's own
// claims can use the ones that are `pub`.

part of cuckoo

// The seed that the table was made with.
pub spec fn Table.seed(self) -> u64 { @slots.layout.seed }

// The value that `get` finds.
pub spec fn Table.value_of(self, key: K) -> V? { @slots.get(key) else @queue.get(key) }

// The most moves that can be made before there's nothing left to do, if no key is added or removed
// meanwhile.
pub spec fn Table.moves_left(self) -> Int {
  claim 0 <= result <= @queue.chain.moves + 2 * @queued() * (12 * @limits.slots + 32)

  moves_needed(@slots, @queue, @retry.is_due)
}

// Whether no arrangement of the table's keys would give more of them a slot.
pub spec fn Table.is_best_arranged(self) -> Bool {
  opaque

  every plan: List<Placement<K>> {
    if @could_follow(plan) { plan.size <= @size - @queued() }
  }
}

// Whether a sweep has yet to hand over this key.
pub spec fn Table.owes(self, sweep: Int, key: K) -> Bool {
  claim if result { @value_of(key) is not none }

  location_of(@slots, @queue, key) is some(location) and @sweeps.is_due(sweep, location)
}

// The most calls that a sweep still needs, counting the one that says it's finished.
pub spec fn Table.calls_to_finish(self, sweep: Int) -> Int {
  claim 1 <= result <= @limits.slots + @limits.queue_capacity + 1

  @sweeps.left(sweep) + 1
}

// Whether each sweep owes the keys that it did, less any that have gone, and is no further from its
// finish.
pub spec fn Table.carries_sweeps_from(self, before: Table<K, V>) -> Bool {
  every sweep: Int {
    @calls_to_finish(sweep) <= before.calls_to_finish(sweep) and every key: K {
      @owes(sweep, key) == (before.owes(sweep, key) and @value_of(key) is not none)
    }
  }
}

// Whether nothing but this one sweep has changed.
pub spec fn Table.differs_only_in(self, sweep: Int, before: Table<K, V>) -> Bool {
  identical(self, Table { ..before, sweeps: @sweeps })
    and @sweeps.differs_only_in(sweep, before.sweeps)
}

// All that decides which keys the table will accept.
internal spec fn Table.outline(self) -> Outline<K> {
  Outline {
    limits: @limits,
    layout: @slots.layout,
    seats: @slots.seats(),
    line: @queue.line(),
    is_retry_due: @retry.is_due,
    retry_delay: @retry.delay,
  }
}

pub spec fn SweepAnswer.hands_over(self, key: K) -> Bool {
  @found is :entry(found, _) and found == key
}
