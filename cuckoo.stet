// A hash table with a fixed ceiling on the steps of every call.
//
// Each key has two possible slots. If both are taken, its entry joins a small queue, and occupants
// are moved to their other slots to make room. A call makes only a few of those moves, and leaves
// the rest to later calls. Lookups search the queue too, so no entry is ever out of sight. If a
// chain of moves would never end, its entry is parked in the queue, until a removal may have made
// room for it.
//
// A sweep goes through the entries, by visiting one slot or cell of the queue in each call.
//
// A step is a look at one slot or queued entry, the storing or removal of the caller's entry, one
// move, a call of a sweep, or emptying the table. None of those has a loop, except over the table's
// sweeps, or the tags of one block of slots.
//
// This file has the calls. Their workings, and the terms that their claims use, are in table/.

pub module

must not panic

part table/search, table/changes, table/moves, table/locations, table/terms
part proofs/progress, proofs/sweeping

import ./hashing { Hashed }
import ./proofs/best { Placement, is_plan, is_seated_or_jammed, no_plan_is_better }
import ./proofs/ending { each_move_nears_the_end, longest_chain, moves_to_end }
import ./proofs/jams {
  ends_jammed, filling_keeps_chain, filling_keeps_jams, is_jammed, is_unbroken, move_keeps_jams,
}
import ./proofs/outline { Outline }
import ./proofs/walk { Walk }
import ./queue { Queue }
import ./retry { Retry }
import ./slots { Entry, Probe, Slots }
import ./steps { has_taken, writes }
import ./sweeps { Sweeps }

pub data Limits {
  // At best half of them can be filled, so allow three for each key.
  slots: Size,
  // The most entries that can be without a slot. Each adds a step to the ceiling.
  queue_capacity: Size = 16,
  // The most moves that one call makes. Each adds a step to the ceiling.
  moves_per_call: Size = 4,
} where slots >= 2 and queue_capacity >= 1 and moves_per_call >= 1

// The ceiling for `get`, which looks at two slots and then the queue.
pub fn Limits.max_lookup_steps(self) -> Int { 2 + @queue_capacity }

// The ceiling for every call: a lookup, a change to one entry, and then the moves.
pub fn Limits.max_steps(self) -> Int { @max_lookup_steps() + 1 + @moves_per_call }

// The most calls of `continue_sweep` that a sweep needs, counting the one that says it's finished.
pub fn Limits.max_sweep_calls(self) -> Int { @slots + @queue_capacity + 1 }

// The most calls of `advance` that it takes for one to return 0, if no key is added or removed
// meanwhile. That allows for the chain under way, and two tries for each queued entry.
pub fn Limits.max_advance_calls(self) -> i128 {
  i128(1 + 2 * @queue_capacity) * i128(@max_chain_moves()) + 1
}

// The value that the key had when the call began, if any, and the steps that the call took.
pub data Answer<V: Plain> { value: V?, steps: Int }

// A new key was refused, and the table is as it was. The steps went on looking for the key.
pub data QueueFull { steps: Int }

QueueFull is Shown {
  fn text(self) -> Text { "the table's queue has no room" }
}

// The number of keys that emptying the table dropped, and the steps that it took.
pub data Cleared { dropped: Int, steps: Int }

pub type Found<K: Hashed, V: Plain> = entry(K, V) | nothing | finished

// What one call of a sweep found, and the steps that it took.
pub data SweepAnswer<K: Hashed, V: Plain> { found: Found<K, V>, steps: Int }

// The table wasn't made with a sweep of this number.
pub data NoSuchSweep { sweep: Int }

NoSuchSweep is Shown {
  fn text(self) -> Text { "the table has no sweep {@sweep}" }
}

// It's unique because an accidental copy would allocate, and take time for every slot.
pub unique type Table<K: Hashed, V: Plain> {
  pub readonly limits: Limits,
  // The number of keys, including those in the queue.
  pub readonly size: Int,
  slots: Slots<K, V>,
  queue: Queue<K, V>,
  sweeps: Sweeps,
  retry: Retry,
} where sweeps.location_count == queue.entries.capacity() + slots.count()
  claim @slots.count() == @limits.slots and @queue.entries.capacity() == @limits.queue_capacity
  claim every method {
    @limits == old @limits
      and @seed() == (old self).seed()
      and @sweep_count() == (old self).sweep_count()
  }

  // So the size never wraps. It's kept with wrapping operators only because an importer's
  // `must not panic` would reject a guard that takes this claim to prove.
  claim @size == @slots.filled() + @queue.entries.size

  // No key is both in a slot and in the queue.
  claim every key: K { @slots.get(key) is none or @queue.get(key) is none }

  // No chain goes on for ever, whatever keys are added and removed meanwhile.
  claim @queue.chain.moves <= longest_chain(@slots.count())

  // No entry stays parked when there may be room for it.
  claim @retry.is_due or is_rightly_parked(@slots, @queue)

// Reserves all the memory that the table will ever use. This is the one call with no ceiling, so
// make it at startup. The seed chooses the keys' slots, and the same seed repeats a run exactly.
// `sweeps` is how many sweeps can be under way at once, and they're numbered from 0.
pub fn Table.new(limits: Limits, seed: u64 = 0, sweeps: Size = 0) -> Table<K, V> {
  claim result.limits == limits and result.size == 0 and result.queued() == 0
  claim every key: K { result.value_of(key) is none }
  claim result.seed() == seed and result.outline().is_blank()
  claim result.sweep_count() == sweeps and every sweep: Int { result.calls_to_finish(sweep) == 1 }
  claim terminates

  Table {
    limits,
    size: 0,
    slots: Slots.new(limits.slots, seed),
    queue: Queue.new(limits.queue_capacity),
    sweeps: Sweeps.new(sweeps, limits.queue_capacity + limits.slots),
    retry: Retry.new(),
  }
}

// Whether a new key would be accepted now.
pub fn Table.has_room(self) -> Bool {
  claim result == (@queued() < @limits.queue_capacity)

  @queue.has_room()
}

// The number of entries that have no slot, including the parked ones.
pub fn Table.queued(self) -> Size { @queue.entries.size }

// The number of queued entries whose chains were found to be endless, or were cut short. It leaves
// out any that are being tried again.
pub fn Table.parked(self) -> Size { @queue.parked }

// The number of sweeps that were asked for at startup.
pub fn Table.sweep_count(self) -> Size { @sweeps.count() }

// Finds a key's value, wherever its entry is. It makes no moves.
pub inline fn Table.get(self, key: K) -> Answer<V> {
  claim identical(result.value, @value_of(key))
  claim 1 <= result.steps <= @limits.max_lookup_steps()
  claim terminates
  claim never allocates
  claim never frees

  search = @search(@slots.probe(key))
  Answer { value: search.value, steps: search.steps }
}

// Stores a value, in place of the key's old one if it has one, and then advances. A new key is
// refused if the queue is full. A refusal makes no moves, so call `advance` before trying again.
// If that returns 0, the queue is full of parked entries, and only `remove` or `clear` can make
// room.
pub inline fn Table.insert(edit self, key: K, value: V) -> Answer<V> fails QueueFull {
  spec previous = (old self).value_of(key)

  claim fails == (previous is none and not (old self).has_room())
  claim if fails { identical(self, old self) }
  claim if succeeds {
    identical(@value_of(key), some(value)) and identical(result.value, previous)
  }

  claim if succeeds { @size == old @size + Int(previous is none) }
  claim every other: K {
    other == key or identical(@value_of(other), (old self).value_of(other))
  }

  claim @carries_sweeps_from(old self)
  claim if succeeds {
    identical(@outline(), (old self).outline().with_stored(key, previous is none).advanced())
  }

  claim if previous is not none { @moves_left() <= (old self).moves_left() }
  claim if succeeds { 1 <= result.steps <= @limits.max_steps() }
  claim if fails QueueFull { steps } { 1 <= steps <= @limits.max_lookup_steps() }
  claim terminates
  claim never allocates
  claim never frees

  stored = @store(@slots.probe(key), value)
  Answer { value: stored.value, steps: stored.steps + @advance() }
}

// Removes a key if it's there, and then advances.
pub inline fn Table.remove(edit self, key: K) -> Answer<V> {
  claim @value_of(key) is none and identical(result.value, (old self).value_of(key))
  claim @size == old @size - Int(result.value is not none)
  claim every other: K {
    other == key or identical(@value_of(other), (old self).value_of(other))
  }

  claim @carries_sweeps_from(old self)
  claim identical(@outline(), (old self).outline().with_erased(key).advanced())
  claim if result.value is none { @moves_left() <= (old self).moves_left() }
  claim 1 <= result.steps <= @limits.max_steps()
  claim terminates
  claim never allocates
  claim never frees

  erased = @erase(@slots.probe(key))
  Answer { value: erased.value, steps: erased.steps + @advance() }
}

// Removes every key, including those that are waiting or parked, and finishes every sweep. The
// table then behaves as a new one would, though the old entries' bytes stay in its memory.
pub fn Table.clear(edit self) -> Cleared {
  claim result.dropped == old @size and result.steps == 1
  claim @size == 0 and @queued() == 0 and @parked() == 0 and @outline().is_blank()
  claim every key: K { @value_of(key) is none }
  claim every sweep: Int { @calls_to_finish(sweep) == 1 }
  claim @carries_sweeps_from(old self)
  claim terminates
  claim never allocates
  claim never frees

  @slots.clear()
  @queue.clear()
  @sweeps.finish_all()
  @retry.reset()
  Cleared { dropped: replace(edit @size, 0), steps: 1 }
}

// Makes up to `moves_per_call` moves, and returns the steps that it took, which are 0 if there was
// nothing to do. Every change ends with this, and a cycle that has time to spare can call it too.
pub inline fn Table.advance(edit self) -> Int {
  claim every key: K { identical(@value_of(key), (old self).value_of(key)) }
  claim @size == old @size and @queued() <= (old self).queued()
  claim if result < @limits.moves_per_call { @parked() == @queued() and not @retry.is_due }
  claim if result < @limits.moves_per_call { @is_best_arranged() } by {
    settled_table_is_best(self)
  }

  claim @carries_sweeps_from(old self)
  claim @moves_left() + result <= (old self).moves_left()
  claim identical(@outline(), (old self).outline().advanced())
  claim 0 <= result <= @limits.moves_per_call
  claim terminates
  claim never allocates
  claim never frees

  if @queued() > 0 { return @make_moves() }
  @retry.reset()
  0
}

// Starts a sweep of the keys that are in the table now, even if it was already under way, and
// returns the steps that it took.
pub fn Table.start_sweep(edit self, sweep: Int) -> Int fails NoSuchSweep {
  claim fails == (sweep < 0 or sweep >= @sweep_count())
  claim if fails { identical(self, old self) } else { @differs_only_in(sweep, old self) }
  claim if succeeds {
    every key: K { @owes(sweep, key) == (@value_of(key) is not none) }
  }

  claim if succeeds { result == 1 }
  claim terminates
  claim never allocates
  claim never frees

  if not @sweeps.has(sweep) { fail NoSuchSweep { sweep } }
  @sweeps.restart(sweep)
  1
}

// Takes a sweep forward. Each key that was in the table at its start comes once, with the value
// that it has now, unless it's removed first. A sweep that was never started has finished.
pub fn Table.continue_sweep(edit self, sweep: Int) -> SweepAnswer<K, V> fails NoSuchSweep {
  claim fails == (sweep < 0 or sweep >= @sweep_count())
  claim if fails { identical(self, old self) } else { @differs_only_in(sweep, old self) }
  claim if succeeds and result.found is :entry(key, value) {
    (old self).owes(sweep, key) and identical(@value_of(key), some(value))
  }

  claim if succeeds {
    every key: K {
      @owes(sweep, key) == ((old self).owes(sweep, key) and not result.hands_over(key))
    }
  }

  claim if succeeds and result.found is :finished {
    every key: K { not @owes(sweep, key) }
  }

  claim if succeeds {
    (result.found is :finished) == ((old self).calls_to_finish(sweep) == 1)
  }

  claim @calls_to_finish(sweep) == max((old self).calls_to_finish(sweep) - 1, 1)
  claim if succeeds { result.steps == 1 }
  claim terminates
  claim never allocates
  claim never frees

  if not @sweeps.has(sweep) { fail NoSuchSweep { sweep } }
  location = @sweeps.next(sweep) else return SweepAnswer { found: :finished, steps: 1 }
  entry = @entry_at(location) else return SweepAnswer { found: :nothing, steps: 1 }
  SweepAnswer { found: :entry(entry.key, entry.value), steps: 1 }
}
