// All that decides which keys a table accepts, and what each call does to that.
//
// An outline leaves out the values, the sweeps, the stale blocks and where the ring starts. Each
// call is proved to change it just as it's changed here, so none of those can make a difference.

import ../chain { Chain }
import ../cuckoo { Limits }
import ../hashing { Hashed }
import ../slots { Layout, Probe }

// The queue's keys, with the parked ones first.
pub spec data Line<K: Hashed> { keys: List<K>, parked: Int, chain: Chain<K> }

pub spec fn Line.empty() -> Line<K> { Line { keys: [], parked: 0, chain: Chain.new() } }

spec fn Line.has_head(self) -> Bool { 0 <= @parked < @keys.size }

pub spec fn Line.pushed(self, key: K) -> Line<K> { Line { ..self, keys: @keys + [key] } }

pub spec fn Line.with_head_parked(self) -> Line<K> {
  Line { ..self, parked: @parked + 1, chain: Chain.new() }
}

pub spec fn Line.with_head_replaced(self, displaced: K) -> Line<K> {
  if not @has_head() { return self }
  chain = @chain.after_move(@keys[@parked])
  line = Line { ..self, keys: @keys.with_item_at(@parked, displaced), chain }
  if chain.would_repeat(displaced) { line.with_head_parked() } else { line }
}

pub spec fn Line.without(self, position: Int) -> Line<K> {
  if position < 0 or position >= @keys.size { return self }
  last = @keys.size - 1
  if position > @parked {
    return Line { ..self, keys: @keys.with_item_at(position, @keys[last])[..last] }
  }

  keys = @keys.with_item_at(position, @keys[0])[1..]
  if position == @parked {
    Line { ..self, keys, chain: Chain.new() }
  } else {
    Line { ..self, keys, parked: @parked - 1 }
  }
}

pub spec data Outline<K: Hashed> {
  limits: Limits,
  layout: Layout,
  seats: List<Probe<K>?>,
  line: Line<K>,
  is_retry_due: Bool,
  retry_delay: Int,
}

spec fn Outline.is_free(self, slot: Int) -> Bool { @seats.get(slot) is some(none) }

spec fn Outline.has_in(self, slot: Int, key: K) -> Bool {
  @seats.get(slot) is some(some(probe)) and probe.key == key
}

pub spec fn Outline.seat_of(self, key: K) -> Int? {
  probe = @layout.probe(key)
  if @has_in(probe.lower, key) { return probe.lower }
  if @has_in(probe.upper, key) { probe.upper } else { none }
}

// Whether nothing is left of any earlier call.
pub spec fn Outline.is_blank(self) -> Bool {
  (every seat in @seats { seat is none })
    and identical(@line, Line<K>.empty())
    and not @is_retry_due
    and @retry_delay == 0
}

// The key is new, and the queue has room.
pub spec fn Outline.with_added(self, key: K) -> Outline<K> {
  opaque

  probe = @layout.probe(key)
  slot = if @is_free(probe.lower) { probe.lower } else { probe.upper }
  if @is_free(slot) {
    Outline { ..self, seats: @seats.with_item_at(slot, some(probe)) }
  } else {
    Outline { ..self, line: @line.pushed(key) }
  }
}

pub spec fn Outline.with_stored(self, key: K, is_new: Bool) -> Outline<K> {
  if is_new { @with_added(key) } else { self }
}

pub spec fn Outline.with_erased(self, key: K) -> Outline<K> {
  opaque

  if @seat_of(key) is some(slot) {
    return Outline { ..self, seats: @seats.with_item_at(slot, none), is_retry_due: true }
  }

  position = @line.keys.find(key) else return self
  Outline { ..self, line: @line.without(position), is_retry_due: true }
}

pub spec fn Outline.with_head_chosen(self) -> Outline<K> {
  opaque

  is_cut_short = @line.has_head() and @line.chain.moves >= @limits.max_chain_moves()
  line = if is_cut_short { @line.with_head_parked() } else { @line }
  is_retry_due = @is_retry_due or is_cut_short
  if not is_retry_due or line.chain.moves > 0 { return Outline { ..self, line, is_retry_due } }
  if line.has_head() and @retry_delay < @limits.max_retry_delay() {
    Outline { ..self, line, is_retry_due, retry_delay: @retry_delay + 1 }
  } else {
    Outline { ..self, line: Line { ..line, parked: 0 }, is_retry_due: false, retry_delay: 0 }
  }
}

pub spec fn Outline.with_head_moved(self) -> Outline<K> {
  opaque

  if not @line.has_head() { return self }
  probe = @layout.probe(@line.keys[@line.parked])
  slot = probe.slot(@line.chain.next_half())
  occupant = @seats.get(slot) else return self
  line = match occupant {
    some(displaced) => @line.with_head_replaced(displaced.key)
    none => @line.without(@line.parked)
  }

  Outline { ..self, seats: @seats.with_item_at(slot, some(probe)), line }
}

pub spec fn Outline.after_moves(self, moves: Int) -> Outline<K> {
  decreases moves

  if moves <= 0 { return self }
  chosen = @with_head_chosen()
  if chosen.line.has_head() { chosen.with_head_moved().after_moves(moves - 1) } else { chosen }
}

pub spec fn Outline.advanced(self) -> Outline<K> {
  opaque

  if @line.keys.size > 0 { return @after_moves(@limits.moves_per_call) }
  Outline { ..self, is_retry_due: false, retry_delay: 0 }
}
