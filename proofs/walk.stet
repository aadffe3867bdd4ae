// One chain of moves, as the proofs see it: only the keys, and where they are.
//
// - ending.stet shows that every chain ends.
// - jams.stet shows that a key is only parked while no moves could make room for it.
// - best.stet shows that the keys which then have slots are as many as could.
// - progress.stet ties those to the real table.

import ../chain { Chain }
import ../hashing { Hashed }
import ../slots { Probe }

pub spec data Walk<K: Hashed> {
  // The key in each slot.
  seats: List<Probe<K>?>,
  head: Probe<K>,
  chain: Chain<K>,
}

// Whether a key has one slot in each half.
pub spec fn fits<K: Hashed>(probe: Probe<K>, slot_count: Int) -> Bool {
  probe.lower < slot_count / 2 <= probe.upper < slot_count
}

pub spec fn is_arranged<K: Hashed>(seats: [Probe<K>?]) -> Bool {
  every slot in 0..seats.size {
    if seats[slot] is some(probe) {
      fits(probe, seats.size) and (slot == probe.lower or slot == probe.upper)
    }
  }
}

pub spec fn holds<K: Hashed>(seats: [Probe<K>?], key: K) -> Bool {
  any slot in 0..seats.size { seats[slot] is some(probe) and probe.key == key }
}

// Where a slot's occupant would go if it were displaced.
pub spec fn exit<K: Hashed>(seats: [Probe<K>?], slot: Int) -> Int? {
  probe = try (seats.get(slot) else none)
  if slot == probe.lower { probe.upper } else { probe.lower }
}

pub spec fn Walk.is_valid(self) -> Bool {
  @seats.size <= Size.largest() and is_arranged(@seats) and fits(@head, @seats.size)
}

// The slot that the head takes next.
pub spec fn Walk.to(self) -> Int {
  if @chain.moves % 2 == 0 { @head.lower } else { @head.upper }
}

// The head's other slot, which it has just left, unless the chain is new.
pub spec fn Walk.from(self) -> Int {
  if @chain.moves % 2 == 0 { @head.upper } else { @head.lower }
}

pub spec fn Walk.finds_room(self) -> Bool { exit(@seats, @to()) is none }

// The walk after one move. If that found room, only its seats mean anything.
pub spec fn Walk.moved(self) -> Walk<K> {
  opaque

  claim if @is_valid() {
    result.is_valid()
      and result.seats == @seats.with_item_at(@to(), some(@head))
      and result.chain == @chain.after_move(@head.key)
  }

  claim if @is_valid() and not @finds_room() {
    @seats[@to()] == result.head and result.from() == @to() and exit(@seats, @to()) == result.to()
  }

  if not @is_valid() { return self }
  Walk {
    seats: @seats.with_item_at(@to(), some(@head)),
    head: @seats[@to()] else @head,
    chain: @chain.after_move(@head.key),
  }
}

// Whether the next move ends with its displaced key being parked.
pub spec fn Walk.parks(self) -> Bool {
  not @finds_room() and @moved().chain.would_repeat(@moved().head.key)
}

pub spec fn Walk.is_ending(self) -> Bool { @finds_room() or @parks() }
