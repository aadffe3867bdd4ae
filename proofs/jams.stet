// A key is only parked if its slots are jammed, and they stay jammed until a key is removed.
//
// A *jam* is a set of full slots whose occupants have nowhere to go but to each other's slots. No
// moves can make room in one.

import ../chain { is_renewal }
import ../hashing { Hashed }
import ../slots { Probe }
import ./walk { Walk, exit, holds }

type Region = SpecSet<Int>

// Whether the slot is full, and its occupant could only move within the region.
spec fn leads_into<K: Hashed>(seats: [Probe<K>?], slot: Int, region: Region) -> Bool {
  exit(seats, slot) is some(next) and region.has(next)
}

spec fn is_jam<K: Hashed>(seats: [Probe<K>?], region: Region) -> Bool {
  every slot: Int {
    if region.has(slot) { leads_into(seats, slot, region) }
  }
}

// Whether a slot is in a jam, while no chain is under way.
pub spec fn is_jammed<K: Hashed>(seats: [Probe<K>?], slot: Int) -> Bool {
  opaque

  any region: Region { region.has(slot) and is_jam(seats, region) }
}

pub proof fn jam_is_closed<K: Hashed>(seats: [Probe<K>?]) {
  claim every slot: Int {
    if is_jammed(seats, slot) { exit(seats, slot) is some(next) and is_jammed(seats, next) }
  }

  unfold is_jammed
}

// Whether the chain can't leave a region, even if it has empty slots.
spec fn confines<K: Hashed>(walk: Walk<K>, region: Region) -> Bool {
  region.has(walk.from()) and region.has(walk.to()) and every slot: Int {
    if region.has(slot) and exit(walk.seats, slot) is some(next) { region.has(next) }
  }
}

// A chain that enters a jam leaves an intruder there, which may have somewhere else to go. But the
// chain can't then leave the jam, or be confined to a part of it, without displacing the intruder.
spec fn is_entered_jam<K: Hashed>(walk: Walk<K>, region: Region, intruder: Int) -> Bool {
  region.has(walk.from())
    and region.has(walk.to())
    and exit(walk.seats, intruder) is not none
    and (every slot: Int {
      if region.has(slot) and slot != intruder { leads_into(walk.seats, slot, region) }
    })
    and every part: Region {
      if confines(walk, part) { part.has(intruder) }
    }
}

// Whether a slot will be in a jam when this chain ends.
pub spec fn ends_jammed<K: Hashed>(walk: Walk<K>, slot: Int) -> Bool {
  opaque

  claim if is_jammed(walk.seats, slot) { result }

  is_jammed(walk.seats, slot) or any region: Region {
    any intruder: Int { region.has(slot) and is_entered_jam(walk, region, intruder) }
  }
}

// The slots that the chain has taken since its landmark was placed. Every occupant but the
// landmark came from one of them.
spec fn has_visited<K: Hashed>(walk: Walk<K>, region: Region) -> Bool {
  region.has(walk.from())
    and (walk.chain.landmark.item() is some(key)
      and (key == walk.head.key or holds(walk.seats, key)))
    and (if walk.chain.landmark.item() == walk.head.key { region.has(walk.head.lower) })
    and every slot: Int {
      if walk.seats.get(slot) is some(some(probe)) and walk.chain.landmark.item() == probe.key {
        region.has(probe.lower)
      } else {
        not region.has(slot) or leads_into(walk.seats, slot, region)
      }
    }
}

// Whether no removal has come between the chain and its landmark.
pub spec fn is_unbroken<K: Hashed>(walk: Walk<K>) -> Bool {
  opaque

  claim if walk.chain.moves == 0 { result }

  walk.chain.moves == 0 or any region: Region { has_visited(walk, region) }
}

// Whether a slot is jammed after the next move, or will be when the chain ends.
spec fn stays_jammed<K: Hashed>(walk: Walk<K>, slot: Int) -> Bool {
  if walk.is_ending() {
    is_jammed(walk.moved().seats, slot)
  } else {
    ends_jammed(walk.moved(), slot)
  }
}

pub proof fn move_keeps_jams<K: Hashed>(walk: Walk<K>) {
  require walk.is_valid() and is_unbroken(walk) and not holds(walk.seats, walk.head.key)
  require not walk.parks() or not holds(walk.moved().seats, walk.moved().head.key)
  claim every slot: Int {
    if ends_jammed(walk, slot) { stays_jammed(walk, slot) }
  }

  claim parks_rightly(walk)

  if walk.chain.moves == 0 {
    move_from_region(walk, Region())
  } else {
    prove every visited: Region {
      if has_visited(walk, visited) {
        parks_rightly(walk) and every slot: Int {
          if ends_jammed(walk, slot) { stays_jammed(walk, slot) }
        }
      }
    } by {
      move_from_region(walk, visited)
    }
  }
}

// Whether the next move parks a key only if its slots are jammed, and leaves the chain unbroken.
spec fn parks_rightly<K: Hashed>(walk: Walk<K>) -> Bool {
  next = walk.moved()
  if walk.parks() {
    is_jammed(next.seats, next.head.lower) and is_jammed(next.seats, next.head.upper)
  } else {
    walk.finds_room() or is_unbroken(next)
  }
}

proof fn move_from_region<K: Hashed>(walk: Walk<K>, visited: Region) {
  require walk.is_valid() and not holds(walk.seats, walk.head.key)
  require walk.chain.moves == 0 or has_visited(walk, visited)
  require not walk.parks() or not holds(walk.moved().seats, walk.moved().head.key)
  claim every slot: Int {
    if ends_jammed(walk, slot) { stays_jammed(walk, slot) }
  }

  claim parks_rightly(walk)

  next = walk.moved()
  now_visited = (if is_renewal(walk.chain.moves) { Region() } else { visited }).with_key(walk.to())
  if not walk.finds_room() { move_visits(walk, visited, now_visited) }
  if walk.parks() {
    prove is_jam(next.seats, now_visited) and confines(next, now_visited)
    unfold is_jammed
  }

  prove every slot: Int {
    if ends_jammed(walk, slot) { stays_jammed(walk, slot) }
  } by {
    slot_stays_jammed(walk, slot)
    if walk.parks() { loop_closes_jam(next, now_visited, slot) }
  }
}

proof fn move_visits<K: Hashed>(walk: Walk<K>, visited: Region, now_visited: Region) {
  require walk.is_valid() and not holds(walk.seats, walk.head.key) and not walk.finds_room()
  require walk.chain.moves == 0 or has_visited(walk, visited)
  require now_visited
    == (if is_renewal(walk.chain.moves) { Region() } else { visited }).with_key(walk.to())
  claim has_visited(walk.moved(), now_visited)
}

proof fn slot_stays_jammed<K: Hashed>(walk: Walk<K>, slot: Int) {
  require walk.is_valid() and ends_jammed(walk, slot)

  spec next = walk.moved()
  spec goal = if walk.finds_room() { is_jammed(next.seats, slot) } else { ends_jammed(next, slot) }
  claim goal

  unfold ends_jammed
  unfold is_jammed
  prove every region: Region {
    if region.has(slot) and is_jam(walk.seats, region) { goal }
  } by {
    move_near_jam(walk, region)
  }

  prove every region: Region {
    every intruder: Int {
      if region.has(slot) and is_entered_jam(walk, region, intruder) { goal }
    }
  } by {
    move_in_jam(walk, region, intruder)
  }
}

proof fn move_near_jam<K: Hashed>(walk: Walk<K>, region: Region) {
  require walk.is_valid() and is_jam(walk.seats, region)
  claim if region.has(walk.to()) {
    not walk.finds_room() and is_entered_jam(walk.moved(), region, walk.to())
  } else {
    is_jam(walk.moved().seats, region)
  }
}

proof fn move_in_jam<K: Hashed>(walk: Walk<K>, region: Region, intruder: Int) {
  require walk.is_valid() and is_entered_jam(walk, region, intruder)
  claim not walk.finds_room()
  claim if walk.to() == intruder {
    is_jam(walk.moved().seats, region)
  } else {
    is_entered_jam(walk.moved(), region, intruder)
  }

  // A move only turns one key round, so it can't shut the chain off from the intruder.
  prove every part: Region {
    if confines(walk.moved(), part) { confines(walk, part) }
  }
}

// An endless chain has a jam of its own, which takes in any intruder.
proof fn loop_closes_jam<K: Hashed>(walk: Walk<K>, own: Region, slot: Int) {
  require is_jam(walk.seats, own) and confines(walk, own) and ends_jammed(walk, slot)
  claim is_jammed(walk.seats, slot)

  unfold ends_jammed
  unfold is_jammed
  prove every region: Region {
    every intruder: Int {
      if region.has(slot) and is_entered_jam(walk, region, intruder) { is_jammed(walk.seats, slot) }
    }
  } by {
    prove is_jam(walk.seats, region.union(own))
  }
}

pub proof fn filling_keeps_jams<K: Hashed>(seats: [Probe<K>?], empty: Int, probe: Probe<K>) {
  require 0 <= empty < seats.size and seats[empty] is none

  spec filled = seats.with_item_at(empty, some(probe))
  claim every slot: Int {
    if is_jammed(seats, slot) { is_jammed(filled, slot) }
  }

  unfold is_jammed
}

pub proof fn filling_keeps_chain<K: Hashed>(walk: Walk<K>, empty: Int, probe: Probe<K>) {
  require 0 <= empty < walk.seats.size and walk.seats[empty] is none
  require probe.key != walk.head.key and not holds(walk.seats, probe.key)

  spec filled = Walk { ..walk, seats: walk.seats.with_item_at(empty, some(probe)) }
  claim if is_unbroken(walk) { is_unbroken(filled) }
  claim every slot: Int {
    if ends_jammed(walk, slot) { ends_jammed(filled, slot) }
  }

  unfold is_unbroken
  unfold ends_jammed

  prove every part: Region {
    if confines(filled, part) { confines(walk, part) }
  }
}
