// If every key without a slot is jammed out, then no arrangement would give more keys a slot.

import ../hashing { Hashed }
import ../slots { Probe }
import ./jams { is_jammed, jam_is_closed }
import ./walk { exit, is_arranged }

pub spec data Placement<K: Hashed> { probe: Probe<K>, slot: Int }

// Whether each key is in one of its own slots, and no key or slot is used twice.
pub spec fn is_plan<K: Hashed>(plan: [Placement<K>]) -> Bool {
  plan.all_distinct(each => each.probe.key)
    and plan.all_distinct(each => each.slot)
    and every each in plan {
      each.slot == each.probe.lower or each.slot == each.probe.upper
    }
}

pub spec fn is_seated_or_jammed<K: Hashed>(seats: [Probe<K>?], probe: Probe<K>) -> Bool {
  seats.get(probe.lower) == some(some(probe))
    or seats.get(probe.upper) == some(some(probe))
    or (is_jammed(seats, probe.lower) and is_jammed(seats, probe.upper))
}

// A full slot that stands for one placement. A plan can't use more of a jam than all of it, and any
// key that it places outside the jams has a slot of its own outside them now.
spec fn counterpart<K: Hashed>(seats: [Probe<K>?], placement: Placement<K>) -> Int {
  probe = placement.probe
  if is_jammed(seats, placement.slot) { return placement.slot }
  if seats.get(probe.lower) == some(some(probe)) { probe.lower } else { probe.upper }
}

pub proof fn no_plan_is_better<K: Hashed>(seats: [Probe<K>?], plan: [Placement<K>]) {
  require is_arranged(seats) and is_plan(plan)
  require every each in plan { is_seated_or_jammed(seats, each.probe) }
  claim plan.size <= seats.count(seat => seat is not none)

  full = range_list(0, seats.size).filter(slot => seats[slot] is not none)
  prove every slot in 0..seats.size { seats[slot] is none or full.has(slot) } by {
    prove range_list(0, seats.size)[slot] == slot
  }

  prove every each in plan { seats.get(counterpart(seats, each)) is some(some(_)) }

  // No move leads out of a jam.
  jam_is_closed(seats)

  // Two placements can't share a counterpart, since a jam's occupants have no slot outside it.
  prove plan.all_distinct(each => counterpart(seats, each))
  pigeonhole(plan, each => counterpart(seats, each), full)
}
