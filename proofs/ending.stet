// Every chain finds room or is parked, within a number of moves that's linear in the slots.
//
// Each key that's placed points back to the slot that it left. So the moves that follow a landmark
// lay a trail back to it. The trail can't grow for ever, and a chain that meets it follows it back
// and displaces the landmark. That's one *lap*. The landmark then starts a lap from its upper slot,
// and after that one it would repeat its first move, so it's parked.

import ../chain { is_renewal }
import ../hashing { Hashed }
import ./walk { Walk, exit }

// The most moves that a new chain can make.
pub spec fn longest_chain(slot_count: Int) -> Int { 12 * slot_count + 32 }

// The moves until the chain ends, if nothing else changes meanwhile.
pub spec fn moves_to_end<K: Hashed>(walk: Walk<K>) -> Int {
  opaque

  claim 1 <= result <= walk.chain.moves + longest_chain(walk.seats.size)

  count_moves(walk, walk.chain.moves + longest_chain(walk.seats.size))
}

pub proof fn each_move_nears_the_end<K: Hashed>(walk: Walk<K>) {
  require walk.is_valid() and not walk.is_ending()
  claim moves_to_end(walk.moved()) < moves_to_end(walk)

  next = walk.moved()
  budget = walk.chain.moves + longest_chain(walk.seats.size)
  next_budget = next.chain.moves + longest_chain(walk.seats.size)
  every_chain_ends(walk, budget)

  // The next walk ends within either budget, so both give it the same count.
  every_chain_ends(next, next_budget)
  any_ample_budget_will_do(next, budget - 1, next_budget)
}

spec fn count_moves<K: Hashed>(walk: Walk<K>, budget: Int) -> Int {
  decreases budget
  claim 1 <= result <= max(budget, 1)

  if budget <= 1 or walk.is_ending() { 1 } else { 1 + count_moves(walk.moved(), budget - 1) }
}

spec fn ends_within<K: Hashed>(walk: Walk<K>, budget: Int) -> Bool {
  decreases budget

  budget >= 1 and (walk.is_ending() or ends_within(walk.moved(), budget - 1))
}

proof fn any_ample_budget_will_do<K: Hashed>(walk: Walk<K>, one: Int, other: Int) {
  require ends_within(walk, one) and ends_within(walk, other)
  decreases one
  claim count_moves(walk, one) == count_moves(walk, other)

  if not walk.is_ending() { any_ample_budget_will_do(walk.moved(), one - 1, other - 1) }
}

// The chain runs on to a renewal that's late enough for the landmark to outlast two laps.
proof fn every_chain_ends<K: Hashed>(walk: Walk<K>, budget: Int) {
  require walk.is_valid()
  require budget
    >= min(walk.chain.moves, (1 << 64) - walk.chain.moves) + longest_chain(walk.seats.size)
  decreases budget
  claim ends_within(walk, budget)

  if walk.chain.moves <= 1 << 63 {
    renewal = first_renewal_from(32, max(walk.chain.moves, 4 * walk.seats.size + 1))
    ends_after_renewal(walk, renewal, budget)
  } else if not walk.is_ending() {
    every_chain_ends(walk.moved(), budget - 1)
  }
}

spec fn first_renewal_from(renewal: u64, least: Int) -> u64 {
  require renewal >= 32 and renewal.is_power_of_two() and least <= 1 << 63
  decreases least - renewal
  claim result.is_power_of_two() and max(renewal, least) <= result <= max(renewal, 2 * least - 1)

  if renewal >= least { renewal } else { first_renewal_from(2 * renewal, least) }
}

proof fn ends_after_renewal<K: Hashed>(walk: Walk<K>, renewal: u64, budget: Int) {
  require walk.is_valid() and renewal >= 32 and renewal.is_power_of_two()
  require walk.chain.moves <= renewal and 4 * walk.seats.size < renewal
  require budget >= renewal - walk.chain.moves + 4 * walk.seats.size
  decreases budget
  claim ends_within(walk, budget)

  if walk.chain.moves == renewal {
    // The next renewal is at twice this one, which leaves time for both laps.
    prove is_kept(renewal, renewal + 4 * walk.seats.size)
    lap_ends(walk, renewal + 4 * walk.seats.size, budget)
  } else if not walk.is_ending() {
    ends_after_renewal(walk.moved(), renewal, budget - 1)
  }
}

// Whether the landmark is kept from after this many moves until the deadline.
spec fn is_kept(after: Int, deadline: Int) -> Bool {
  deadline < 1 << 64 and every moves: u64 {
    if after < moves < deadline { not is_renewal(moves) }
  }
}

// The moves that it may take after the landmark is displaced from this slot.
spec fn next_lap(slot: Int, slot_count: Int) -> Int {
  if slot < slot_count / 2 { 2 * slot_count } else { 0 }
}

// The trail starts at the landmark, and each later slot's occupant points to the slot before.
spec fn is_trail<K: Hashed>(walk: Walk<K>, trail: [Int]) -> Bool {
  trail.size >= 1
    and (every slot in trail { 0 <= slot < walk.seats.size })
    and trail.all_distinct(slot => slot)
    and (walk.seats[trail[0]] is some(probe) and walk.chain.landmark.item() == probe.key)
    and every i in 1..trail.size { exit(walk.seats, trail[i]) == trail[i - 1] }
}

// The head is the landmark, or is about to become it.
proof fn lap_ends<K: Hashed>(walk: Walk<K>, deadline: Int, budget: Int) {
  require walk.is_valid() and is_kept(walk.chain.moves, deadline)
  require is_renewal(walk.chain.moves) or walk.chain.landmark.item() == walk.head.key
  require min(budget, deadline - walk.chain.moves)
    >= 2 * walk.seats.size + next_lap(walk.to(), walk.seats.size)
  decreases (budget, 0)
  claim ends_within(walk, budget)

  if not walk.is_ending() {
    way_out_ends(walk.moved(), [walk.to()], deadline, budget - 1)
  }
}

// The head has just left the end of the trail.
proof fn way_out_ends<K: Hashed>(walk: Walk<K>, trail: [Int], deadline: Int, budget: Int) {
  require walk.is_valid() and is_kept(walk.chain.moves - 1, deadline)
  require is_trail(walk, trail) and walk.from() == trail[trail.size - 1]
  require min(budget, deadline - walk.chain.moves)
    >= 2 * walk.seats.size - trail.size + next_lap(trail[0], walk.seats.size)
  decreases (budget, 1)
  claim ends_within(walk, budget)

  pigeonhole_in_range(trail, slot => slot, 0, walk.seats.size)
  if trail.find(walk.to()) is some(at) {
    way_back_ends(walk, trail[..at + 1], deadline, budget)
  } else if not walk.is_ending() {
    way_out_ends(walk.moved(), trail + [walk.to()], deadline, budget - 1)
  }
}

// The head is about to take the end of the trail.
proof fn way_back_ends<K: Hashed>(walk: Walk<K>, trail: [Int], deadline: Int, budget: Int) {
  require walk.is_valid() and is_kept(walk.chain.moves - 1, deadline)
  require is_trail(walk, trail) and walk.to() == trail[trail.size - 1]
  require min(budget, deadline - walk.chain.moves)
    >= trail.size + next_lap(trail[0], walk.seats.size)
  decreases (budget, 0)
  claim ends_within(walk, budget)

  if walk.is_ending() { return }
  if trail.size == 1 {
    lap_ends(walk.moved(), deadline, budget - 1)
  } else {
    way_back_ends(walk.moved(), trail[..trail.size - 1], deadline, budget - 1)
  }
}
