// Checks that a table parks no more keys than any arrangement of the slots would have to.

import cuckoo { Limits, Table }
import random
import ./helpers/pinned { Pinned }

const half_size = 32

// Keys join their two slots into groups, and a group has room for as many keys as it has slots.
fn keys_that_cannot_fit(keys: [Pinned<half_size>]) -> Int {
  var group_of = List.filled_by(2 * half_size, slot => slot)
  for key in keys {
    (from, to) = (group_of[key.lower], group_of[half_size + Int(key.upper)])
    group_of = group_of.map(group => if group == from { to } else { group })
  }

  var excess = 0
  for group in Set.of(group_of) {
    key_count = keys.count(key => group_of[key.lower] == group)
    excess += max(key_count - group_of.count(other => other == group), 0)
  }

  excess
}

// Keys use only the first `width` slots of each half, so that there are both short and long loops.
type Width = Int where 1 <= it <= half_size
type QueueCapacity = Int where 1 <= it <= 12
type MovesPerCall = Int where 1 <= it <= 4

test "once advancing ends, only keys that can't fit are parked" (
  width: Width,
  queue_capacity: QueueCapacity,
  moves_per_call: MovesPerCall,
  seed: u64,
) {
  var table = Table<Pinned<half_size>, u8>.new(Limits {
    slots: 2 * half_size,
    queue_capacity,
    moves_per_call,
  })

  var rng = random.new(seed), keys = List<Pinned<half_size>>()
  for _ in 0..40 {
    // These calls come while chains are under way.
    for _ in 0..rng.below(20) {
      if rng.below(3) == 0 and keys.size > 0 {
        _ = table.remove(keys.swap_remove(rng.below(keys.size)))
      } else if table.has_room() {
        key = Pinned<half_size> {
          lower: u8(rng.below(width)),
          upper: u8(rng.below(width)),
          id: rng.below(4),
        }

        _ = table.insert(key, 0)
        keys.push_unique(key)
      }
    }

    while table.advance() > 0 {}
    expect table.queued() == keys_that_cannot_fit(keys)
    expect table.parked() == table.queued()
  }
}
