// Runs the same calls on a table and on a Map, through the package's public names alone.

import cuckoo { Table }
import random
import ./helpers/drawing { Shape }

type SmallKey = Int where 0 <= it < 64
type Call = insert(SmallKey, u16) | remove(SmallKey) | advance | clear

fn compare_with_map(shape: Shape<64>, seed: u64, calls: [Call]) {
  limits = shape.limits()
  var table = Table<Int, u16>.new(limits, seed), model = Map<Int, u16>()
  for call in calls {
    expect make_call(edit table, edit model, call) <= limits.max_steps()
    expect table.size == model.size and table.queued() <= limits.queue_capacity
    expect table.has_room() == (table.queued() < limits.queue_capacity)
    for key in 0..64 {
      answer = table.get(key)
      expect answer.value == model.get(key) and 1 <= answer.steps <= limits.max_lookup_steps()
    }
  }
}

// Returns the steps that the table reported.
fn make_call(edit table: Table<Int, u16>, edit model: Map<Int, u16>, call: Call) -> Int {
  match call {
    :insert(key, value) => {
      should_accept = table.has_room() or model.has(key)
      answer = table.insert(key, value) catch refusal {
        expect not should_accept
        return refusal.steps
      }

      expect should_accept and answer.value == model.get(key)
      model[key] = value
      answer.steps
    }
    :remove(key) => {
      answer = table.remove(key)
      expect answer.value == model.swap_remove(key)
      answer.steps
    }
    :advance => table.advance()
    :clear => {
      cleared = table.clear()
      expect cleared.dropped == model.size
      model.clear()
      cleared.steps
    }
  }
}

test "a table agrees with a Map" (shape: Shape<64>, seed: u64, calls: List<Call>) {
  compare_with_map(shape, seed, calls)

  // A table that's emptied so often never holds many keys.
  compare_with_map(shape, seed, calls.filter(call => call is not :clear))
}

// Generated lists are seldom long enough to fill the slots.
test "a crowded table agrees with a Map" (shape: Shape<64>, seed: u64) {
  var rng = random.new(seed), calls = List<Call>()
  for serial in 0..300 {
    key = rng.below(min(shape.slots + shape.queue_capacity, 64))
    calls.push(match rng.below(6) {
      0..=2 => :insert(key, u16(serial))
      3..=4 => :remove(key)
      else => :advance
    })
  }

  compare_with_map(shape, seed, calls)
}
