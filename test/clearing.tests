// What emptying a table does.

import cuckoo { Cleared, Limits, QueueFull, Table }
import random
import ./helpers/drawing { draw_kind }
import ./helpers/tables { finish, table_of }

const tiny_limits = Limits { slots: 6, queue_capacity: 16, moves_per_call: 4 }

test "an emptied table has none of its keys" {
  var table = table_of(3, tiny_limits)
  expect table.clear() == Cleared { dropped: 3, steps: 1 }
  expect table.size == 0 and [1, 2, 3].all(key => table.get(key).value is none)
  expect table.remove(2).value is none
}

test "emptying counts the keys that are there, wherever they are" {
  var table = table_of(0, tiny_limits)
  expect table.clear().dropped == 0
  for key in 1..=10 { _ = table.insert(key, 10 * key) }
  _ = table.remove(4)
  _ = table.insert(5, 99)
  expect table.clear().dropped == 9
  expect table.clear().dropped == 0
}

test "a key that's inserted again after emptying is new" {
  var table = table_of(0, tiny_limits)
  _ = table.insert(7, 70)
  _ = table.clear()
  expect table.insert(7, 71).value is none
  expect table.size == 1 and table.get(7).value == 71
}

test "a table whose queue is full of parked entries can be emptied, and filled again" {
  var table = table_of(5, Limits { slots: 2, queue_capacity: 3, moves_per_call: 1 })
  while table.advance() > 0 {}
  expect table.parked() == 3
  expect table.insert(6, 60) fails QueueFull { .. }

  expect table.clear().dropped == 5
  expect table.queued() == 0 and table.parked() == 0 and table.advance() == 0
  for key in 6..=10 { expect table.insert(key, 10 * key).value is none }
  expect table.insert(11, 110) fails QueueFull { .. }
}

test "a sweep hands over nothing more once the table is emptied" {
  var table = table_of(10, tiny_limits), taken = 0
  sweep = each(0, 1)
  _ = table.start_sweep(sweep)
  while taken < 3 {
    taken += Int(table.continue_sweep(sweep).found is :entry(_, _))
  }

  _ = table.clear()
  for key in [1, 11] { _ = table.insert(key, 10 * key) }
  expect table.continue_sweep(sweep).found is :finished
  _ = table.start_sweep(sweep)
  expect finish(edit table, sweep) == [(1, 10), (11, 110)]
}

test "no key comes back, however often the table is emptied" {
  var table = table_of(100, Limits { slots: 300 })
  for _ in 0..each(1, 2, 255, 256, 65_536) { _ = table.clear() }
  _ = table.insert(101, 1010)
  for key in 1..=100 { expect table.get(key).value is none }
  _ = table.start_sweep(0)
  expect finish(edit table, 0) == [(101, 1010)]
}

// What a caller can see after one call.
data Seen { value: Int?, is_refused: Bool = false, steps: Int, counts: [Int; 3] = [0; 3] }

// Makes calls that depend only on the seed.
fn make_calls(edit table: Table<Int, Int>, seed: u64, count: Int, key_count: Int) -> List<Seen> {
  var rng = random.new(seed), history = List<Seen>()
  for serial in 0..count {
    key = 1 + rng.below(key_count)
    seen = match draw_kind(edit rng) {
      :insert => seen_in(table.insert(key, serial)) catch refusal {
        Seen { value: none, is_refused: true, steps: refusal.steps }
      }
      :remove => seen_in(table.remove(key))
      :get => seen_in(table.get(key))
      :advance => Seen { value: none, steps: table.advance() }
    }

    history.push(Seen { ..seen, counts: [table.size, table.queued(), table.parked()] })
  }

  history
}

fn seen_in(answer: cuckoo.Answer<Int>) -> Seen { Seen { value: answer.value, steps: answer.steps } }

test "after 1,000 calls, an emptied table answers 1,000 more as a new one does" (seed: u64) {
  limits = Limits { slots: 6, queue_capacity: 4, moves_per_call: 4 }
  var used = Table<Int, Int>.new(limits, seed), new = Table<Int, Int>.new(limits, seed)
  _ = make_calls(edit used, ~seed, 1000, 20)
  _ = used.clear()
  history = make_calls(edit used, seed, 1000, 20)
  expect history == make_calls(edit new, seed, 1000, 20)
  expect history.any(seen => seen.is_refused)
}
