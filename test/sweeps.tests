// What a sweep hands over, in particular cases.

import cuckoo { Limits, NoSuchSweep, Table }
import ./helpers/tables { finish, table_of }

const usual_limits = Limits { slots: 3000, queue_capacity: 16, moves_per_call: 4 }

fn entries_for(keys: [Int]) -> List<(Int, Int)> { keys.map(key => (key, 10 * key)) }

fn keys_up_to(last: Int) -> List<Int> { List.filled_by(last, n => n + 1) }

fn sweep_all(edit table: Table<Int, Int>, sweep: Int) -> List<(Int, Int)> {
  expect 1 <= table.start_sweep(sweep) <= table.limits.max_steps()
  finish(edit table, sweep)
}

fn next_key(edit table: Table<Int, Int>, sweep: Int) -> Int? {
  loop {
    match table.continue_sweep(sweep).found {
      :entry(key, _) => return key
      :nothing => {}
      :finished => return none
    }
  }
}

fn take_three(edit table: Table<Int, Int>, sweep: Int) -> List<Int> {
  _ = table.start_sweep(sweep)
  List.filled_by(3, _ => next_key(edit table, sweep) else panic("the sweep finished early"))
}

test "a finished sweep says so until it's started again" {
  var table = table_of(0, usual_limits)
  expect sweep_all(edit table, 0) == []
  _ = table.insert(1, 10)
  expect table.continue_sweep(0).found is :finished
  expect sweep_all(edit table, 0) == [(1, 10)]
}

test "a sweep hands over each of 1,000 keys once, within the limits" {
  expect usual_limits.max_sweep_calls() == 3017 and usual_limits.max_steps() == 23
  var table = table_of(1000, usual_limits)
  entries = sweep_all(edit table, 0)
  expect entries == entries_for(keys_up_to(1000)) and entries.sum(entry => entry.1) == 5_005_000
}

test "keys that are accepted during a sweep are left for the next" {
  var table = table_of(1000, usual_limits), keys = List<Int>()
  _ = table.start_sweep(0)
  while next_key(edit table, 0) is some(key) {
    keys.push(key)
    if key % 2 == 1 {
      _ = table.remove(key)
      _ = table.insert(key + 1000, 10 * (key + 1000))
    }
  }

  expect keys.sorted() == keys_up_to(1000)
  evens_then_odds = keys_up_to(1999).filter(key => key % 2 == Int(key > 1000))
  expect sweep_all(edit table, 0) == entries_for(evens_then_odds)
}

test "a full table is swept while its entries move and keys are refused" {
  limits = Limits { slots: 2, queue_capacity: 3, moves_per_call: 1 }
  var table = table_of(5, limits), entries = List<(Int, Int)>()
  expect limits.max_steps() == 7 and table.start_sweep(0) <= 7
  for call in 1..=6 {
    expect table.insert(6, 60) fails cuckoo.QueueFull { steps: 5 }
    expect table.advance() <= 7
    answer = table.continue_sweep(0)
    expect answer.steps <= 7 and (answer.found is :finished) == (call == 6)
    if answer.found is :entry(key, value) { entries.push((key, value)) }
  }

  expect entries.sorted() == entries_for(keys_up_to(5))
}

test "a replaced value is handed over, but not a key that's removed and inserted again" {
  var table = table_of(3, usual_limits)
  _ = table.start_sweep(0)
  _ = table.remove(1)
  _ = table.insert(2, 99)
  _ = table.remove(3)
  _ = table.insert(3, 30)
  _ = table.insert(4, 40)
  expect finish(edit table, 0) == [(2, 99)]
  expect sweep_all(edit table, 0) == [(2, 99), (3, 30), (4, 40)]
}

test "a second sweep doesn't disturb the first" {
  var table = table_of(10, usual_limits)
  taken = take_three(edit table, 0)
  _ = table.insert(11, 110)
  expect sweep_all(edit table, 1) == entries_for(keys_up_to(11))
  rest = keys_up_to(10).filter(key => not taken.has(key))
  expect rest.size == 7 and finish(edit table, 0) == entries_for(rest)
}

test "a sweep begins afresh, however often it's started again" {
  var table = table_of(10, usual_limits)
  _ = take_three(edit table, 0)
  for _ in 0..each(1, 2, 256, 65_536) { _ = table.start_sweep(0) }
  expect finish(edit table, 0) == entries_for(keys_up_to(10))
}

test "a sweep that was never started has finished" {
  var table = table_of(3, usual_limits)
  expect table.continue_sweep(1).found is :finished
}

test "a sweep that wasn't asked for is an error" {
  var table = Table<Int, Int>.new(usual_limits, sweeps: each(0, 2))
  sweep = each(-1, table.sweep_count(), Int.max_value())
  expect table.start_sweep(sweep) fails NoSuchSweep { .. }
  expect table.continue_sweep(sweep) fails NoSuchSweep { .. }
}

expect "{NoSuchSweep { sweep: 2 }}" == "the table has no sweep 2"
