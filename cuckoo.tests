import ./test/helpers/pinned { Pinned }

type PinnedKey = Pinned<128>

fn pinned(lower: Int, upper: Int, id: Int = 0) -> PinnedKey {
  PinnedKey { lower: u8(lower), upper: u8(upper), id }
}

fn pinned_table(queue_capacity: Size, moves_per_call: Size) -> Table<PinnedKey, Int> {
  Table.new(Limits { slots: 256, queue_capacity, moves_per_call })
}

// Fills the first few slots of both halves, so that each key's other slot holds the next key. The
// last key's other slot is empty. Each key's value is its position in the result.
fn lay_chain(edit table: Table<PinnedKey, Int>, pairs: Int) -> List<PinnedKey> {
  var keys = List<PinnedKey>()
  for slot in 0..=pairs { keys.push(pinned(slot, slot)) }
  for slot in 0..pairs { keys.push(pinned(slot + 1, slot)) }
  for value, key in keys { _ = table.insert(key, value) }
  keys
}

test "the ceilings follow from the limits" {
  limits = Limits { slots: 100, queue_capacity: 8, moves_per_call: 3 }
  expect limits.max_lookup_steps() == 10 and limits.max_steps() == 14
  expect limits.max_advance_calls() == 17 * 1232 + 1
}

test "the ceilings hold for the least limits, and for ones too large to make a table with" {
  least = Limits { slots: 2, queue_capacity: 1, moves_per_call: 1 }
  expect least.max_lookup_steps() == 3 and least.max_steps() == 5
  expect least.max_sweep_calls() == 4 and least.max_advance_calls() == 169

  huge = Limits { slots: 1_000_000_000_000, queue_capacity: 1_000_000 }
  expect huge.max_advance_calls() == 24_000_012_000_064_000_033
}

test "a stored `none` isn't mistaken for a missing key" {
  var table = Table<u32, u8?>.new(Limits { slots: 30 })
  expect table.insert(7, none).value is none and table.size == 1
  expect table.get(7).value is some(none) and table.get(8).value is none
  expect table.insert(7, 5).value is some(none) and table.size == 1
  expect table.remove(7).value is some(some(5)) and table.size == 0
}

test "removing a key that isn't there still makes moves" {
  var table = Table<u32, u8>.new(Limits { slots: 2, queue_capacity: 3, moves_per_call: 1 })
  expect List.filled_by(3, n => table.insert(u32(n + 1), 0).steps) == [3, 3, 4]
  for removal in 1..=7 {
    expect table.remove(9) == Answer { value: none, steps: if removal <= 5 { 4 } else { 3 } }
    expect table.parked() == Int(removal >= 5) and table.size == 3
  }
}

test "each call reports the old value and its steps" {
  var table = pinned_table(4, 1)
  expect table.get(pinned(0, 0)) == Answer { value: none, steps: 2 }
  expect table.insert(pinned(0, 0), 10) == Answer { value: none, steps: 3 }
  expect table.insert(pinned(0, 1), 20) == Answer { value: none, steps: 3 }
  expect table.insert(pinned(0, 0), 11) == Answer { value: 10, steps: 2 }
  expect table.get(pinned(0, 0)) == Answer { value: 11, steps: 1 }
  expect table.get(pinned(0, 1)) == Answer { value: 20, steps: 2 }
  expect table.size == 2 and table.queued() == 0 and table.advance() == 0
}

test "a key is found in its upper slot when the lower one holds a key with the same hash" {
  var table = pinned_table(4, 1)
  crowd(edit table, 0, 2)
  second = pinned(0, 0, id: 1)
  expect table.get(second) == Answer { value: 1, steps: 2 }
  expect table.insert(second, 5) == Answer { value: 1, steps: 3 }
  expect table.remove(second) == Answer { value: 5, steps: 3 }
  expect table.get(second) == Answer { value: none, steps: 2 }
}

test "every key is found after each move of a long chain" {
  var table = pinned_table(4, 1)
  var keys = lay_chain(edit table, 100)
  expect table.insert(pinned(0, 0, id: 1), keys.size).steps == 4
  keys.push(pinned(0, 0, id: 1))

  // Each of the 201 earlier keys has to move once.
  for _ in 0..201 {
    expect table.queued() == 1
    for value, key in keys { expect table.get(key).value == value }
    expect table.advance() == 1
  }

  expect table.queued() == 0 and table.advance() == 0
  for value, key in keys { expect table.get(key).value == value }
}

test "a key that's given a new value in the middle of its displacement keeps it" {
  var table = pinned_table(1, 1)
  _ = lay_chain(edit table, 2)
  _ = table.insert(pinned(0, 0, id: 1), 50)
  expect table.get(pinned(0, 0)) == Answer { value: 0, steps: table.limits.max_lookup_steps() }

  // The queue is full, but this key isn't new.
  expect table.insert(pinned(0, 0), 60) == Answer { value: 0, steps: table.limits.max_steps() }
  while table.advance() > 0 {}
  expect table.get(pinned(0, 0)) == Answer { value: 60, steps: 2 }
}

test "a full queue refuses a new key and changes nothing, until advancing makes room" {
  var table = pinned_table(1, 2)
  _ = lay_chain(edit table, 2)
  _ = table.insert(pinned(0, 0, id: 1), 50)
  before = (copy table.slots, copy table.queue, table.size)

  // The second of these has two empty slots.
  key = each(pinned(1, 1, id: 1), pinned(9, 9))
  expect not table.has_room()
  expect table.insert(key, 60) fails QueueFull { steps: 3 }
  expect (table.slots, table.queue, table.size) == before

  expect table.advance() == 2 and table.advance() == 2 and table.has_room()
  expect table.insert(key, 60).value is none and table.get(key).value == 60
}

test "any key can be removed at any point of a chain" {
  var table = pinned_table(1, 1)
  var keys = lay_chain(edit table, 3)
  _ = table.insert(pinned(0, 0, id: 1), keys.size)
  keys.push(pinned(0, 0, id: 1))
  for _ in 0..each(0..8) { _ = table.advance() }

  removed = each(0..8)
  expect table.remove(keys[removed]).value == removed
  expect table.remove(keys[removed]).value is none
  while table.advance() > 0 {}
  expect table.size == 7 and table.queued() == 0
  for value, key in keys {
    expect table.get(key).value == if value == removed { none } else { some(value) }
  }
}

// Inserts keys that all have the same two slots. Each key's value is its id.
fn crowd(edit table: Table<PinnedKey, Int>, slot: Int, count: Int) {
  for id in 0..count { _ = table.insert(pinned(slot, slot, id), id) }
}

test "a third key for two slots is parked, and costs no more moves" {
  var table = pinned_table(4, 10)
  crowd(edit table, 0, 2)
  expect table.insert(pinned(0, 0, id: 2), 2).steps == 3 + 6
  expect table.parked() == 1 and table.queued() == 1 and table.advance() == 0
  for id in 0..3 { expect table.get(pinned(0, 0, id)).value == id }
}

test "entries that wait behind an endless chain get their slots" {
  var table = pinned_table(4, 1)
  keys = lay_chain(edit table, 5)
  crowd(edit table, 50, 3)
  _ = table.insert(pinned(0, 0, id: 1), 99)
  expect table.queued() == 2 and table.parked() == 0
  while table.advance() > 0 {}
  expect table.queued() == 1 and table.parked() == 1
  expect keys.all(key => table.get(key).steps <= 2)
}

test "a chain that goes round one loop and then finds a slot isn't parked" {
  var table = pinned_table(4, 1)
  pairs = each(1, 100)
  _ = lay_chain(edit table, pairs)
  _ = table.insert(pinned(0, pairs), 0)  // This closes the loop.
  _ = table.insert(pinned(120, 121), 0)
  _ = table.insert(pinned(120, 120), 0)
  _ = table.insert(pinned(0, 120), 0)
  expect table.queued() == 1
  while table.advance() > 0 { expect table.parked() == 0 }
  expect table.queued() == 0
}

test "a long endless chain is parked" {
  var table = pinned_table(4, 1)
  keys = lay_chain(edit table, 100)
  _ = table.insert(pinned(0, 100), 0)  // This closes the loop.
  _ = table.insert(pinned(30, 70), 0)
  while table.advance() > 0 {}
  expect table.parked() == 1
  for value, key in keys { expect table.get(key).value == value }
}

test "keys that all hash alike fill the queue, and none is lost" {
  var table = pinned_table(4, 2)
  crowd(edit table, 0, 6)
  while table.advance() > 0 {}
  expect table.parked() == 4
  expect table.insert(pinned(0, 0, id: 6), 6) fails QueueFull { steps: 6 }
  for id in 0..6 { expect table.get(pinned(0, 0, id)).value == id }
}

test "removing any key of an endless chain empties the queue" {
  var table = pinned_table(1, 1)
  crowd(edit table, 0, 3)
  for _ in 0..each(0..8) { _ = table.advance() }
  _ = table.remove(pinned(0, 0, id: each(0..3)))
  while table.advance() > 0 {}
  expect table.queued() == 0 and table.size == 2
}

test "removing a displaced key makes room for a parked one" {
  var table = pinned_table(2, 1)
  crowd(edit table, 0, 3)
  while table.advance() > 0 {}
  _ = table.insert(pinned(5, 6), 0)
  _ = table.insert(pinned(5, 5), 0)

  // This key takes a slot from the crowd, though it could have one elsewhere.
  _ = table.insert(pinned(0, 5), 0)
  expect table.parked() == 1 and table.queued() == 2
  _ = table.remove(table.queue.entries.at(1).key)
  while table.advance() > 0 {}
  expect table.queued() == 0
}

test "steady removals don't let an endless chain starve the others" {
  var table = pinned_table(4, 1)
  crowd(edit table, 50, 3)
  keys = lay_chain(edit table, 5) + [pinned(0, 0, id: 1)]
  _ = table.insert(pinned(0, 0, id: 1), 99)
  for _ in 0..10 {
    _ = table.insert(pinned(99, 99), 0)
    _ = table.remove(pinned(99, 99))
  }

  expect table.queued() == 1 and keys.all(key => table.get(key).steps <= 2)
}

test "emptying forgets a chain that's under way, and a retry that's been put off" {
  var table = pinned_table(4, 1)
  crowd(edit table, 50, 3)
  _ = lay_chain(edit table, 5)
  _ = table.insert(pinned(99, 99), 0)
  _ = table.store(table.slots.probe(pinned(0, 0, id: 1)), 99)
  _ = table.remove(pinned(99, 99))
  expect table.parked() == 1 and table.queue.chain.moves == 1
  expect table.retry.is_due and table.retry.delay == 1

  _ = table.clear()
  expect table.parked() == 0 and table.queue.chain == pinned_table(4, 1).queue.chain
  expect not table.retry.is_due and table.retry.delay == 0
}

expect "{QueueFull { steps: 3 }}" == "the table's queue has no room"
