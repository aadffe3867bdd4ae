// A few keys that share both their slots can fill the queue, as README.md warns.

import cuckoo { Limits, QueueFull, Table }

// With 3,000 slots and seed 0, these all have the same two slots.
const crowd: List<u32> = [
  0, 735_337, 1_688_266, 1_847_417, 3_673_927, 3_759_365, 7_575_409, 9_098_559, 10_821_978,
  12_685_285, 13_730_624, 15_268_972, 15_593_227, 19_351_811, 25_004_162, 26_946_367, 27_564_822,
  37_696_543,
]

fn table_with_crowd(seed: u64) -> Table<u32, u8> {
  var table = Table<u32, u8>.new(Limits { slots: 3000 }, seed)
  for key in crowd { _ = table.insert(key, 0) }
  while table.advance() > 0 {}
  table
}

test "eighteen keys shut a nearly empty table" {
  var table = table_with_crowd(0)
  expect table.size == 18 and table.parked() == 16
  for key in 1..=1000 { expect table.insert(u32(key), 0) fails QueueFull { .. } }
  expect table.size == 18
}

test "removing one of the eighteen opens the table again" {
  var table = table_with_crowd(0)
  _ = table.remove(0)
  while table.advance() > 0 {}
  expect table.size == 17 and table.parked() == 15
  for key in 1..=100 { expect table.insert(u32(key), 0) succeeds }
  expect table.size == 117
}

test "another seed spreads the same keys" {
  var table = table_with_crowd(1)
  for key in 1..=1000 { _ = table.insert(u32(key), 0) }
  expect table.size == 1018
}
