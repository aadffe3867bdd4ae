test "planned cycles find the keys that they expect, and keep the table's size" {
  var table = Table<Address, u64>.new(Limits { slots: 300 })
  held = List.filled_by(100, address_for)
  for key in held { _ = table.insert(key, 0) }

  var planner = Planner { held, serial: 100, rng: random.new(1), key_for: address_for }, calls = 0
  for _ in 0..20 {
    _ = run_cycle(edit table, planner.next_cycle(), 1, () => { calls += 1 })
  }

  expect table.size == 100 and calls == 20 * calls_per_cycle
}

expect slowest_of(2, [0, 90, 9, 1]) == 1
expect slowest_of(100, [0, 90, 9, 1]) == 2
expect slowest_of(1000, [0, 90, 9, 1]) == 3

test "a cycle gets the same answers with sweeps" {
  totals = [0, 2].map(sweeps => {
    var table = Table<u64, u64>.new(Limits { slots: 300 }, sweeps: sweeps)
    held = List.filled_by(100, integer_for)
    for key in held { _ = table.insert(key, 0) }

    var planner = Planner { held, serial: 100, rng: random.new(1), key_for: integer_for }
    run_cycle(edit table, planner.next_cycle(), 1, () => {})
  })

  expect totals[0] == totals[1]
}
