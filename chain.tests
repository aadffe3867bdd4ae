// The moves that are made before a repeat is noticed, when some keys are followed by a loop.
fn moves_until_noticed(lead_in: Int, period: Int) -> Int {
  var chain = Chain<Int>.new(), moves = 0
  loop {
    key = if moves < lead_in { -1 - moves } else { (moves - lead_in) % period }
    if chain.would_repeat(key) { return moves }
    chain.record_move(key)
    moves += 1
  }
}

test "a short loop is noticed after one lap" {
  period = 2 * each(1..=16)
  expect moves_until_noticed(0, period) == period
}

test "a long loop is noticed, even if it has lost its first landmark" (lead_in: u8, pairs: u8) {
  period = 2 * (Int(pairs) + 1)
  length = lead_in + period
  expect length <= moves_until_noticed(lead_in, period) <= max(3 * length, 64)
}

test "a key may come back once, on its way to the other half" {
  var chain = Chain<Int>.new()
  for key in [1, 2, 3, 1, 4] {
    expect not chain.would_repeat(key)
    chain.record_move(key)
  }
}
