type FewSlots = Int where 2 <= it <= 99

test "a key has one slot in each half" (count: FewSlots, seed: u64, key: Int) {
  slots = Slots<Int, u8>.new(count, seed)
  expect slots.slot_for(key, :lower) < count / 2 <= slots.slot_for(key, :upper) < count
}

test "a run of keys uses every pair of slots about equally" {
  slots = Slots<Int, u8>.new(9, 0)
  var pairs = Map<(Int, Int), Int>()
  for key in 0..20_000 {
    pairs.increment((slots.slot_for(key, :lower), slots.slot_for(key, :upper)))
  }

  expect pairs.size == 4 * 5
  expect pairs.all((_, count) => 900 <= count <= 1100)
}

test "an entry displaces its slot's occupant, and leaves the other half alone" {
  var slots = Slots<Int, u8>.new(2, 0)
  expect slots.put(Entry { key: 1, value: 10 }, :lower) is none
  expect slots.put(Entry { key: 2, value: 20 }, :upper) is none
  expect slots.put(Entry { key: 3, value: 30 }, :lower) == Entry<Int, u8> { key: 1, value: 10 }
  expect slots.get(1, :lower) is none and slots.get(3, :lower) == 30

  slots.clear(3, :lower)
  expect slots.is_free(3, :lower) and slots.get(2, :upper) == 20
}

test "an entry that was cleared isn't found or displaced" {
  var slots = Slots<Int, u8>.new(2, 0)
  _ = slots.put(Entry { key: 1, value: 10 }, :lower)
  slots.clear(1, :lower)
  expect slots.get(1, :lower) is none
  expect slots.put(Entry { key: 2, value: 20 }, :lower) is none
}
