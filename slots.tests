type FewSlots = Int where 2 <= it <= 99

test "a key has one slot in each half" (count: FewSlots, seed: u64, key: Int) {
  slots = Slots<Int, u8>.new(count, seed)
  expect slots.probe(key).lower < count / 2 <= slots.probe(key).upper < count
}

test "a key has one slot in each half of the largest layout" (seed: u64, key: Int) {
  middle = Size.largest() / 2
  probe = Layout { lower_count: middle, upper_count: middle, seed }.probe(key)
  expect probe.lower < middle <= probe.upper < 2 * middle
}

test "a run of keys uses every pair of slots about equally" {
  slots = Slots<Int, u8>.new(9, 0)
  var pairs = Map<(Int, Int), Int>()
  for key in 0..20_000 {
    pairs.increment((slots.probe(key).lower, slots.probe(key).upper))
  }

  expect pairs.size == 4 * 5
  expect pairs.all((_, count) => 900 <= count <= 1100)
}

test "an entry displaces its slot's occupant, and leaves the other half alone" {
  var slots = Slots<Int, u8>.new(2, 0)
  (first, second, third) = (slots.probe(1), slots.probe(2), slots.probe(3))
  expect slots.put(first, 0, 10) is none
  expect slots.put(second, 1, 20) is none
  expect slots.put(third, 0, 30) == Entry<Int, u8> { key: 1, value: 10 }
  expect slots.look(first, 0) is none and slots.look(third, 0) == 30

  slots.remove(third, 0)
  expect slots.is_free(0) and slots.look(second, 1) == 20
}

test "an entry that was removed isn't found or displaced" {
  var slots = Slots<Int, u8>.new(2, 0)
  probe = slots.probe(1)
  _ = slots.put(probe, 0, 10)
  slots.remove(probe, 0)
  expect slots.look(probe, 0) is none
  expect slots.put(slots.probe(2), 0, 20) is none
}

// These fill up to three blocks, and the last is often short.
type SomeSlots = Int where 2 <= it <= 3 * block_size
type Call = put(u8, Half) | clear

test "slots that are emptied agree with a list" (count: SomeSlots, seed: u64, calls: List<Call>) {
  var slots = Slots<Int, u8>.new(count, seed), model = List<Entry<Int, u8>?>.filled(count, none)
  for key, call in [Call.put(0, :lower), :put(0, :upper)].repeat(count) + calls {
    match call {
      :put(value, half) => {
        slot = slots.probe(key).slot(half)
        displaced = slots.put(slots.probe(key), slot, value)
        expect displaced == replace(edit model[slot], Entry { key, value })
      }
      :clear => {
        slots.clear()
        model.fill(none)
      }
    }

    if key >= 2 * count {
      expect List.filled_by(count, slot => slots.occupant(slot)) == model
    }
  }
}

test "an entry from before the slots were emptied isn't found when its neighbor is used" {
  var slots = Slots<Int, u8>.new(2, 0)
  (first, second) = (slots.probe(1), slots.probe(2))
  _ = slots.put(first, 0, 10)
  slots.clear()
  expect slots.look(first, 0) is none and slots.is_free(0)
  expect slots.put(second, 1, 20) is none
  expect slots.look(first, 0) is none and slots.is_free(0) and slots.look(second, 1) == 20
}
