import cuckoo { Limits, Table }
import random
import ../test/helpers/call_kinds { kind_of }

test "the drawn calls are of every kind" {
  sweeps = each(0, 2)
  var table = Table<u32, u8>.new(Limits { slots: 300 }, sweeps: sweeps)
  var rng = random.new(0), kinds = Set<Text>()
  for _ in 0..drawn_call_count {
    call = draw_call(edit rng, sweeps, id => u32(id))
    kinds.add(kind_of(call, table))
    _ = make(edit table, call, 0)
  }

  expect kinds.size == if sweeps == 0 { 11 } else { 13 }
}
