import cuckoo { Limits, Table }
import random
import cuckoo/warm_up

fn kind_of(call: Call<u32>, table: Table<u32, u8>) -> Str {
  match call {
    :insert(key) if table.get(key).value is none => if table.has_room() {
      "new key"
    } else {
      "refusal"
    }
    :insert(key) => if table.get(key).steps <= 2 {
      "replacement in a slot"
    } else {
      "replacement in the queue"
    }
    :remove(key) if table.get(key).value is none => "removal of nothing"
    :remove(key) => if table.get(key).steps <= 2 {
      "removal from a slot"
    } else {
      "removal from the queue"
    }
    :get(_) => "lookup"
    :advance => if table.queued() > table.parked() { "advance with moves" } else { "idle advance" }
    :clear => "emptying"
    :start_sweep(_) => "start of a sweep"
    :continue_sweep(_) => "step of a sweep"
  }
}

test "the drawn calls are of every kind" {
  sweeps = each(0, 2)
  var table = Table<u32, u8>.new(Limits { slots: 300 }, sweeps: sweeps)
  var rng = random.new(0), kinds = Set<Text>()
  for _ in 0..drawn_call_count {
    call = draw_call(edit rng, sweeps, id => u32(id))
    kinds.add(kind_of(call, table))
    _ = make(edit table, call, 0)
  }

  expect kinds.size == if sweeps == 0 { 11 } else { 13 }
}

test "a rehearsal has every kind of call too" {
  sweeps = each(0, 2)
  var kinds = Set<Text>()
  table = Table<u32, u8>.new(Limits { slots: 300 }, sweeps: sweeps)
  warm_up.rehearse(table, [1, 2, 3, 4], (edit spare, call) => {
    kinds.add(kind_of(call, spare))
    _ = make(edit spare, call, 0)
  })

  expect kinds.size == if sweeps == 0 { 11 } else { 13 }
}
