import cuckoo { Table }
import cuckoo/warm_up { Call }

// What a call is about to do. There are 11 kinds, and 2 more if the table has sweeps.
pub fn kind_of(call: Call<u32>, table: Table<u32, u8>) -> Str {
  match call {
    :insert(key) if table.get(key).value is none => if table.has_room() {
      "new key"
    } else {
      "refusal"
    }
    :insert(key) => if table.get(key).steps <= 2 {
      "replacement in a slot"
    } else {
      "replacement in the queue"
    }
    :remove(key) if table.get(key).value is none => "removal of nothing"
    :remove(key) => if table.get(key).steps <= 2 {
      "removal from a slot"
    } else {
      "removal from the queue"
    }
    :get(_) => "lookup"
    :advance => if table.queued() > table.parked() { "advance with moves" } else { "idle advance" }
    :clear => "emptying"
    :start_sweep(_) => "start of a sweep"
    :continue_sweep(_) => "step of a sweep"
  }
}
