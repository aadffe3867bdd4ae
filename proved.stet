// The package's laws, which are claims about what its calls do together, or about how they do it.
// Each is a function that makes the real calls. They're only here to be proved, and the package's
// users can't import them.
//
// They're for one type of key, since the prover can't tell what an unknown hash would call. This
// file has what they share, and each part has one subject.

part laws/step_counts, laws/finishing, laws/whole_sweep, laws/emptying

import ./cuckoo { Found, QueueFull, Table }
import ./hashing { Hashed }
import ./ring { Ring }
import ./slots { Slots }
import ./steps { has_done_nothing, has_taken, looks, writes }
import ./warm_up { Call }

// A key that carries its own hash, so that the claims cover every way that keys could collide.
pub data AnyKey { id: u64, bits: u64 }

pub AnyKey is Hashed {
  fn hash(self, _seed: u64) -> u64 { @bits }
}

// Any call at all, with the value to store if it's an insertion.
pub data Request { call: Call<AnyKey>, value: u64 }

// What a caller learns from one call. Only `continue_sweep` has `found` anything.
data Reply { is_refused: Bool = false, value: u64? = none, found: Found<AnyKey, u64>? = none }

fn Reply.hands_over(self, key: AnyKey) -> Bool { @found is some(:entry(found, _)) and found == key }

inline fn make(edit table: Table<AnyKey, u64>, request: Request) -> Reply {
  match request.call {
    :get(key) => return Reply { value: table.get(key).value }
    :insert(key) => {
      answer = table.insert(key, request.value) catch _ { return Reply { is_refused: true } }
      return Reply { value: answer.value }
    }
    :remove(key) => return Reply { value: table.remove(key).value }
    :advance => _ = table.advance()
    :clear => _ = table.clear()
    :start_sweep(sweep) => _ = table.start_sweep(sweep) catch _ {}
    :continue_sweep(sweep) => {
      answer = table.continue_sweep(sweep) catch _ { return Reply {} }
      return Reply { found: answer.found }
    }
  }

  Reply {}
}
