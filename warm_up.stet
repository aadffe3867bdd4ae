// A table writes to its own pages when it's made, but its calls also need the program's stack and
// code. These bring both in at startup, so that no later call has to wait for a page.

pub module

import ./cuckoo { Limits, Table }
import ./hashing { Hashed }

// The bytes of stack that `with_stack` writes to.
pub const stack_size = 2 << 20

// Writes to the next `stack_size` bytes of the stack, and then runs `body` on them. Calls can't be
// relied on to do that, since each path through one copies keys and values to places of its own.
pub fn with_stack<E>(body: fn() fails E) fails E {
  in_own_frame(false, write_stack)
  in_own_frame(false, body)
}

// This is apart from `with_stack` because `must not panic` allows for several frames of a
// recursion, and there isn't room for several of these.
fn write_stack() {
  block = [u8(1); stack_size]
  _ = block.has(0)
}

// The recursion is only here to stop this from being inlined. The variables of `body` would then be
// in the caller's frame, above the pages that were written to.
fn in_own_frame<E>(goes_deeper: Bool, body: fn() fails E) fails E {
  decreases Int(goes_deeper)

  if goes_deeper { in_own_frame(false, body) } else { body() }
}

// One of a table's calls, without the value of an insertion.
pub type Call<K: Hashed> =
  | get(K)
  | insert(K)
  | remove(K)
  | advance
  | clear
  | start_sweep(Int)
  | continue_sweep(Int)

// Has `make` make every kind of call, on a spare table with the same types and sweeps as `table`.
// Calls are compiled into their callers, so `make` has to use the routine that your loop will. The
// keys can be any four that differ.
pub fn rehearse<K: Hashed, V: Plain>(
  table: Table<K, V>,
  keys: [K; 4],
  make: fn(edit Table<K, V>, Call<K>),
) {
  // One key ends up in each slot and one in the queue, and the last is refused.
  limits = Limits { slots: 2, queue_capacity: 1 }
  var spare = Table<K, V>.new(limits, sweeps: table.sweep_count())

  // Each round puts the keys in the same places, and removes a different one.
  for removed in keys {
    for sweep in 0..spare.sweep_count() { make(edit spare, :start_sweep(sweep)) }
    for key in keys { make(edit spare, :insert(key)) }
    make(edit spare, :advance)
    for key in keys {
      make(edit spare, :get(key))
      make(edit spare, :insert(key))
    }

    for sweep in 0..spare.sweep_count() {
      make(edit spare, :start_sweep(sweep))
      for _ in 0..limits.max_sweep_calls() { make(edit spare, :continue_sweep(sweep)) }
    }

    make(edit spare, :remove(removed))
    make(edit spare, :clear)
    make(edit spare, :advance)
  }
}
