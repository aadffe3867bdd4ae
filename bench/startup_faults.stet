// Follows README.md's startup, and then fails if any call causes a page fault, whether in the
// table, the stack or the code. test/page_faults.py builds and runs it.

import cuckoo { Limits, Table }
import error
import cuckoo/hashing { Hashed }
import ./faults { Call, faults_so_far, make }

// Calls `body` with a table of 300 slots, after README.md's startup.
fn after_startup<K: Hashed, V: Plain, E>(
  sweeps: Size,
  key_for: fn(Int) -> K,
  value: V,
  body: fn(edit Table<K, V>) fails E,
) fails E {
  var table = Table<K, V>.new(Limits { slots: 300 }, sweeps: sweeps)
  var spare = Table<K, V>.new(Limits { slots: 2, queue_capacity: 1 }, sweeps: sweeps)
  for sweep in 0..sweeps { _ = make(edit spare, :start_sweep(sweep), value) }
  for id in 1..=3 { _ = make(edit spare, :insert(key_for(id)), value) }
  for id in 1..=3 { _ = make(edit spare, :get(key_for(id)), value) }
  for sweep in 0..sweeps {
    for _ in 0..spare.limits.max_sweep_calls() {
      _ = make(edit spare, :continue_sweep(sweep), value)
    }
  }

  for id in 1..=3 { _ = make(edit spare, :remove(key_for(id)), value) }
  _ = make(edit spare, :clear, value)
  for id in 1..=3 { _ = make(edit spare, :insert(key_for(id)), value) }
  body(edit table)
}

fn check_replacement(sweeps: Size) {
  frames = [[u64(1); 4096], [u64(2); 4096]]
  after_startup(sweeps, id => u32(id), frames[0], (edit table) => {
    for round, frame in frames {
      before = faults_so_far()
      answer = make(edit table, :insert(7), frame)
      faults = faults_so_far() - before
      if faults > 0 {
        fail error.other("insertion {round + 1} caused {faults} faults")
      }

      if round == 1 and (answer.value != frames[0] or answer.steps != 2) {
        fail error.other("the replacement gave the wrong answer")
      }
    }
  })
}

fn main() {
  [case, count] = Env.args() else panic("name one case, and a number of sweeps")
  sweeps = count.to_int() else panic("the number of sweeps can't be read")
  match case.text() {
    "replacement" => check_replacement(sweeps)
    else => panic("there's no such case")
  }
}
