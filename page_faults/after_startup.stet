// Follows README.md's startup, and then fails if any call causes a page fault, whether in the
// table, the stack or the code. test/page_faults.py builds and runs it.

import cuckoo { Limits, Table }
import error
import io
import cuckoo/hashing { Hashed }
import cuckoo/warm_up
import ../test/helpers/calls { make }
import ./counting { faults_of_drawn_calls, faults_so_far, name_for }

// Calls `body` with a table of 300 slots, after README.md's startup.
fn after_startup<K: Hashed, V: Plain>(
  sweeps: Size,
  key_for: fn(Int) -> K,
  value: V,
  body: fn(edit Table<K, V>) fails error.Error | io.Error,
) {
  warm_up.with_stack(() => {
    var table = Table<K, V>.new(Limits { slots: 300 }, sweeps: sweeps)
    keys = [key_for(1), key_for(2), key_for(3), key_for(4)]
    warm_up.rehearse(table, keys, (edit spare, call) => { _ = make(edit spare, call, value) })

    // The first reading has faults of its own.
    _ = faults_so_far()
    body(edit table)
  })
}

fn check_replacement(sweeps: Size) {
  frames = [[u64(1); 4096], [u64(2); 4096]]
  after_startup(sweeps, id => u32(id), frames[0], (edit table) => {
    for round, frame in frames {
      before = faults_so_far()
      answer = make(edit table, :insert(7), frame)
      faults = faults_so_far() - before
      if faults > 0 {
        fail error.other("insertion {round + 1} caused {faults} faults")
      }

      if round == 1 and (answer.value != frames[0] or answer.steps != 2) {
        fail error.other("the replacement gave the wrong answer")
      }
    }
  })
}

fn check_drawn<K: Hashed, V: Plain>(sweeps: Size, key_for: pure fn(Int) -> K, value: V) {
  after_startup(sweeps, key_for, value, (edit table) => {
    faults = faults_of_drawn_calls(edit table, 0, key_for, value)
    if faults > 0 { fail error.other("drawn calls caused {faults} faults") }
  })
}

// The loop's own variables can take nearly all of the stack that's promised, even after a sleep.
fn check_stack() {
  warm_up.with_stack(() => {
    _ = faults_so_far()
    _ = Timer.sleep(1500ms)
    before = faults_so_far()
    block = [u8.wrap(before); warm_up.stack_size - 65_536]
    faults = faults_so_far() - before
    if block.has(u8.wrap(before + 1)) { panic("the block wasn't filled") }
    if faults > 0 { fail error.other("the stack had {faults} faults") }
  })
}

type Case = replacement | values_8 | values_4k | values_32k | keys_20k | both_32k | stack

// Runs one case with a number of sweeps, or lists the cases if it has no arguments.
fn main() {
  if Env.args().is_empty() {
    for case in Case.all { Console.print(case.name) }
    return
  }

  [name, count] = Env.args() else panic("name one case, and a number of sweeps")
  case = Case.from_name(name.text()) else panic("there's no such case")
  sweeps = count.to_int() else panic("the number of sweeps can't be read")
  match case {
    :replacement => check_replacement(sweeps)
    :values_8 => check_drawn(sweeps, id => u32(id), u64(1))
    :values_4k => check_drawn(sweeps, id => u32(id), [u64(1); 512])
    :values_32k => check_drawn(sweeps, id => u32(id), [u64(1); 4096])
    :keys_20k => check_drawn(sweeps, id => name_for<20_480>(id), u64(1))
    :both_32k => check_drawn(sweeps, id => name_for<32_768>(id), [u64(1); 4096])
    :stack => check_stack()
  }
}
