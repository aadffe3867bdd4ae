// Fails if a call causes a page fault in a table's own memory. It does without `warm_up`, which
// would hide any in a table on the stack. test/page_faults.py builds and runs it.
//
// Each of its three checks covers something that the others don't:
// - `check_every_page` fills the slots and the queue, up to the largest sizes, so it comes to pages
//   of the table's lists that drawn calls would miss.
// - `check_locals` makes the first moves of a large key, in a table on the stack. Whether those
//   reach a new page depends on the key's size, so it tries several.
// - `check_drawn` makes every kind of call, with large keys and values, wherever a table may be
//   kept.

import cuckoo { Limits, Table }
import error
import cuckoo/hashing { Hashed }
import ./counting { Name, faults_of_drawn_calls, faults_so_far, name_for }

// Overfills the table and then empties it, so that entries go all round the queue. If it has
// sweeps, they're under way throughout, and each goes through the full table. It's then cleared and
// filled again, twice.
fn use_up<V: Plain>(edit table: Table<Int, V>, value: V) {
  key_count = table.limits.slots + table.limits.queue_capacity
  for sweep in 0..table.sweep_count() { _ = table.start_sweep(sweep) }
  for key in 0..key_count {
    _ = table.insert(key, value) catch _ {}
    _ = table.advance()
  }

  for sweep in 0..table.sweep_count() {
    _ = table.start_sweep(sweep)
    loop {
      match table.continue_sweep(sweep).found {
        :entry(key, swept) => _ = table.insert(key, swept)
        :nothing => {}
        :finished => break
      }
    }

    _ = table.start_sweep(sweep)
  }

  for key in 0..key_count {
    if table.get(key).value is not none { _ = table.remove(key) }
  }

  for _ in 0..2 {
    _ = table.clear()
    for key in 0..key_count {
      _ = table.insert(key, value) catch _ {}
    }
  }
}

fn check_every_page<V: Plain>(limits: Limits, sweeps: Size, value: V) {
  // The first round brings in the code and the stack. Its table is kept, so that the second can't
  // be given pages that have been used.
  var tables = List<Table<Int, V>>(), at_startup = 0, afterward = 0
  for round, round_limits in [Limits { slots: 2, queue_capacity: 1 }, limits] {
    before = faults_so_far()
    tables.push(Table<Int, V>.new(round_limits, sweeps: sweeps))
    started = faults_so_far()
    use_up(edit tables[round], value)
    (at_startup, afterward) = (started - before, faults_so_far() - started)
  }

  if at_startup == 0 {
    fail error.other("startup had no faults, so they aren't being counted")
  }

  if afterward > 0 {
    fail error.other("{afterward} faults after startup, with {limits} and {sweeps} sweeps")
  }
}

// The third key makes the table's first moves. Returns the faults.
fn use_three_keys<n>(edit table: Table<Name<n>, u64>) -> Int {
  before = faults_so_far()
  for id in 1..=3 { _ = table.insert(name_for<n>(id), 1) }
  for id in 1..=3 {
    if table.get(name_for<n>(id)).value is none { panic("a key was lost") }
    _ = table.remove(name_for<n>(id))
  }

  faults_so_far() - before
}

// These tables are on the stack, in pages that nothing has written to before.
fn check_locals<n>(sweeps: Size) {
  limits = Limits { slots: 2, queue_capacity: 1 }
  var spare = Table<Name<n>, u64>.new(limits, sweeps: sweeps)
  var first = Table<Name<n>, u64>.new(limits, sweeps: sweeps)
  var second = Table<Name<n>, u64>.new(limits, sweeps: sweeps)
  for _ in 0..2 { _ = use_three_keys(edit spare) }

  faults = [use_three_keys(edit first), use_three_keys(edit second)]
  if faults != [0, 0] {
    fail error.other("{faults} faults, with keys of {n} more bytes")
  }
}

// The first table is given the very calls that the others will be, which brings in all their code
// and stack. So any fault after that is in a table's own memory, wherever that table is kept.
fn check_drawn<K: Hashed, V: Plain>(sweeps: Size, key_for: fn(Int) -> K, value: V) {
  limits = Limits { slots: 300 }
  var first = Table<K, V>.new(limits, sweeps: sweeps)
  var local = Table<K, V>.new(limits, sweeps: sweeps)
  var boxed = Box.of(Table<K, V>.new(limits, sweeps: sweeps))
  var listed = List.filled_by(1, _ => Table<K, V>.new(limits, sweeps: sweeps))
  _ = faults_of_drawn_calls(edit first, 0, key_for, value)

  faults = [
    faults_of_drawn_calls(edit local, 0, key_for, value),
    faults_of_drawn_calls(edit boxed.value, 0, key_for, value),
    faults_of_drawn_calls(edit listed[0], 0, key_for, value),
  ]

  if faults != [0, 0, 0] {
    fail error.other("{faults} faults in a local, a box and a list")
  }
}

type Case =
  | small_values
  | large_slots
  | large_queue
  | least_limits
  | locals_4k
  | locals_8k
  | locals_20k
  | drawn_small
  | drawn_large_values
  | drawn_optional_values
  | drawn_large_keys
  | drawn_large_both

// Runs one case with a number of sweeps, or lists the cases if it has no arguments.
fn main() {
  if Env.args().is_empty() {
    for case in Case.all { Console.print(case.name) }
    return
  }

  [name, count] = Env.args() else panic("name one case, and a number of sweeps")
  case = Case.from_name(name.text()) else panic("there's no such case")
  sweeps = count.to_int() else panic("the number of sweeps can't be read")
  match case {
    :small_values =>
      check_every_page(Limits { slots: 300_000, queue_capacity: 1000 }, sweeps, u64(1))
    :large_slots => check_every_page(Limits { slots: 150 }, sweeps, [u64(1); 1024])
    :large_queue =>
      check_every_page(Limits { slots: 2, queue_capacity: 100 }, sweeps, [u64(1); 1024])
    :least_limits =>
      check_every_page(Limits { slots: 2, queue_capacity: 1 }, sweeps, [u64(1); 4096])
    :locals_4k => check_locals<4096>(sweeps)
    :locals_8k => check_locals<8192>(sweeps)
    :locals_20k => check_locals<20_480>(sweeps)
    :drawn_small => check_drawn(sweeps, id => u32(id), u64(1))
    :drawn_large_values => check_drawn(sweeps, id => u32(id), [u64(1); 12_500])
    :drawn_optional_values => check_drawn<u32, [u64; 4096]?>(sweeps, id => u32(id), none)
    :drawn_large_keys => check_drawn(sweeps, id => name_for<100_000>(id), u64(1))
    :drawn_large_both => check_drawn(sweeps, id => name_for<8192>(id), [u64(1); 1024])
  }
}
