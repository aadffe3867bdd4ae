// Counts the page faults of calls after startup, and fails if there are any. test/page_faults.py
// builds and runs it.

import cuckoo { Limits, Table }
import error
import io

// The minor faults are the tenth field, and the second is a name that may have spaces.
fn faults_so_far() -> Int {
  status = io.read_text("/proc/self/stat")
  (_, fields) = status.cut_last(')')
  fields?.words().get(7)?.to_int() else panic("the count of faults can't be read")
}

// Overfills the table and then empties it, so that entries go all round the queue. If it has
// sweeps, they're under way throughout, and each goes through the full table. It's then cleared and
// filled again, twice.
fn use_up<V: Plain>(edit table: Table<Int, V>, value: V) {
  key_count = table.limits.slots + table.limits.queue_capacity
  for sweep in 0..table.sweep_count() { _ = table.start_sweep(sweep) }
  for key in 0..key_count {
    _ = table.insert(key, value) catch _ {}
    _ = table.advance()
  }

  for sweep in 0..table.sweep_count() {
    _ = table.start_sweep(sweep)
    loop {
      match table.continue_sweep(sweep).found {
        :entry(key, swept) => _ = table.insert(key, swept)
        :nothing => {}
        :finished => break
      }
    }

    _ = table.start_sweep(sweep)
  }

  for key in 0..key_count {
    if table.get(key).value is not none { _ = table.remove(key) }
  }

  for _ in 0..2 {
    _ = table.clear()
    for key in 0..key_count {
      _ = table.insert(key, value) catch _ {}
    }
  }
}

fn check<V: Plain>(limits: Limits, sweeps: Size, value: V) {
  // The first round brings in the code and the stack, as README.md advises. Its table is kept, so
  // that the second can't be given pages that have been used.
  var tables = List<Table<Int, V>>(), at_startup = 0, afterward = 0
  for round, round_limits in [Limits { slots: 2, queue_capacity: 1 }, limits] {
    before = faults_so_far()
    tables.push(Table<Int, V>.new(round_limits, sweeps: sweeps))
    started = faults_so_far()
    use_up(edit tables[round], value)
    (at_startup, afterward) = (started - before, faults_so_far() - started)
  }

  if at_startup == 0 {
    fail error.other("startup had no faults, so they aren't being counted")
  }

  if afterward > 0 {
    fail error.other("{afterward} faults after startup, with {limits} and {sweeps} sweeps")
  }
}

fn main() {
  [case, count] = Env.args() else panic("name one case, and a number of sweeps")
  sweeps = count.to_int() else panic("the number of sweeps can't be read")
  match case.text() {
    "small-values" => check(Limits { slots: 300_000, queue_capacity: 1000 }, sweeps, u64(1))
    "large-slots" => check(Limits { slots: 150 }, sweeps, [u64(1); 1024])
    "large-queue" => check(Limits { slots: 2, queue_capacity: 100 }, sweeps, [u64(1); 1024])
    "least-limits" => check(Limits { slots: 2, queue_capacity: 1 }, sweeps, [u64(1); 4096])
    else => panic("there's no such case")
  }
}
