// Fills a table, and reads it back by a sweep.

import cuckoo { Limits, Table }

// It has two sweeps, and the keys from 1 up. Each value is ten times its key.
pub fn table_of(key_count: Int, limits: Limits) -> Table<Int, Int> {
  var table = Table<Int, Int>.new(limits, sweeps: 2)
  for key in 1..=key_count { _ = table.insert(key, 10 * key) }
  table
}

// Takes a sweep to its finish, within the limits, and returns its entries in order of their keys.
pub fn finish(edit table: Table<Int, Int>, sweep: Int) -> List<(Int, Int)> {
  var entries = List<(Int, Int)>()
  for _ in 0..table.limits.max_sweep_calls() {
    answer = table.continue_sweep(sweep)
    expect 1 <= answer.steps <= table.limits.max_steps()
    match answer.found {
      :entry(key, value) => entries.push((key, value))
      :nothing => {}
      :finished => return entries.sorted()
    }
  }

  panic("the sweep didn't finish on time")
}
