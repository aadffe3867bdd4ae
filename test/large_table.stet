// Fills a table with a million keys, replaces them all one at a time, and then empties it. In a
// second table, it replaces each key when a sweep hands it over. A third is cleared a million
// times, which would never finish if that took time for each slot.

import cuckoo { Answer, Limits, Table }

const key_count = 1_000_000
const limits = Limits { slots: 3 * key_count }

// Keys that differ only in their high bits show up a weak hash.
fn key_for(serial: Int) -> Int { serial << 32 }

fn confirm(answer: Answer<Int>, expected: Int?) {
  if answer.value != expected { panic("a call gave the wrong value") }
  if answer.steps > limits.max_steps() { panic("a call took too many steps") }
}

fn replace_in_order() {
  var table = Table<Int, Int>.new(limits)
  for serial in 0..key_count { confirm(table.insert(key_for(serial), serial), none) }

  for oldest in 0..key_count {
    confirm(table.remove(key_for(oldest)), oldest)
    confirm(table.insert(key_for(key_count + oldest), key_count + oldest), none)
  }

  for serial in 0..key_count { confirm(table.get(key_for(serial)), none) }
  for serial in key_count..2 * key_count { confirm(table.remove(key_for(serial)), serial) }
  if table.size != 0 or table.queued() != 0 { panic("the table isn't empty") }
}

fn replace_by_sweeping() {
  var table = Table<Int, Int>.new(limits, sweeps: 2)
  for serial in 0..key_count { confirm(table.insert(key_for(serial), serial), none) }

  for sweep in 0..2 { _ = table.start_sweep(sweep) }
  var replaced = 0
  for _ in 1..limits.max_sweep_calls() {
    :entry(key, serial) = table.continue_sweep(0).found else continue
    if serial >= key_count { panic("a sweep handed over a new key") }
    confirm(table.remove(key), serial)
    confirm(table.insert(key_for(key_count + serial), key_count + serial), none)
    replaced += 1
  }

  if replaced != key_count { panic("a sweep left out a key") }
  for _ in 1..limits.max_sweep_calls() {
    if table.continue_sweep(1).found is :entry(_, _) { panic("a sweep handed over a new key") }
  }

  for sweep in 0..2 {
    if table.continue_sweep(sweep).found is not :finished { panic("a sweep didn't finish") }
  }
}

fn replace_by_clearing() {
  var table = Table<Int, Int>.new(limits, sweeps: 1)
  for serial in 0..key_count { confirm(table.insert(key_for(serial), serial), none) }

  _ = table.start_sweep(0)
  if table.clear().dropped != key_count { panic("clearing miscounted the keys") }
  for serial in 0..key_count {
    confirm(table.insert(key_for(serial), -1), none)
    if table.clear().dropped != 1 { panic("clearing miscounted the keys") }
  }

  for serial in key_count..2 * key_count { confirm(table.insert(key_for(serial), serial), none) }
  if table.continue_sweep(0).found is not :finished { panic("a sweep didn't finish") }
  for serial in 0..key_count { confirm(table.get(key_for(serial)), none) }
  for serial in key_count..2 * key_count { confirm(table.get(key_for(serial)), serial) }
}

fn main() {
  replace_in_order()
  replace_by_sweeping()
  replace_by_clearing()
}
