// Fills a table with a million keys, replaces them all one at a time, and then empties it.

import cuckoo { Answer, Limits, Table }

const key_count = 1_000_000
const limits = Limits { slots: 3 * key_count }

// Keys that differ only in their high bits show up a weak hash.
fn key_for(serial: Int) -> Int { serial << 32 }

fn confirm(answer: Answer<Int>, expected: Int?) {
  if answer.value != expected { panic("a call gave the wrong value") }
  if answer.steps > limits.max_steps() { panic("a call took too many steps") }
}

fn main() {
  var table = Table<Int, Int>.new(limits)
  for serial in 0..key_count { confirm(table.insert(key_for(serial), serial), none) }

  for oldest in 0..key_count {
    confirm(table.remove(key_for(oldest)), oldest)
    confirm(table.insert(key_for(key_count + oldest), key_count + oldest), none)
  }

  for serial in 0..key_count { confirm(table.get(key_for(serial)), none) }
  for serial in key_count..2 * key_count { confirm(table.remove(key_for(serial)), serial) }
  if table.size != 0 or table.queued() != 0 { panic("the table isn't empty") }
}
