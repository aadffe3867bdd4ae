// This file is only here for its proofs, and the package's users can't import it.
//
// A count that was simply too low would meet the ceiling too. So these claims hold each call's
// report against the compiler's own count of its loop iterations. They're for one type of key,
// since another type's hash could do any amount of work.

import cost
import ./cuckoo { Table }

pub fn get_steps(table: Table<u64, u64>, key: u64) -> Int {
  claim cost.steps() <= result

  table.get(key).steps
}

pub fn insert_steps(edit table: Table<u64, u64>, key: u64, value: u64) -> Int {
  claim cost.steps() <= result

  answer = table.insert(key, value) catch refusal { return refusal.steps }
  answer.steps
}

pub fn remove_steps(edit table: Table<u64, u64>, key: u64) -> Int {
  claim cost.steps() <= result

  table.remove(key).steps
}

pub fn advance_steps(edit table: Table<u64, u64>) -> Int {
  claim cost.steps() <= result

  table.advance()
}
