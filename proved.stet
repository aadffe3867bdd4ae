// This file is only here for its proofs, and the package's users can't import it.
//
// A count that was simply too low would meet the ceiling too. So these claims hold each call's
// report against the looks and writes that it really makes. They're for one type of key, since the
// prover can't tell what an unknown hash would call.

import ./cuckoo { Answer, Table }
import ./queue { Queue }
import ./slots { Slots }

spec fn looks() -> Int { Slots.get.calls.size + Queue.has_key_at.calls.size }

pub fn get_steps(table: Table<u64, u64>, key: u64) -> Int {
  claim result == looks()

  table.get(key).steps
}

pub fn insert_steps(edit table: Table<u64, u64>, key: u64, value: u64) -> Int {
  claim result
    == looks() + Slots.put.calls.size + Queue.push.calls.size + Queue.set_value.calls.size

  answer = table.insert(key, value) catch refusal { return refusal.steps }
  answer.steps
}

pub fn remove_steps(edit table: Table<u64, u64>, key: u64) -> Answer<u64> {
  claim result.steps == looks() + Int(result.value is not none) + Slots.put.calls.size

  table.remove(key)
}

pub fn advance_steps(edit table: Table<u64, u64>) -> Int {
  claim result == Slots.put.calls.size

  table.advance()
}
