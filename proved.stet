// This file is only here for its proofs, and the package's users can't import it.
//
// A count that was simply too low would meet the ceiling too. So these claims hold each call's
// report against the looks and writes that it really makes. They're for one type of key, since the
// prover can't tell what an unknown hash would call.

import ./cuckoo { Answer, Table }
import ./queue { Queue }
import ./slots { Slots }

// Whether a search has made this many looks. A lower slot that its tag ruled out has had one too.
spec fn has_looked(count: Int) -> Bool {
  Slots.likely_slot.calls.size == 1
    and every Slots<u64, u64>.likely_slot(_, probe) returned slot {
      count == Int(slot != probe.lower) + Slots.look.calls.size + Queue.has_key_at.calls.size
    }
}

spec fn writes() -> Int {
  Slots.put.calls.size
    + Slots.set_value.calls.size
    + Queue.push.calls.size
    + Queue.set_value.calls.size
}

pub fn get_steps(table: Table<u64, u64>, key: u64) -> Int {
  claim has_looked(result)

  table.get(key).steps
}

pub fn insert_steps(edit table: Table<u64, u64>, key: u64, value: u64) -> Int {
  claim has_looked(result - writes())

  answer = table.insert(key, value) catch refusal { return refusal.steps }
  answer.steps
}

pub fn remove_steps(edit table: Table<u64, u64>, key: u64) -> Answer<u64> {
  claim has_looked(result.steps - Int(result.value is not none) - Slots.put.calls.size)

  table.remove(key)
}

pub fn advance_steps(edit table: Table<u64, u64>) -> Int {
  claim result == Slots.put.calls.size

  table.advance()
}
