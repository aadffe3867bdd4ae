// The steps that a call reports are the ones that it takes.
//
// A count that was simply too low would meet the ceiling too. So these claims hold each call's
// report against the looks and writes that it really makes. They also count its hashes, which no
// step covers: one for the caller's key, and one for each move.

part of proved

spec fn hashes() -> Int { AnyKey.hash.calls.size }

pub fn get_steps(table: Table<AnyKey, u64>, key: AnyKey) -> Int {
  claim has_taken<AnyKey, u64>(result) and hashes() == 1

  table.get(key).steps
}

// A move writes to one slot, and to the head's place in the queue.
pub fn advance_steps(edit table: Table<AnyKey, u64>) -> Int {
  claim Slots.put.calls.size == result and writes() == 2 * result and looks() == 0
  claim hashes() == result

  table.advance()
}

// A change counts what it does before it advances, adds the moves, and does nothing after them.
pub fn insert_steps(edit table: Table<AnyKey, u64>, key: AnyKey, value: u64) -> Int {
  claim before Table.advance(_) {
    last Table<AnyKey, u64>.store returned stored and has_taken<AnyKey, u64>(stored.steps)
  }

  claim before Table.advance(_) { hashes() == 1 }
  claim after Table.advance(_) returned _ { has_done_nothing() and AnyKey.hash never called }
  claim Table.advance.calls.size == Int(succeeds)
  claim if fails QueueFull { steps } { has_taken<AnyKey, u64>(steps) and hashes() == 1 }
  claim if succeeds {
    last Table<AnyKey, u64>.store returned stored
      and last Table<AnyKey, u64>.advance returned moves
      and result == stored.steps + moves
  }

  table.insert(key, value).steps
}

pub fn remove_steps(edit table: Table<AnyKey, u64>, key: AnyKey) -> Int {
  claim before Table.advance(_) {
    last Table<AnyKey, u64>.erase returned erased and has_taken<AnyKey, u64>(erased.steps)
  }

  claim before Table.advance(_) { hashes() == 1 }
  claim after Table.advance(_) returned _ { has_done_nothing() and AnyKey.hash never called }
  claim Table.advance.calls.size == 1
  claim last Table<AnyKey, u64>.erase returned erased
    and last Table<AnyKey, u64>.advance returned moves
    and result == erased.steps + moves

  table.remove(key).steps
}

// A sweep's call looks in one location at most, writes to none, and hashes nothing.
pub fn continue_sweep_steps(edit table: Table<AnyKey, u64>, sweep: Int) -> Int {
  claim if succeeds {
    Slots.occupant.calls.size + Ring.in_cell.calls.size <= result
  }

  claim has_done_nothing() and hashes() == 0

  table.continue_sweep(sweep).steps
}

pub fn start_sweep_steps(edit table: Table<AnyKey, u64>, sweep: Int) -> Int {
  claim Slots.occupant never called and Ring.in_cell never called
  claim has_done_nothing() and hashes() == 0

  table.start_sweep(sweep)
}
