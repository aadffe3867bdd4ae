// This file is only here for its proofs, and the package's users can't import it.
//
// A count that was simply too low would meet the ceiling too. So these claims hold each call's
// report against the looks and writes that it really makes. They also count its hashes, which no
// step covers: one for the caller's key, and one for each move. They're for one type of key, since
// the prover can't tell what an unknown hash would call.
//
// The last functions put the calls' own claims together, for a whole sweep and for an emptied
// table, under any traffic.

import ./cuckoo { QueueFull, Table }
import ./hashing { Hashed }
import ./ring { Ring }
import ./slots { Slots }
import ./steps { has_done_nothing, has_taken, looks, writes }

// A key that carries its own hash, so that the claims cover every way that keys could collide.
pub data AnyKey { id: u64, bits: u64 }

pub AnyKey is Hashed {
  fn hash(self, _seed: u64) -> u64 { @bits }
}

spec fn hashes() -> Int { AnyKey.hash.calls.size }

pub fn get_steps(table: Table<AnyKey, u64>, key: AnyKey) -> Int {
  claim has_taken<AnyKey, u64>(result) and hashes() == 1

  table.get(key).steps
}

// A move writes to one slot, and to the head's place in the queue.
pub fn advance_steps(edit table: Table<AnyKey, u64>) -> Int {
  claim Slots.put.calls.size == result and writes() == 2 * result and looks() == 0
  claim hashes() == result

  table.advance()
}

// A change counts what it does before it advances, adds the moves, and does nothing after them.
pub fn insert_steps(edit table: Table<AnyKey, u64>, key: AnyKey, value: u64) -> Int {
  claim before Table.advance(_) {
    last Table<AnyKey, u64>.store returned stored and has_taken<AnyKey, u64>(stored.steps)
  }

  claim before Table.advance(_) { hashes() == 1 }
  claim after Table.advance(_) returned _ { has_done_nothing() and AnyKey.hash never called }
  claim Table.advance.calls.size == Int(succeeds)
  claim if fails QueueFull { steps } { has_taken<AnyKey, u64>(steps) and hashes() == 1 }
  claim if succeeds {
    last Table<AnyKey, u64>.store returned stored
      and last Table<AnyKey, u64>.advance returned moves
      and result == stored.steps + moves
  }

  table.insert(key, value).steps
}

pub fn remove_steps(edit table: Table<AnyKey, u64>, key: AnyKey) -> Int {
  claim before Table.advance(_) {
    last Table<AnyKey, u64>.erase returned erased and has_taken<AnyKey, u64>(erased.steps)
  }

  claim before Table.advance(_) { hashes() == 1 }
  claim after Table.advance(_) returned _ { has_done_nothing() and AnyKey.hash never called }
  claim Table.advance.calls.size == 1
  claim last Table<AnyKey, u64>.erase returned erased
    and last Table<AnyKey, u64>.advance returned moves
    and result == erased.steps + moves

  table.remove(key).steps
}

// Advancing comes to an end. No entry is then waiting behind another's chain, and none is parked
// that there's room for.
pub fn settle(edit table: Table<AnyKey, u64>) {
  claim terminates
  claim table.parked() == table.queued() and table.is_best_arranged()

  loop {
    decreases table.moves_left()

    if table.advance() == 0 { return }
  }
}

// This is README.md's loop. It always stops because no move was made, and never at its limit.
pub fn settle_within_limit(edit table: Table<AnyKey, u64>) -> Bool {
  claim result and table.parked() == table.queued() and table.is_best_arranged()

  for calls in 0..table.limits.max_advance_calls() {
    invariant calls + table.moves_left() < table.limits.max_advance_calls()

    if table.advance() == 0 { return true }
  }

  false
}

// A sweep's call looks in one location at most, writes to none, and hashes nothing.
pub fn continue_sweep_steps(edit table: Table<AnyKey, u64>, sweep: Int) -> Int {
  claim if succeeds {
    Slots.occupant.calls.size + Ring.in_cell.calls.size <= result
  }

  claim has_done_nothing() and hashes() == 0

  table.continue_sweep(sweep).steps
}

pub fn start_sweep_steps(edit table: Table<AnyKey, u64>, sweep: Int) -> Int {
  claim Slots.occupant never called and Ring.in_cell never called
  claim has_done_nothing() and hashes() == 0

  table.start_sweep(sweep)
}

pub type Call =
  | insert(AnyKey, u64)
  | remove(AnyKey)
  | advance
  | clear
  | start_sweep(Int)
  | continue_sweep(Int)

// What a caller saw of one sweep and one key.
pub data Watch {
  times_handed_over: Int = 0,
  was_removed: Bool = false,
  sweep_calls: Int = 0,
  has_finished: Bool = false,
}

// Starts a sweep, and makes any calls at all, until they start that sweep again.
pub fn watch_key(edit table: Table<AnyKey, u64>, sweep: Int, key: AnyKey, calls: [Call]) -> Watch {
  require 0 <= sweep < table.sweep_count()
  spec was_there = (old table).value_of(key) is not none

  claim succeeds

  // No key comes twice, and none comes that was accepted after the start.
  claim if succeeds { result.times_handed_over <= Int(was_there) }

  // No key that stays is left out.
  claim if succeeds and was_there and result.has_finished and not result.was_removed {
    result.times_handed_over == 1
  }

  // The sweep ends on time.
  claim if succeeds {
    result.has_finished or result.sweep_calls < table.limits.max_sweep_calls()
  }

  claim if succeeds and not calls.has(:start_sweep(sweep)) {
    result.sweep_calls == calls.count_of(:continue_sweep(sweep))
  }

  _ = table.start_sweep(sweep)
  var watch = Watch {}
  for at, call in calls {
    invariant 0 <= watch.sweep_calls <= at and 0 <= watch.times_handed_over
    invariant watch.sweep_calls == calls[..at].count_of(:continue_sweep(sweep))
    invariant watch.times_handed_over + Int(table.owes(sweep, key)) <= Int(was_there)
    invariant watch.was_removed
      or watch.times_handed_over + Int(table.owes(sweep, key)) == Int(was_there)
    invariant if watch.has_finished {
      table.calls_to_finish(sweep) == 1 and not table.owes(sweep, key)
    } else {
      watch.sweep_calls + table.calls_to_finish(sweep)
        <= table.limits.slots + table.limits.queue_capacity + 1
    }

    match call {
      :insert(other, value) => _ = table.insert(other, value) catch _ {}
      :remove(other) => {
        _ = table.remove(other)
        if other == key { watch.was_removed = true }
      }
      :advance => _ = table.advance()
      :clear => {
        _ = table.clear()
        watch.was_removed = true
      }
      :start_sweep(other) => {
        if other == sweep { break }
        _ = table.start_sweep(other) catch _ {}
      }
      :continue_sweep(other) => {
        answer = table.continue_sweep(other) catch _ { continue }
        if other != sweep { continue }
        watch.sweep_calls += 1
        watch.has_finished = answer.found is :finished
        if answer.found is :entry(found, _) and found == key { watch.times_handed_over += 1 }
      }
    }
  }

  watch
}

// What a caller learns from one call.
data Reply { is_refused: Bool = false, value: u64? = none, handed_over: AnyKey? = none }

inline fn make(edit table: Table<AnyKey, u64>, call: Call) -> Reply {
  match call {
    :insert(key, value) => {
      answer = table.insert(key, value) catch _ { return Reply { is_refused: true } }
      return Reply { value: answer.value }
    }
    :remove(key) => return Reply { value: table.remove(key).value }
    :advance => _ = table.advance()
    :clear => _ = table.clear()
    :start_sweep(sweep) => _ = table.start_sweep(sweep) catch _ {}
    :continue_sweep(sweep) => {
      answer = table.continue_sweep(sweep) catch _ { return Reply {} }
      if answer.found is :entry(key, _) { return Reply { handed_over: key } }
    }
  }

  Reply {}
}

// Empties the table, and makes any calls at all, until they insert this key again.
pub fn comes_back(edit table: Table<AnyKey, u64>, key: AnyKey, calls: [Call]) -> Bool {
  claim not result

  _ = table.clear()
  for call in calls {
    invariant table.value_of(key) is none

    if call is :insert(other, _) and other == key { break }
    if make(edit table, call).handed_over == key { return true }
  }

  table.get(key).value is not none
}

// Empties a table, and makes any calls at all, both on it and on a new one.
pub fn acts_as_new(edit used: Table<AnyKey, u64>, seed: u64, key: AnyKey, calls: [Call]) -> Bool {
  proved require used.seed() == seed
  claim result

  _ = used.clear()
  var new = Table<AnyKey, u64>.new(used.limits, seed, used.sweep_count())
  for call in calls {
    invariant identical(used.outline(), new.outline()) and used.size == new.size
    invariant every each: AnyKey { used.value_of(each) == new.value_of(each) }

    (actual, expected) = (make(edit used, call), make(edit new, call))
    if actual.is_refused != expected.is_refused or actual.value != expected.value { return false }
  }

  used.get(key).value == new.get(key).value
    and used.size == new.size
    and used.queued() == new.queued()
    and used.parked() == new.parked()
}
