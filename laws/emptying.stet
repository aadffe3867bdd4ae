// An emptied table has lost its keys for good, and acts as a new one would.

part of proved

// Empties the table, and makes any calls at all, until they insert this key again.
pub fn comes_back(edit table: Table<AnyKey, u64>, key: AnyKey, requests: [Request]) -> Bool {
  claim not result

  _ = table.clear()
  for request in requests {
    invariant table.value_of(key) is none

    if request.call == :insert(key) { break }
    if make(edit table, request).hands_over(key) { return true }
  }

  table.get(key).value is not none
}

// Empties a table, and makes any calls at all, both on it and on a new one.
pub fn acts_as_new(
  edit used: Table<AnyKey, u64>,
  seed: u64,
  key: AnyKey,
  requests: [Request],
) -> Bool {
  proved require used.seed() == seed
  claim result

  _ = used.clear()
  var new = Table<AnyKey, u64>.new(used.limits, seed, used.sweep_count())
  for request in requests {
    invariant identical(used.outline(), new.outline()) and used.size == new.size
    invariant every each: AnyKey { used.value_of(each) == new.value_of(each) }

    (actual, expected) = (make(edit used, request), make(edit new, request))
    if actual.is_refused != expected.is_refused or actual.value != expected.value { return false }
  }

  used.get(key).value == new.get(key).value
    and used.size == new.size
    and used.queued() == new.queued()
    and used.parked() == new.parked()
}
