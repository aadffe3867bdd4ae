// Advancing comes to an end. No entry is then waiting behind another's chain, and none is parked
// that there's room for.

part of proved

// This loop has no limit, and shows that `moves_left` is a measure for it. Stet won't let an
// importer that says `must terminate` use that measure, which is why there's also the loop below.
pub fn settle(edit table: Table<AnyKey, u64>) {
  claim terminates
  claim table.parked() == table.queued() and table.is_best_arranged()

  loop {
    decreases table.moves_left()

    if table.advance() == 0 { return }
  }
}

// This is README.md's loop, which any importer can release. It's sure to end anyway, so what this
// shows is that `max_advance_calls` is enough: it always stops because no move was made.
pub fn settle_within_limit(edit table: Table<AnyKey, u64>) -> Bool {
  claim result and table.parked() == table.queued() and table.is_best_arranged()

  for calls in 0..table.limits.max_advance_calls() {
    invariant calls + table.moves_left() < table.limits.max_advance_calls()

    if table.advance() == 0 { return true }
  }

  false
}
