// A sweep hands over the right keys, and ends on time, whatever calls are made meanwhile.

part of proved

// What a caller saw of one sweep and one key.
pub data Watch {
  times_handed_over: Int = 0,
  was_removed: Bool = false,
  sweep_calls: Int = 0,
  has_finished: Bool = false,
}

// Starts a sweep, and makes any calls at all, until they start that sweep again.
pub fn watch_key(
  edit table: Table<AnyKey, u64>,
  sweep: Int,
  key: AnyKey,
  requests: [Request],
) -> Watch {
  require 0 <= sweep < table.sweep_count()
  spec was_there = (old table).value_of(key) is not none

  claim succeeds

  // No key comes twice, and none comes that was accepted after the start.
  claim if succeeds { result.times_handed_over <= Int(was_there) }

  // No key that stays is left out.
  claim if succeeds and was_there and result.has_finished and not result.was_removed {
    result.times_handed_over == 1
  }

  // The sweep ends on time.
  claim if succeeds {
    result.has_finished or result.sweep_calls < table.limits.max_sweep_calls()
  }

  claim if succeeds and requests.all(each => each.call != :start_sweep(sweep)) {
    result.sweep_calls == requests.count(each => each.call == :continue_sweep(sweep))
  }

  _ = table.start_sweep(sweep)
  var watch = Watch {}
  for at, request in requests {
    invariant 0 <= watch.sweep_calls <= at and 0 <= watch.times_handed_over
    invariant watch.sweep_calls == requests[..at].count(each => each.call == :continue_sweep(sweep))
    invariant watch.times_handed_over + Int(table.owes(sweep, key)) <= Int(was_there)
    invariant watch.was_removed
      or watch.times_handed_over + Int(table.owes(sweep, key)) == Int(was_there)
    invariant if watch.has_finished {
      table.calls_to_finish(sweep) == 1 and not table.owes(sweep, key)
    } else {
      watch.sweep_calls + table.calls_to_finish(sweep)
        <= table.limits.slots + table.limits.queue_capacity + 1
    }

    if request.call == :start_sweep(sweep) { break }
    reply = make(edit table, request)
    if request.call == :remove(key) or request.call is :clear { watch.was_removed = true }
    if request.call == :continue_sweep(sweep) and reply.found is some(found) {
      watch.sweep_calls += 1
      watch.has_finished = found is :finished
      if reply.hands_over(key) { watch.times_handed_over += 1 }
    }
  }

  watch
}
