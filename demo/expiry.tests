import system { FakeLog, FakeStdout }

test "the tracks that are no longer seen expire over several cycles" {
  var stdout = FakeStdout.new()
  with Console = edit stdout, Log = FakeLog.new() { expect main() == 0 }
  expect stdout.out.utf8_lossy().trim() == """
    cycle 20: 1000 tracks
    cycle 40: 1000 tracks
    cycle 60: 671 tracks
    cycle 80: 200 tracks
    cycle 100: 200 tracks
    at most 180 of 200 steps
    """
}

test "a small budget is kept to, and expires just the stale tracks of a full table" {
  limits = Limits { slots: 2, queue_capacity: 3, moves_per_call: 2 }
  var tracks = Table<u32, Track>.new(limits, sweeps: 1)
  for id in 0..5 { _ = tracks.insert(u32(id), Track { last_seen: id, feet: 0 }) }

  budget = 1 + limits.max_steps() + each(0..10)
  for _ in 0..=limits.max_sweep_calls() {
    expect expire(edit tracks, now: max_age + 3, budget: budget) <= budget
  }

  for id in 0..5 { expect (tracks.get(u32(id)).value is none) == (id < 3) }
}
