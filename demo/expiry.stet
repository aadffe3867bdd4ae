// A control loop that expires stale tracks, within a budget of steps for each cycle.

import cuckoo { Limits, Table }

data Track { last_seen: Int, feet: Int }

const expiry = 0  // This is the sweep's number.
const max_age = 50

// Takes the sweep as far as the budget allows, and returns the steps that it took. The budget has
// to be more than `limits.max_steps()`.
fn expire(edit tracks: Table<u32, Track>, now: Int, budget: Int) -> Int {
  var steps = 0

  // Each pass needs one step for the sweep, and room for one more call.
  while steps + 1 + tracks.limits.max_steps() <= budget {
    answer = tracks.continue_sweep(expiry)
    steps += answer.steps
    match answer.found {
      :entry(id, track) => if now - track.last_seen > max_age { steps += tracks.remove(id).steps }
      :nothing => {}
      :finished => return steps + tracks.start_sweep(expiry)
    }
  }

  steps
}

fn main() {
  var tracks = Table<u32, Track>.new(Limits { slots: 3000 }, sweeps: 1), most_steps = 0
  for id in 0..1000 {
    _ = tracks.insert(u32(id), Track { last_seen: 0, feet: 35_000 })
  }

  for now in 1..=100 {
    // Only 200 of the tracks are still being seen, ten in each cycle.
    for id in now % 20..200 by 20 {
      _ = tracks.insert(u32(id), Track { last_seen: now, feet: 35_000 })
    }

    most_steps = max(most_steps, expire(edit tracks, now, budget: 200))
    if now % 20 == 0 { Console.print("cycle {now}: {tracks.size} tracks") }
  }

  Console.print("at most {most_steps} of 200 steps")
}
