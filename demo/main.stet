// A control loop that keeps the latest reading of each sensor. Its table is far too small, to show
// what happens when one fills up.

import cuckoo { Limits, Table }
import cuckoo/hashing { Hashed }

data Sensor { bus: u8, channel: u16 }

Sensor is Hashed {
  fn hash(self, seed: u64) -> u64 { @channel.hash(@bus.hash(seed)) }
}

const limits = Limits { slots: 64, queue_capacity: 4, moves_per_call: 2 }
const channels_per_bus = 8

// Stores a reading from each sensor of one bus, and returns the steps that it took.
fn run_cycle(edit readings: Table<Sensor, F32>, bus: u8) -> Int {
  // A refusal makes no moves, so this keeps a full queue moving.
  var steps = readings.advance()
  for channel in 0..channels_per_bus {
    answer = readings.insert(Sensor { bus, channel: u16(channel) }, 20.5) catch refusal {
      steps += refusal.steps
      continue
    }

    steps += answer.steps
  }

  steps
}

fn main() {
  var readings = Table<Sensor, F32>.new(limits)
  budget = limits.moves_per_call + channels_per_bus * limits.max_steps()
  for cycle in 1..=8 {
    steps = run_cycle(edit readings, u8(cycle))
    kept = "{readings.size} of {cycle * channels_per_bus} sensors kept"
    Console.print("{steps} of {budget} steps, {kept}, {readings.queued()} queued")
  }
}
