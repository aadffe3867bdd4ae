#!/bin/sh
# A program that says `must not panic` has to prove the package's guards again, for its own types
# and without most of the package's claims. So a change can pass here and still be refused there.
set -e
. test/helpers/new_program.sh

cat > src/main.stet <<'END'
must not panic

import flight/cuckoo { Limits, Table }
import flight/cuckoo/hashing { Hashed }

data Sensor { bus: u8, channel: u16 }

Sensor is Hashed {
  fn hash(self, seed: u64) -> u64 { @channel.hash(@bus.hash(seed)) }
}

fn main() -> u8 {
  var readings = Table<Sensor, F32>.new(Limits { slots: 30 }, sweeps: 1)
  sensor = Sensor { bus: 1, channel: 7 }
  _ = readings.insert(sensor, 20.5) catch _ { return 1 }
  _ = readings.advance()
  _ = readings.start_sweep(0) catch _ { return 1 }
  var has_come = false
  for _ in 0..readings.limits.max_sweep_calls() {
    answer = readings.continue_sweep(0) catch _ { return 1 }
    if answer.found is :entry(key, value) { has_come = key == sensor and value == 20.5 }
  }

  if not has_come { return 1 }
  if readings.clear().dropped != 1 or readings.get(sensor).value is not none { return 1 }
  _ = readings.insert(sensor, 20.5) catch _ { return 1 }
  if readings.get(sensor).value == 20.5 and readings.remove(sensor).value == 20.5 { 0 } else { 1 }
}
END

stet prove
stet run src/main.stet
