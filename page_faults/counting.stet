// What the programs that count page faults have in common.

import cuckoo { Table }
import io
import random
import cuckoo/hashing { Hashed }
import cuckoo/warm_up { Call }
import ../test/helpers/calls { make }

const drawn_call_count = 3000

// A key of any size, which is hashed by its id alone.
pub data Name<n> { id: u16, rest: [u8; n] }

pub Name<n> is Hashed {
  fn hash(self, seed: u64) -> u64 { @id.hash(seed) }
}

pub fn name_for<n>(id: Int) -> Name<n> { Name { id: u16(id), rest: [1; n] } }

// Most calls are insertions, so that a table of 300 slots overfills between emptyings.
pub fn draw_call<K: Hashed>(edit rng: random.Rng, sweeps: Size, key_for: fn(Int) -> K) -> Call<K> {
  key = key_for(rng.below(400))
  match rng.below(if sweeps == 0 { 800 } else { 1000 }) {
    0 => :clear
    1..=49 => :advance
    50..=149 => :get(key)
    150..=249 => :remove(key)
    250..=799 => :insert(key)
    800..=809 => :start_sweep(rng.below(sweeps))
    else => :continue_sweep(rng.below(sweeps))
  }
}

// The faults of some drawn calls, which are the same calls for the same seed.
pub fn faults_of_drawn_calls<K: Hashed, V: Plain>(
  edit table: Table<K, V>,
  seed: u64,
  key_for: fn(Int) -> K,
  value: V,
) -> Int {
  var rng = random.new(seed), faults = 0
  for _ in 0..drawn_call_count {
    call = draw_call(edit rng, table.sweep_count(), key_for)
    before = faults_so_far()
    _ = make(edit table, call, value)
    faults += faults_so_far() - before
  }

  faults
}

// The minor faults are the tenth field, and the second is a name that may have spaces.
pub fn faults_so_far() -> Int {
  status = io.read_text("/proc/self/stat")
  (_, fields) = status.cut_last(')')
  fields?.words().get(7)?.to_int() else panic("the count of faults can't be read")
}
