// Times a control loop's table of tracks, for two kinds of key and at three sizes.
//
// Each cycle looks up 60 keys that are held and 10 that aren't, replaces 10 values, removes 10
// keys, inserts 10 new ones, and advances once. Each load runs without sweeps, and then with two.
// Those start again in every cycle, which is when they cost the other calls most. Pass a kind, a
// size and a number of sweeps, as in `address 50000 2`, to run just that load.

import cuckoo { Limits, Table }
import random
import cuckoo/hashing { Hashed }

const calls_per_cycle = 101
const cycles_per_batch = 20_000
const batch_count = 25
const longest_call_ns = 100_000

data Address { bus: u8, address: u32 }
data Track { updates: u64, x: F64, y: F64, z: F64 }

Address is Hashed {
  fn hash(self, seed: u64) -> u64 { @address.hash(@bus.hash(seed)) }
}

// Multiplying by an odd number scatters the serial numbers, and keeps them distinct.
fn integer_for(serial: Int) -> u64 { u64(serial) *% 0xd134_2543_de82_ef95 }

fn address_for(serial: Int) -> Address {
  Address { bus: u8(serial % 8), address: u32.wrap(serial) *% 0x9e37_79b1 }
}

// The keys of one cycle's calls.
data Cycle<K: Plain> {
  held: [K; 60],
  absent: [K; 10],
  replaced: [K; 10],
  removed: [K; 10],
  added: [K; 10],
}

// Chooses keys ahead of the cycles that use them, so that the choosing isn't timed.
type Planner<K: Plain> { held: List<K>, serial: Int, rng: random.Rng, key_for: fn(Int) -> K }

fn Planner.any_held(edit self) -> K { @held[@rng.below(@held.size)] }

fn Planner.unused(edit self) -> K {
  @serial += 1
  @key_for(@serial)
}

fn Planner.next_cycle(edit self) -> Cycle<K> {
  ten = [@held[0]; 10]
  var cycle = Cycle { held: [ten[0]; 60], absent: ten, replaced: ten, removed: ten, added: ten }
  for edit key in cycle.held { key = @any_held() }
  for edit key in cycle.absent { key = @unused() }
  for edit key in cycle.replaced { key = @any_held() }
  for edit key in cycle.removed { key = @held.swap_remove(@rng.below(@held.size)) }
  for edit key in cycle.added { key = @unused() }
  @held.extend(cycle.added)
  cycle
}

// What a track's value is, as far as the loop cares.
trait Reading: Plain { weight(self) -> u64 }

u64 is Reading {
  fn weight(self) -> u64 { self }
}

Track is Reading {
  fn weight(self) -> u64 { @updates +% @z.bits() }
}

// Returns a sum of the answers, which shows whether two builds agree. Calls `lap` after each call.
inline fn run_cycle<K: Hashed, V: Reading>(
  edit table: Table<K, V>,
  cycle: Cycle<K>,
  value: V,
  lap: fn(),
) -> u64 {
  for sweep in 0..table.sweep_count() { _ = table.start_sweep(sweep) }

  var total: u64 = 0
  for key in cycle.held {
    answer = table.get(key)
    total = total +% (answer.value else panic("a key was lost")).weight() +% u64(answer.steps)
    lap()
  }

  for key in cycle.absent {
    answer = table.get(key)
    if answer.value is not none { panic("a key was invented") }
    total = total +% u64(answer.steps)
    lap()
  }

  for key in cycle.replaced {
    total = total +% u64(table.insert(key, value).steps)
    lap()
  }

  for key in cycle.removed {
    answer = table.remove(key)
    total = total +% (answer.value else panic("a key was lost")).weight() +% u64(answer.steps)
    lap()
  }

  for key in cycle.added {
    total = total +% u64(table.insert(key, value).steps)
    lap()
  }

  total = total +% u64(table.advance())
  lap()
  total
}

// The time that all but one in `rarity` of the calls finish within.
fn slowest_of(rarity: Int, calls_by_ns: [Int]) -> Int {
  var slower = calls_by_ns.sum() / rarity
  for ns, calls in reverse calls_by_ns {
    slower -= calls
    if slower < 0 { return ns }
  }

  0
}

// The mean time of a sweep's calls, over at least ten million of them.
fn time_sweeps<K: Hashed, V: Reading>(edit table: Table<K, V>) -> F64 {
  rounds = 10_000_000.ceil_div(table.limits.max_sweep_calls())
  start = FineClock.nanos()
  var calls = 0, entries = 0, total: u64 = 0
  for _ in 0..rounds {
    _ = table.start_sweep(0)
    loop {
      calls += 1
      match table.continue_sweep(0).found {
        :entry(_, value) => (entries, total) = (entries + 1, total | value.weight())
        :nothing => {}
        :finished => break
      }
    }
  }

  if entries != rounds * table.size or total == 0 { panic("a sweep went wrong") }
  F64(FineClock.nanos() - start) / F64(calls)
}

fn measure<K: Hashed, V: Reading>(
  key_count: Size,
  sweeps: Size,
  take key_for: fn(Int) -> K,
  value_for: fn(Int) -> V,
) -> Text {
  var table = Table<K, V>.new(Limits { slots: 3 * key_count }, sweeps: sweeps)
  held = List.filled_by(key_count, serial => key_for(serial))
  for serial, key in held { _ = table.insert(key, value_for(serial)) }

  var planner = Planner { held, serial: key_count, rng: random.new(1), key_for }
  var total: u64 = 0, batch_times = List<Int>()
  for _ in 0..batch_count {
    cycles = List.filled_by(cycles_per_batch, _ => planner.next_cycle())
    start = FineClock.nanos()
    for i, cycle in cycles {
      total = total +% run_cycle(edit table, cycle, value_for(i), () => {})
    }

    batch_times.push(FineClock.nanos() - start)
  }

  // These times include a reading of the clock, which also stops calls from overlapping.
  cycles = List.filled_by(cycles_per_batch, _ => planner.next_cycle())
  var calls_by_ns = List.filled(longest_call_ns + 1, 0), last = FineClock.nanos()
  for i, cycle in cycles {
    total = total +% run_cycle(edit table, cycle, value_for(i), () => {
      now = FineClock.nanos()
      calls_by_ns[min(now - last, longest_call_ns)] += 1
      last = now
    })
  }

  median = batch_times.sorted()[batch_count / 2]
  mean_ns = F64(median) / F64(cycles_per_batch * calls_per_cycle)
  tail = [2, 100, 1000, 10_000].map(rarity => "{slowest_of(rarity, calls_by_ns)}".pad_start(8))
  sweep_ns = if sweeps > 0 { time_sweeps(edit table).to_fixed(1) } else { "" }
  "{mean_ns.to_fixed(1).pad_start(8)}{tail.join("")}{sweep_ns.pad_start(8)}  {total}"
}

fn measure_kind(kind: Str, key_count: Size, sweeps: Size) -> Text {
  if kind == "integer" { return measure(key_count, sweeps, integer_for, n => u64(n)) }
  measure(key_count, sweeps, address_for, n => Track { updates: u64(n), x: 1.0, y: 2.0, z: F64(n) })
}

fn main() {
  Console.print("ns for each call  sweeps    mean  median     99%   99.9%  99.99%   sweep  answers")
  for kind in ["integer", "address"] {
    for key_count in [1000, 50_000, 1_000_000] {
      for sweeps in [0, 2] {
        if Env.args() is [only_kind, only_count, only_sweeps] {
          if only_kind != kind or only_count.to_int() != key_count { continue }
          if only_sweeps.to_int() != sweeps { continue }
        }

        load = "{kind} {key_count.with_commas().pad_start(9)}      {sweeps}"
        Console.print("{load}{measure_kind(kind, key_count, sweeps)}")
      }
    }
  }
}
