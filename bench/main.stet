// Times the table beside a Map, and shows how much of its queue each load needs.

import cuckoo { Limits, Table }

const turnover_count = 5_000_000

// The work returns a total, which is printed so that the compiler can't drop it.
fn time_calls<E>(name: Str, count: Int, call: fn(Int) -> Int fails E) fails E {
  start = Clock.monotonic()
  var total = 0
  for index in 0..count { total += call(index) }
  nanoseconds = (Clock.monotonic() - start).float_seconds() * 1e9 / F64(count)
  Console.print("  {name.pad_end(24)}{nanoseconds.to_fixed(1).pad_start(7)} ns  (total {total})")
}

fn compare_with_map(key_count: Size) {
  require key_count.is_power_of_two()

  Console.print("{key_count} keys, with three slots for each")
  var table = Table<Int, Int>.new(Limits { slots: 3 * key_count }), map = Map<Int, Int>()
  time_calls("insert", key_count, key => table.insert(key, key).steps)
  time_calls("Map insert", key_count, key => map.get_or_insert(key, key))
  time_calls("hit", turnover_count, n => table.get(scattered(n, key_count)).value else -1)
  time_calls("Map hit", turnover_count, n => map.get(scattered(n, key_count)) else -1)
  time_calls("miss", turnover_count, n => table.get(key_count + n).value else -1)
  time_calls("Map miss", turnover_count, n => map.get(key_count + n) else -1)
  time_calls("remove and insert", turnover_count, n => {
    _ = table.insert(key_count + n, n)
    table.remove(n).value else -1
  })

  time_calls("Map remove and insert", turnover_count, n => {
    map[key_count + n] = n
    map.swap_remove(n) else -1
  })
}

fn scattered(n: Int, key_count: Size) -> Int { ((n * 2_654_435_761) >> 7) & (key_count - 1) }

// Holds a table at one load, by removing the oldest key before each new one.
fn measure_queue(slots: Size, percent: Int) {
  limits = Limits { slots }
  key_count = slots * percent / 100
  var table = Table<Int, Int>.new(limits), refusals = 0, most_queued = 0, most_steps = 0
  for key in 0..turnover_count {
    most_steps = max(most_steps, table.remove(key - key_count).steps)
    steps = (table.insert(key, key).steps) catch refusal {
      refusals += 1
      refusal.steps
    }

    most_steps = max(most_steps, steps)
    most_queued = max(most_queued, table.queued())
  }

  Console.print(
    "  {percent}% full: {refusals} refused, at most {most_queued} queued"
      + " and {most_steps} of {limits.max_steps()} steps"
  )
}

fn main() {
  for key_count in [1 << 10, 1 << 16, 1 << 23] { compare_with_map(key_count) }
  for slots in [100, 10_000, 1_000_000] {
    Console.print("{turnover_count} insertions in {slots} slots")
    for percent in [25, 33, 40, 45, 50, 60] { measure_queue(slots, percent) }
  }
}
