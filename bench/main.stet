// Times the table beside a Map.

import cuckoo { Limits, Table }

const turnover_count = 5_000_000

// The work returns a total, which is printed so that the compiler can't drop it.
fn time_calls<E>(name: Str, count: Int, call: fn(Int) -> Int fails E) fails E {
  start = Clock.monotonic()
  var total = 0
  for index in 0..count { total += call(index) }
  nanoseconds = (Clock.monotonic() - start).float_seconds() * 1e9 / F64(count)
  Console.print("  {name.pad_end(24)}{nanoseconds.to_fixed(1).pad_start(7)} ns  (total {total})")
}

fn compare_with_map(key_count: Size) {
  require key_count.is_power_of_two()

  Console.print("{key_count} keys, with three slots for each")
  var table = Table<Int, Int>.new(Limits { slots: 3 * key_count }), map = Map<Int, Int>()
  time_calls("insert", key_count, key => table.insert(key, key).steps)
  time_calls("Map insert", key_count, key => map.get_or_insert(key, key))
  time_calls("hit", turnover_count, n => table.get(scattered(n, key_count)).value else -1)
  time_calls("Map hit", turnover_count, n => map.get(scattered(n, key_count)) else -1)
  time_calls("miss", turnover_count, n => table.get(key_count + n).value else -1)
  time_calls("Map miss", turnover_count, n => map.get(key_count + n) else -1)
  time_calls("remove and insert", turnover_count, n => {
    _ = table.insert(key_count + n, n)
    table.remove(n).value else -1
  })

  time_calls("Map remove and insert", turnover_count, n => {
    map[key_count + n] = n
    map.swap_remove(n) else -1
  })
}

fn scattered(n: Int, key_count: Size) -> Int { ((n * 2_654_435_761) >> 7) & (key_count - 1) }

fn main() {
  for key_count in [1 << 10, 1 << 16, 1 << 23] { compare_with_map(key_count) }
}
