// Holds a table at one load, by removing the oldest key before each new one, and prints its longest
// queue and its refusals. Pass the slots, the percentage in use and the seed, as in `5000 40 0`.

import cuckoo { Limits, Table }

const turnover_count = 5_000_000

fn main() {
  numbers = Env.args().map(arg => arg.to_int() else panic("a number can't be read"))
  [slots, percent, seed] = numbers else panic("give the slots, a percentage and a seed")
  key_count = slots * percent / 100
  var table = Table<Int, Int>.new(Limits { slots }, u64(seed)), refusals = 0, most_queued = 0
  for key in 0..turnover_count {
    _ = table.remove(key - key_count)
    _ = table.insert(key, key) catch _ { refusals += 1 }
    most_queued = max(most_queued, table.queued())
  }

  Console.print("{most_queued} {refusals}")
}
