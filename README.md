# cuckoo
A hash table for control loops, with a fixed ceiling on the steps of every call.

Each key has two possible slots. If both are taken, occupants are moved to their other slots to make room, but a call makes only a few of those moves. Displaced entries wait in a small queue, which lookups search too, and an endless chain of moves is detected and parked there. All memory is reserved, and written to, at startup.

## Use
Add the package with `stet add DIR flight/cuckoo`, where DIR is this folder.

```stet
import flight/cuckoo { Limits, Table }

fn main() {
  limits = Limits { slots: 3000, queue_capacity: 16, moves_per_call: 4 }
  var altitudes = Table<u32, Int>.new(limits)

  stored = altitudes.insert(7, 35_000) catch refusal {
    Console.print("refused after {refusal.steps} steps")
    return
  }

  Console.print("{stored.steps} of at most {limits.max_steps()} steps")  // 3 of at most 23 steps
  if altitudes.get(7).value is some(feet) { Console.print("{feet} ft") }  // 35000 ft
}
```

| Call | What it does | Most steps |
|-|-|-|
| `Table<K, V>.new(limits, seed = 0, sweeps = 0)` | Reserves the memory, for the table and that many sweeps. The same seed repeats a run exactly. | No ceiling, so call it at startup |
| `get(key)` | Finds the key's value. | 2 + `queue_capacity` |
| `insert(key, value)` | Adds a key or replaces its value, and then advances. A new key fails with `QueueFull` if the queue has no room. | 3 + `queue_capacity` + `moves_per_call` |
| `remove(key)` | Removes the key if it's there, and then advances. | 3 + `queue_capacity` + `moves_per_call` |
| `advance()` | Makes some of the pending moves, and returns how many. | `moves_per_call` |
| `clear()` | Empties the table, and says how many keys it `dropped`. | 1 |
| `start_sweep(sweep)` | Starts a sweep of the entries afresh, and returns its steps. | 1 |
| `continue_sweep(sweep)` | Takes a sweep forward. | 1 |

`get`, `insert` and `remove` return an `Answer`, with the `value` that the key had before the call, if any, and the `steps` taken. A refusal has its `steps` too, and so has the `Cleared` that `clear` returns. `limits.max_steps()` is the ceiling for every call, and `limits.max_lookup_steps()` is the one for `get`. `size`, `has_room()`, `queued()`, `parked()` and `sweep_count()` only read counters, and take no steps.

A **step** is a look at one slot or queued entry, the storing or removal of your entry, one move, a call of a sweep, or emptying the table. Each is a fixed amount of work for a given number of sweeps, so measure its worst time on your own hardware. Besides its steps, a call that takes a key hashes it once. Each move includes one more hash.

A **value** is any type that owns no memory. A **key** is an integer, or such a type with a line for `hashing.Hashed`. demo/main.stet has one, in a control loop with a budget of steps. Build your hash from the integers' as it does, since the slots come from the high bits of each 32-bit half: a hash that just returns a small id gives every key the same two.

**Warning: a few keys can shut a nearly empty table.** A full queue refuses every new key, even one whose slots are empty, and `queue_capacity` + 2 keys that share their two slots are enough to fill it. With the default queue that's 18 keys, and if the seed is known, they take seconds to find. test/crowding.tests has 18 that shut a table of 3,000 slots while 2,998 are empty. It stays shut until some of them are removed.

So if outsiders choose your ids, give `new` a seed that they can't guess, such as `Random.bytes(8).load_le64(0)`, and keep it secret. That may not defeat an attacker, since the built-in hash isn't meant to resist one, and step counts, timing and refusals can show which keys collide. An attacker could cause refusals, but not a slow call or a lost key.

**After a refusal,** call `advance()` before you try again, since a refused call makes no moves. If that returns 0, the queue is full of parked entries, and only a removal or `clear()` can make room.

## Startup without page faults
`new` writes to every page of the table, whatever the size of a key or a value. But a call also needs your program's stack and code, so start like this. In an optimized build or a release, no call then causes a page fault.

```stet
import flight/cuckoo { Limits, Table }
import flight/cuckoo/warm_up { Call }

type Frame = [u64; 4096]

// Every call goes through this routine.
fn make(edit frames: Table<u32, Frame>, call: Call<u32>, frame: Frame) -> Int {
  match call {
    :get(key) => frames.get(key).steps
    :insert(key) => frames.insert(key, frame).steps catch refusal { refusal.steps }
    :remove(key) => frames.remove(key).steps
    :advance => frames.advance()
    :clear => frames.clear().steps
    :start_sweep(sweep) => frames.start_sweep(sweep) catch _ { 0 }
    :continue_sweep(sweep) => frames.continue_sweep(sweep).steps catch _ { 0 }
  }
}

fn main() {
  warm_up.with_stack(() => {
    var frames = Table<u32, Frame>.new(Limits { slots: 300 })
    frame: Frame = [0; 4096]
    warm_up.rehearse(frames, [1, 2, 3, 4], (edit spare, call) => {
      _ = make(edit spare, call, frame)
    })

    // Your loop goes here.
    for _ in 0..2 { Console.print("{make(edit frames, :insert(7), frame)} steps") }
  })
}
```

`with_stack` writes to the next 2 MiB of the stack, and runs your code there. `rehearse` has your routine make every kind of call on a spare table, with any four different keys, and leaves your own table alone. These are the limits:
- **Make every call through the routine that you rehearsed.** Calls are compiled into their callers, so one that's written elsewhere has code of its own. The routine can return whatever you need, but mustn't be `inline` or take a closure. Rehearse once for each type of table.
- **Keep the loop and its variables inside `with_stack`.** They and the calls have to fit in its 2 MiB. With keys and values of 32 KB each, the calls take about 400 KB. Larger ones take more in proportion, and aren't tested.
- **Wait with `Timer.sleep`, and don't use `tasks`.** In a program that has tasks, Stet may give the unused stack back to the system during a wait.
- **The system has to leave the pages in place,** so lock the program's memory if it can swap.

## Finishing the moves
This loop advances until no move is made, and is sure to get there within its limit, which is (2 × `queue_capacity` + 1) × (12 × `slots` + 32) + 1 calls. Each call has its ceiling, but the whole loop can be long.

```stet
for _ in 0..table.limits.max_advance_calls() {
  if table.advance() == 0 { break }
}
```

Write it this way if your program says `must terminate`. There Stet rejects a loop whose `decreases` is `table.moves_left()`, even though the package proves that the same loop ends.

## Emptying the table
`clear()` removes every key in one step, however large the table is. It's never refused, and you can call it any number of times.

```stet
cleared = tracks.clear()
Console.print("dropped {cleared.dropped} tracks")  // This counts waiting and parked ones too.
```

The table keeps its limits, its seed and its number of sweeps, and is ready for new keys at once. It gives the same values, refusals and counts as a new one would, though a sweep's order may differ. Every sweep that was under way has finished, until you start it again. The old entries' bytes stay in memory.

The slots are only marked as stale, in blocks of 64, and the first step that stores an entry in a stale block also overwrites 64 bytes. So if you use `clear`, include the insertions that follow it when you measure a step's worst time.

## Sweeps
A sweep goes through the entries a little at a time, while you go on inserting, removing and advancing. Ask for as many as you need at once, as in `Table<u32, Track>.new(limits, sweeps: 2)`. They're numbered from 0, and a call with any other number fails with `NoSuchSweep`, and changes nothing. Their calls make no moves, and are never refused.

`continue_sweep` looks in one slot or one place in the queue. Its `SweepAnswer` has the `steps`, and what it `found`: `:entry(key, value)`, `:nothing` or `:finished`.
- Each key that was in the table at the start comes once, with the value that it has at that moment, unless you remove it first. Don't rely on the order, though the same seed and calls repeat it.
- A key that's accepted after the start is left for the next sweep, even if it was there before.
- A sweep finishes within `limits.max_sweep_calls()`, which is `slots` + `queue_capacity` + 1, and takes about that many calls however few keys there are. It then says so until it's started again. So does one that was never started.
- You can abandon a sweep, or start it again, at any point.

This is from demo/expiry.stet, which calls it once in each cycle. The budget has to be more than `limits.max_steps()`.

```stet
const expiry = 0  // This is the sweep's number.
const max_age = 50

// Takes the sweep as far as the budget allows, and returns the steps that it took.
fn expire(edit tracks: Table<u32, Track>, now: Int, budget: Int) -> Int {
  var steps = 0

  // Each pass needs one step for the sweep, and room for one more call.
  while steps + 1 + tracks.limits.max_steps() <= budget {
    answer = tracks.continue_sweep(expiry)
    steps += answer.steps
    match answer.found {
      :entry(id, track) => if now - track.last_seen > max_age { steps += tracks.remove(id).steps }
      :nothing => {}
      :finished => return steps + tracks.start_sweep(expiry)
    }
  }

  steps
}
```

## Sizing and speed
Allow three slots for each key, since a large table can't be much more than half full. bench/sizing.stet makes five million insertions of consecutive 64-bit keys, with the default limits (a queue of 16, and 4 moves), and removes the oldest key each time. These are the worst results of 500 runs at each load, which slow/sizing.py repeats. It tries seeds 0 to 19 with each of 25 sizes: 100, 150, 200, 300, 500 and 700 slots, those times 10, 100 and 1,000, and 1,000,000.

| Slots in use | Longest queue | Most refusals |
|-|-|-|
| 33% | 7 | 0 |
| 40% | 14 | 0 |
| 45% | 16 | 347 |
| 50% | 16 | 83,402 (1.7%) |

**These figures are no guarantee.** Another size, another seed, other keys or a longer run can do worse. So leave the queue room to spare, and always handle `QueueFull`. A longest queue of 16 only means that it was full.

bench/tracks.stet times a control loop, whose cycle has 60 hits, 10 misses, 10 replacements, 10 removals, 10 insertions and an `advance()`. These are nanoseconds for each call, on one shared x86-64 machine. The percentiles are of calls timed alone, and include about 40 ns for reading the clock.

| Key and value | Keys | Mean | 99% | 99.9% | Memory |
|-|-|-|-|-|-|
| u64 and u64 | 1,000 | 6 | 110 | 190 | 55 KB |
| | 50,000 | 12 | 270 | 430 | 2.7 MB |
| | 1,000,000 | 46 | 470 | 940 | 54 MB |
| A u8 with a u32, and 32 bytes | 1,000 | 11 | 130 | 220 | 124 KB |
| | 50,000 | 23 | 380 | 560 | 6.2 MB |
| | 1,000,000 | 57 | 480 | 1,030 | 123 MB |

A large table spends most of its time waiting for memory. Each call fetches both of its key's slots at once, which shortens the slowest calls, but makes a miss cost nearly as much as a hit.

**The cost of sweeps.** Each sweep takes 16 bytes for each slot and each place in the queue, whatever the key and value. Each new key, move and removal from the queue has to update every sweep, even an idle one. Below, the same loop runs without sweeps, and with two that start again in every cycle. The machine was quieter than for the table above, so compare these only with each other.

| Key and value | Keys | Mean, none | Mean, two | 99%, none | 99%, two | Mean of `continue_sweep` | Memory for each sweep |
|-|-|-|-|-|-|-|-|
| u64 and u64 | 1,000 | 4.6 | 5.1 | 70 | 100 | 2 | 48 KB |
| | 50,000 | 10 | 15 | 110 | 360 | 5 | 2.4 MB |
| | 1,000,000 | 28 | 52 | 380 | 650 | 11 | 48 MB |
| A u8 with a u32, and 32 bytes | 1,000 | 6.9 | 7.6 | 80 | 100 | 3 | 48 KB |
| | 50,000 | 12 | 17 | 160 | 470 | 5 | 2.4 MB |
| | 1,000,000 | 46 | 74 | 420 | 780 | 14 | 48 MB |

A table without sweeps reserves no memory for them.

**The cost of `clear`.** Every table takes 16 bytes for each 64 slots, which is 1.4% of a table of u64s, and checks whether it has any stale blocks. At 1,000 keys, the benchmark runs 3 to 7% more instructions than it did before there was a `clear`. The times above are from before then.

## What's proved
These hold for all limits and seeds, however poor the hash is, as long as it returns. They're proved for the types of key and value that this project uses, including a key whose hash can be any number. Your own types run the same code, but a rule is only proved for them if your program relies on it, by a claim of its own or `must not panic`.

**Keys**
- An accepted key is found, with its latest value, until it's removed, whatever moves are made meanwhile. No other key is found, and `size` counts the keys.
- An insertion is refused exactly when its key is new and the queue is full, and it then changes nothing.
- Each key has one slot in each half of the table, and those never change.

**Steps and moves**
- No call reports more steps than its ceiling, and every call ends. That a step is a fixed amount of work is only tested.
- No call panics, though `new` can run out of memory, and your own hash can panic. Making `Limits` with fewer than 2 slots, 1 place in the queue or 1 move is a panic too, as is asking for a negative number of sweeps.
- No chain makes more than 12 × `slots` + 32 moves, even while keys are added and removed.
- If no key is added or removed meanwhile, repeating `advance()` ends with it returning 0. That takes at most 2 × `queued()` × (12 × `slots` + 32) moves, plus as many as the chain under way has already made.
- Once `advance()` returns 0, every queued entry is parked, and no arrangement of the keys would give more of them a slot. So by then, any room that a removal made for a parked entry has been used.

**Sweeps**
- A sweep hands over each key that stays from its start to its finish exactly once, with its present value. It never hands over a key twice, one that isn't there, or one that was accepted after its start. That holds whatever calls are made meanwhile, and however often it was started before.
- A sweep finishes within `slots` + `queue_capacity` + 1 calls, and then says so until it's started again.
- A sweep's calls change nothing but that sweep, and fail only if the table has no sweep of that number.

**Emptying**
- `clear` never fails, says how many keys there were, and finishes every sweep. No key is then found, and the size and the queued and parked counts are 0. The limits, the seed and the number of sweeps stay.

**For one type of table.** proved.stet proves six more, only for u64 values and the key whose hash can be any number.
- The steps that `get`, `insert`, `remove` and `advance` report match the looks and writes that they make. A move is one write to a slot and one to the queue, and wiping a stale block is part of a write. Only the functions that steps.stet lists are counted, so a new one has to be added there.
- `get` runs the hash once, and `advance` once for each move. `insert` and `remove` run it once, and again for each move.
- The loop under "Finishing the moves" always ends because `advance()` returned 0, and never at its limit.
- A sweep's call looks in one place at most, writes to no entry, and hashes nothing.
- After `clear`, no key is found or handed over until it's inserted again, whatever other calls are made.
- After `clear`, `get`, `insert` and `remove` give the same values and refusals as they would on a new table with the same limits and seed, given the same calls. The size and the queued and parked counts are the same too, though a sweep's order may differ.

The compiler also checks that `get`, `insert`, `remove`, `advance`, `clear` and a sweep's calls never allocate or free memory, though that doesn't cover a hash of your own.

The proofs about moves are in proofs/. Start with walk.stet, which is the model that most of the others use. outline.stet has the one that shows an emptied table to be as good as new.

## What's only tested
- A step's work doesn't grow with the table, the queue or the chain, and that includes `clear`'s one step. test/step_work.py counts the work of each kind of call at two sizes, with and without sweeps. It uses Stet's count of work, and not the machine's instructions or time.
- No call causes a page fault in the table's memory, and after the startup above, none causes any. test/page_faults.py counts them on Linux, in an optimized build, with and without sweeps. It tries keys and values of up to 100 KB for the first, and 32 KB for the second.
- A queued entry that there's room for, whether it's waiting or parked, gets its slot while other keys keep being added and removed. test/traffic.tests tries that with repeating cycles of calls, on a table of 8 slots.
- Every answer, step count and refusal is the same as that of a plain table, in test/plain.tests. That covers the order in which entries are worked on, and that an emptied table takes the same steps as a new one.
- A table with sweeps gives the other calls the same answers, step counts and refusals as one without. A sweep's order is repeated by the same seed and calls, whatever another sweep does. Both are in test/sweep_model.tests.
- The hash spreads keys well enough for a million of them to be inserted and replaced in three million slots with no refusal.
- A program that says `must not panic` can import the package, and use its own type of key (test/importer.sh). With `must terminate` too, it can release the startup and the loop that finishes the moves, as they're written above (test/readme.sh).
