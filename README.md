# cuckoo
This package is a hash table for control loops, where even a rare slow call is a failure. Every call has a fixed ceiling on its steps, and reports how many it took. All memory is reserved at startup.

Each key has two possible slots. If both are taken, a *chain* of moves sends occupants to their other slots, but a call makes only a few of those moves. An entry without a slot waits in a small queue, which lookups search too. If its chain would never end, it's *parked* there until a removal may have made room.

## Use in a control loop
Add the package with `stet add DIR flight/cuckoo`, where DIR is this folder. Make the table at startup, with three slots for each key. In each cycle, call `advance()` to make some of the pending moves, and be ready for a new key to be refused.

```stet
import flight/cuckoo { Limits, Table }

fn main() {
  limits = Limits { slots: 3000, queue_capacity: 16, moves_per_call: 4 }
  var altitudes = Table<u32, Int>.new(limits), most_steps = 0

  // Each pass is one cycle, with a new reading from aircraft 7.
  for reading in [34_000, 34_500, 35_000] {
    _ = altitudes.advance()
    stored = altitudes.insert(7, reading) catch refusal {
      Console.print("refused after {refusal.steps} steps")
      continue
    }

    most_steps = max(most_steps, stored.steps)
  }

  Console.print("{most_steps} of at most {limits.max_steps()} steps")  // 3 of at most 23 steps
  if altitudes.get(7).value is some(feet) { Console.print("{feet} ft") }  // 35000 ft
}
```

It prints the two lines in its comments. Before you fly it, add [the startup that prevents page faults](#startup-without-page-faults).

## The calls
| Call | What it does | Most steps |
|-|-|-|
| `Table<K, V>.new(limits, seed = 0, sweeps = 0)` | Reserves the memory. The same seed repeats a run exactly. | No ceiling |
| `get(key)` | Finds the key's value. | 2 + `queue_capacity` |
| `insert(key, value)` | Adds a key or replaces its value, and then advances. | 3 + `queue_capacity` + `moves_per_call` |
| `remove(key)` | Removes the key, and then advances even if it wasn't there. | 3 + `queue_capacity` + `moves_per_call` |
| `advance()` | Makes some pending moves, and returns how many. | `moves_per_call` |
| `clear()` | Empties the table, and says how many keys it `dropped`. | 1 |
| `start_sweep(sweep)` | Starts a [sweep](#sweeps) afresh, and returns its steps. | 1 |
| `continue_sweep(sweep)` | Takes a sweep forward. | 1 |

`get`, `insert` and `remove` return the `steps` taken, and the `value` that the key had before, if any. A refusal and the answers of `clear` and `continue_sweep` have `steps` too. `limits.max_steps()` is the ceiling for every call, and `limits.max_lookup_steps()` is the one for `get`. `size`, `has_room()`, `queued()`, `parked()` and `sweep_count()` take no steps.

The example has the default queue and moves. Asking for fewer than 2 slots, 1 place in the queue, 1 move or 0 sweeps is a panic.

A **step** is a look at one slot or queued entry, the storing or removal of your entry, one move, a call of a sweep, or emptying the table. Each is a fixed amount of work for a given number of sweeps, so measure its worst time on your own hardware. A call also hashes its own key once, and each move includes one more hash.

A **value** is any type that owns no memory. A **key** is an integer, or such a type with a line for `hashing.Hashed`, as in demo/main.stet. Build your hash from the integers' as that does. The slots come from the high bits of each 32-bit half, so a hash that just returns a small id gives every key the same two.

A removed entry's bytes stay in memory until its place is used again, even after `clear()`.

## Refusals
While the queue is full, `insert` refuses every new key with `QueueFull`, even one whose slots are empty. Parked entries count toward that. A refused call makes no moves, so call `advance()` before you try again. If that returns 0, only a removal or `clear()` can make room.

**Warning: a few keys can shut a nearly empty table.** It takes only `queue_capacity` + 2 keys that share their two slots. That's 18 with the default queue, and if the seed is known, they take seconds to find. The table stays shut until some of them are removed, as test/crowding.tests shows.

So if outsiders choose your ids, give `new` a seed that they can't guess, such as `Random.bytes(8).load_le64(0)`, and keep it secret. That may not defeat an attacker, since the built-in hash isn't meant to resist one, and step counts, timing and refusals can show which keys collide. An attacker could cause refusals, but not a slow call or a lost key.

## Startup without page faults
`new` writes to every page of the table, whatever the size of a key or a value. But a call also needs your program's stack and code, so start like this. In an optimized build or a release, no call then causes a page fault.

```stet
import flight/cuckoo { Limits, Table }
import flight/cuckoo/warm_up { Call }

type Frame = [u64; 4096]

// Every call goes through this routine.
fn make(edit frames: Table<u32, Frame>, call: Call<u32>, frame: Frame) -> Int {
  match call {
    :get(key) => frames.get(key).steps
    :insert(key) => frames.insert(key, frame).steps catch refusal { refusal.steps }
    :remove(key) => frames.remove(key).steps
    :advance => frames.advance()
    :clear => frames.clear().steps
    :start_sweep(sweep) => frames.start_sweep(sweep) catch _ { 0 }
    :continue_sweep(sweep) => frames.continue_sweep(sweep).steps catch _ { 0 }
  }
}

fn main() {
  warm_up.with_stack(() => {
    var frames = Table<u32, Frame>.new(Limits { slots: 300 })
    frame: Frame = [0; 4096]
    warm_up.rehearse(frames, [1, 2, 3, 4], (edit spare, call) => {
      _ = make(edit spare, call, frame)
    })

    // Your loop goes here.
    for _ in 0..2 { Console.print("{make(edit frames, :insert(7), frame)} steps") }
  })
}
```

`with_stack` writes to the next 2 MiB of the stack, and runs your code there. `rehearse` has your routine make every kind of call on a spare table, with any four different keys, and leaves your own table alone. These are the limits:
- **Make every call through the routine that you rehearsed.** Calls are compiled into their callers, so one that's written elsewhere has code of its own. The routine can return whatever you need, but mustn't be `inline` or take a closure. Rehearse once for each type of table.
- **Keep the loop and its variables inside `with_stack`.** They and the calls have to fit in its 2 MiB. With keys and values of 32 KB each, the calls take about 400 KB. Larger ones take more in proportion, and aren't tested.
- **Wait with `Timer.sleep`, and don't use `tasks`.** In a program that has tasks, Stet may give the unused stack back to the system during a wait.
- **The system has to leave the pages in place,** so lock the program's memory if it can swap.

## Sweeps
A sweep goes through the entries a little at a time, while you go on using the table. Ask for as many as you need at once, as in `Table<u32, Track>.new(limits, sweeps: 2)`. Each `continue_sweep` looks in one slot or one place in the queue, and says what it `found`: `:entry(key, value)`, `:nothing` or `:finished`. You can abandon a sweep, or start it again, at any point. These are its rules:
- Each key that was in the table at the start comes once, with the value that it has at that moment, unless you remove it first. A key that's accepted after the start is left for the next sweep, even if it was there before.
- A sweep finishes within `limits.max_sweep_calls()`, which is `slots` + `queue_capacity` + 1. It then says so until it's started again, as does one that was never started.
- A sweep's calls change nothing but that sweep. Sweeps are numbered from 0, and a call fails only if it names some other number, with `NoSuchSweep`.

A sweep takes about that many calls however few keys there are, and you shouldn't rely on its order. demo/expiry.stet uses one to expire old tracks within a budget of steps for each cycle, which has to be more than `limits.max_steps()`.

## Emptying the table
`clear()` removes every key, including waiting and parked ones, and finishes every sweep. It's never refused, and you can call it any number of times. The table keeps its limits, its seed and its number of sweeps.

It only marks the slots as stale, in blocks of 64, and the first step that stores an entry in a stale block also overwrites 64 bytes. So include the insertions that follow it when you measure a step's worst time.

## Finishing the moves
This loop advances until no move is made. Its limit is (2 × `queue_capacity` + 1) × (12 × `slots` + 32) + 1 calls, so although each call has its ceiling, the whole loop can be long.

```stet
for _ in 0..table.limits.max_advance_calls() {
  if table.advance() == 0 { break }
}
```

Write it this way if your program says `must terminate`, since Stet then rejects a loop whose `decreases` is `table.moves_left()`.

## Sizing
A large table can't be much more than half full. These are the worst results of 500 runs at each load, with the default queue and moves. A run inserts five million consecutive 64-bit keys, and removes the oldest each time. The runs try seeds 0 to 19 with 25 sizes: 100, 150, 200, 300, 500 and 700 slots, those times 10, 100 and 1,000, and 1,000,000.

| Slots in use | Longest queue | Most refusals |
|-|-|-|
| 33% | 7 | 0 |
| 40% | 14 | 0 |
| 45% | 16 | 347 |
| 50% | 16 | 83,402 (1.7%) |

**These figures are no guarantee.** Another size, another seed, other keys or a longer run can do worse, so leave the queue room to spare. A longest queue of 16 only means that it was full.

A slot takes about 18 bytes with u64 keys and values, and 41 with the larger pair below. Each sweep adds 16 bytes for each slot and each place in the queue.

## Speed
These times are in nanoseconds for each call, from one run of bench/tracks.stet on a shared x86-64 machine. Its cycle has 60 hits, 10 misses, 10 replacements, 10 removals, 10 insertions and an `advance()`. Each pair gives the time without sweeps, and then with two that start again in every cycle. The percentiles are of calls timed alone, and include about 30 ns for reading the clock.

| Key and value | Keys | Mean | 99% | 99.9% | Mean of `continue_sweep` |
|-|-|-|-|-|-|
| u64 and u64 | 1,000 | 4.2 / 5.0 | 60 / 70 | 100 / 120 | 1.0 |
| | 50,000 | 5.8 / 9.9 | 70 / 340 | 170 / 510 | 4.1 |
| | 1,000,000 | 30.6 / 46.7 | 330 / 630 | 670 / 1,100 | 10.5 |
| A u8 with a u32, and 32 bytes | 1,000 | 6.4 / 7.1 | 70 / 90 | 130 / 140 | 0.9 |
| | 50,000 | 8.6 / 14.0 | 180 / 400 | 270 / 630 | 4.0 |
| | 1,000,000 | 44.8 / 61.9 | 340 / 630 | 720 / 1,170 | 10.1 |

A large table mostly waits for memory, and a miss costs nearly as much as a hit, since each call fetches both of its key's slots at once. Each new key, move and removal from the queue has to update every sweep, even an idle one.

## What's proved
These hold for all limits and seeds, however poor the hash is, as long as it returns. They're proved for the types of key and value that this project uses, including a key whose hash can be any number. Your own types run the same code, but a rule is only proved for them if your program relies on it, by a claim of its own or `must not panic`.

- An accepted key is found, with its latest value, until it's removed, whatever moves are made meanwhile. No other key is found, and `size` counts the keys.
- An insertion is refused exactly when its key is new and the queue is full, and it then changes nothing.
- Each key has one slot in each half of the table, and those never change.
- No call reports more steps than its ceiling, and every call ends.
- With allowed limits, no call panics, though `new` can run out of memory, and your own hash can panic. The compiler also checks that the other seven calls never allocate or free memory, unless your hash does.
- No chain makes more than 12 × `slots` + 32 moves, even while keys are added and removed.
- If no key is added or removed meanwhile, repeating `advance()` ends with it returning 0. That takes at most 2 × `queued()` × (12 × `slots` + 32) moves, plus as many as the chain under way has already made. Every queued entry is then parked, and no arrangement of the keys would give more of them a slot.
- Sweeps keep the three rules listed above, whatever calls are made meanwhile.
- `clear` says how many keys there were, and does all that the first paragraph of "Emptying the table" promises.

These are proved only for u64 values and the key whose hash can be any number:
- The steps that `get`, `insert`, `remove` and `advance` report match the looks and writes that they make, and they hash as often as "The calls" says. A move is one write to a slot and one to the queue, and wiping a stale block is part of a write. Only the functions that steps.stet lists are counted, so a new one has to be added there.
- A sweep's call looks in one place at most, writes to no entry, and hashes nothing.
- The loop under "Finishing the moves" always ends because `advance()` returned 0, and never at its limit.
- After `clear`, no key is found or handed over until it's inserted again. Given the same calls, the table has the same values, refusals, size and counts of queued and parked entries as a new one with its limits and seed. A sweep's order may differ.

## What's only tested
- A step's work doesn't grow with the table, the queue or the chain. test/step_work.py compares each kind of call at two sizes, with and without sweeps. It uses Stet's count of work, and not the machine's instructions or time.
- Calls cause no page faults. test/page_faults.py counts them on Linux, with and without sweeps. It tries keys and values of up to 100 KB for the table's own memory, and 32 KB for the whole startup.
- A queued entry that there's room for gets its slot while other keys keep coming and going. test/traffic.tests tries repeating cycles of calls on a table of 8 slots.
- Every answer, step count and refusal matches those of a plain table, in test/plain.tests. That covers the order of the moves, and that an emptied table takes the same steps as a new one.
- Having sweeps changes no other call's answer, step count or refusal. The same seed and calls repeat a sweep's order, whatever another sweep does. Both are in test/sweep_model.tests.
- The hash spreads a million keys over three million slots with no refusal, even as they're replaced, in test/large_table.stet.
- A program that says `must not panic` can import the package with its own type of key (test/importer.sh). With `must terminate` too, it can release this page's three examples (test/readme.sh).

## The files and the checks
Run `stet test` as you work. A change has to pass `stet prove --thorough`, and then `stet test --thorough --scripts`. SPEC.md is the brief, and NOTES.md has the rules that a change must keep.

| Files | What they hold |
|-|-|
| cuckoo.stet, hashing.stet, warm_up.stet | These are the public modules. Start with cuckoo.stet, which has the calls and their claims. |
| table/ | These parts of cuckoo.stet have the calls' workings, and the terms that their claims use. |
| slots, queue, ring, chain, retry, sweeps, agenda and pages (.stet) | These private modules are what a table is built from. |
| proofs/ | The calls' claims rest on these models and lemmas. Start with walk.stet. Stet saves its long searches in proofs/found/. |
| proved.stet, laws/, steps.stet | These prove the second list above. |
| NAME.tests | Each tests the module beside it. |
| test/ | Its .tests files use the package as an importer would, and share test/helpers/. Its other files are the scripts. |
| page_faults/ | test/page_faults.py runs every case of these programs. |
| demo/ | These are two control loops with a budget of steps. |
| bench/ | tracks.stet gives the times above, main.stet times the table beside a `Map`, and sizing.stet makes one run of the sizing table. Build each with `stet build`. |
| slow/sizing.py | This repeats the whole sizing table, which takes minutes, so run it by hand. |

The terms, the models in proofs/ and the tests' plain models repeat some of the code and its numbers on purpose. Keep them apart from it, or one slip would change both.
