# Reviews

## 2027-01-09, at d431c70
One bug was found. No key was lost, no answer was wrong, and no call went over its ceiling.

### Bug: calls still cause page faults after README.md's warm-up
**Input.** An optimized build on Linux, with a `Table<u32, [u64; 4096]>`, whose values are 32 KB. Every call goes through this one function, from one loop, which reads the minor faults in /proc/self/stat before and after it.

```stet
type Frame = [u64; 4096]
type Call = insert(u32) | get(u32) | remove(u32)

fn make(edit table: Table<u32, Frame>, call: Call, frame: Frame) -> Int {
  match call {
    :insert(key) => table.insert(key, frame).steps catch refusal { refusal.steps }
    :get(key) => table.get(key).steps
    :remove(key) => table.remove(key).steps
  }
}
```

1. Make a list of two tables: a spare one with 2 slots and a queue of 1, and a real one with 300 slots. Neither has sweeps.
2. Warm up as README.md says. On the spare table, insert keys 1, 2 and 3, look them up, and remove them.
3. On the real table, insert key 7, and then insert key 7 again.

**Right answer.** No faults in step 3. README.md says that after such a startup "calls cause no page faults", for values of 8 bytes to 32 KB. A fault is the rare slow call that SPEC.md rules out.

**What it did.** The second insertion, which replaces the value, reported 2 steps and caused 4 faults. That repeats, and a release build does it too. With values of 24 KB it caused 2, with 256 KB 61, and with 1 MB 253. With 16 KB or less it caused none.

Three other runs had faults after the same warm-up:
- With that table and drawn calls, the first replacement of a value in a slot caused 5, and a later insertion of 9 steps caused 7 more.
- With keys of 20 KB and u64 values, drawn calls caused 14, with or without sweeps.
- With values of 4 KB and no sweeps, drawn calls caused 2. There the warm-up called the loop's function from lines of its own, with constant arguments.

The faults that were traced were on the stack, so NOTES.md's rule 5, which is about the table's own memory, holds.

### For the owner to decide
Both of these are as NOTES.md says, but could hurt a user.
- **18 keys can shut a nearly empty table.** With 3,000 slots and the default queue and seed, these u32 keys share two slots: 0, 735337, 1688266, 1847417, 3673927, 3759365, 7575409, 9098559, 10821978, 12685285, 13730624, 15268972, 15593227, 19351811, 25004162, 26946367, 27564822 and 37696543. Once they were in, keys 1 to 1,000 were all refused, though 2,998 slots were empty (rule 4). Finding them takes seconds, so it matters if ids come from outside. Should a key with an empty slot be accepted, or README.md advise a secret seed?
- **A queued key can wait a long time.** With 3,000 slots and 1 move a call, three keys shared two slots, and one of them was removed and replaced by a new one, over and over. A key behind them, two moves from a slot, waited about 36,000 calls. It was found throughout, but held its place in the queue. Is a deadline needed?

### What was tried
- 20,000 runs of 5,000 drawn calls from an importing program, against a Map and a table that was made anew at each `clear`. They had 2 to 400 slots (odd counts, and 63, 64 and 65), poor hashes, optional values and three sweeps, and named sweeps that don't exist. Whenever the moves ran out, the seated keys were compared with the most that could be.
- Three million drawn cycles of traffic, around a key that had been left room. It always got its slot.
- Three slots for each key, with keys in strides of 1 to 2^44, ten million replacements with 1, 2 and 4 moves a call, and all 16.7 million keys of the demo's type. None was refused. Emptying 30 million slots left no old key.
- A released importer with `must not panic`, and odd types: an empty record, a variant, an i128, a ranged Int, and values of `none` and NaN.
- Limits that aren't allowed, README.md's first example, both demos, and a release of the package.
