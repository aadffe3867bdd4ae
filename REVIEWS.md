# Reviews

## 2027-01-09, at d431c70
One bug was found. No key was lost, no answer was wrong, and no call went over its ceiling.

### Bug: calls still cause page faults after README.md's warm-up
**Input.** An optimized build on Linux, with a `Table<u32, [u64; 4096]>`, whose values are 32 KB. Every call goes through this one function, from one loop, which reads the minor faults in /proc/self/stat before and after it.

```stet
type Frame = [u64; 4096]
type Call = insert(u32) | get(u32) | remove(u32)

fn make(edit table: Table<u32, Frame>, call: Call, frame: Frame) -> Int {
  match call {
    :insert(key) => table.insert(key, frame).steps catch refusal { refusal.steps }
    :get(key) => table.get(key).steps
    :remove(key) => table.remove(key).steps
  }
}
```

1. Make a list of two tables: a spare one with 2 slots and a queue of 1, and a real one with 300 slots. Neither has sweeps.
2. Warm up as README.md says. On the spare table, insert keys 1, 2 and 3, look them up, and remove them.
3. On the real table, insert key 7, and then insert key 7 again.

**Right answer.** No faults in step 3. README.md says that after such a startup "calls cause no page faults", for values of 8 bytes to 32 KB. A fault is the rare slow call that SPEC.md rules out.

**What it did.** The second insertion, which replaces the value, reported 2 steps and caused 4 faults. That repeats, and a release build does it too. With values of 24 KB it caused 2, with 256 KB 61, and with 1 MB 253. With 16 KB or less it caused none.

Three other runs had faults after the same warm-up:
- With that table and drawn calls, the first replacement of a value in a slot caused 5, and a later insertion of 9 steps caused 7 more.
- With keys of 20 KB and u64 values, drawn calls caused 14, with or without sweeps.
- With values of 4 KB and no sweeps, drawn calls caused 2. There the warm-up called the loop's function from lines of its own, with constant arguments.

The faults that were traced were on the stack, so NOTES.md's rule 5, which is about the table's own memory, holds.

### For the owner to decide
Both of these are as NOTES.md says, but could hurt a user.
- **18 keys can shut a nearly empty table.** With 3,000 slots and the default queue and seed, these u32 keys share two slots: 0, 735337, 1688266, 1847417, 3673927, 3759365, 7575409, 9098559, 10821978, 12685285, 13730624, 15268972, 15593227, 19351811, 25004162, 26946367, 27564822 and 37696543. Once they were in, keys 1 to 1,000 were all refused, though 2,998 slots were empty (rule 4). Finding them takes seconds, so it matters if ids come from outside. Should a key with an empty slot be accepted, or README.md advise a secret seed?
- **A queued key can wait a long time.** With 3,000 slots and 1 move a call, three keys shared two slots, and one of them was removed and replaced by a new one, over and over. A key behind them, two moves from a slot, waited about 36,000 calls. It was found throughout, but held its place in the queue. Is a deadline needed?

### What was tried
- 20,000 runs of 5,000 drawn calls from an importing program, against a Map and a table that was made anew at each `clear`. They had 2 to 400 slots (odd counts, and 63, 64 and 65), poor hashes, optional values and three sweeps, and named sweeps that don't exist. Whenever the moves ran out, the seated keys were compared with the most that could be.
- Three million drawn cycles of traffic, around a key that had been left room. It always got its slot.
- Three slots for each key, with keys in strides of 1 to 2^44, ten million replacements with 1, 2 and 4 moves a call, and all 16.7 million keys of the demo's type. None was refused. Emptying 30 million slots left no old key.
- A released importer with `must not panic`, and odd types: an empty record, a variant, an i128, a ranged Int, and values of `none` and NaN.
- Limits that aren't allowed, README.md's first example, both demos, and a release of the package.

## 2027-01-09, a second review, at a89216c
One more bug was found, which needs a key of 4 KB or more. No key was lost, no answer was wrong, and no call went over its ceiling. The bug above is still open.

### Bug: with a large key, a call causes page faults in the table's own memory
**Input.** An optimized build or a release on Linux, with this key, and the minor faults in /proc/self/stat read before and after each insertion.

```stet
data Name { id: u16, rest: [u8; 20_480] }

Name is Hashed {
  fn hash(self, seed: u64) -> u64 { @id.hash(seed) }
}
```

1. In `main`, make three `var`s, called `spare`, `first` and `second`. Each is a `Table<Name, u64>` with 2 slots and a queue of 1.
2. Pass `spare` to a function that inserts the keys with ids 1, 2 and 3, and then looks up and removes each. Do that twice. The second time has no faults, so the code and the stack that the calls need are already in memory.
3. Pass `first` to the same function, and then `second`.

**Right answer.** No faults in step 3. NOTES.md's rule 5 says that no call "causes a page fault in the table's memory", and README.md says that "`new` writes to every page of the table". Neither limits the size of a key.

**What it did.** Inserting id 3, which is the first call to make a move, caused 4 faults on `first` and 1 on `second`.

Unlike the faults in the review above, these are in the table itself, so rule 5 doesn't hold, and warming up a spare table can't prevent them. To check that, a C program kept a table of 300 slots, with the same key, in a static variable. After `new`, `mincore` showed that 4 of that variable's pages weren't in memory. Inserting ids from 1 upward brought all 4 in at id 72, in a call of 5 steps.

In new memory, at each of 512 alignments, `new` always missed a page for a key of 8 KB, once for 4 KB, and never for 1 KB or less. The size of the value made no difference.

### For the owner to decide
- **The sizing table is too hopeful for some sizes in its range.** README.md gives the longest queue and the most refusals for "tables of 100 to 1,000,000 slots", but bench/main.stet only tries 100, 10,000 and 1,000,000. Its figures are right for those. With the same loop and seed, 5,000 slots had a queue of 11 at 40%, where README.md has 7, and 143 refusals at 45%, where it has 4. So a queue of 8, chosen from that table, refused 56 keys at 40%. Across nine sizes and 20 seeds, the longest queue was 6 at 33% and 14 at 40%, so the advice of three slots for each key holds with the default queue. Should README.md name the three sizes, or the benchmark try more?
- **A program that says `must terminate` can't advance until the moves run out.** The loop in proved.stet's `settle`, with its `decreases table.moves_left()`, is refused as `may-not-terminate` in a program that has added the package, so that program can't be released. It passes in the package's own demo/ folder, and in the importer with `claim terminates` in place of the `must` line. This may be a limit of Stet's, and README.md doesn't promise it, but flight software is likely to use that line. Should README.md mention it?

### What was tried
- Fourteen pairs of key and value types, with 600,000 drawn calls each, against a Map and a model of two sweeps, with `clear`. They had padding, nested optionals, arrays, variants, and distinct and refined keys. Every answer was right. The steps, the queue's counts and the sweeps' order were the same in development, optimized and released builds, and in JavaScript and Wasm.
- Page faults from a C host, for 49 sizes of key and value, with keys of up to 20 KB and values of up to 70 KB, and with new pages for every allocation. Only the keys above had any. Starting a child process after startup caused none.
- The machine's own instructions, which README.md says aren't tested, for sampled calls on overfull tables of 300 to 30 million slots. The counts didn't grow with the table. `clear` took 32 at every size, or 42 with two sweeps, and no call took over 1,300. The memory for slots and sweeps was as README.md says.
- Values of up to 8 MB, and of up to 64 KB in tasks. None ran out of stack, or was slow to build.
- Importers with `must not panic`, `must terminate` and claims of their own about `insert`, `remove`, `clear` and sweeps, for four types of key. Those were proved, as were `stet prove deps`, and demo/expiry.stet in an importer with `must terminate`.
