# Notes

## Rules that must always hold
1. No call takes more steps than the table declares, and each call says how many it took. A step's
   work doesn't grow with the table or the queue, and a call hashes only its own key and each key
   that it moves, once each time.
2. A key that was accepted is found, with its latest value, until I remove it, even while it's being
   displaced or is parked. No other key is found. Emptying the table counts as removing every key,
   is never refused, and can be done any number of times. The table then accepts and refuses the
   same keys as a new one with the same limits and seed, and gives the same values and counts of
   queued and parked entries.
3. A new key is refused exactly when the queue is full, even if it has an empty slot, and a refusal
   changes nothing, not even a sweep. Replacing a value is never refused.
4. Once a table is made, no call allocates or frees memory, panics, or causes a page fault in the
   table's memory, whatever the size of a key or a value. After the startup that README.md gives,
   and within its limits, no call causes a page fault anywhere. Those limits allow keys and values
   of up to 32 KB at least.
5. An endless chain of moves is parked, even if keys keep being added and removed, so it can't block
   the other entries for good. If a removal makes room for a parked entry, later moves give it a
   slot. If no key is added or removed meanwhile, `advance` returns 0 within `max_advance_calls()`
   calls, and a program that says `must terminate` can release the loop that makes them.
6. A key has one slot in each half of the table.
7. A sweep hands over each key that was in the table at its start exactly once, with the value that
   it has then, unless I remove it before its turn. It never hands over a key that isn't there now,
   or one accepted after its start, even if that key was there before.
8. A sweep finishes within `slots` + `queue_capacity` + 1 calls, whatever happens between them, and
   then says so until it's started again. It can be started again at any point, any number of times.
9. A sweep makes no moves, and changes no key, value, answer, step count or refusal of the other
   calls. Nor does it disturb another sweep.
10. A call that names a sweep that wasn't asked for at startup fails, and changes nothing.

## Other rules
- Waiting entries are worked on in the order that they came, one chain at a time. If one behind the
  head is removed, the newest takes its place.
- A chain that's still going after 12 × `slots` + 32 moves is cut short, and its entry is parked.
  That can only happen if keys are added or removed meanwhile.
- After any key is removed, or a chain is cut short, every parked entry gets another try, once no
  other entry is waiting or `queue_capacity` + `slots` more chains have ended. The others wait for
  those tries.
- A queued entry has no deadline for getting a slot, beyond those limits on a chain and a retry.
- A sweep's order depends only on the seed, its own calls and the calls that change the table.
