# Notes

## Open questions
- **Should a full queue refuse a new key that has an empty slot?** Such a key needs no room in the
  queue, but SPEC.md says that an insertion is refused when the queue has no room, and gives no
  exception. So it's refused, and `has_room()` can tell a caller beforehand, whatever the key. The
  cost is that with the default queue, 18 keys that share their two slots make a table of any size
  refuse every new key, until one of them is removed. Accepting a key that has an empty slot would
  avoid that, with no more steps.
- **Is a new value for a key that's already there an insertion?** We took it that it isn't, so it's
  never refused.
- **Is there a deadline for a queued entry to get its slot?** SPEC.md gives none. If colliding keys
  keep being replaced, one chain can hold up the others for 12 × `slots` + 32 moves. They're still
  found meanwhile, but the queue may fill. A lower limit would park some keys that there's room for.

## Rules that must always hold
1. No call takes more steps than the table declares, and each call says how many it took. A step's
   work doesn't grow with the table or the queue, and a call hashes only its own key and each key
   that it moves, once each time.
2. A key that was accepted is found, with its latest value, until I remove it, even while it's being
   displaced or is parked.
3. A key that I removed, or never inserted, isn't found.
4. A new key is refused exactly when the queue is full, and a refusal changes nothing.
5. After startup, no call allocates or frees memory, panics, or causes a page fault in the table's
   memory.
6. An endless chain of moves is parked, even if keys keep being added and removed, so it can't block
   the other entries for good. If a removal makes room for a parked entry, later moves give it a
   slot.
7. A key has one slot in each half of the table.

## Other rules
- Parked entries count toward the queue's capacity.
- Waiting entries are worked on in the order that they came, one chain at a time. If one behind the
  head is removed, the newest takes its place.
- A chain that's still going after 12 × `slots` + 32 moves is cut short, and its entry is parked.
  That can only happen if keys are added or removed meanwhile.
- After any key is removed, or a chain is cut short, every parked entry gets another try, once no
  other entry is waiting or `queue_capacity` + `slots` more chains have ended. The others wait for
  those tries.
- Removing a key that isn't there still makes moves.
- A removed entry's bytes stay in the table's memory until its place is used again.
