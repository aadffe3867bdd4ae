// What a call has really done so far, for the claims that check its count of steps.

import ./hashing { Hashed }
import ./queue { Queue }
import ./slots { Slots }

pub spec fn looks() -> Int { Slots.look.calls.size + Queue.has_key_at.calls.size }

// The changes to a slot or a queued entry.
pub spec fn writes() -> Int {
  Slots.put.calls.size
    + Slots.set_value.calls.size
    + Slots.remove.calls.size
    + Queue.push.calls.size
    + Queue.set_value.calls.size
    + Queue.replace_head.calls.size
    + Queue.remove.calls.size
}

// This is `looks() + writes() == 0`, in a form that's far quicker to prove after a loop.
pub spec fn has_done_nothing() -> Bool {
  Slots.look never called
    and Queue.has_key_at never called
    and Slots.put never called
    and Slots.set_value never called
    and Slots.remove never called
    and Queue.push never called
    and Queue.set_value never called
    and Queue.replace_head never called
    and Queue.remove never called
}

// Whether there has been one search, and its looks and the writes come to this many steps. A lower
// slot that its tag ruled out has had a look too.
pub spec fn has_taken<K: Hashed, V: Plain>(steps: Int) -> Bool {
  Slots.likely_slot.calls.size == 1
    and every Slots<K, V>.likely_slot(_, probe) returned slot {
      steps == Int(slot != probe.lower) + looks() + writes()
    }
}
