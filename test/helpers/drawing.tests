// Generated limits and drawn calls, for the tests that compare a table with a model.

import cuckoo { Limits }
import random

// Limits that are small enough for the slots and the queue to fill up.
pub data Shape<max_slots> { slots: Int, queue_capacity: Int, moves_per_call: Int }
  where 2 <= slots <= max_slots and 1 <= queue_capacity <= 8 and 1 <= moves_per_call <= 5

pub fn Shape.limits(self) -> Limits {
  Limits { slots: @slots, queue_capacity: @queue_capacity, moves_per_call: @moves_per_call }
}

pub type CallKind = insert | remove | get | advance

// With keys that are drawn evenly, this mix holds about 60% of them at a time, if they fit.
pub fn draw_kind(edit rng: random.Rng) -> CallKind {
  match rng.below(8) {
    0..=2 => :insert
    3..=4 => :remove
    5..=6 => :get
    else => :advance
  }
}
