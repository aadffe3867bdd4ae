// Ties the table to the model of its chains, to show that its moves make progress.

part of cuckoo

spec fn walk_of<K: Hashed, V: Plain>(slots: Slots<K, V>, queue: Queue<K, V>) -> Walk<K> {
  require queue.has_head()
  claim result.is_valid()

  Walk { seats: slots.seats(), head: slots.probe(queue.head().key), chain: queue.chain }
}

// The head's chain has to end, then each waiting entry's, and then any that are tried again.
spec fn moves_needed<K: Hashed, V: Plain>(
  slots: Slots<K, V>,
  queue: Queue<K, V>,
  is_retry_due: Bool,
) -> Int {
  opaque

  claim 0 <= result <= queue.chain.moves + 2 * queue.entries.size * longest_chain(slots.count())

  chain = longest_chain(slots.count())
  retries = queue.entries.size * chain
  if not queue.has_head() {
    return if is_retry_due { retries } else { 0 }
  }

  head = moves_to_end(walk_of(slots, queue))
  will_be_cut_short = queue.chain.moves + head > chain
  first_tries = head + (queue.entries.size - queue.parked - 1) * chain
  if is_retry_due or will_be_cut_short { first_tries + retries } else { first_tries }
}

// Whether every parked key's slots are jammed, or will be when the chain under way ends.
spec fn is_rightly_parked<K: Hashed, V: Plain>(slots: Slots<K, V>, queue: Queue<K, V>) -> Bool {
  opaque

  (not queue.has_head() or is_unbroken(walk_of(slots, queue))) and every key: K {
    if queue.is_parked(key) {
      is_stuck(slots, queue, slots.probe(key).lower)
        and is_stuck(slots, queue, slots.probe(key).upper)
    }
  }
}

spec fn is_stuck<K: Hashed, V: Plain>(slots: Slots<K, V>, queue: Queue<K, V>, slot: Int) -> Bool {
  if queue.has_head() {
    ends_jammed(walk_of(slots, queue), slot)
  } else {
    is_jammed(slots.seats(), slot)
  }
}

// Whether the table has made the move that its walk would.
spec fn is_move<K: Hashed, V: Plain>(
  slots: Slots<K, V>,
  queue: Queue<K, V>,
  new_slots: Slots<K, V>,
  new_queue: Queue<K, V>,
) -> Bool {
  require queue.has_head()

  walk = walk_of(slots, queue)
  next = walk.moved()
  new_slots.has_layout_of(slots)
    and identical(new_slots.seats(), next.seats)
    and new_queue.entries.size == queue.entries.size - Int(walk.finds_room())
    and new_queue.parked == queue.parked + Int(walk.parks())
    and (if walk.is_ending() {
      new_queue.chain.moves == 0
    } else {
      identical(walk_of(new_slots, new_queue), next)
    })
    and (not walk.parks()
      or (identical(slots.probe(next.head.key), next.head)
        and new_slots.get(next.head.key) is none))
    and every key: K {
      if new_queue.is_parked(key) {
        queue.is_parked(key) or (walk.parks() and key == next.head.key)
      }
    }
}

proof fn move_makes_progress<K: Hashed, V: Plain>(
  slots: Slots<K, V>,
  queue: Queue<K, V>,
  new_slots: Slots<K, V>,
  new_queue: Queue<K, V>,
) {
  require queue.has_head() and slots.get(queue.head().key) is none
  require is_move(slots, queue, new_slots, new_queue)
  claim every is_retry_due: Bool {
    moves_needed(new_slots, new_queue, is_retry_due) < moves_needed(slots, queue, is_retry_due)
  }

  claim if is_rightly_parked(slots, queue) { is_rightly_parked(new_slots, new_queue) }

  walk = walk_of(slots, queue)
  unfold moves_needed
  unfold is_rightly_parked
  if not walk.is_ending() { each_move_nears_the_end(walk) }
  if is_rightly_parked(slots, queue) { move_keeps_jams(walk) }
}

proof fn filling_keeps_parking<K: Hashed, V: Plain>(
  slots: Slots<K, V>,
  queue: Queue<K, V>,
  new_slots: Slots<K, V>,
  probe: Probe<K>,
  slot: Int,
) {
  require slots.get(probe.key) is none and queue.get(probe.key) is none
  require 0 <= slot < slots.count() and slots.seats()[slot] is none
  require new_slots.has_layout_of(slots)
  require identical(new_slots.seats(), slots.seats().with_item_at(slot, some(probe)))
  claim if is_rightly_parked(slots, queue) { is_rightly_parked(new_slots, queue) }

  unfold is_rightly_parked
  filling_keeps_jams(slots.seats(), slot, probe)
  if queue.has_head() { filling_keeps_chain(walk_of(slots, queue), slot, probe) }
}

// Whether the keys that a plan places are all in the table, and it has their slots right.
spec fn Table.could_follow(self, plan: [Placement<K>]) -> Bool {
  is_plan(plan) and every each in plan {
    @value_of(each.probe.key) is not none and each.probe == @slots.probe(each.probe.key)
  }
}

proof fn settled_table_is_best<K: Hashed, V: Plain>(table: Table<K, V>) {
  require not table.queue.has_head() and not table.retry.is_due
  claim table.is_best_arranged()

  unfold Table.is_best_arranged
  prove every plan: List<Placement<K>> {
    if table.could_follow(plan) { plan.size <= table.size - table.queued() }
  } by {
    unfold is_rightly_parked
    prove every each in plan { is_seated_or_jammed(table.slots.seats(), each.probe) }
    no_plan_is_better(table.slots.seats(), plan)
  }
}
