// Moves the queued entries toward their slots, one chain at a time.

part of cuckoo

// A chain ends by itself within this many moves, unless keys are added or removed meanwhile.
//
// A lap, out from the chain's landmark and back, takes at most 2n moves in a table of n slots, and
// an endless chain is caught after two laps. So a landmark has to be kept for 4n moves. A new one
// is chosen at move 32 and at each doubling of that, so one that lasts is chosen by move 8n, or by
// move 32 in a tiny table. Its laps bring that to 12n + 32 at most, as proofs/ending.stet proves.
internal fn Limits.max_chain_moves(self) -> Int { 12 * @slots + 32 }

// The most chains that are started ahead of a retry. It has to give every queued entry a turn, and
// a busy table refuses more keys if it's only that, since most retries are in vain.
internal fn Limits.max_retry_delay(self) -> Int { @queue_capacity + @slots }

// This is apart from `advance` so that only the test for an empty queue has to be inlined.
fn Table.make_moves(edit self) -> Size {
  claim every key: K { identical(@value_of(key), (old self).value_of(key)) }
  claim @size == old @size and @queued() <= (old self).queued()
  claim if result < @limits.moves_per_call { @parked() == @queued() and not @retry.is_due }
  claim @carries_sweeps_from(old self)
  claim @moves_left() + result <= (old self).moves_left()
  claim identical(@outline(), (old self).outline().after_moves(@limits.moves_per_call))
  claim result <= @limits.moves_per_call

  var moves: Size = 0
  while moves < @limits.moves_per_call {
    // Each move brings the end nearer.
    invariant @moves_left() + moves <= (old self).moves_left()

    // The sweeps follow each move.
    invariant @carries_sweeps_from(old self)

    // The moves that are left lead to the same outline as all of them would have.
    invariant identical(
      @outline().after_moves(@limits.moves_per_call - moves),
      (old self).outline().after_moves(@limits.moves_per_call),
    )

    @choose_head()
    if not @queue.has_head() { break }
    @move_head(@slots.probe(@queue.head().key))
    moves += 1
  }

  moves
}

// Decides which entry moves next, if any.
inline fn Table.choose_head(edit self) {
  claim every key: K { identical(@value_of(key), (old self).value_of(key)) }
  claim @size == old @size and @queued() == (old self).queued()
  claim @queue.chain.moves < @limits.max_chain_moves()
  claim if (old @queue).chain.moves < @limits.max_chain_moves() {
    @queue.chain.moves == (old @queue).chain.moves
  }

  claim @queue.has_head() or not @retry.is_due
  claim identical(@outline(), (old self).outline().with_head_chosen())
  claim @carries_sweeps_from(old self)
  claim @moves_left() <= (old self).moves_left()

  // Keys that keep being replaced can lead a chain on for ever without its repeating a move. That
  // doesn't show that there's no room for its entry, so it's owed another try.
  if @queue.has_head() and @queue.chain.moves >= @limits.max_chain_moves() {
    @queue.park_head()
    @retry.request()
  }

  if @queue.chain.moves > 0 { return }
  if @retry.try_begin(@queue.has_head(), @limits.max_retry_delay()) { @queue.unpark() }
}

// The displaced entry takes the head's place in the queue, so a move never needs more room. Like
// the search, this leaves the hashing to its caller.
inline fn Table.move_head(edit self, probe: Probe<K>) {
  require @queue.has_head()
  proved require @queue.chain.moves < @limits.max_chain_moves()
  proved require probe == @slots.probe(@queue.head().key)
  claim Slots.put.calls.size == 1 and writes() == 2
  claim every key: K { identical(@value_of(key), (old self).value_of(key)) }
  claim @queued() <= (old self).queued()
  claim @moves_left() < (old self).moves_left()
  claim identical(@outline(), (old self).outline().with_head_moved())
  claim @carries_sweeps_from(old self)

  // The move is counted, unless it ends the chain.
  claim @queue.chain.moves == (old @queue).chain.moves + 1
    or @queued() - @parked() < (old self).queued() - (old self).parked()

  slot = probe.slot(@queue.next_half())
  @sweeps.swap(@queued_location(@queue.parked), @slot_location(slot))

  spec walk = walk_of(@slots, @queue)
  prove slot == walk.to() and identical(walk.head, probe)
  match @slots.put(probe, slot, @queue.head().value) {
    some(displaced) => {
      prove not walk.finds_room() and identical(walk.moved().head, @slots.probe(displaced.key))
      @queue.replace_head(displaced)
      prove walk.parks() == (@queue.parked > old @queue.parked)
      prove has_followed(old self, @slots, @queue, @sweeps)
    }
    none => {
      prove walk.finds_room()
      prove has_followed(old self, @slots, @queue, @sweeps)
      dequeue(edit @queue, edit @sweeps, @queue.parked)
      prove has_followed(old self, @slots, @queue, @sweeps)
    }
  }

  proof move_makes_progress(old @slots, old @queue, @slots, @queue)
}
