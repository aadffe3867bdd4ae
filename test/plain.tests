// A plain table, with no thought for speed, which the real one has to match in every answer, step
// count and refusal. It shares only the hash and the public records with the real one.

import cuckoo { Answer, Cleared, Limits, QueueFull, Table }
import random
import cuckoo/hashing { Hashed }
import ./helpers/drawing { Shape, draw_kind }

data Item<K: Hashed> { key: K, value: Int }

type PlainTable<K: Hashed> {
  limits: Limits,
  seed: u64,
  slots: List<Item<K>?>,
  // The parked items come first, and then the one whose chain is under way.
  queue: List<Item<K>> = [],
  parked: Int = 0,
  chain_moves: Int = 0,
  landmark: K? = none,
  is_retry_due: Bool = false,
  chains_before_retry: Int = 0,
}

fn PlainTable.slots_for(self, key: K) -> [Int; 2] {
  hash = key.hash(@seed)
  middle = @slots.size / 2
  upper = hash.rotate_left(32).mul_high(u64(@slots.size - middle))
  [Int(hash.mul_high(u64(middle))), middle + Int(upper)]
}

fn PlainTable.get(self, key: K) -> Answer<Int> {
  items = @slots_for(key).map(slot => @slots[slot]) + @queue.map(item => some(item))
  for looks, item in items {
    if item?.key == key { return Answer { value: item?.value, steps: looks + 1 } }
  }

  Answer { value: none, steps: items.size }
}

fn PlainTable.insert(edit self, key: K, value: Int) -> Answer<Int> fails QueueFull {
  found = @get(key)
  item = Item { key, value }
  if @slots_for(key).first_where(slot => @slots[slot]?.key == key) is some(slot) {
    @slots[slot] = item
  } else if @queue.find_where(queued => queued.key == key) is some(position) {
    @queue[position] = item
  } else if @queue.size == @limits.queue_capacity {
    fail QueueFull { steps: found.steps }
  } else if @slots_for(key).first_where(slot => @slots[slot] is none) is some(slot) {
    @slots[slot] = item
  } else {
    @queue.push(item)
  }

  Answer { value: found.value, steps: found.steps + 1 + @advance() }
}

fn PlainTable.remove(edit self, key: K) -> Answer<Int> {
  found = @get(key)
  for slot in @slots_for(key) {
    if @slots[slot]?.key == key { @slots[slot] = none }
  }

  if @queue.find_where(queued => queued.key == key) is some(position) { @dequeue(position) }
  was_found = found.value is not none
  if was_found { @is_retry_due = true }
  Answer { value: found.value, steps: found.steps + Int(was_found) + @advance() }
}

fn PlainTable.size(self) -> Int { @slots.count(slot => slot is not none) + @queue.size }

fn PlainTable.clear(edit self) -> Cleared {
  dropped = @size()
  self = PlainTable { limits: @limits, seed: @seed, slots: List.filled(@slots.size, none) }
  Cleared { dropped, steps: 1 }
}

fn PlainTable.dequeue(edit self, position: Int) {
  if position > @parked {
    @queue.swap_remove(position)
    return
  }

  if position == @parked { @chain_moves = 0 } else { @parked -= 1 }
  @queue.swap(0, position)
  @queue.remove(0)
}

fn PlainTable.advance(edit self) -> Int {
  for moves in 0..@limits.moves_per_call {
    if @chain_moves == 12 * @slots.size + 32 {
      (@parked, @chain_moves, @is_retry_due) = (@parked + 1, 0, true)
    }

    if @is_retry_due and @chain_moves == 0 {
      @chains_before_retry += 1
      if @parked == @queue.size or @chains_before_retry > @limits.queue_capacity + @slots.size {
        (@parked, @is_retry_due, @chains_before_retry) = (0, false, 0)
      }
    }

    if @parked == @queue.size { return moves }
    @move_head()
  }

  @limits.moves_per_call
}

fn PlainTable.move_head(edit self) {
  head = @queue[@parked]
  slot = @slots_for(head.key)[@chain_moves % 2]
  displaced = replace(edit @slots[slot], head) else return @dequeue(@parked)
  @queue[@parked] = displaced
  if @chain_moves == 0 or (@chain_moves >= 32 and @chain_moves.is_power_of_two()) {
    @landmark = head.key
  }

  @chain_moves += 1
  if @chain_moves % 2 == 0 and @landmark == displaced.key {
    @parked += 1
    @chain_moves = 0
  }
}

// Makes the same random calls on both tables. Both are also emptied before the calls whose numbers
// are in `clears`.
fn compare_with_plain<K: Hashed>(
  limits: Limits,
  seed: u64,
  keys: [K],
  call_count: Int,
  clears: [Int] = [],
) {
  var table = Table<K, Int>.new(limits, seed), rng = random.new(seed)
  var plain = PlainTable<K> { limits, seed, slots: List.filled(limits.slots, none) }
  for serial in 0..call_count {
    if clears.has(serial) { expect table.clear() == plain.clear() }
    key = keys[rng.below(keys.size)]
    match draw_kind(edit rng) {
      :insert => {
        actual = (some(table.insert(key, serial))) catch refusal {
          expect refusal.steps == plain.get(key).steps
          none
        }

        expect actual == ((some(plain.insert(key, serial))) catch _ { none })
      }
      :remove => expect table.remove(key) == plain.remove(key)
      :get => expect table.get(key) == plain.get(key)
      :advance => expect table.advance() == plain.advance()
    }

    expect table.queued() == plain.queue.size and table.parked() == plain.parked
  }

  for key in keys { expect table.get(key) == plain.get(key) }
  expect table.size == plain.size()
}

type KeyCount = Int where 1 <= it <= 200

test "a table matches the plain one, at any load" (
  shape: Shape<200>,
  key_count: KeyCount,
  seed: u64,
) {
  compare_with_plain(shape.limits(), seed, List.filled_by(key_count, n => n), 1000)
}

// The gaps vary, so that some tables are crowded when they're emptied, and others have hardly been
// used since the last time.
test "a table that's emptied matches a plain one that's made anew" (
  shape: Shape<200>,
  key_count: KeyCount,
  seed: u64,
) {
  var rng = random.new(~seed), clears: List<Int> = [0]
  for i in 0..12 { clears.push(clears[i] + rng.below(1 << rng.below(10))) }
  compare_with_plain(shape.limits(), seed, List.filled_by(key_count, n => n), 1000, clears)
}

// Only some bits of this key's hash vary, so different keys often look alike.
data Blurred { id: Int, mask: u64 }

Blurred is Hashed {
  fn hash(self, seed: u64) -> u64 { @id.hash(seed) & @mask }
}

test "a table matches the plain one, however poor the hash" (
  shape: Shape<200>,
  key_count: KeyCount,
  seed: u64,
) {
  masks: [u64; 4] = [0, 0xff, 0xffff_ffff_ffff_ff00, 0xe000_0000_e000_0001]
  mask = masks[Int(seed % 4)]
  keys = List.filled_by(key_count, id => Blurred { id, mask })
  compare_with_plain(shape.limits(), seed, keys, 1000)
}

// Random calls are most unlikely to lead a chain on until it's cut short.
test "a table matches the plain one while a chain is led on" {
  limits = Limits { slots: 2, queue_capacity: 2, moves_per_call: 1 }
  var table = Table<Blurred, Int>.new(limits), most_moves = 0
  var plain = PlainTable<Blurred> { limits, seed: 0, slots: [none, none] }
  for id in 0..100 {
    if plain.queue.size > 0 and plain.slots[0] is some(lower) {
      expect table.remove(lower.key) == plain.remove(lower.key)
      most_moves = max(most_moves, plain.chain_moves)
    }

    key = Blurred { id, mask: 0 }
    expect table.insert(key, id) == plain.insert(key, id)
    expect table.queued() == plain.queue.size and table.parked() == plain.parked
  }

  expect most_moves == 12 * limits.slots + 32
}

data Address { bus: u8, address: u32 }

Address is Hashed {
  fn hash(self, seed: u64) -> u64 { @address.hash(@bus.hash(seed)) }
}

test "a table of 1,000 tracks matches the plain one" {
  keys = List.filled_by(1700, n => Address { bus: u8(n % 8), address: u32(n / 8) })
  compare_with_plain(Limits { slots: 3000 }, 0, keys, 50_000)
}
