// Follows one chain of moves, and notices if it would never end, in constant time and space.
//
// A chain that ends moves each key at most once into each half. Every move can be undone, so one
// that doesn't end comes back to each state that it has been in. It's therefore enough to remember
// one key that went into the lower half, the landmark, and watch for it to head there again.

import ./hashing { Hashed }
import ./pages { Resident }
import ./slots { Half }

// A removal between calls can cut the landmark off from the chain, so a new one is chosen whenever
// the chain's length doubles, as in Brent's algorithm. Most loops are caught before this length.
const first_renewal: u64 = 32

pub type Chain<K: Hashed> {
  pub readonly moves: u64,
  // A key can take many pages.
  pub readonly landmark: Resident<K?>,
}

pub fn Chain.new() -> Chain<K> { Chain { moves: 0, landmark: Resident<K?>.new(none) } }

pub fn Chain.reset(edit self) {
  claim identical(self, Chain<K>.new())

  @moves = 0
  @landmark.item() = none
}

pub fn Chain.next_half(self) -> Half {
  if @moves % 2 == 0 { :lower } else { :upper }
}

// Whether the key that's placed after this many moves becomes the landmark.
pub fn is_renewal(moves: u64) -> Bool {
  moves == 0 or (moves >= first_renewal and moves.is_power_of_two())
}

pub fn Chain.record_move(edit self, placed: K) {
  if is_renewal(@moves) { @landmark.item() = placed }

  // If this wraps, the halves still alternate, and the watch starts afresh.
  @moves = @moves +% 1
}

pub spec fn Chain.after_move(self, placed: K) -> Chain<K> {
  var chain = self
  chain.record_move(placed)
  chain
}

// Whether placing this key next would repeat an earlier move.
pub fn Chain.would_repeat(self, next: K) -> Bool {
  @next_half() is :lower and @landmark.item() == next
}
