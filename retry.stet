// Decides when the parked entries get another try.

pub type Retry {
  // Whether a key has been removed, or a chain cut short, since the parked entries last had a try.
  pub readonly is_due: Bool,
  // The chains that have been started ahead of it.
  pub readonly delay: Int,
}

pub fn Retry.new() -> Retry { Retry { is_due: false, delay: 0 } }

pub fn Retry.request(edit self) { @is_due = true }

pub fn Retry.reset(edit self) { self = Retry.new() }

// This is called before each chain, and returns whether the parked entries are to go first.
pub fn Retry.try_begin(edit self, is_another_waiting: Bool, max_delay: Int) -> Bool {
  if not @is_due { return false }

  // A retry waits for the other entries, so that steady removals can't starve them. It doesn't wait
  // for ever, so that steady insertions can't starve the parked ones.
  if is_another_waiting and @delay < max_delay {
    @delay += 1
    return false
  }

  @reset()
  true
}
