// The table's sweeps. A *location* is anywhere that an entry can be: a slot, or a cell of the
// queue.
//
// A key is due in a sweep if its location is, so whenever an entry moves, its turn has to move with
// it. An empty location may be due too, which only costs the sweep a call.

import ./agenda { Agenda, Index, swapped }

pub type Sweeps { agendas: List<Agenda>, pub readonly location_count: Index }
  claim every agenda in @agendas { agenda.job_count() == @location_count }
  claim every method {
    @count() == (old self).count() and @location_count == old @location_count
  }

pub fn Sweeps.new(count: Size, location_count: Index) -> Sweeps {
  claim result.location_count == location_count and result.count() == count
  claim every sweep: Int { result.left(sweep) == 0 }

  Sweeps { agendas: List.filled_by(count, _ => Agenda.new(location_count)), location_count }
}

pub fn Sweeps.count(self) -> Size { @agendas.size }

pub fn Sweeps.has(self, sweep: Int) -> Bool { 0 <= sweep < @count() }

pub spec fn Sweeps.is_due(self, sweep: Int, location: Int) -> Bool {
  opaque

  @has(sweep) and @agendas[sweep].is_due(location)
}

// The number of locations that a sweep has yet to visit.
pub spec fn Sweeps.left(self, sweep: Int) -> Int {
  opaque

  claim 0 <= result <= @location_count

  if @has(sweep) { @agendas[sweep].left } else { 0 }
}

// Whether every other sweep is just as it was, down to its order.
pub spec fn Sweeps.differs_only_in(self, sweep: Int, before: Sweeps) -> Bool {
  @count() == before.count() and every other in 0..@count() {
    other == sweep or identical(@agendas[other], before.agendas[other])
  }
}

pub fn Sweeps.restart(edit self, sweep: Int) {
  require @has(sweep)
  claim @differs_only_in(sweep, old self)
  claim every location in 0..@location_count { @is_due(sweep, location) }

  @agendas[sweep].restart()
}

pub fn Sweeps.finish_all(edit self) {
  claim every sweep: Int { @left(sweep) == 0 }

  for edit agenda in @agendas { agenda.finish() }
}

pub fn Sweeps.next(edit self, sweep: Int) -> Index? {
  require @has(sweep)
  claim if result is some(location) { location < @location_count }
  claim @differs_only_in(sweep, old self)
  claim (result is none) == ((old self).left(sweep) == 0)
  claim @left(sweep) == max((old self).left(sweep) - 1, 0)
  claim if result is some(location) { (old self).is_due(sweep, location) }
  claim every location: Int {
    @is_due(sweep, location) == ((old self).is_due(sweep, location) and result != location)
  }

  location = try @agendas[sweep].next()

  // This is proved not to happen, but an importer's `must not panic` can't use that proof for the
  // caller's guards.
  if location >= @location_count { panic("a sweep came to a location that doesn't exist") }
  location
}

// Leaves a location out of every sweep that's under way, because a new key has been put in it.
pub fn Sweeps.skip(edit self, location: Index) {
  require location < @location_count
  claim every sweep: Int { @left(sweep) <= (old self).left(sweep) }
  claim every sweep: Int {
    every other: Int {
      @is_due(sweep, other) == ((old self).is_due(sweep, other) and other != location)
    }
  }

  for edit agenda in @agendas { agenda.skip(location) }
}

// Follows the entries of two locations that have changed places. Either location may be empty.
pub fn Sweeps.swap(edit self, a: Index, b: Index) {
  require a < @location_count and b < @location_count
  claim every sweep: Int { @left(sweep) == (old self).left(sweep) }
  claim every sweep: Int {
    every location: Int {
      @is_due(sweep, location) == (old self).is_due(sweep, swapped(location, a, b))
    }
  }

  for edit agenda in @agendas { agenda.swap(a, b) }
}
