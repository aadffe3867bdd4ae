// The table's sweeps. A key is due in a sweep if its cell is, so whenever an entry moves, its turn
// has to move with it. An empty cell may be due too, which only costs the sweep a call.

import ./agenda { Agenda, Index, swapped }

pub type Sweeps { agendas: List<Agenda>, pub readonly cell_count: Index }
  claim every agenda in @agendas { agenda.cell_count() == @cell_count }
  claim every method {
    @count() == (old self).count() and @cell_count == old @cell_count
  }

pub fn Sweeps.new(count: Size, cell_count: Index) -> Sweeps {
  claim result.cell_count == cell_count and result.count() == count
  claim every sweep: Int { result.left(sweep) == 0 }

  Sweeps { agendas: List.filled_by(count, _ => Agenda.new(cell_count)), cell_count }
}

pub fn Sweeps.count(self) -> Size { @agendas.size }

pub fn Sweeps.has(self, sweep: Int) -> Bool { 0 <= sweep < @count() }

pub spec fn Sweeps.is_due(self, sweep: Int, cell: Int) -> Bool {
  opaque

  @has(sweep) and @agendas[sweep].is_due(cell)
}

// The number of cells that a sweep has yet to visit.
pub spec fn Sweeps.left(self, sweep: Int) -> Int {
  opaque

  claim 0 <= result <= @cell_count

  if @has(sweep) { @agendas[sweep].left } else { 0 }
}

// Whether every other sweep is just as it was, down to its order.
pub spec fn Sweeps.differs_only_in(self, sweep: Int, before: Sweeps) -> Bool {
  @count() == before.count() and every other in 0..@count() {
    other == sweep or identical(@agendas[other], before.agendas[other])
  }
}

pub fn Sweeps.restart(edit self, sweep: Int) {
  require @has(sweep)
  claim @differs_only_in(sweep, old self)
  claim every cell in 0..@cell_count { @is_due(sweep, cell) }

  @agendas[sweep].restart()
}

pub fn Sweeps.finish_all(edit self) {
  claim every sweep: Int { @left(sweep) == 0 }

  for edit agenda in @agendas { agenda.finish() }
}

pub fn Sweeps.next(edit self, sweep: Int) -> Index? {
  require @has(sweep)
  claim if result is some(cell) { cell < @cell_count }
  claim @differs_only_in(sweep, old self)
  claim (result is none) == ((old self).left(sweep) == 0)
  claim @left(sweep) == max((old self).left(sweep) - 1, 0)
  claim if result is some(cell) { (old self).is_due(sweep, cell) }
  claim every cell: Int {
    @is_due(sweep, cell) == ((old self).is_due(sweep, cell) and result != cell)
  }

  cell = try @agendas[sweep].next()

  // This is proved not to happen, but an importer's `must not panic` can't use that proof for the
  // caller's guards.
  if cell >= @cell_count { panic("a sweep came to a cell that doesn't exist") }
  cell
}

// Leaves a cell out of every sweep that's under way, because a new key has been put in it.
pub fn Sweeps.skip(edit self, cell: Index) {
  require cell < @cell_count
  claim every sweep: Int { @left(sweep) <= (old self).left(sweep) }
  claim every sweep: Int {
    every other: Int {
      @is_due(sweep, other) == ((old self).is_due(sweep, other) and other != cell)
    }
  }

  for edit agenda in @agendas { agenda.skip(cell) }
}

// Follows the entries of two cells that have changed places. Either cell may be empty.
pub fn Sweeps.swap(edit self, a: Index, b: Index) {
  require a < @cell_count and b < @cell_count
  claim every sweep: Int { @left(sweep) == (old self).left(sweep) }
  claim every sweep: Int {
    every cell: Int {
      @is_due(sweep, cell) == (old self).is_due(sweep, swapped(cell, a, b))
    }
  }

  for edit agenda in @agendas { agenda.swap(a, b) }
}
