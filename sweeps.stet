// The table's sweeps. A key is due in a sweep if its cell is, so whenever an entry moves, its turn
// has to move with it. An empty cell may be due too, which only costs the sweep a call.

import ./agenda { Agenda, Index }

pub type Sweeps { agendas: List<Agenda>, pub readonly cell_count: Index }
  claim every agenda in @agendas { agenda.cell_count() == @cell_count }
  claim every method {
    @count() == (old self).count() and @cell_count == old @cell_count
  }

pub fn Sweeps.new(count: Size, cell_count: Index) -> Sweeps {
  claim result.cell_count == cell_count

  Sweeps { agendas: List.filled_by(count, _ => Agenda.new(cell_count)), cell_count }
}

pub fn Sweeps.count(self) -> Size { @agendas.size }

pub fn Sweeps.has(self, sweep: Int) -> Bool { 0 <= sweep < @count() }

pub fn Sweeps.restart(edit self, sweep: Int) {
  require @has(sweep)

  @agendas[sweep].restart()
}

pub fn Sweeps.next(edit self, sweep: Int) -> Index? {
  require @has(sweep)
  claim if result is some(cell) { cell < @cell_count }

  cell = try @agendas[sweep].next()

  // This is proved not to happen, but an importer's `must not panic` can't use that proof for the
  // caller's guards.
  if cell >= @cell_count { panic("a sweep came to a cell that doesn't exist") }
  cell
}

// Leaves a cell out of every sweep that's under way, because a new key has been put in it.
pub fn Sweeps.skip(edit self, cell: Index) {
  require cell < @cell_count

  for edit agenda in @agendas { agenda.skip(cell) }
}

// Follows the entries of two cells that have changed places. Either cell may be empty.
pub fn Sweeps.swap(edit self, a: Index, b: Index) {
  require a < @cell_count and b < @cell_count

  for edit agenda in @agendas { agenda.swap(a, b) }
}
