// The cells that are still due for a visit. For a sweep, a cell is anywhere that an entry can be.
// The slots keep an agenda too, whose cells are the blocks that have yet to be wiped.
//
// Every cell has a turn, and the turns are taken from the last to the first. So one number says
// which cells are still due, and starting again only has to set that.

// This isn't a Size, since the limits don't say that the slots and the queue together fit in one.
pub type Index = Int where it >= 0

pub type Agenda {
  // The cell for each turn.
  cells: List<Index>,
  // The turn for each cell.
  turns: List<Index>,
  // The number of cells that are due.
  pub readonly left: Index,
} where turns.size == cells.size and left <= cells.size
  claim every turn, cell in @cells { cell < @turns.size and @turns[cell] == turn }
  claim every cell, turn in @turns { turn < @cells.size and @cells[turn] == cell }
  claim every method { @cell_count() == (old self).cell_count() }

// No cell is due yet.
pub fn Agenda.new(cell_count: Index) -> Agenda {
  claim result.cell_count() == cell_count and result.left == 0

  Agenda {
    cells: List.filled_by(cell_count, turn => turn),
    turns: List.filled_by(cell_count, cell => cell),
    left: 0,
  }
}

pub fn Agenda.cell_count(self) -> Size { @cells.size }

pub fn Agenda.is_due(self, cell: Int) -> Bool { @turns.get(cell) is some(turn) and turn < @left }

pub fn Agenda.restart(edit self) {
  claim @left == @cell_count() and every cell in 0..@cell_count() { @is_due(cell) }

  @left = @cells.size
}

pub fn Agenda.finish(edit self) {
  claim @left == 0

  @left = 0
}

// Takes one of the cells that are due, if there are any.
pub fn Agenda.next(edit self) -> Index? {
  claim (result is none) == (old @left == 0) and @left == max(old @left - 1, 0)
  claim if result is some(cell) { cell < @cell_count() and (old self).is_due(cell) }
  claim every cell: Int {
    @is_due(cell) == ((old self).is_due(cell) and result != cell)
  }

  if @left == 0 { return none }
  @left -= 1
  @cells[@left]
}

// Makes sure that a cell isn't due.
pub fn Agenda.skip(edit self, cell: Index) {
  require cell < @cell_count()
  claim @left <= old @left
  claim every other: Int {
    @is_due(other) == ((old self).is_due(other) and other != cell)
  }

  if @turns[cell] >= @left { return }
  @swap(cell, @cells[@left - 1])
  @left -= 1
}

// Gives each of two cells the other's turn.
pub fn Agenda.swap(edit self, a: Index, b: Index) {
  require a < @cell_count() and b < @cell_count()
  claim @left == old @left
  claim every cell: Int { @is_due(cell) == (old self).is_due(swapped(cell, a, b)) }

  @cells.swap(@turns[a], @turns[b])
  @turns.swap(a, b)
}

// Where a cell's contents are, after two cells have changed places.
pub spec fn swapped(cell: Int, a: Int, b: Int) -> Int {
  if cell == a { b } else if cell == b { a } else { cell }
}
