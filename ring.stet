// A ring buffer whose memory is all reserved when it's made. A *cell* is a place in the buffer,
// and a *position* counts from the ring's front.

import ./pages

pub type Ring<T: Plain> { cells: List<T?>, front: Size, pub readonly size: Size }
  where front < cells.size and size <= cells.size
  claim every cell, item in @cells {
    if @front <= cell < @front + @size or cell + @cells.size < @front + @size { item is not none }
  }
  claim every method { @capacity() == (old self).capacity() }

pub fn Ring.new(capacity: Size) -> Ring<T> {
  require capacity > 0
  claim result.size == 0 and result.capacity() == capacity

  Ring { cells: pages.filled<T?>(capacity, none), front: 0, size: 0 }
}

pub fn Ring.capacity(self) -> Size { @cells.size }

pub fn Ring.at(self, position: Size) -> T {
  require position < @size

  @cells[@cell_for(position)] else panic("a cell that's in use is empty")
}

pub fn Ring.set(edit self, position: Size, item: T) {
  require position < @size
  claim @size == old @size and identical(@at(position), item)
  claim every other in 0..@size {
    other == position or identical(@at(other), (old self).at(other))
  }

  @cells[@cell_for(position)] = item
}

pub fn Ring.push(edit self, item: T) {
  require @size < @capacity()
  claim @size == old @size + 1 and identical(@at(@size - 1), item)
  claim every other in 0..old @size { identical(@at(other), (old self).at(other)) }

  @cells[@cell_for(@size)] = item
  @size += 1
}

pub fn Ring.drop_first(edit self) {
  require @size > 0
  claim @size == old @size - 1
  claim every position in 0..@size { identical(@at(position), (old self).at(position + 1)) }

  @front = @cell_for(1)
  @size -= 1
}

pub fn Ring.drop_last(edit self) {
  require @size > 0
  claim @size == old @size - 1
  claim every position in 0..@size { identical(@at(position), (old self).at(position)) }

  @size -= 1
}

pub fn Ring.clear(edit self) {
  claim @size == 0

  @size = 0
}

// The item in a cell, if it's in use.
pub fn Ring.in_cell(self, cell: Size) -> T? {
  require cell < @capacity()

  position = if cell >= @front { cell - @front } else { cell + @cells.size - @front }
  if position < @size { @at(position) } else { none }
}

// An item keeps its cell when its position changes.
pub fn Ring.cell_for(self, position: Size) -> Size {
  require position <= @capacity()

  cell = @front + position
  if cell < @cells.size { cell } else { cell - @cells.size }
}
