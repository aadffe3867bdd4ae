type Capacity = Int where 1 <= it <= 5
type Call = push(u8) | set(u8, u8) | drop_first | drop_last | clear

test "a ring agrees with a list" (capacity: Capacity, calls: List<Call>) {
  var ring = Ring<u8>.new(capacity), model = List<u8>()
  for call in calls {
    match call {
      :push(item) => if model.size < capacity {
        ring.push(item)
        model.push(item)
      }
      :set(pick, item) => if model.size > 0 {
        position = Int(pick) % model.size
        ring.set(position, item)
        model[position] = item
      }
      :drop_first => if model.size > 0 {
        ring.drop_first()
        _ = model.remove(0)
      }
      :drop_last => if model.pop() is not none { ring.drop_last() }
      :clear => {
        ring.clear()
        model.clear()
      }
    }

    expect List.filled_by(ring.size, position => ring.at(position)) == model
    for position in 0..capacity {
      expect ring.in_cell(ring.cell_for(position)) == model.get(position)
    }
  }
}
