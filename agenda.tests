const cell_count = 6

type Cell = Int where 0 <= it < cell_count
type Call = restart | finish | next | skip(Cell) | swap(Cell, Cell)

test "an agenda agrees with a flag for each cell" (calls: List<Call>) {
  var agenda = Agenda.new(cell_count), is_due = [false; cell_count]
  for call in calls {
    match call {
      :restart => {
        agenda.restart()
        is_due = [true; cell_count]
      }
      :finish => {
        agenda.finish()
        is_due = [false; cell_count]
      }
      :next => if agenda.next() is some(cell) {
        expect replace(edit is_due[cell], false)
      } else {
        expect not is_due.has(true)
      }
      :skip(cell) => {
        agenda.skip(cell)
        is_due[cell] = false
      }
      :swap(a, b) => {
        agenda.swap(a, b)
        is_due.swap(a, b)
      }
    }

    expect agenda.left == is_due.count(flag => flag)
  }
}
