import ./test/helpers/call_kinds { kind_of }
import ./test/helpers/calls { make }

type Abort {}

test "the body runs once, and its failure is passed on" {
  var runs = 0
  expect with_stack(() => {
    runs += 1
    fail Abort {}
  }) fails Abort {}

  expect runs == 1
}

test "a rehearsal has every kind of call" {
  sweeps = each(0, 2)
  var kinds = Set<Text>()
  table = Table<u32, u8>.new(Limits { slots: 300 }, sweeps: sweeps)
  rehearse(table, [1, 2, 3, 4], (edit spare, call) => {
    kinds.add(kind_of(call, spare))
    _ = make(edit spare, call, 0)
  })

  expect kinds.size == if sweeps == 0 { 11 } else { 13 }
}

test "a rehearsal leaves the table and its sweep alone" {
  var table = Table<u32, u8>.new(Limits { slots: 30 }, sweeps: 1)
  for key in 1..=3 { _ = table.insert(u32(key), u8(10 * key)) }
  _ = table.start_sweep(0)
  rehearse(table, [1, 2, 3, 4], (edit spare, call) => { _ = make(edit spare, call, 99) })
  expect table.size == 3 and table.get(4).value is none

  answers = List.filled_by(47, _ => table.continue_sweep(0).found)
  entries =
    answers.filter_map(found => if found is :entry(key, value) { (key, value) } else { none })
  expect entries.sorted() == [(1, 10), (2, 20), (3, 30)] and answers[46] is :finished
}
