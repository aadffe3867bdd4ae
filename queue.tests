fn queue_of(keys: [Int]) -> Queue<Int, Int> {
  require Set.of(keys).size == keys.size

  var queue = Queue<Int, Int>.new(5)
  for key in keys { queue.push(Entry { key, value: key * 10 }) }
  queue
}

fn keys_of(queue: Queue<Int, Int>) -> List<Int> {
  List.filled_by(queue.entries.size, position => queue.entries.at(position).key)
}

test "a queued key can be found and given a new value" {
  var queue = queue_of([7, 8, 9])
  expect queue.find(7) == 0 and queue.find(9) == 2 and queue.find(6) is none
  queue.set_value(1, 0)
  expect queue.entries.at(1) == Entry { key: 8, value: 0 }
}

test "entries reach the head in the order that they came" {
  var queue = queue_of([1, 2, 3, 4, 5])
  expect not queue.has_room()
  queue.remove(0)
  expect queue.has_room() and queue.find(1) is none
  queue.push(Entry { key: 6, value: 60 })
  expect keys_of(queue) == [2, 3, 4, 5, 6]
}

test "the last entry fills a gap behind the head" {
  var queue = queue_of([1, 2, 3, 4])
  queue.remove(1)
  expect keys_of(queue) == [1, 4, 3]
  queue.remove(2)
  expect keys_of(queue) == [1, 4] and queue.find(3) is none
}
