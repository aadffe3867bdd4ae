// The system supplies a page when it's first written to, which mustn't be in the middle of a call.

// Like `List.filled`, but it writes to every page of the list now.
pub fn filled<T: Plain>(count: Size, item: T) -> List<T> {
  claim result.size == count
  claim every each in result { identical(each, item) }

  // Storing an empty case only writes the byte that names it, which misses pages if an item is
  // larger than one. A copy writes every byte, and the spare item gives each one a source.
  var items = List.filled_by(count + 1, _ => item)
  items.copy_items(1, 0, count)
  items.truncate(count)
  items
}

// One item, whose pages are all written to now. A field that holds it directly can't promise that,
// and nor can a Box, since neither has a way to write the bytes that an empty case leaves out.
pub type Resident<T: Plain> { items: List<T> } where items.size == 1

pub fn Resident.new(item: T) -> Resident<T> {
  claim identical(result.item(), item)

  Resident { items: filled(1, item) }
}

pub fn Resident.item(self) -> edit T { @items[0] }
