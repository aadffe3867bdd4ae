// Checks that keys which keep coming and going can't keep another key from a slot that it could
// have. The traffic is a crowd of keys that all want the first slot of each half, and the
// bystanders have other slots to themselves.

import cuckoo { Limits, Table }
import ./helpers/pinned { Pinned }

const half_size = 4

// A key to remove is chosen by the steps that it takes to find: 1 for the lower slot, 2 for the
// upper one, and more for the queue.
type Place = Int where 1 <= it <= 6
type Call = add | remove(Place) | advance

type Scene {
  table: Table<Pinned<half_size>, u8>,
  crowd: List<Pinned<half_size>> = [],
  bystanders: List<Pinned<half_size>> = [],
  serial: Int = 0,
}

fn Scene.new(moves_per_call: Size) -> Scene {
  Scene { table: Table.new(Limits { slots: 2 * half_size, queue_capacity: 4, moves_per_call }) }
}

fn Scene.insert(edit self, lower: u8, upper: u8) -> Pinned<half_size> {
  @serial += 1
  key = Pinned<half_size> { lower, upper, id: @serial }
  _ = @table.insert(key, 0)
  key
}

// A call that can't be made becomes an `advance`, so that every call makes its moves.
fn Scene.make(edit self, call: Call) {
  if call is :add and @table.has_room() {
    @crowd.push(@insert(0, 0))
  } else if call is :remove(place) and @find_in_crowd(place) is some(at) {
    _ = @table.remove(@crowd.swap_remove(at))
  } else {
    _ = @table.advance()
  }
}

fn Scene.find_in_crowd(self, place: Place) -> Size? {
  @crowd.find_where(key => @table.get(key).steps == place)
}

// Repeats the calls, and says whether the bystanders all have slots in time. That's once two
// queues' worth of the longest chains could have ended.
fn Scene.seats_bystanders(edit self, cycle: [Call]) -> Bool {
  limits = @table.limits
  move_count = 2 * limits.queue_capacity * (12 * limits.slots + 32)
  for serial in 0..move_count.ceil_div(limits.moves_per_call) {
    @make(cycle[serial % cycle.size])
    if @bystanders.all(key => @table.get(key).steps <= 2) { return true }
  }

  false
}

// The last bystander waits behind the crowd, though two moves would give it a slot.
fn behind_crowd(crowd_size: Int, moves_per_call: Size) -> Scene {
  var scene = Scene.new(moves_per_call)
  scene.bystanders = [scene.insert(1, 1), scene.insert(1, 2)]
  for _ in 0..crowd_size { scene.make(:add) }
  scene.bystanders.push(scene.insert(1, 2))
  scene
}

// One of three bystanders was parked, and another is removed while the crowd has the moves.
fn parked_with_room(crowd_size: Int, moves_per_call: Size) -> Scene {
  var scene = Scene.new(moves_per_call)
  scene.bystanders = List.filled_by(3, _ => scene.insert(1, 1))
  while scene.table.advance() > 0 {}
  for _ in 0..crowd_size { scene.make(:add) }
  seated = scene.bystanders.find_where(key => scene.table.get(key).steps == 1)
  _ = scene.table.remove(scene.bystanders.swap_remove(seated else panic("the slot is empty")))
  scene
}

test "a chain that keeps being given new keys doesn't block the entry behind it" {
  var scene = behind_crowd(3, 1)
  expect scene.seats_bystanders([:remove(2), :add])
}

test "a parked key gets the slot that was freed, even if others are always waiting" {
  var scene = parked_with_room(4, 1)
  expect scene.seats_bystanders([:remove(4), :add])
}

type Cycle = List<Call> where 1 <= it.size <= 12
type MovesPerCall = Int where 1 <= it <= 3

// A test that calls this is run with a bystander that's waiting, and with one that's parked.
fn any_scene(moves_per_call: Size) -> Scene {
  crowd_size = each(3, 4)
  each(behind_crowd(crowd_size, moves_per_call), parked_with_room(crowd_size, moves_per_call))
}

// A test that calls this is run for every cycle of up to four of these calls.
fn short_cycle() -> List<Call> {
  List.filled_by(
    each(3, 4),
    _ => each(:add, :advance, :remove(1), :remove(2), :remove(3), :remove(4)),
  )
}

test "no short cycle of calls keeps a queued key from its slot" {
  var scene = any_scene(1)
  expect scene.seats_bystanders(short_cycle())
}

test "no drawn cycle of calls keeps a queued key from its slot" (
  cycle: Cycle,
  moves: MovesPerCall,
) {
  var scene = any_scene(moves)
  expect scene.seats_bystanders(cycle)
}
