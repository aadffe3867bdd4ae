// Runs sweeps among other calls. What they hand over is checked against the keys that they owe, and
// the other calls' answers against a table that has no sweeps.

import cuckoo { Answer, Limits, Table }
import random
import ./helpers/drawing { Shape, draw_kind }

type SmallKey = Int where 1 <= it <= 100
type SweepNumber = Int where 0 <= it < 2

type Call =
  | insert(SmallKey, u16)
  | remove(SmallKey)
  | get(SmallKey)
  | advance
  | clear
  | start_sweep(SweepNumber)
  | continue_sweep(SweepNumber)

type PlainSweep { owed: Set<Int> = Set(), calls: Int = 0, has_finished: Bool = true }

type Trial {
  table: Table<Int, u16>,
  unswept: Table<Int, u16>,
  values: Map<Int, u16> = Map(),
  sweeps: List<PlainSweep> = [PlainSweep {}, PlainSweep {}],
  // Every key that sweep 0 has handed over, in order.
  order: List<Int> = [],
  completed_sweeps: Int = 0,
}

fn Trial.new(limits: Limits, seed: u64) -> Trial {
  Trial { table: Table.new(limits, seed, sweeps: 2), unswept: Table.new(limits, seed) }
}

fn Trial.make(edit self, call: Call) {
  match call {
    :insert(key, value) => {
      (is_accepted, answer) = try_insert(edit @table, key, value)
      expect (is_accepted, answer) == try_insert(edit @unswept, key, value)
      if is_accepted { @values[key] = value }
    }
    :remove(key) => {
      expect @table.remove(key) == @unswept.remove(key)
      _ = @values.swap_remove(key)
      for edit sweep in @sweeps { _ = sweep.owed.swap_remove(key) }
    }
    :get(key) => expect @table.get(key) == @unswept.get(key)
    :advance => expect @table.advance() == @unswept.advance()
    :clear => {
      expect @table.clear() == @unswept.clear()
      @values.clear()
      @sweeps.fill(PlainSweep {})
    }
    :start_sweep(number) => {
      expect 1 <= @table.start_sweep(number) <= @table.limits.max_steps()
      @sweeps[number] = PlainSweep { owed: Set.of(@values.keys()), has_finished: false }
    }
    :continue_sweep(number) => @continue_sweep(number)
  }

  expect @table.size == @unswept.size and @table.has_room() == @unswept.has_room()
  expect @table.queued() == @unswept.queued() and @table.parked() == @unswept.parked()
}

fn try_insert(edit table: Table<Int, u16>, key: Int, value: u16) -> (Bool, Answer<u16>) {
  (true, table.insert(key, value)) catch refusal {
    (false, Answer { value: none, steps: refusal.steps })
  }
}

fn Trial.continue_sweep(edit self, number: SweepNumber) {
  answer = @table.continue_sweep(number)
  expect 1 <= answer.steps <= @table.limits.max_steps()

  edit sweep = @sweeps[number]
  if sweep.has_finished {
    expect answer.found is :finished
    return
  }

  sweep.calls += 1
  expect sweep.calls <= @table.limits.max_sweep_calls()
  match answer.found {
    :entry(key, value) => {
      expect sweep.owed.has(key) and @values.get(key) == value
      _ = sweep.owed.swap_remove(key)
      if number == 0 { @order.push(key) }
    }
    :nothing => {}
    :finished => {
      expect sweep.owed.is_empty()
      sweep.has_finished = true
      @completed_sweeps += 1
    }
  }
}

fn Trial.finish_sweeps(edit self) {
  for number in 0..2 {
    while not @sweeps[number].has_finished { @make(:continue_sweep(number)) }
  }
}

fn run(limits: Limits, seed: u64, calls: [Call]) -> Trial {
  var trial = Trial.new(limits, seed)
  for call in calls { trial.make(call) }
  trial.finish_sweeps()
  trial
}

fn draw_table_call(edit rng: random.Rng, key_count: SmallKey) -> Call {
  key = 1 + rng.below(key_count)
  match draw_kind(edit rng) {
    :insert => :insert(key, u16(rng.below(60_000)))
    :remove => :remove(key)
    :get => :get(key)
    :advance => :advance
  }
}

// There are more keys than fit, and about half of the sweeps are started again before they finish.
fn crowded_calls(shape: Shape<24>, seed: u64) -> List<Call> {
  var rng = random.new(seed)
  locations = shape.slots + shape.queue_capacity
  List.filled_by(500, _ => {
    if rng.below(2) == 0 { return draw_table_call(edit rng, 2 * locations) }
    number = rng.below(2)
    if rng.below(locations + 2) == 0 { :start_sweep(number) } else { :continue_sweep(number) }
  })
}

test "sweeps hand over what they owe" (shape: Shape<24>, seed: u64, calls: List<Call>) {
  _ = run(shape.limits(), seed, calls)

  // A sweep seldom gets far in a table that's emptied so often.
  _ = run(shape.limits(), seed, calls.filter(call => call is not :clear))
}

test "sweeps of a crowded table hand over what they owe" (shape: Shape<24>, seed: u64) {
  _ = run(shape.limits(), seed, crowded_calls(shape, seed))
}

test "sweeps hand over nothing from before the table was emptied" (shape: Shape<24>, seed: u64) {
  var calls = crowded_calls(shape, seed), rng = random.new(~seed)
  for _ in 0..4 { calls.insert(rng.below(calls.size), :clear) }
  _ = run(shape.limits(), seed, calls)
}

test "a sweep's order is repeated, whatever the other sweep does" (shape: Shape<24>, seed: u64) {
  calls = crowded_calls(shape, seed)
  alone = calls.filter(call => call is not :start_sweep(1) | :continue_sweep(1))
  expect run(shape.limits(), seed, calls).order == run(shape.limits(), seed, alone).order
}

test "two sweeps change nothing about 100,000 other calls" {
  var trial = Trial.new(Limits { slots: 64, queue_capacity: 4, moves_per_call: 2 }, 1)
  var rng = random.new(1), calls_when_full = 0
  for serial in 0..100_000 {
    trial.make(draw_table_call(edit rng, 100))
    calls_when_full += Int(not trial.table.has_room())

    // Sweep 0 goes three times as fast as sweep 1.
    number = Int(serial % 4 == 0)
    if trial.sweeps[number].has_finished { trial.make(:start_sweep(number)) }
    trial.make(:continue_sweep(number))
  }

  expect trial.completed_sweeps > 1000 and calls_when_full > 1000
}
