#!/usr/bin/env python3
"""Checks that a step's work doesn't grow with the table, its queue or the chain under way.

Each kind of call is made on a small table and on a large one, and `stet eval --cost` counts its
work exactly. The counts have to be equal, apart from the longer search of the longer queue.
That's done once on tables without sweeps, and once with two sweeps under way.
"""

import json
import subprocess
import sys

SIZES = (4, 100)

# These use the helpers in cuckoo.tests. Every part of a table grows with n.
HELPERS = """
fn unqueued(n: Int) -> Table<PinnedKey, Int> {
  limits = Limits { slots: 256 * n, queue_capacity: 2 * n + 2, moves_per_call: 1 }
  var table = Table<PinnedKey, Int>.new(limits, sweeps: sweep_count)
  _ = lay_chain(edit table, n)
  crowd(edit table, 110, 2)
  crowd(edit table, 115, 2)
  _ = table.remove(pinned(115, 115))
  table
}
fn all_parked(n: Int) -> Table<PinnedKey, Int> {
  var table = unqueued(n)
  for id in 2..n + 2 { enqueue(edit table, pinned(110, 110, id)) }
  while table.advance() > 0 {}
  table
}
fn busy(n: Int, head: PinnedKey, moves: Int) -> Table<PinnedKey, Int> {
  var table = all_parked(n)
  enqueue(edit table, head)
  for id in n + 2..2 * n + 2 { enqueue(edit table, pinned(110, 110, id)) }
  for _ in 0..moves { _ = table.advance() }
  table
}
fn overlong(n: Int) -> Table<PinnedKey, Int> {
  var table = busy(n, pinned(0, 0, 1), 0)
  for move in 0..table.limits.max_chain_moves() {
    key = pinned(move % 128, move / 128 % 128, 255 - move / 128 / 128)
    table.queue.replace_head(Entry { key, value: 0 })
  }
  table
}
fn put_off_retry(edit table: Table<PinnedKey, Int>) {
  table.retry.request()
  max_delay = table.limits.max_retry_delay()
  while table.retry.delay < max_delay { _ = table.retry.try_begin(true, max_delay) }
}
fn start_sweeps(edit table: Table<PinnedKey, Int>) {
  for sweep in 0..table.sweep_count() { _ = table.start_sweep(sweep) }
}
fn sweep_to(edit table: Table<PinnedKey, Int>, location: Int) {
  start_sweeps(edit table)
  var ahead = copy table.sweeps
  while ahead.next(0) is some(next) and next != location { _ = table.continue_sweep(0) }
}
fn enqueue(edit table: Table<PinnedKey, Int>, key: PinnedKey) {
  _ = table.store(table.slots.probe(key), 0)
}
"""

# n entries are parked, the head is partway along a chain of 2n + 2 moves, and n more are waiting.
BUSY = "var t = busy(n, pinned(0, 0, 1), n)"
FULL = BUSY + "; enqueue(edit t, pinned(110, 110, 255))"
UNQUEUED = "var t = unqueued(n)"
ALL_PARKED = "var t = all_parked(n)"
NEW_HEAD = "var t = busy(n, pinned(0, 0, 1), 0)"
OVERDUE = NEW_HEAD + "; put_off_retry(edit t)"
AT_RENEWAL = "var t = busy(max(n, 20), pinned(0, 0, 1), if n < 20 { 32 } else { 128 })"
CLEARED = BUSY + "; _ = t.clear()"
REFUSED = "t.insert(pinned(120, 120), 1).steps catch refusal { refusal.steps }"

# Each case has a setup, and a call whose value is its steps. To show that it takes the path that
# it's named for, it also says whether the size, the queued and the parked entries rise or fall.
CASES = {
    "get from the lower slot": (BUSY, "t.get(pinned(n, n)).steps", "..."),
    "get past another key": (BUSY, "t.get(pinned(n, n - 1)).steps", "..."),
    "get past an empty slot": (BUSY, "t.get(pinned(115, 115, 1)).steps", "..."),
    "get a missing key": (BUSY, "t.get(pinned(120, 120)).steps", "..."),
    "get with an empty queue": (UNQUEUED, "t.get(pinned(120, 120)).steps", "..."),
    "replace in a slot": (BUSY, "t.insert(pinned(n, n), 1).steps", "..."),
    "insert into the lower slot": (BUSY, "t.insert(pinned(120, 120), 1).steps", "+.."),
    "insert into the upper slot": (BUSY, "t.insert(pinned(110, 120), 1).steps", "+.."),
    "insert into the queue": (BUSY, "t.insert(pinned(110, 110, 255), 1).steps", "++."),
    "refuse": (FULL, REFUSED, "..."),
    "remove from a slot": (BUSY, "t.remove(pinned(n, n)).steps", "-.."),
    "remove a missing key": (BUSY, "t.remove(pinned(120, 120)).steps", "..."),
    "displace": (BUSY, "t.advance()", "..."),
    "choose a new landmark": (AT_RENEWAL, "t.advance()", "..."),
    "end a chain": ("var t = busy(n, pinned(0, 0, 1), 2 * n + 1)", "t.advance()", ".-."),
    "park": ("var t = busy(n, pinned(110, 110, 255), 5)", "t.advance()", "..+"),
    "cut a chain short": ("var t = overlong(n)", "t.advance()", "..+"),
    "retry": (ALL_PARKED, "t.remove(pinned(n, n)).steps", "-.-"),
    "put off a retry": (NEW_HEAD, "t.remove(pinned(n, n)).steps", "-.."),
    "retry ahead of the others": (OVERDUE, "t.remove(pinned(n, n)).steps", "-.-"),
    "advance with all parked": (ALL_PARKED, "t.advance()", "..."),
    "advance with an empty queue": (UNQUEUED, "t.advance()", "..."),
    "clear": (FULL, "t.clear().steps", "---"),
    "clear again": (CLEARED, "t.clear().steps", "..."),
    "get a key that was cleared": (CLEARED, "t.get(pinned(110, 110)).steps", "..."),
    "insert into a stale block": (CLEARED, "t.insert(pinned(110, 110), 1).steps", "+.."),
    "read the counters": (BUSY, "0 * (t.queued() + t.parked() + Int(t.has_room()))", "..."),
}

for entry, position in {"first": "0", "second": "1", "head": "n", "waiting": "n + 1"}.items():
    setup = f"{BUSY}; key = t.queue.entries.at({position}).key"
    after_removal = "---" if entry in ("first", "second") else "--."
    CASES[f"get the {entry} entry"] = (setup, "t.get(key).steps", "...")
    CASES[f"replace the {entry} entry"] = (setup, "t.insert(key, 1).steps", "...")
    CASES[f"remove the {entry} entry"] = (setup, "t.remove(key).steps", after_removal)

SWEEP = "t.continue_sweep(0).steps"
SWEEP_CASES = {
    name: (f"{setup}; start_sweeps(edit t)", call, changes)
    for name, (setup, call, changes) in CASES.items()
}
SWEEP_CASES["start a sweep"] = (BUSY, "t.start_sweep(0)", "...")
SWEEP_CASES["continue a finished sweep"] = (BUSY, SWEEP, "...")
for name, location in {
    "a full slot": "t.slot_location(t.slots.probe(pinned(110, 110)).lower)",
    "an empty slot": "t.slot_location(t.slots.probe(pinned(120, 120)).lower)",
    "a queued entry": "t.queued_location(n)",
    "an empty cell of the queue": "t.queued_location(t.queued())",
}.items():
    setup = f"{BUSY}; location = {location}; sweep_to(edit t, location)"
    SWEEP_CASES[f"sweep {name}"] = (setup, SWEEP, "...")


def run_cases(cases, sweep_count):
    """Runs each case at each size, first without its call and then with it."""
    lines = [
        f"n = each{SIZES}; {setup}; steps = if each(false, true) {{ {call} }} else {{ 0 }}; "
        "[steps, t.size, t.queued(), t.parked()]"
        for setup, call, _ in cases.values()
    ]
    command = ["stet", "eval", "cuckoo.stet", "--cost", "--json"]
    source = f"const sweep_count = {sweep_count}{HELPERS}" + "\n".join(lines)
    output = subprocess.check_output(command, input=source, text=True)
    return json.loads(output)["lines"][-len(cases) :]


def steps_and_work(name, expected_changes, skipped, called):
    _, *before = json.loads(skipped["results"][-1])
    steps, *after = json.loads(called["results"][-1])
    changes = ["+" if new > old else "-" if new < old else "." for old, new in zip(before, after)]
    if "".join(changes) != expected_changes:
        sys.exit(f"{name}: the counters went from {before} to {after}")
    return steps, called["work"] - skipped["work"]


def check(cases, sweep_count):
    small, large = {}, {}
    for name, line in zip(cases, run_cases(cases, sweep_count), strict=True):
        runs = line["cases"]
        if [run["ending"] for run in runs] != ["finished"] * 4:
            sys.exit(f"{name} didn't run: {line}")
        small[name] = steps_and_work(name, cases[name][2], *runs[:2])
        large[name] = steps_and_work(name, cases[name][2], *runs[2:])

    work_per_look = small["get the second entry"][1] - small["get the first entry"][1]
    if work_per_look <= 0:
        sys.exit("a look at the queue took no work, so nothing is being counted")

    problems = []
    for name in cases:
        (small_steps, small_work), (large_steps, large_work) = small[name], large[name]
        expected = small_work + (large_steps - small_steps) * work_per_look
        if large_work != expected:
            problems.append(f"{name}: {large_work} units of work, where its steps allow {expected}")
    if problems:
        sys.exit("\n".join([f"With {sweep_count} sweeps:", *problems]))


check(CASES, 0)
check(SWEEP_CASES, 2)
