#!/bin/sh
# A program that learns its limits at run time can have the least of each, and panics at one less.
set -e
. test/helpers/new_program.sh

cat > src/main.stet <<'END'
import flight/cuckoo { Limits, Table }

fn main() {
  numbers = Env.args().map(arg => arg.to_int() else panic("a number can't be read"))
  [slots, queue_capacity, moves_per_call, sweeps] = numbers else panic("give four numbers")
  table = Table<u32, u8>.new(Limits { slots, queue_capacity, moves_per_call }, sweeps: sweeps)
  Console.print("{table.limits.max_steps()} steps")
}
END

panic_status=101
stet build src/main.stet --dev -o limits
[ "$(./limits 2 1 1 0)" = "5 steps" ]
for numbers in '1 1 1 0' '2 0 1 0' '2 1 0 0' '2 1 1 -1'; do
  status=0
  ./limits $numbers || status=$?
  [ $status = $panic_status ]
done
