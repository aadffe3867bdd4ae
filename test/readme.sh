#!/bin/sh
# README.md's examples have to work as they're written, in a program with the strictest `must` lines.
set -e
. test/helpers/new_program.sh

# Prints the first example under a heading.
example() {
  sed -n "/^## $1\$/,/^\`\`\`\$/p" "$package/README.md" | sed '1,/^```stet$/d; $d'
}

# Releases the program on standard input, and checks what it prints.
expect_output() {
  { printf 'must not panic\nmust terminate\n\n'; cat; } > src/main.stet
  stet release
  [ "$(out/main)" = "$1" ]
}

# The first example says what it prints in the comments on those lines.
first='Use in a control loop'
example "$first" | expect_output "$(example "$first" | sed -n 's|.*Console\.print(.*  // ||p')"

example 'Startup without page faults' | expect_output "3 steps
2 steps"

expect_output "3 parked" <<END
import flight/cuckoo { Limits, Table }

fn main() {
  var table = Table<u32, u64>.new(Limits { slots: 2, queue_capacity: 3, moves_per_call: 1 })
  for key in 1..=5 { _ = table.insert(u32(key), 0) catch _ {} }
$(example 'Finishing the moves' | sed 's/^/  /')

  Console.print("{table.parked()} parked")
}
END
