// The routine that the tests rehearse. It isn't in a .tests file, since the programs that count
// page faults use it too.

import cuckoo { Answer, Table }
import cuckoo/hashing { Hashed }
import cuckoo/warm_up { Call }

// Makes a call, and returns its steps, and the value that it found if any.
pub fn make<K: Hashed, V: Plain>(edit table: Table<K, V>, call: Call<K>, value: V) -> Answer<V> {
  match call {
    :get(key) => table.get(key)
    :insert(key) => table.insert(key, value) catch refusal { only_steps(refusal.steps) }
    :remove(key) => table.remove(key)
    :advance => only_steps(table.advance())
    :clear => only_steps(table.clear().steps)
    :start_sweep(sweep) => only_steps(table.start_sweep(sweep) catch _ { 0 })
    :continue_sweep(sweep) => {
      answer = table.continue_sweep(sweep) catch _ { return only_steps(0) }
      :entry(_, found) = answer.found else return only_steps(answer.steps)
      Answer { value: found, steps: answer.steps }
    }
  }
}

fn only_steps<V: Plain>(steps: Int) -> Answer<V> { Answer { value: none, steps } }
