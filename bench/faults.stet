// What the programs that count page faults have in common.

import io
import cuckoo/hashing { Hashed }

// A key of any size, which is hashed by its id alone.
pub data Name<n> { id: u16, rest: [u8; n] }

pub Name<n> is Hashed {
  fn hash(self, seed: u64) -> u64 { @id.hash(seed) }
}

pub fn name_for<n>(id: Int) -> Name<n> { Name { id: u16(id), rest: [1; n] } }

// The minor faults are the tenth field, and the second is a name that may have spaces.
pub fn faults_so_far() -> Int {
  status = io.read_text("/proc/self/stat")
  (_, fields) = status.cut_last(')')
  fields?.words().get(7)?.to_int() else panic("the count of faults can't be read")
}
