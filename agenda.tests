const job_count = 6

type Job = Int where 0 <= it < job_count
type Call = restart | finish | next | skip(Job) | swap(Job, Job)

test "an agenda agrees with a flag for each job" (calls: List<Call>) {
  var agenda = Agenda.new(job_count), is_due = [false; job_count]
  for call in calls {
    match call {
      :restart => {
        agenda.restart()
        is_due = [true; job_count]
      }
      :finish => {
        agenda.finish()
        is_due = [false; job_count]
      }
      :next => if agenda.next() is some(job) {
        expect replace(edit is_due[job], false)
      } else {
        expect not is_due.has(true)
      }
      :skip(job) => {
        agenda.skip(job)
        is_due[job] = false
      }
      :swap(a, b) => {
        agenda.swap(a, b)
        is_due.swap(a, b)
      }
    }

    expect agenda.left == is_due.count(flag => flag)
  }
}
