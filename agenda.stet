// Numbered jobs, and which of them are still due. A sweep's jobs are the locations that it has to
// visit, and the slots' jobs are the blocks that have to be wiped.
//
// Every job has a turn, and the turns are taken from the last to the first. So one number says
// which jobs are still due, and starting again only has to set that.

// This isn't a Size, since the limits don't say that the slots and the queue together fit in one.
pub type Index = Int where it >= 0

pub type Agenda {
  // The job for each turn.
  jobs: List<Index>,
  // The turn for each job.
  turns: List<Index>,
  // The number of jobs that are due.
  pub readonly left: Index,
} where turns.size == jobs.size and left <= jobs.size
  claim every turn, job in @jobs { job < @turns.size and @turns[job] == turn }
  claim every job, turn in @turns { turn < @jobs.size and @jobs[turn] == job }
  claim every method { @job_count() == (old self).job_count() }

// No job is due yet.
pub fn Agenda.new(job_count: Index) -> Agenda {
  claim result.job_count() == job_count and result.left == 0

  Agenda {
    jobs: List.filled_by(job_count, turn => turn),
    turns: List.filled_by(job_count, job => job),
    left: 0,
  }
}

pub fn Agenda.job_count(self) -> Size { @jobs.size }

pub fn Agenda.is_due(self, job: Int) -> Bool { @turns.get(job) is some(turn) and turn < @left }

pub fn Agenda.restart(edit self) {
  claim @left == @job_count() and every job in 0..@job_count() { @is_due(job) }

  @left = @jobs.size
}

pub fn Agenda.finish(edit self) {
  claim @left == 0

  @left = 0
}

// Takes one of the jobs that are due, if there are any.
pub fn Agenda.next(edit self) -> Index? {
  claim (result is none) == (old @left == 0) and @left == max(old @left - 1, 0)
  claim if result is some(job) { job < @job_count() and (old self).is_due(job) }
  claim every job: Int { @is_due(job) == ((old self).is_due(job) and result != job) }

  if @left == 0 { return none }
  @left -= 1
  @jobs[@left]
}

// Makes sure that a job isn't due.
pub fn Agenda.skip(edit self, job: Index) {
  require job < @job_count()
  claim @left <= old @left
  claim every other: Int {
    @is_due(other) == ((old self).is_due(other) and other != job)
  }

  if @turns[job] >= @left { return }
  @swap(job, @jobs[@left - 1])
  @left -= 1
}

// Gives each of two jobs the other's turn.
pub fn Agenda.swap(edit self, a: Index, b: Index) {
  require a < @job_count() and b < @job_count()
  claim @left == old @left
  claim every job: Int { @is_due(job) == (old self).is_due(swapped(job, a, b)) }

  @jobs.swap(@turns[a], @turns[b])
  @turns.swap(a, b)
}

// The number that has this one's place, after `a` and `b` have changed places.
pub spec fn swapped(number: Int, a: Int, b: Int) -> Int {
  if number == a { b } else if number == b { a } else { number }
}
