// Jobs that are waiting for their turn, with the oldest period first.
import sorted { SortedMap }
import time { Date }
import ./periods { Job }

pub type Queue { by_turn: SortedMap<(Date, Text), Job> = SortedMap.new() }
  claim @by_turn.is_valid()
  claim every entry in @by_turn.entries() { entry.key == turn_of(entry.value) }

fn turn_of(job: Job) -> (Date, Text) { (job.period.last_day(), job.report) }

pub spec fn Queue.has(self, job: Job) -> Bool { @by_turn.get(turn_of(job)) == job }

pub fn Queue.new() -> Queue {
  claim every job: Job { not result.has(job) }

  Queue {}
}

// A report's month and its last day share a turn, so one of those displaces the other.
pub fn Queue.add(edit self, job: Job) {
  claim @has(job)
  claim every other: Job {
    if @has(other) { other == job or (old self).has(other) }
  }

  claim every other: Job {
    if (old self).has(other) {
      @has(other)
        or (other != job
          and other.report == job.report
          and other.period.last_day() == job.period.last_day())
    }
  }

  _ = @by_turn.put(turn_of(job), job)
}

pub fn Queue.first(self) -> Job? {
  claim every job: Job {
    if @has(job) {
      result is some(first) and first.period.last_day() <= job.period.last_day()
    }
  }

  claim if result is some(first) { @has(first) }

  @by_turn.first()?.value
}

pub fn Queue.remove(edit self, job: Job) {
  proved require @has(job)
  claim every other: Job { @has(other) == ((old self).has(other) and other != job) }

  _ = @by_turn.remove(turn_of(job))
}
