// Starting the next run in the queue, ending one, and asking for another.
part of scheduler

// `amends` is the number of the job's last submitted run, if it has one.
pub data NewRun { id: RunId, inputs: List<Input>, amends: Int? }

// Records the start of the next run, if there's one to start and room for it.
pub fn Scheduler.start_next(edit self, max_running: Int) -> NewRun? {
  // A run starts with the latest revision of all that its job needs, and that's what is recorded.
  claim if succeeds and result is some(run) {
    run.inputs.size > 0
      and @journal.ledger.is_up_to_date(run.inputs, @config.needs(run.id.job))
      and @journal.ledger.histories.get(run.id.job) is some(history)
      and history.runs.size == run.id.number
      and history.last().inputs == run.inputs
      and not history.is_closed()
      and history.submitted_number() == run.amends
  }

  // Only a job that's ready starts, and no older one is passed over.
  claim if succeeds and result is some(run) {
    is_ready(run.id.job, @config, old @journal.ledger)
      and @running.size <= max_running
      and every job: Job {
        if is_ready(job, @config, old @journal.ledger) {
          run.id.job.period.last_day() <= job.period.last_day()
        }
      }
  }

  // If there's room, a job that's ready does start.
  claim if succeeds and result is none and @running.size < max_running {
    every job: Job { not is_ready(job, @config, @journal.ledger) }
  }

  while @running.size < max_running and @candidates.first() is some(job) {
    needs = @config.needs(job)
    if @journal.ledger.standing(job, needs) is not :ready {
      @candidates.remove(job)
      continue
    }

    inputs = @journal.ledger.revisions.inputs_for(needs)
    record(edit @journal, @config, :started(job, inputs))
    @candidates.remove(job)
    history = @journal.ledger.histories[job]
    id = RunId { job, number: history.runs.size }
    @running.push(id)
    return NewRun { id, inputs, amends: history.submitted_number() }
  }

  none
}

// Records the end of a job's run, and returns the outcome that counts.
pub fn Scheduler.finish(edit self, job: Job, reported: Outcome) -> Outcome {
  // The job is then current just if its command succeeded, and its inputs are the right ones and
  // haven't changed since it began.
  claim if succeeds and (old @journal.ledger).histories.get(job) is some(earlier) {
    is_current(job, @config, @journal.ledger)
      == (reported is :succeeded
        and (old @journal.ledger).undisturbed.has(job)
        and earlier.last().inputs.size > 0
        and (old @journal.ledger).is_up_to_date(earlier.last().inputs, @config.needs(job)))
  }

  history = @journal.ledger.histories.get(job) else panic("the job has been started")
  outcome: Outcome = if not history.last_run_counts() {
    :abandoned
  } else if @will_be_discarded(job) {
    :superseded
  } else {
    reported
  }

  record(edit @journal, @config, :ended(job, outcome))
  @running.retain(run => run.job != job)

  // If a reload has changed the report's cadence, this job would displace a real candidate.
  if not @config.needs(job).is_empty() { consider(edit @candidates, [job], @config) }
  outcome
}

// Lists the runs that are still going, though their results can no longer count.
pub fn Scheduler.runs_to_stop(self) -> List<RunId> {
  claim every run in result {
    @journal.ledger.is_running(run.job) and @will_be_discarded(run.job)
  }

  claim every job: Job {
    if @journal.ledger.is_running(job) and @will_be_discarded(job) {
      result.any(run => run.job == job)
    }
  }

  @running.filter(run => @will_be_discarded(run.job))
}

// Returns whether a job's run can't count as things stand. It's abandoned if its amendment has been
// closed, and superseded if its inputs have changed midway or its period now needs other ones.
fn Scheduler.will_be_discarded(self, job: Job) -> Bool {
  claim @journal.ledger.histories.get(job) is some(history)
    and result
      == not (@journal.ledger.undisturbed.has(job)
        and @journal.ledger.is_up_to_date(history.last().inputs, @config.needs(job)))

  ledger = @journal.ledger
  history = ledger.histories.get(job) else panic("the job has been started")
  not ledger.undisturbed.has(job)
    or not ledger.revisions.are_latest_of(history.last().inputs, @config.needs(job))
}

// Gives a job another run with the same inputs, as after its command has been mended.
pub fn Scheduler.rerun(edit self, job: Job) -> Text {
  claim if succeeds { is_ready(job, @config, @journal.ledger) }

  known.check_job(job, @config, @journal.ledger)
  standing = @standing(job)
  if standing is not :failed | :current {
    fail Refused {
      reason: "{job} can't be rerun: it's {status.label(job, standing, @journal.ledger)}",
    }
  }

  record(edit @journal, @config, :rerun_requested(job))
  consider(edit @candidates, [job], @config)
  "{job} will run again\n"
}
