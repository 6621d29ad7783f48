// What a loader sends: announcements and withdrawals.
part of scheduler

// Returns what to tell the loader.
pub fn Scheduler.announce(edit self, input: Input, today: Date) -> Text {
  // A correction makes ready each current result that covers its feed and date.
  claim if succeeds
      and (old @journal.ledger).revisions.latest.get(input.source) is some(previous)
      and input.revision > previous {
    every job: Job {
      if @config.depends_on(job, input.source) and is_current(job, @config, old @journal.ledger) {
        is_ready(job, @config, @journal.ledger)
      }
    }
  }

  // It makes no other job ready, and a repeated or older revision changes nothing at all.
  claim every job: Job {
    @config.depends_on(job, input.source)
      or is_ready(job, @config, @journal.ledger) == is_ready(job, @config, old @journal.ledger)
  }

  claim if (old @journal.ledger).revisions.latest.get(input.source) is some(previous)
      and input.revision <= previous {
    identical(self, old self)
  }

  // It takes as long to look at a candidate as to list its inputs. So in whatever order figures
  // arrive, they only make a candidate of a job that has them all.
  claim every job: Job {
    if @candidates.has(job) and not (old @candidates).has(job) {
      @config.is_complete(job, @journal.ledger.revisions)
    }
  }

  // What's acknowledged has been recorded, unless a later revision has.
  claim if succeeds {
    @journal.ledger.revisions.latest.get(input.source) is some(latest) and latest >= input.revision
  }

  // A new revision is recorded just as it was announced, and nothing else is.
  claim if succeeds and (old @journal.ledger).revisions.is_new(input) {
    has_effect(:announced(input), old @journal.ledger, @journal.ledger)
  }

  // A withdrawn revision is always refused.
  spec is_withdrawn = (old @journal.ledger).revisions.withdrawn.has(input)
  claim if is_withdrawn { (fails Refused) and identical(self, old self) }

  // Otherwise figures that a report needs are never refused, once their day has come.
  claim every job: Job {
    if @config.depends_on(job, input.source) and input.source.date <= today and not is_withdrawn {
      never (fails Refused)
    }
  }

  // Nor is a correction, whatever the calendar, the reports and the clock now say.
  claim if (old @journal.ledger).revisions.latest.has(input.source) and not is_withdrawn {
    never (fails Refused)
  }

  revisions = @journal.ledger.revisions
  if not revisions.latest.has(input.source) { @check_first_arrival(input.source, today) }
  if revisions.withdrawn.has(input) { fail Refused { reason: "{input} was withdrawn" } }
  if not revisions.is_new(input) {
    return "ignored {input}: already have revision {revisions.latest[input.source]}\n"
  }

  "recorded {input}\n" + @revise(:announced(input), input)
}

// Returns what to tell the loader.
pub fn Scheduler.withdraw(edit self, withdrawal: Withdrawal) -> Text {
  spec before = old @journal.ledger
  spec is_repeat = before.revisions.withdrawn.get(withdrawal.wrong_input()) == withdrawal.right
  spec is_valid = before.revisions.latest.get(withdrawal.source) == withdrawal.wrong
    and withdrawal.right < withdrawal.wrong
    and not before.revisions.withdrawn.has(withdrawal.right_input())

  claim (fails Refused) == not (is_valid or is_repeat)
  claim if not is_valid { identical(self, old self) }
  claim if is_repeat { succeeds and identical(self, old self) }
  claim if is_valid and succeeds { has_effect(:withdrawn(withdrawal), before, @journal.ledger) }

  // Like a correction, it makes ready each current result that covers its feed and date.
  claim if is_valid and succeeds {
    every job: Job {
      if @config.depends_on(job, withdrawal.source) and is_current(job, @config, before) {
        is_ready(job, @config, @journal.ledger)
      }
    }
  }

  claim every job: Job {
    @config.depends_on(job, withdrawal.source)
      or is_ready(job, @config, @journal.ledger) == is_ready(job, @config, before)
  }

  (wrong, right) = (withdrawal.wrong_input(), withdrawal.right_input())
  revisions = @journal.ledger.revisions
  if revisions.withdrawn.get(wrong) == right.revision { return "{wrong} was already withdrawn\n" }
  if revisions.objection_to(withdrawal) is some(objection) {
    reason = match objection {
      :not_announced => "{wrong.source} hasn't been announced"
      :not_latest(latest) =>
        "the latest revision of {wrong.source} is {latest}, not {wrong.revision}"
      :not_lower => "revision {right.revision} isn't lower than {wrong.revision}"
      :right_was_withdrawn => "{right} was withdrawn"
    }

    fail Refused { reason }
  }

  "withdrew {wrong}: the latest is now revision {right.revision}\n"
    + @revise(:withdrawn(withdrawal), right)
}

// Records an event that makes `input` the latest revision, and lists the runs that it makes stale.
fn Scheduler.revise(edit self, event: Event, input: Input) -> Text {
  proved require event == :announced(input)
    or (event is :withdrawn(withdrawal) and withdrawal.right_input() == input)
  proved require @journal.ledger.revisions.latest.get(input.source) != input.revision

  // A submitted result may have used these figures, though its period no longer needs them.
  is_correction = @journal.ledger.revisions.latest.has(input.source)
  submitted = if is_correction { @journal.ledger.submissions_using(input.source) } else { [] }
  were_kept = Set.of(submitted.filter(job => staleness.is_kept(job, @config, @journal.ledger)))

  spec before = @journal.ledger
  record(edit @journal, @config, event)

  // Each current result that needs these figures used another revision of them.
  prove every job: Job {
    if @config.depends_on(job, input.source) and is_current(job, @config, before) {
      is_ready(job, @config, @journal.ledger)
    }
  } by {
    corrected_results_are_ready(job, @config, input, before, @journal.ledger)
  }

  last_date = @journal.ledger.revisions.last_date else panic("these figures have arrived")
  dependents = @config.dependents(input.source, last_date, @journal.ledger.revisions)

  // A job that still lacks something can't run, and queuing it would make a backfill slow. But it
  // may have a run from before its needs changed, so the reply looks at them all.
  consider(edit @candidates, dependents.complete, @config)
  affected = union(dependents.all, submitted)
  stale = staleness.made_stale(input, affected, were_kept, @config, @journal.ledger)
  status.stale_runs(stale, @journal.ledger)
}

// Only figures that have never arrived are checked. A result may have used any others, so their
// corrections matter even while no report needs them.
fn Scheduler.check_first_arrival(self, source: Source, today: Date) {
  (feed, date) = (source.feed, source.date)
  if not @config.has_feed(feed) { fail Refused { reason: "no report uses the feed {feed}" } }
  if not @config.calendar.is_business_day(date) {
    fail Refused { reason: "{date} isn't a business day" }
  }

  // If a mistyped date were kept, that day's real figures would be taken for a repeat. Tomorrow is
  // allowed, for a loader in a time zone to the east.
  if time.days_between(today, date) > 1 { fail Refused { reason: "{date} is in the future" } }
}
