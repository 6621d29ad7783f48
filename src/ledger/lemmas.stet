// Proofs of how a job's standing changes when figures arrive. None of this runs.
part of ledger

// Returns the ledger as it would be after an announcement. Only the lemmas use this, to compare the
// two. It isn't a spec function, so that what they prove is about the real `apply`.
fn Ledger.after_announcing(self, input: Input, at: Moment) -> Ledger {
  var next = copy self
  if next.allows(:announced(input)) { next.apply(:announced(input), at) }
  next
}

// An announcement only affects a job if it's a higher revision of something that the job needs. One
// of something that only its submission used can also change whether that's kept.
pub proof fn other_jobs_are_unaffected(
  ledger: Ledger,
  input: Input,
  at: Moment,
  job: Job,
  needs: [Source],
) {
  require not needs.has(input.source)
    or (ledger.revisions.latest.get(input.source) is some(known) and input.revision <= known)

  claim if ledger.after_announcing(input, at) returns after {
    after.standing(job, needs) == ledger.standing(job, needs)
      or (ledger.revisions.is_new(input)
        and ledger.histories.get(job)?.submitted_run() is some(run)
        and run.has_used(input.source)
        and ledger.standing(job, needs) is :submitted_kept | :submitted_stale
        and after.standing(job, needs) is :submitted_kept | :submitted_stale)
  }
}

// A correction to something that a current or failed run used makes its job ready to run again, and
// one to a submitted result flags it as stale, unless the last decision was about that very
// revision.
pub proof fn a_correction_calls_for_a_rerun(
  ledger: Ledger,
  input: Input,
  at: Moment,
  job: Job,
  needs: [Source],
) {
  require needs.has(input.source)
  require ledger.revisions.latest.get(input.source) is some(known) and input.revision > known
  require not ledger.revisions.withdrawn.has(input)

  claim if ledger.standing(job, needs) is :current | :failed
      and ledger.after_announcing(input, at) returns after {
    after.standing(job, needs) is :ready
  }

  claim if ledger.standing(job, needs) is :submitted
      and ledger.after_announcing(input, at) returns after {
    after.standing(job, needs) is :submitted_stale
      or (after.standing(job, needs) is :submitted_kept
        and ledger.histories.get(job)?.decision() is some(decision)
        and any used in ledger.histories.get(job)?.submitted_run()?.inputs else [] {
          used.source == input.source and decision.differences.has(:revised(used, input.revision))
        })
  }
}

// No decision hides a later change to anything that the job needs or that its submission used,
// whether that's a correction, a withdrawal or a first arrival. Nor does it hide a change of needs.
pub proof fn a_decision_hides_nothing_new(
  before: Ledger,
  after: Ledger,
  job: Job,
  needs: [Source],
  later_needs: [Source],
  source: Source,
) {
  require before.is_kept(job, needs) and after.is_kept(job, later_needs)
  require identical(after.histories.get(job), before.histories.get(job))

  spec used = before.histories.get(job)?.submitted_run()?.inputs else []
  claim later_needs.has(source) == needs.has(source)
  claim if needs.has(source) or used.any(input => input.source == source) {
    after.revisions.latest.get(source) == before.revisions.latest.get(source)
  }

  // Any such change would have added or removed one of these differences.
  (earlier, later) = (before.revisions, after.revisions)
  if used.first_where(input => input.source == source) is some(input) {
    prove earlier.has_difference(:unneeded(source), used, needs)
      == later.has_difference(:unneeded(source), used, later_needs)
    prove earlier.latest.get(source) is some(revision)
      and earlier.has_difference(:revised(input, revision), used, needs)
        == later.has_difference(:revised(input, revision), used, later_needs)
    prove later.latest.get(source) is some(revision)
      and earlier.has_difference(:revised(input, revision), used, needs)
        == later.has_difference(:revised(input, revision), used, later_needs)
  } else {
    prove earlier.has_difference(:needed(source, earlier.latest.get(source)), used, needs)
      == later.has_difference(:needed(source, earlier.latest.get(source)), used, later_needs)
    prove earlier.has_difference(:needed(source, later.latest.get(source)), used, needs)
      == later.has_difference(:needed(source, later.latest.get(source)), used, later_needs)
  }
}
