import ./samples { date }

const job = Job { report: "liquidity", period: :day(date("2027-01-04")) }
const cash = Source { feed: "cash", date: date("2027-01-04") }
const fx = Source { feed: "fx", date: date("2027-01-04") }

fn Ledger.record(edit self, event: Event) { @apply(event, Moment.epoch()) }

fn Ledger.announce(edit self, source: Source, revision: Int) {
  @record(:announced(Input { source, revision }))
}

fn Ledger.start(edit self) { @record(:started(job, @revisions.inputs_for([cash, fx]))) }

fn ledger_with_a_run() -> Ledger {
  var ledger = Ledger.new()
  ledger.announce(cash, 1)
  ledger.announce(fx, 4)
  ledger.start()
  ledger
}

test "a job waits for all of its inputs" {
  var ledger = Ledger.new()
  ledger.announce(cash, 1)
  expect ledger.standing(job, [cash, fx]) == :waiting
  ledger.announce(fx, 1)
  expect ledger.standing(job, [cash, fx]) == :ready
}

test "a job has one run at a time, which ends once" {
  var ledger = ledger_with_a_run()
  expect ledger.standing(job, [cash, fx]) == :running
  expect not ledger.allows(:started(job, ledger.revisions.inputs_for([cash, fx])))
  ledger.record(:ended(job, :interrupted))
  expect not ledger.allows(:ended(job, :succeeded))
  expect ledger.standing(job, [cash, fx]) == :ready
}

test "a correction calls for a new run, and the old one keeps its record" {
  var ledger = ledger_with_a_run()
  (outcome, standing) =
    each((Outcome.succeeded, Standing.current), (Outcome.failed("no"), Standing.failed))
  ledger.record(:ended(job, outcome))
  expect ledger.standing(job, [cash, fx]) == standing

  ledger.announce(cash, 2)
  expect ledger.standing(job, [cash, fx]) == :ready
  ledger.start()
  expect ledger.histories[job].runs.map(run => run.inputs.map(input => input.revision))
    == [[1, 4], [2, 4]]
}

test "a run whose input changed midway can't succeed" {
  var ledger = ledger_with_a_run()
  ledger.announce(fx, 5)
  expect not ledger.allows(:ended(job, :succeeded))
  expect ledger.allows(:ended(job, :superseded))
}

test "a result isn't current once its job needs other inputs" {
  var ledger = ledger_with_a_run()
  ledger.record(:ended(job, :succeeded))
  expect ledger.standing(job, [cash]) == :ready
  expect ledger.standing(job, [cash, fx, Source { ..fx, feed: "loans" }]) == :waiting
}

test "a result can't be submitted once it's stale, or another run is wanted" {
  var ledger = ledger_with_a_run()
  expect not ledger.allows(:submitted(job, none))
  ledger.record(:ended(job, :succeeded))
  expect ledger.allows(:submitted(job, none))

  if each(true, false) { ledger.record(:rerun_requested(job)) } else { ledger.announce(fx, 5) }
  expect not ledger.allows(:submitted(job, none))
}
