// Compares the scheduler with a model that's written from the spec, and shares no code with it. The
// model's world has five business days, across a weekend and the end of a month.
import error
import system { FakeDisk }
import ./periods { Period }
import ./revisions { Source }
import ./samples { date }

with Fs, Disk, FileInfo, FileControl = FakeDisk.new()

const days: List<Text> = ["2027-01-27", "2027-01-28", "2027-01-29", "2027-02-01", "2027-02-02"]

const reports = """
  \{"reports": [
    \{"name": "daily", "cadence": "daily", "feeds": ["a", "b"],
     "first_date": "2027-01-27", "command": ["true"]},
    \{"name": "monthly", "cadence": "monthly", "feeds": ["a"],
     "first_date": "2027-01-30", "command": ["true"]},
    \{"name": "rolling", "cadence": \{"rolling": 2}, "feeds": ["b"],
     "first_date": "2027-01-29", "command": ["true"]}
  ]}
  """

type Feed = a | b
type DayIndex = Int where 0 <= it < 5
type SmallRevision = Int where 1 <= it <= 3

// A u8 picks one of the jobs that have run.
type Step =
  | announce(Feed, DayIndex, SmallRevision)
  | finish(u8, succeeds: Bool)
  | submit(u8)
  | rerun(u8)
  | toggle_holiday  // The second day becomes a holiday, or stops being one.
  | restart

type ModelJob {
  used: List<Text> = [],  // The inputs of its last run.
  runs: Int = 0,
  state: ModelState = :due,
}

type ModelState = due | running | failed | done | submitted

type Model {
  has_holiday: Bool = false,
  revisions: Map<Text, Int> = Map(),  // The keys are like "a 2027-01-27".
  jobs: Map<Text, ModelJob> = Map(),  // The keys are like "daily 2027-01-27".
}

fn Model.business_days(self) -> List<Text> {
  days.filter(day => not (@has_holiday and day == days[1]))
}

// Lists every job, with all that it needs.
fn Model.needs(self) -> Map<Text, List<Text>> {
  var needs = Map<Text, List<Text>>()
  open = @business_days()
  for index, day in open {
    needs["daily {day}"] = ["a {day}", "b {day}"]
    needs.get_or_insert("monthly {day[..7]}", []).push("a {day}")
    if day >= "2027-01-29" { needs["rolling {day}"] = ["b {open[index - 1]}", "b {day}"] }
  }

  needs
}

// Returns the inputs that a run would have now, or none if it can't have one.
fn Model.inputs(self, job: Str) -> List<Text>? {
  var inputs = List<Text>()
  all = @needs()
  for source in try all.get(job) {
    inputs.push("{source} revision {try @revisions.get(source)}")
  }

  inputs
}

fn Model.has_latest(self, job: Str) -> Bool { @inputs(job) == @jobs[job].used }

fn Model.start_all(edit self) -> List<Text> {
  var started = List<Text>()
  for name in @needs().keys() {
    inputs = @inputs(name) else continue
    edit job = @jobs.get_or_insert(name, ModelJob {})
    if job.state is :due or (job.state is :failed | :done and job.used != inputs) {
      job = ModelJob { used: inputs, runs: job.runs + 1, state: :running }
      started.push("{name} run {job.runs}: {inputs.join(", ")}")
    }
  }

  started.sorted()
}

// Returns what status should say of a job, or none if it's finished.
fn Model.standing(self, name: Str) -> Str? {
  state = @jobs.get(name)?.state
  if state is some(:submitted) {
    return if @has_latest(name) { none } else { "submitted, but stale" }
  }

  if state is some(:running) { return "running" }
  if @inputs(name) is none { return "waiting" }
  if state is some(:failed) { "failed" } else { none }
}

// Makes every day of January and February a holiday, apart from the model's business days.
fn config_for(model: Model) -> Config {
  all = date("2027-01-01").through(date("2027-02-28")).map(day => "{day}")
  open = model.business_days()
  Config.parse(reports, all.filter(day => not open.has(day)).join("\n"))
}

fn job_named(name: Str) -> Job {
  (report, some(period)) = name.cut(' ') else panic("a name has two words")
  Job { report, period: Period.read(period) else panic("the second is a period") }
}

fn start_all(edit scheduler: Scheduler) -> List<Text> {
  var started = List<Text>()
  while scheduler.start_next(100) is some(run) {
    started.push("{run.id}: {run.inputs.map(input => "{input}").join(", ")}")
  }

  started.sorted()
}

const today = date("2027-02-02")

fn is_accepted(request: fn() -> Text fails Refused | error.Error) -> Bool {
  _ = request() catch Refused(_) { return false }
  true
}

fn take_step(step: Step, edit scheduler: Scheduler, edit model: Model) {
  match step {
    :announce(feed, index, revision) => {
      input = Input { source: Source { feed: feed.name, date: date(days[index]) }, revision }
      is_open = model.business_days().has(days[index])
      expect is_accepted(() => scheduler.announce(input, today)) == is_open
      source = "{feed.name} {days[index]}"
      if is_open {
        model.revisions[source] = max(model.revisions.get(source) else 0, revision)
      }
    }
    :finish(pick, succeeds) => {
      running = model.jobs.keys().filter(name => model.jobs[name].state is :running)
      if running.is_empty() { return }
      name = running[Int(pick) % running.size]
      _ = scheduler.finish(job_named(name), if succeeds { :succeeded } else { :failed("no") })
      state: ModelState = if succeeds { :done } else { :failed }
      model.jobs[name].state = if model.has_latest(name) { state } else { :due }
    }
    :submit(pick) => {
      name = model.pick(pick) else return
      is_current = model.jobs[name].state is :done and model.has_latest(name)
      if is_current { model.jobs[name].state = :submitted }
      run = RunId { job: job_named(name), number: model.jobs[name].runs }
      expect is_accepted(() => scheduler.submit(run, none))
        == (model.jobs[name].state is :submitted)
    }
    :rerun(pick) => {
      name = model.pick(pick) else return
      is_allowed = model.jobs[name].state is :done | :failed and model.has_latest(name)
      if is_allowed { model.jobs[name].state = :due }
      expect is_accepted(() => scheduler.rerun(job_named(name))) == is_allowed
    }
    :toggle_holiday => {
      model.has_holiday = not model.has_holiday
      scheduler.reconfigure(config_for(model))
    }
    :restart => for name in model.jobs.keys() {
      if model.jobs[name].state is :running { model.jobs[name].state = :due }
    }
  }
}

fn Model.pick(self, pick: u8) -> Text? {
  if @jobs.is_empty() { none } else { @jobs.keys()[Int(pick) % @jobs.size] }
}

fn expect_same_status(scheduler: Scheduler, model: Model) {
  var expected = List<Text>()
  for name, needs in model.needs() {
    if model.standing(name) is some(standing) { expected.push("{name}: {standing}") }
    missing = scheduler.journal.ledger.revisions.missing(scheduler.config.needs(job_named(name)))
    expect missing.map(source => "{source}")
      == needs.filter(source => not model.revisions.has(source))
  }

  listed = scheduler.status(none, none, today)
  headings = listed.lines().filter(line => not line.starts_with(" ") and line.contains(":"))
  expect headings.map(line => copy line).sorted() == expected.sorted()
}

fn resume(model: Model) -> Scheduler {
  Scheduler.resume(config_for(model), Journal.open("journal"))
}

// Random steps seldom complete a period, so half of the cases begin with every input present.
test "the scheduler starts the same runs as the model" (begins_full: Bool, steps: List<Step>) {
  var all_steps = List<Step>()
  if begins_full {
    for feed in Feed.all {
      for index in 0..5 { all_steps.push(:announce(feed, index, 1)) }
    }
  }

  var model = Model {}
  var scheduler = resume(model)
  for step in all_steps + steps {
    take_step(step, edit scheduler, edit model)
    if step is :restart {
      _ = take scheduler
      scheduler = resume(model)
    }

    expect start_all(edit scheduler) == model.start_all()
    expect_same_status(scheduler, model)
  }
}
