// Compares the scheduler with a model that's written from the spec, and shares no code with it. The
// model's world has five business days, across a weekend and the end of a month. That month ends on
// a business day, so a day's period and a month's can end together.
import error
import json
import system { FakeDisk }
import ./periods { Period }
import ./revisions { Source }
import ./samples { date }

with Fs, Disk, FileInfo, FileControl = FakeDisk.new()

const days: List<Text> = ["2027-04-28", "2027-04-29", "2027-04-30", "2027-05-03", "2027-05-04"]

// The business days before those. A window can reach them, but their figures never arrive.
const earlier_days: List<Text> = ["2027-03-30", "2027-03-31"]

type Feed = a | b
type DayIndex = Int where 0 <= it < 5
type SmallRevision = Int where 1 <= it <= 3
type SmallWindow = Int where 1 <= it <= 3

type ReportName = capital | liquidity | risk
type ModelCadence = daily | monthly | rolling(SmallWindow)
type ModelReport { cadence: ModelCadence, feeds: Feeds, first: DayIndex }

table Feeds | names: Str {
  just_a    | "a"
  just_b    | "b"
  both      | "a b"
}

// How many runs there can be at once.
table Room | max_running: Int {
  one      | 1
  two      | 2
  plenty   | 100
}

// A u8 picks one of the jobs that have run.
type Step =
  | announce(Feed, DayIndex, SmallRevision)
  | withdraw(Feed, DayIndex, wrong: SmallRevision, right: SmallRevision)
  // A high revision comes, and is withdrawn at once.
  | mistype(Feed, DayIndex, right: SmallRevision)
  | finish(u8, succeeds: Bool)
  | submit(u8)
  | submit_earlier(u8, run: SmallRevision)
  | rerun(u8)
  | restate(u8, through: DayIndex?)
  | keep(u8, through: DayIndex?)
  | toggle_holiday(DayIndex)  // The day becomes a holiday, or stops being one.
  | change_report(ReportName, ModelReport)
  | remove_report(ReportName)
  | restart

type ModelJob {
  used: List<Text> = [],  // The inputs of its last run.
  runs: Int = 0,
  state: ModelState = :due,
  has_changed: Bool = false,   // Whether an input changed while its last run was going.
  mishap: Text? = none,        // How its last run ended, if it has ended and didn't succeed.
  is_set_aside: Bool = false,  // Whether there's been a submission or a decision since it began.
  submissions: List<ModelRun> = [],
  is_closed: Bool = false,
  kept_at: List<Text>? = none,  // The circumstances of the latest decision on the last submission.
}

type ModelState = due | running | failed | done
type ModelRun { number: Int, used: List<Text> }

fn ModelJob.is_restating(self) -> Bool { not @submissions.is_empty() and not @is_closed }
fn ModelJob.last_run(self) -> ModelRun { ModelRun { number: @runs, used: @used } }

fn ModelJob.submitted(self) -> ModelRun { @submissions.last() else panic("it's been submitted") }

fn source_of(input: Text) -> Text { input.cut_text(" revision ").0 }

const first_reports = Map.of_pairs([
  (ReportName.capital, ModelReport { cadence: :monthly, feeds: :just_a, first: 2 }),
  (ReportName.liquidity, ModelReport { cadence: :daily, feeds: :both, first: 0 }),
  (ReportName.risk, ModelReport { cadence: :rolling(2), feeds: :just_b, first: 2 }),
])

type Model {
  reports: Map<ReportName, ModelReport> = first_reports,
  holidays: Set<Text> = Set(),
  revisions: Map<Text, Int> = Map(),  // The keys are like "a 2027-04-28".
  // Each has such a key, and the wrong and right revisions.
  withdrawals: List<(Text, Int, Int)> = [],
  jobs: Map<Text, ModelJob> = Map(),  // The keys are like "liquidity 2027-04-28".
}

fn Model.business_days(self) -> List<Text> {
  (earlier_days + days).filter(day => not @holidays.has(day))
}

// Lists a report's periods, each with the days that it covers.
fn Model.periods(self, report: ModelReport) -> Map<Text, List<Text>> {
  var periods = Map<Text, List<Text>>()
  (open, first) = (@business_days(), days[report.first])
  for index, day in open {
    match report.cadence {
      :daily => if day >= first { periods[day] = [day] }
      :monthly => if day[..7] >= first[..7] { periods.get_or_insert(day[..7], []).push(day) }
      :rolling(size) => if day >= first { periods[day] = open[..index + 1].last_items(size) }
    }
  }

  periods
}

// Lists every job, with all that it needs.
fn Model.needs(self) -> Map<Text, List<Text>> {
  var needs = Map<Text, List<Text>>()
  for name, report in @reports {
    for period, covered in @periods(report) {
      needs["{name.name} {period}"] =
        report.feeds.names.words().list().flat_map(feed => covered.map(day => "{feed} {day}"))
    }
  }

  needs
}

// Returns the inputs that a run would have now, or none if it can't have one.
fn Model.inputs(self, needs: [Text]) -> List<Text>? {
  var inputs = List<Text>()
  for source in needs {
    inputs.push("{source} revision {try @revisions.get(source)}")
  }

  inputs
}

fn Model.has_latest(self, name: Str) -> Bool {
  all = @needs()
  all.get(name) is some(needs)
    and @inputs(needs) == @jobs[name].used
    and not @jobs[name].has_changed
    and not @jobs[name].is_set_aside
}

fn Model.has_been_corrected(self, run: ModelRun) -> Bool {
  @inputs(run.used.map(source_of)) != run.used
}

// Lists what a job needs, and the latest revision or absence of that and of what was submitted.
fn Model.circumstances(self, job: ModelJob, needs: [Text]) -> List<Text> {
  sources = needs + job.submitted().used.map(source_of)
  needs + sources.map(source => "{source} is at {@revisions.get(source) else -1}")
}

fn Model.is_kept(self, job: ModelJob, needs: [Text]) -> Bool {
  job.is_closed
    and @inputs(needs) != job.submitted().used
    and job.kept_at == @circumstances(job, needs)
}

fn Model.is_stale(self, job: ModelJob, needs: [Text]) -> Bool {
  job.is_closed and @inputs(needs) != job.submitted().used and not @is_kept(job, needs)
}

// Whatever has become of its report, a submitted result is listed once it's known to be wrong.
fn Model.is_listed_as_stale(self, job: ModelJob, needs: [Text]) -> Bool {
  @is_stale(job, needs) and (not needs.is_empty() or @has_been_corrected(job.submitted()))
}

// Returns what status should say of a job, or none if it's finished.
fn Model.standing(self, name: Str, needs: [Text]) -> Text? {
  job = @jobs.get(name) else ModelJob {}
  if job.is_closed {
    return if @is_listed_as_stale(job, needs) { "submitted, but stale" } else { none }
  }

  progress = @progress(job, needs)
  if job.is_restating() { return "restating, {progress}" }
  if progress == "current" or needs.is_empty() { none } else { progress }
}

// Says how far a job that isn't closed has got.
fn Model.progress(self, job: ModelJob, needs: [Text]) -> Text {
  inputs = @inputs(needs)
  match job.state {
    :running => "running"
    _ if needs.is_empty() => "not scheduled"
    _ if inputs is none => "waiting"
    _ if job.is_set_aside => "ready"
    :failed if inputs == job.used => "failed"
    :done if inputs == job.used => "current"
    :due | :failed | :done => "ready"
  }
}

fn Model.running(self) -> List<Text> { @jobs.keys().filter(name => @jobs[name].state is :running) }

// Jobs start in the order of their last days, and those that end together by their reports' names.
fn turn_of(name: Str) -> Text {
  period = name.cut(' ').1 else panic("a name has two words")
  last_day = match period {
    "2027-04" => "2027-04-30"
    "2027-05" => "2027-05-31"
    else => period
  }

  "{last_day} {name}"
}

fn Model.start_all(edit self, max_running: Int) -> List<Text> {
  var started = List<Text>()
  all = @needs()
  for name in all.keys().sorted_by(turn_of) {
    job = @jobs.get(name) else ModelJob {}
    if job.is_closed or @progress(job, all[name]) != "ready" { continue }
    if @running().size == max_running { continue }
    inputs = @inputs(all[name]) else panic("it's ready")
    runs = job.runs + 1
    amends = job.submissions.last()?.number else 0
    @jobs[name] = ModelJob { used: inputs, runs, state: :running, submissions: job.submissions }
    started.push("{name} run {runs} amends {amends}: {inputs.join(", ")}")
  }

  started
}

fn report_json(name: ReportName, report: ModelReport) -> Text {
  cadence = match report.cadence {
    :daily => copy `"daily"`
    :monthly => copy `"monthly"`
    :rolling(size) => "\{\"rolling\": {size}}"
  }

  feeds = json.encode(report.feeds.names.words().map(feed => copy feed))
  """
    \{"name": "{name.name}", "cadence": {cadence}, "feeds": {feeds},
     "first_date": "{days[report.first]}", "command": ["true"]}
    """
}

// Makes every day of April and May a holiday, apart from the model's business days.
fn config_for(model: Model) -> Config {
  reports = model.reports.map((name, report) => report_json(name, report))
  all = date("2027-04-01").through(date("2027-05-31")).map(day => "{day}")
  open = model.business_days()
  Config.parse(
    `{"reports": [` + reports.join(", ") + "]}",
    all.filter(day => not open.has(day)).join("\n"),
  )
}

fn job_named(name: Str) -> Job {
  (report, some(period)) = name.cut(' ') else panic("a name has two words")
  Job { report, period: Period.read(period) else panic("the second is a period") }
}

fn start_all(edit scheduler: Scheduler, max_running: Int) -> List<Text> {
  var started = List<Text>()
  while scheduler.start_next(max_running) is some(run) {
    started.push(
      "{run.id} amends {run.amends else 0}: {run.inputs.map(input => "{input}").join(", ")}"
    )
  }

  started
}

const today = date("2027-05-04")

fn is_accepted(request: fn() -> Text fails Refused | error.Error) -> Bool {
  _ = request() catch Refused(_) { return false }
  true
}

fn take_step(step: Step, edit scheduler: Scheduler, edit model: Model) {
  match step {
    :announce(feed, index, revision) => announce(feed, index, revision, edit scheduler, edit model)
    :withdraw(feed, index, wrong, right) =>
      withdraw(feed, index, wrong, right, edit scheduler, edit model)
    :mistype(feed, index, right) => {
      wrong = 100 + model.withdrawals.size
      announce(feed, index, wrong, edit scheduler, edit model)
      withdraw(feed, index, wrong, right, edit scheduler, edit model)
    }
    :finish(pick, succeeds) => {
      running = model.running()
      if running.is_empty() { return }
      name = running[Int(pick) % running.size]
      _ = scheduler.finish(job_named(name), if succeeds { :succeeded } else { :failed("no") })
      if model.jobs[name].is_set_aside {
        model.end(name, :due, "was discarded: its amendment was closed midway")
      } else if not model.has_latest(name) {
        model.end(name, :due, "was discarded: its inputs changed midway")
      } else if succeeds {
        model.end(name, :done, none)
      } else {
        model.end(name, :failed, "failed: no")
      }
    }
    :submit(pick) => {
      name = model.pick(pick) else return
      submit(name, model.jobs[name].runs, edit scheduler, edit model)
    }
    :submit_earlier(pick, run) =>
      submit(model.pick(pick) else return, run, edit scheduler, edit model)
    :restate(pick, through) =>
      restate(model.pick(pick) else return, through, edit scheduler, edit model)
    :keep(pick, through) => keep(model.pick(pick) else return, through, edit scheduler, edit model)
    :rerun(pick) => {
      name = model.pick(pick) else return
      is_allowed = model.jobs[name].state is :done | :failed and model.has_latest(name)
      if is_allowed { model.jobs[name].state = :due }
      expect is_accepted(() => scheduler.rerun(job_named(name))) == is_allowed
    }
    :toggle_holiday(index) => {
      if not model.holidays.add(days[index]) { _ = model.holidays.swap_remove(days[index]) }
      scheduler.reconfigure(config_for(model))
    }
    :change_report(name, report) => {
      model.reports[name] = report
      scheduler.reconfigure(config_for(model))
    }
    :remove_report(name) => {
      _ = model.reports.swap_remove(name)
      scheduler.reconfigure(config_for(model))
    }
    :restart => for name in model.running() { model.end(name, :due, "was interrupted") }
  }
}

fn submit(name: Str, number: Int, edit scheduler: Scheduler, edit model: Model) {
  has_latest = model.has_latest(name)
  edit job = model.jobs[name]
  if job.state is :done and has_latest and number == job.runs {
    job.submissions.push(job.last_run())
    job = ModelJob { ..job, is_closed: true, is_set_aside: true, kept_at: none }
  }

  id = RunId { job: job_named(name), number }
  submission: Submission? = scheduler.check_submission(id) catch Refused(_) { none }
  if submission is some(:new) { scheduler.submit(id, none) }
  expect (submission is not none) == job.submissions.any(run => run.number == number)
}

// Returns the job of the same report for that day, or for its month if this one is a month's.
fn job_at(name: Str, day: DayIndex) -> Text {
  (report, some(period)) = name.cut(' ') else panic("a name has two words")
  "{report} {days[day][..period.size]}"
}

fn span_of(name: Str, last: Str) -> Span {
  first = job_named(name)
  Span { report: first.report, first: first.period, last: job_named(last).period }
}

fn restate(name: Str, through: DayIndex?, edit scheduler: Scheduler, edit model: Model) {
  last = through.map(day => job_at(name, day))
  reply: Text? = (if last is some(end) {
    scheduler.restate_span(span_of(name, end), none)
  } else {
    scheduler.restate(job_named(name), none)
  }) catch Refused(_) {
    none
  }

  expect_same_reply(reply, model.restate(name, last))
}

fn keep(name: Str, through: DayIndex?, edit scheduler: Scheduler, edit model: Model) {
  last = through.map(day => job_at(name, day))
  reply: Text? = (if last is some(end) {
    scheduler.keep_span(span_of(name, end), "Immaterial", none)
  } else {
    scheduler.keep(job_named(name), "Immaterial", none)
  }) catch Refused(_) {
    none
  }

  expect_same_reply(reply, model.keep(name, last))
}

// Returns none if the range is backwards.
fn Model.between(self, first: Str, last: Str) -> List<Text>? {
  if last < first { return none }
  @jobs.keys().filter(name => name.size == first.size and first <= name <= last)
}

// Returns the lines of the reply, or none if it's refused.
fn Model.restate(edit self, first: Text, through: Text?) -> List<Text>? {
  all = @needs()
  var names: List<Text> = [first]
  if through is some(last) {
    names = try @between(first, last)
    names.retain(name => all.has(name) and @is_stale(@jobs[name], all[name]))
    if names.is_empty() { return ["there was no period to restate"] }
  } else {
    if @jobs[first].submissions.is_empty() or not all.has(first) { return none }
    if @jobs[first].is_restating() { return ["{first} is already being restated"] }
  }

  for name in names { @jobs[name].is_closed = false }
  names.map(name => "restating {name}")
}

// Returns the lines of the reply, or none if it's refused.
fn Model.keep(edit self, first: Text, through: Text?) -> List<Text>? {
  if through is none and @jobs[first].submissions.is_empty() { return none }
  all = @needs()
  var lines = List<Text>()
  for name in try @between(first, through else first) {
    (job, needs) = (@jobs[name], all.get(name) else [])
    if not job.is_restating() and not @is_stale(job, needs) { continue }
    lines.push("kept {name} run {job.submitted().number}")
    lines.append(@differences(job.submitted(), needs).map(difference => "  {difference}"))
    kept_at = @circumstances(job, needs)
    @jobs[name] = ModelJob { ..job, is_closed: true, is_set_aside: true, kept_at }
  }

  if not lines.is_empty() { return lines }
  if through is none {
    ["{first} has nothing new to keep"]
  } else {
    ["there was no period to keep"]
  }
}

fn announce(feed: Feed, index: Int, revision: Int, edit scheduler: Scheduler, edit model: Model) {
  input = Input { source: Source { feed: feed.name, date: date(days[index]) }, revision }
  reply: Text? = scheduler.announce(input, today) catch Refused(_) { none }
  expect_same_reply(reply, model.announce(feed, days[index], revision))
}

fn withdraw(
  feed: Feed,
  index: Int,
  wrong: Int,
  right: Int,
  edit scheduler: Scheduler,
  edit model: Model,
) {
  source = Source { feed: feed.name, date: date(days[index]) }
  reply: Text? = scheduler.withdraw(Withdrawal { source, wrong, right }) catch Refused(_) { none }
  expect_same_reply(reply, model.withdraw("{feed.name} {days[index]}", wrong, right))
}

fn expect_same_reply(reply: Text?, expected: List<Text>?) {
  expect reply.map(text => text.lines().map(line => copy line).sorted())
    == expected.map(lines => lines.sorted())
}

fn Model.is_barred(self, source: Str, revision: Int) -> Bool {
  @withdrawals.any(((withdrawn, wrong, _)) => withdrawn == source and wrong == revision)
}

// Returns the lines of the reply, or none if it's refused.
fn Model.announce(edit self, feed: Feed, day: Text, revision: Int) -> List<Text>? {
  source = "{feed.name} {day}"
  is_wanted = @business_days().has(day)
    and @reports.any((_, report) => report.feeds.names.contains(feed.name))
  if not (is_wanted or @revisions.has(source)) or @is_barred(source, revision) { return none }
  if @revisions.get(source) is some(known) and known >= revision {
    return ["ignored {source} revision {revision}: already have revision {known}"]
  }

  @revise(source, revision, "recorded {source} revision {revision}")
}

// Returns the lines of the reply, or none if it's refused.
fn Model.withdraw(edit self, source: Text, wrong: Int, right: Int) -> List<Text>? {
  if @withdrawals.has((source, wrong, right)) {
    return ["{source} revision {wrong} was already withdrawn"]
  }

  if @revisions.get(source) != wrong or right >= wrong or @is_barred(source, right) { return none }
  @withdrawals.push((source, wrong, right))
  @revise(source, right, "withdrew {source} revision {wrong}: the latest is now revision {right}")
}

fn Model.revise(edit self, source: Str, revision: Int, heading: Str) -> List<Text> {
  all = @needs()
  were_kept = @jobs.keys().filter(name => @is_kept(@jobs[name], all.get(name) else []))
  @revisions[source] = revision
  for _, edit job in @jobs {
    if job.state is :running and job.used.map(source_of).has(source) { job.has_changed = true }
  }

  var lines: List<Text> = [heading]
  input = "{source} revision {revision}"
  for name, job in @jobs {
    needs = all.get(name) else []
    if job.is_closed {
      run = job.submitted()
      is_about_it = needs.has(source) or run.used.map(source_of).has(source)
      is_news = (is_about_it and not run.used.has(input)) or were_kept.has(name)
      if is_news and @is_listed_as_stale(job, needs) {
        lines.push("  stale: {name} run {run.number} (submitted, so restate or keep it)")
      }
    } else if needs.has(source) and not job.is_set_aside and not job.used.has(input) {
      lines.push("  stale: {name} run {job.runs}")
    }
  }

  lines
}

fn Model.end(edit self, name: Str, state: ModelState, mishap: Text?) {
  @jobs[name] = ModelJob { ..@jobs[name], state, mishap }
}

fn Model.pick(self, pick: u8) -> Text? {
  if @jobs.is_empty() { none } else { @jobs.keys()[Int(pick) % @jobs.size] }
}

// Lists all that status should say of a job. Each fact begins with the job's name.
fn Model.facts(self, name: Str, needs: [Text]) -> List<Text> {
  standing = @standing(name, needs) else return []
  var facts: List<Text> = ["{name}: {standing}"]
  for source in needs {
    if not @revisions.has(source) { facts.push("{name} lacks {source}") }
  }

  job = @jobs.get(name) else return facts
  var runs = copy job.submissions.last_items(1)
  if not job.is_set_aside {
    runs.push(job.last_run())
    if job.mishap is some(mishap) { facts.push("{name} run {job.runs} {mishap}") }
  }

  facts + runs.flat_map(run => {
    @differences(run, needs).map(difference => "{name} run {run.number} is stale: {difference}")
  })
}

fn Model.differences(self, run: ModelRun, needs: [Text]) -> List<Text> {
  var found = List<Text>(), unused = Set.of(needs)
  for input in run.used {
    (source, some(revision)) = input.cut_text(" revision ") else panic("an input has a revision")
    latest = "{@revisions[source]}"
    if not unused.swap_remove(source) { found.push("{source} is no longer needed") }
    if revision != latest {
      found.push("{source} went from revision {revision} to {latest}")
    }
  }

  found + unused.map(source => "{source} is now needed too")
}

// Reads the same facts from what status printed, as a person with the calendar would.
fn read_facts(listed: Str, business_days: [Text]) -> List<Text> {
  var facts = List<Text>(), name = ""
  if listed == "nothing is unfinished\n" { return facts }
  for line in listed.lines() {
    if line.strip_prefix("  lacks ") is some(lack) {
      (feed, some(stretches)) = lack.cut_text(": ") else panic("the dates follow the feed")
      for stretch in stretches.split_text(", ") {
        for day in read_stretch(stretch, business_days) { facts.push("{name} lacks {feed} {day}") }
      }
    } else if line.strip_prefix("  ") is some(detail) {
      facts.push("{name} {detail}")
    } else {
      name = line.cut(':').0
      facts.push(line)
    }
  }

  facts
}

fn read_stretch(stretch: Str, business_days: [Text]) -> List<Text> {
  [first, "to", last, ..] = stretch.words().list() else return [stretch]
  covered = business_days.filter(day => first <= day <= last)
  expect stretch.ends_with("({covered.size} business days)")
  covered
}

fn expect_same_status(scheduler: Scheduler, model: Model) {
  var expected = List<Text>()
  all = model.needs()
  for name, needs in all {
    expected.append(model.facts(name, needs))
    missing = scheduler.journal.ledger.revisions.missing(scheduler.config.needs(job_named(name)))
    expect missing.map(source => "{source}")
      == needs.filter(source => not model.revisions.has(source))
  }

  for name, _ in model.jobs {
    if not all.has(name) { expected.append(model.facts(name, [])) }
  }

  expect read_facts(scheduler.status(none, none, today), model.business_days()).sorted()
    == expected.sorted()

  // A report can be asked about for as long as it exists or has runs.
  for report in ReportName.all {
    is_known =
      model.reports.has(report) or model.jobs.any((name, _) => name.starts_with(report.name))
    expect is_accepted(() => scheduler.status(report.name, none, today)) == is_known
  }
}

fn resume(model: Model) -> Scheduler {
  Scheduler.resume(config_for(model), Journal.open("journal"))
}

fn compare_with_model(room: Room, steps: [Step]) {
  var model = Model {}
  var scheduler = resume(model)
  for step in steps {
    take_step(step, edit scheduler, edit model)
    if step is :restart {
      _ = take scheduler
      scheduler = resume(model)
    }

    expect_same_runs(edit scheduler, edit model, room)
  }

  // A job that had lost its place in the queue would never start.
  while not model.running().is_empty() {
    take_step(:finish(0, true), edit scheduler, edit model)
    expect_same_runs(edit scheduler, edit model, room)
  }
}

fn expect_same_runs(edit scheduler: Scheduler, edit model: Model, room: Room) {
  expect start_all(edit scheduler, room.max_running) == model.start_all(room.max_running)
  expect scheduler.runs_to_stop().map(run => "{run.job}").sorted()
    == model.running().filter(name => not model.has_latest(name)).sorted()
  expect_same_status(scheduler, model)
}

fn every_input(revision: SmallRevision = 1) -> List<Step> {
  var steps = List<Step>()
  for feed in Feed.all {
    for index in 0..5 { steps.push(:announce(feed, index, revision)) }
  }

  steps
}

fn every_submission() -> List<Step> {
  var steps = every_input()
  for pick in 0..10 { steps += [:finish(0, true), :submit(u8(pick))] }
  steps
}

// Random steps seldom complete a period, so half of the cases begin with every input present.
test "the scheduler starts the same runs as the model" (
  room: Room,
  begins_full: Bool,
  steps: List<Step>,
) {
  compare_with_model(room, if begins_full { every_input() + steps } else { steps })
}

// Random steps seldom submit a result, change its report and then correct it.
test "no change to the reports or the calendar hides a correction to a submitted result" (
  changes: List<Step>,
) {
  compare_with_model(:plenty, every_submission() + changes + every_input(3))
}

// Random steps seldom restate, finish and submit the same period.
type FewJobs = u8 where it < 3

type AmendingStep =
  | correct(Feed, FirstDays, SmallRevision)
  | take_back(Feed, FirstDays, wrong: SmallRevision, right: SmallRevision)
  | act(FewJobs, Action)
  | other(Step)

type FirstDays = Int where 0 <= it < 3
type Action = restate | keep | finish | fail_run | submit | rerun | restate_all | keep_all

fn step_of(step: AmendingStep) -> Step {
  match step {
    :correct(feed, day, revision) => :announce(feed, day, revision)
    :take_back(feed, day, wrong, right) => :withdraw(feed, day, wrong, right)
    :act(job, :restate) => :restate(job, none)
    :act(job, :keep) => :keep(job, none)
    :act(job, :finish) => :finish(job, true)
    :act(job, :fail_run) => :finish(job, false)
    :act(job, :submit) => :submit(job)
    :act(job, :rerun) => :rerun(job)
    :act(job, :restate_all) => :restate(job, 4)
    :act(job, :keep_all) => :keep(job, 4)
    :other(other) => other
  }
}

test "amendments and decisions go as the model's do" (
  room: Room,
  opening: Action,
  steps: List<AmendingStep>,
) {
  first_steps = every_submission() + every_input(2) + [step_of(:act(0, opening))]
  compare_with_model(room, first_steps + steps.map(step_of) + [:restart])
}

test "a run of a report's old cadence doesn't take the place of a period of its new one" {
  (before, after) =
    each((ModelCadence.monthly, ModelCadence.daily), (ModelCadence.daily, ModelCadence.monthly))

  // The only room is taken by the run whose period ends on April 30.
  opening: List<Step> = [
    :change_report(:capital, ModelReport { cadence: before, feeds: :just_a, first: 2 }),
  ]
  change: Step = :change_report(:capital, ModelReport { cadence: after, feeds: :just_a, first: 2 })
  compare_with_model(:one, opening + every_input() + [change])
}

// The daemon may take both requests, and then the command's exit, before it has stopped anything.
test "a slip that's withdrawn at once discards the runs that were going, and no finished one" {
  slip: List<Step> = [:mistype(:a, 0, 1), :mistype(:b, 2, 1)]
  ends: List<Step> = List.filled(each(0, 3, 10), Step.finish(0, true))
  compare_with_model(
    each(Room.all),
    every_input() + ends + slip + [each(:restart, :finish(0, true))],
  )
}
