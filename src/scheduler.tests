// Compares the scheduler with a model that's written from the spec, and shares no code with it. The
// model's world has five business days, across a weekend and the end of a month. That month ends on
// a business day, so a day's period and a month's can end together.
import error
import json
import system { FakeDisk }
import ./periods { Period }
import ./revisions { Source }
import ./samples { date }

with Fs, Disk, FileInfo, FileControl = FakeDisk.new()

const days: List<Text> = ["2027-04-28", "2027-04-29", "2027-04-30", "2027-05-03", "2027-05-04"]

// The business days before those. A window can reach them, but their figures never arrive.
const earlier_days: List<Text> = ["2027-03-30", "2027-03-31"]

type Feed = a | b
type DayIndex = Int where 0 <= it < 5
type SmallRevision = Int where 1 <= it <= 3
type SmallWindow = Int where 1 <= it <= 3

type ReportName = capital | liquidity | risk
type ModelCadence = daily | monthly | rolling(SmallWindow)
type ModelReport { cadence: ModelCadence, feeds: Feeds, first: DayIndex }

table Feeds | names: Str {
  just_a    | "a"
  just_b    | "b"
  both      | "a b"
}

// How many runs there can be at once.
table Room | max_running: Int {
  one      | 1
  two      | 2
  plenty   | 100
}

// A u8 picks one of the jobs that have run.
type Step =
  | announce(Feed, DayIndex, SmallRevision)
  | withdraw(Feed, DayIndex, wrong: SmallRevision, right: SmallRevision)
  // A high revision comes, and is withdrawn at once.
  | mistype(Feed, DayIndex, right: SmallRevision)
  | finish(u8, succeeds: Bool)
  | submit(u8)
  | rerun(u8)
  | toggle_holiday(DayIndex)  // The day becomes a holiday, or stops being one.
  | change_report(ReportName, ModelReport)
  | remove_report(ReportName)
  | restart

type ModelJob {
  used: List<Text> = [],  // The inputs of its last run.
  runs: Int = 0,
  state: ModelState = :due,
  has_changed: Bool = false,  // Whether an input changed while its last run was going.
  mishap: Text? = none,       // How its last run ended, if it has ended and didn't succeed.
}

type ModelState = due | running | failed | done | submitted

const first_reports = Map.of_pairs([
  (ReportName.capital, ModelReport { cadence: :monthly, feeds: :just_a, first: 2 }),
  (ReportName.liquidity, ModelReport { cadence: :daily, feeds: :both, first: 0 }),
  (ReportName.risk, ModelReport { cadence: :rolling(2), feeds: :just_b, first: 2 }),
])

type Model {
  reports: Map<ReportName, ModelReport> = first_reports,
  holidays: Set<Text> = Set(),
  revisions: Map<Text, Int> = Map(),  // The keys are like "a 2027-04-28".
  // Each has such a key, and the wrong and right revisions.
  withdrawals: List<(Text, Int, Int)> = [],
  jobs: Map<Text, ModelJob> = Map(),  // The keys are like "liquidity 2027-04-28".
}

fn Model.business_days(self) -> List<Text> {
  (earlier_days + days).filter(day => not @holidays.has(day))
}

// Lists a report's periods, each with the days that it covers.
fn Model.periods(self, report: ModelReport) -> Map<Text, List<Text>> {
  var periods = Map<Text, List<Text>>()
  (open, first) = (@business_days(), days[report.first])
  for index, day in open {
    match report.cadence {
      :daily => if day >= first { periods[day] = [day] }
      :monthly => if day[..7] >= first[..7] { periods.get_or_insert(day[..7], []).push(day) }
      :rolling(size) => if day >= first { periods[day] = open[..index + 1].last_items(size) }
    }
  }

  periods
}

// Lists every job, with all that it needs.
fn Model.needs(self) -> Map<Text, List<Text>> {
  var needs = Map<Text, List<Text>>()
  for name, report in @reports {
    for period, covered in @periods(report) {
      needs["{name.name} {period}"] =
        report.feeds.names.words().list().flat_map(feed => covered.map(day => "{feed} {day}"))
    }
  }

  needs
}

// Returns the inputs that a run would have now, or none if it can't have one.
fn Model.inputs(self, needs: [Text]) -> List<Text>? {
  var inputs = List<Text>()
  for source in needs {
    inputs.push("{source} revision {try @revisions.get(source)}")
  }

  inputs
}

fn Model.has_latest(self, name: Str) -> Bool {
  all = @needs()
  all.get(name) is some(needs)
    and @inputs(needs) == @jobs[name].used
    and not @jobs[name].has_changed
}

fn Model.has_been_corrected(self, job: ModelJob) -> Bool {
  @inputs(job.used.map(input => copy input.cut_text(" revision ").0)) != job.used
}

// Returns what status should say of a job, or none if it's finished.
fn Model.standing(self, name: Str, needs: [Text]) -> Str? {
  job = @jobs.get(name) else ModelJob {}
  inputs = @inputs(needs)
  match job.state {
    :submitted => if inputs == job.used { none } else { "submitted, but stale" }
    :running => "running"
    _ if inputs is none => "waiting"
    :failed if inputs == job.used => "failed"
    :done if inputs == job.used => none
    :due | :failed | :done => "ready"
  }
}

fn Model.running(self) -> List<Text> { @jobs.keys().filter(name => @jobs[name].state is :running) }

// Jobs start in the order of their last days, and those that end together by their reports' names.
fn turn_of(name: Str) -> Text {
  period = name.cut(' ').1 else panic("a name has two words")
  last_day = match period {
    "2027-04" => "2027-04-30"
    "2027-05" => "2027-05-31"
    else => period
  }

  "{last_day} {name}"
}

fn Model.start_all(edit self, max_running: Int) -> List<Text> {
  var started = List<Text>()
  all = @needs()
  for name in all.keys().sorted_by(turn_of) {
    if @standing(name, all[name]) != "ready" or @running().size == max_running { continue }
    inputs = @inputs(all[name]) else panic("it's ready")
    runs = (@jobs.get(name)?.runs else 0) + 1
    @jobs[name] = ModelJob { used: inputs, runs, state: :running }
    started.push("{name} run {runs}: {inputs.join(", ")}")
  }

  started
}

fn report_json(name: ReportName, report: ModelReport) -> Text {
  cadence = match report.cadence {
    :daily => copy `"daily"`
    :monthly => copy `"monthly"`
    :rolling(size) => "\{\"rolling\": {size}}"
  }

  feeds = json.encode(report.feeds.names.words().map(feed => copy feed))
  """
    \{"name": "{name.name}", "cadence": {cadence}, "feeds": {feeds},
     "first_date": "{days[report.first]}", "command": ["true"]}
    """
}

// Makes every day of April and May a holiday, apart from the model's business days.
fn config_for(model: Model) -> Config {
  reports = model.reports.map((name, report) => report_json(name, report))
  all = date("2027-04-01").through(date("2027-05-31")).map(day => "{day}")
  open = model.business_days()
  Config.parse(
    `{"reports": [` + reports.join(", ") + "]}",
    all.filter(day => not open.has(day)).join("\n"),
  )
}

fn job_named(name: Str) -> Job {
  (report, some(period)) = name.cut(' ') else panic("a name has two words")
  Job { report, period: Period.read(period) else panic("the second is a period") }
}

fn start_all(edit scheduler: Scheduler, max_running: Int) -> List<Text> {
  var started = List<Text>()
  while scheduler.start_next(max_running) is some(run) {
    started.push("{run.id}: {run.inputs.map(input => "{input}").join(", ")}")
  }

  started
}

const today = date("2027-05-04")

fn is_accepted(request: fn() -> Text fails Refused | error.Error) -> Bool {
  _ = request() catch Refused(_) { return false }
  true
}

fn take_step(step: Step, edit scheduler: Scheduler, edit model: Model) {
  match step {
    :announce(feed, index, revision) => announce(feed, index, revision, edit scheduler, edit model)
    :withdraw(feed, index, wrong, right) =>
      withdraw(feed, index, wrong, right, edit scheduler, edit model)
    :mistype(feed, index, right) => {
      wrong = 100 + model.withdrawals.size
      announce(feed, index, wrong, edit scheduler, edit model)
      withdraw(feed, index, wrong, right, edit scheduler, edit model)
    }
    :finish(pick, succeeds) => {
      running = model.running()
      if running.is_empty() { return }
      name = running[Int(pick) % running.size]
      _ = scheduler.finish(job_named(name), if succeeds { :succeeded } else { :failed("no") })
      if not model.has_latest(name) {
        model.end(name, :due, "was discarded: its inputs changed midway")
      } else if succeeds {
        model.end(name, :done, none)
      } else {
        model.end(name, :failed, "failed: no")
      }
    }
    :submit(pick) => {
      name = model.pick(pick) else return
      is_current = model.jobs[name].state is :done and model.has_latest(name)
      if is_current { model.jobs[name].state = :submitted }
      run = RunId { job: job_named(name), number: model.jobs[name].runs }
      expect is_accepted(() => scheduler.submit(run, none))
        == (model.jobs[name].state is :submitted)
    }
    :rerun(pick) => {
      name = model.pick(pick) else return
      is_allowed = model.jobs[name].state is :done | :failed and model.has_latest(name)
      if is_allowed { model.jobs[name].state = :due }
      expect is_accepted(() => scheduler.rerun(job_named(name))) == is_allowed
    }
    :toggle_holiday(index) => {
      if not model.holidays.add(days[index]) { _ = model.holidays.swap_remove(days[index]) }
      scheduler.reconfigure(config_for(model))
    }
    :change_report(name, report) => {
      model.reports[name] = report
      scheduler.reconfigure(config_for(model))
    }
    :remove_report(name) => {
      _ = model.reports.swap_remove(name)
      scheduler.reconfigure(config_for(model))
    }
    :restart => for name in model.running() { model.end(name, :due, "was interrupted") }
  }
}

fn announce(feed: Feed, index: Int, revision: Int, edit scheduler: Scheduler, edit model: Model) {
  input = Input { source: Source { feed: feed.name, date: date(days[index]) }, revision }
  reply: Text? = scheduler.announce(input, today) catch Refused(_) { none }
  expect_same_reply(reply, model.announce(feed, days[index], revision))
}

fn withdraw(
  feed: Feed,
  index: Int,
  wrong: Int,
  right: Int,
  edit scheduler: Scheduler,
  edit model: Model,
) {
  source = Source { feed: feed.name, date: date(days[index]) }
  reply: Text? = scheduler.withdraw(Withdrawal { source, wrong, right }) catch Refused(_) { none }
  expect_same_reply(reply, model.withdraw("{feed.name} {days[index]}", wrong, right))
}

fn expect_same_reply(reply: Text?, expected: List<Text>?) {
  expect reply.map(text => text.lines().map(line => copy line).sorted())
    == expected.map(lines => lines.sorted())
}

fn Model.is_barred(self, source: Str, revision: Int) -> Bool {
  @withdrawals.any(((withdrawn, wrong, _)) => withdrawn == source and wrong == revision)
}

// Returns the lines of the reply, or none if it's refused.
fn Model.announce(edit self, feed: Feed, day: Text, revision: Int) -> List<Text>? {
  source = "{feed.name} {day}"
  is_wanted = @business_days().has(day)
    and @reports.any((_, report) => report.feeds.names.contains(feed.name))
  if not (is_wanted or @revisions.has(source)) or @is_barred(source, revision) { return none }
  if @revisions.get(source) is some(known) and known >= revision {
    return ["ignored {source} revision {revision}: already have revision {known}"]
  }

  @revise(source, revision, "recorded {source} revision {revision}")
}

// Returns the lines of the reply, or none if it's refused.
fn Model.withdraw(edit self, source: Text, wrong: Int, right: Int) -> List<Text>? {
  if @withdrawals.has((source, wrong, right)) {
    return ["{source} revision {wrong} was already withdrawn"]
  }

  if @revisions.get(source) != wrong or right >= wrong or @is_barred(source, right) { return none }
  @withdrawals.push((source, wrong, right))
  @revise(source, right, "withdrew {source} revision {wrong}: the latest is now revision {right}")
}

fn Model.revise(edit self, source: Str, revision: Int, heading: Str) -> List<Text> {
  @revisions[source] = revision
  var lines: List<Text> = [heading]
  all = @needs()
  for name, edit job in @jobs {
    was_used = job.used.any(input => input.starts_with(source))
    if was_used and job.state is :running { job.has_changed = true }
    if job.used.has("{source} revision {revision}") { continue }

    remark = if job.state is :submitted { " (submitted, so restate or keep it)" } else { "" }
    is_needed = all.get(name) is some(needs) and needs.has(source)
    if is_needed or (was_used and job.state is :submitted) {
      lines.push("  stale: {name} run {job.runs}{remark}")
    }
  }

  lines
}

fn Model.end(edit self, name: Str, state: ModelState, mishap: Text?) {
  @jobs[name] = ModelJob { ..@jobs[name], state, mishap }
}

fn Model.pick(self, pick: u8) -> Text? {
  if @jobs.is_empty() { none } else { @jobs.keys()[Int(pick) % @jobs.size] }
}

// Lists all that status should say of a job. Each fact begins with the job's name.
fn Model.facts(self, name: Str, needs: [Text]) -> List<Text> {
  standing = @standing(name, needs) else return []
  var facts: List<Text> = ["{name}: {standing}"]
  for source in needs {
    if not @revisions.has(source) { facts.push("{name} lacks {source}") }
  }

  job = @jobs.get(name) else return facts
  if job.mishap is some(mishap) { facts.push("{name} run {job.runs} {mishap}") }

  stale = "{name} run {job.runs} is stale:"
  var unused = Set.of(needs)
  for input in job.used {
    (source, some(revision)) = input.cut_text(" revision ") else panic("an input has a revision")
    latest = "{@revisions[source]}"
    if not unused.swap_remove(source) { facts.push("{stale} {source} is no longer needed") }
    if revision != latest {
      facts.push("{stale} {source} went from revision {revision} to {latest}")
    }
  }

  facts + unused.map(source => "{stale} {source} is now needed too")
}

// Reads the same facts from what status printed, as a person with the calendar would.
fn read_facts(listed: Str, business_days: [Text]) -> List<Text> {
  var facts = List<Text>(), name = ""
  if listed == "nothing is unfinished\n" { return facts }
  for line in listed.lines() {
    if line.strip_prefix("  lacks ") is some(lack) {
      (feed, some(stretches)) = lack.cut_text(": ") else panic("the dates follow the feed")
      for stretch in stretches.split_text(", ") {
        for day in read_stretch(stretch, business_days) { facts.push("{name} lacks {feed} {day}") }
      }
    } else if line.strip_prefix("  ") is some(detail) {
      facts.push("{name} {detail}")
    } else {
      name = line.cut(':').0
      facts.push(line)
    }
  }

  facts
}

fn read_stretch(stretch: Str, business_days: [Text]) -> List<Text> {
  [first, "to", last, ..] = stretch.words().list() else return [stretch]
  covered = business_days.filter(day => first <= day <= last)
  expect stretch.ends_with("({covered.size} business days)")
  covered
}

fn expect_same_status(scheduler: Scheduler, model: Model) {
  var expected = List<Text>()
  all = model.needs()
  for name, needs in all {
    expected.append(model.facts(name, needs))
    missing = scheduler.journal.ledger.revisions.missing(scheduler.config.needs(job_named(name)))
    expect missing.map(source => "{source}")
      == needs.filter(source => not model.revisions.has(source))
  }

  // Whatever has become of its report, a submitted result is listed once it's known to be wrong.
  for name, job in model.jobs {
    if job.state is :submitted and not all.has(name) and model.has_been_corrected(job) {
      expected.append(model.facts(name, []))
    }
  }

  expect read_facts(scheduler.status(none, none, today), model.business_days()).sorted()
    == expected.sorted()

  // A report can be asked about for as long as it exists or has runs.
  for report in ReportName.all {
    is_known =
      model.reports.has(report) or model.jobs.any((name, _) => name.starts_with(report.name))
    expect is_accepted(() => scheduler.status(report.name, none, today)) == is_known
  }
}

fn resume(model: Model) -> Scheduler {
  Scheduler.resume(config_for(model), Journal.open("journal"))
}

fn compare_with_model(room: Room, steps: [Step]) {
  var model = Model {}
  var scheduler = resume(model)
  for step in steps {
    take_step(step, edit scheduler, edit model)
    if step is :restart {
      _ = take scheduler
      scheduler = resume(model)
    }

    expect_same_runs(edit scheduler, edit model, room)
  }

  // A job that had lost its place in the queue would never start.
  while not model.running().is_empty() {
    take_step(:finish(0, true), edit scheduler, edit model)
    expect_same_runs(edit scheduler, edit model, room)
  }
}

fn expect_same_runs(edit scheduler: Scheduler, edit model: Model, room: Room) {
  expect start_all(edit scheduler, room.max_running) == model.start_all(room.max_running)
  expect scheduler.superseded_runs().map(run => "{run.job}").sorted()
    == model.running().filter(name => not model.has_latest(name)).sorted()
  expect_same_status(scheduler, model)
}

fn every_input() -> List<Step> {
  var steps = List<Step>()
  for feed in Feed.all {
    for index in 0..5 { steps.push(:announce(feed, index, 1)) }
  }

  steps
}

// Random steps seldom complete a period, so half of the cases begin with every input present.
test "the scheduler starts the same runs as the model" (
  room: Room,
  begins_full: Bool,
  steps: List<Step>,
) {
  compare_with_model(room, if begins_full { every_input() + steps } else { steps })
}

// Random steps seldom submit a result, change its report and then correct it.
test "no change to the reports or the calendar hides a correction to a submitted result" (
  changes: List<Step>,
) {
  var opening = every_input(), corrections = List<Step>()
  for pick in 0..10 { opening += [:finish(0, true), :submit(u8(pick))] }
  for feed in Feed.all {
    for index in 0..5 { corrections.push(:announce(feed, index, 3)) }
  }

  compare_with_model(:plenty, opening + changes + corrections)
}

test "a run of a report's old cadence doesn't take the place of a period of its new one" {
  (before, after) =
    each((ModelCadence.monthly, ModelCadence.daily), (ModelCadence.daily, ModelCadence.monthly))

  // The only room is taken by the run whose period ends on April 30.
  opening: List<Step> = [
    :change_report(:capital, ModelReport { cadence: before, feeds: :just_a, first: 2 }),
  ]
  change: Step = :change_report(:capital, ModelReport { cadence: after, feeds: :just_a, first: 2 })
  compare_with_model(:one, opening + every_input() + [change])
}

// The daemon may take both requests, and then the command's exit, before it has stopped anything.
test "a slip that's withdrawn at once discards the runs that were going, and no finished one" {
  slip: List<Step> = [:mistype(:a, 0, 1), :mistype(:b, 2, 1)]
  ends: List<Step> = List.filled(each(0, 3, 10), Step.finish(0, true))
  compare_with_model(
    each(Room.all),
    every_input() + ends + slip + [each(:restart, :finish(0, true))],
  )
}
