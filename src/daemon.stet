// The event loop, which owns all of the state.
import io
import net { Reload }
import sockets
import system
import tasks
import time { Date }
import zone
import ./config { Config }
import ./control
import ./home { Home }
import ./journal { Journal }
import ./ledger { Outcome, RunId }
import ./periods { Job, Span }
import ./protocol { Announce, Keep, Prune, Refused, Reply, Restate, Status, Submit, Withdraw }
import ./pruning
import ./revisions { Input, Source, Withdrawal }
import ./runner { Runner }
import ./scheduler { Scheduler }
import ./startup
import ./traces

type Daemon {
  home: Home,
  server: control.Server,
  scheduler: Scheduler,
  runner: Runner,
  max_running: Int,
  time_zone: zone.Zone,
  hangups_handled: Int = 0,
}

// Serves until a signal says to stop. Signals are events of the loop, so one never interrupts a
// change halfway.
pub fn serve(home: Home, max_running: Int, signals: sockets.SignalQueue) {
  _ = Reload.wait(-1)  // From here on, SIGHUP is counted and doesn't end the process.
  config = Config.load(home)
  time_zone = zone.local(system.time_zone())

  _lock = startup.lock(home)
  journal = startup.open_journal(home, config)
  var daemon = Daemon {
    home,
    scheduler: Scheduler.resume(config, journal),
    server: control.Server.listen(home.socket()),
    runner: Runner.new(home),
    max_running,
    time_zone,
  }

  Log.line("listening")
  daemon.run(signals) catch e {
    daemon.runner.stop_all()
    fail e
  }

  // The next daemon records these runs as interrupted, just as it would after a crash.
  daemon.runner.stop_all()
}

fn Daemon.run(edit self, signals: sockets.SignalQueue) {
  // Whatever stops the daemon may signal its commands too, and one may then exit with 0 halfway
  // through. So an ending only counts if no signal was pending once it had been seen.
  claim before Runner.next_ending(_) {
    after Daemon.wait(_, _) returned _ { sockets.SignalQueue.next(wait: 0s) returned none }
  }

  loop {
    @start_runs()
    is_stopping = @wait(signals)
    if is_stopping or signals.next(wait: 0s) is not none { return }

    // Unlike a SignalQueue, Reload gets SIGHUP under nohup too. With -1 it doesn't wait.
    if Reload.wait(-1) is :again(hangups) and hangups > @hangups_handled {
      @hangups_handled = hangups
      @reload() catch e { Log.line("not reloaded: {e}") }
    }

    while @server.next_call() is some(call) { @server.reply(call.client, @answer(call)) }
    while @runner.next_ending() is some(ending) { @finish(ending.run, ending.outcome) }
    for run in @scheduler.runs_to_stop() { @runner.stop(run) }
  }
}

// Waits until a client or a command has done something, or a signal has come. Returns whether it
// read a signal to stop.
fn Daemon.wait(edit self, signals: sockets.SignalQueue) -> Bool {
  handled = @hangups_handled
  (_, signal, _) = tasks.cancel_when_with(
    edit @runner,
    () => tasks.race(() => @server.wait(), () => signals.next(), () => Reload.wait(handled)),
    (edit commands) => commands.wait(),
  )

  signal is not none
}

fn Daemon.start_runs(edit self) {
  // A command is given the very inputs that have just been recorded for its run.
  claim before Runner.start(_, id, _, inputs, amends) {
    last Scheduler.start_next returned some(run)
      and run.id == id
      and run.inputs == inputs
      and run.amends == amends
  }

  while @scheduler.start_next(@max_running) is some(run) {
    Log.line(system.unquoted_line("{run.id} started"))
    report = @scheduler.config.reports[run.id.job.report]
    @runner.start(run.id, report, run.inputs, run.amends) catch e {
      @finish(run.id, :failed("its folder couldn't be made: {e.unquoted()}"))
    }
  }
}

fn Daemon.finish(edit self, run: RunId, reported: Outcome) {
  outcome = @scheduler.finish(run.job, reported)
  Log.line(system.unquoted_line("{run} {outcome}"))
}

fn Daemon.answer(edit self, call: control.Call) -> Reply {
  :done(@carry_out(call) catch Refused { reason } { return :refused(reason) })
}

fn Daemon.carry_out(edit self, call: control.Call) -> Text {
  match call.request {
    :announce(Announce { feed, date, revision }) => {
      @scheduler.announce(Input { source: Source { feed, date }, revision }, @today())
    }
    :withdraw(Withdraw { feed, date, wrong, right }) => {
      @scheduler.withdraw(Withdrawal { source: Source { feed, date }, wrong, right })
    }
    :status(Status { report, since }) => @scheduler.status(report, since, @today())
    :show(job) => @scheduler.show(job)
    :rerun(job) => @scheduler.rerun(job)
    :submit(Submit { report, period, run }) => {
      @submit(RunId { job: Job { report, period }, number: run }, call.user)
    }
    :restate(Restate { report, period, through }) => {
      last = through else return @scheduler.restate(Job { report, period }, call.user)
      @scheduler.restate_span(Span { report, first: period, last }, call.user)
    }
    :keep(Keep { report, period, reason, through }) => {
      last = through else return @scheduler.keep(Job { report, period }, reason, call.user)
      @scheduler.keep_span(Span { report, first: period, last }, reason, call.user)
    }
    :prune(Prune { report, before }) => pruning.prune(@home, @scheduler, report, before)
    :reload => {
      @reload() catch e { fail Refused { reason: e.problem } }
      "reloaded\n"
    }
  }
}

// If the disk fails before the mark is made, the daemon stops, and the next one makes it.
fn Daemon.submit(edit self, run: RunId, user: Int?) -> Text {
  claim if succeeds {
    any traces.mark_submitted(_, marked, _) returned _ { marked.has(run) }
  }

  // Whatever becomes submitted has just been seen to have a result to send.
  claim if @scheduler.journal.ledger.has_submitted(run)
      and not (old @scheduler).journal.ledger.has_submitted(run) {
    any io.stat(path) returned some(found) {
      path.display() == @home.output_folder(run).display() and found.kind is :folder
    }
  }

  // A refusal records nothing, and marks nothing.
  claim if fails Refused(_) {
    identical(@scheduler.journal.ledger, (old @scheduler).journal.ledger)
      and Journal.commit never called
      and traces.mark_submitted never called
  }

  if @scheduler.is_current_run(run) { check_files(@home, run) }
  reply = @scheduler.submit(run, user)
  traces.mark_submitted(@home, [run], @scheduler.journal.ledger)
  reply
}

// Refuses a new submission for the state of runs/.
fn check_files(home: Home, run: RunId) {
  var problems = List<Text>()
  if traces.is_forbidden_to_mark(home, run) {
    problems.push("the daemon may not write to {home.job_folder(run.job).display()}")
  }

  if output_problem(home, run) is some(problem) { problems.push(problem) }
  if problems.is_empty() { return }
  fail Refused { reason: "{run} can't be submitted: {problems.join(", and ")}" }
}

fn output_problem(home: Home, run: RunId) -> Text? {
  output = home.output_folder(run)
  found = io.stat(output) catch e { return e.unquoted() }
  if found?.kind is some(:folder) { return none }
  "{output.display()} is gone, so `rerun` the period"
}

// If the files have a mistake, the daemon carries on with what it had.
fn Daemon.reload(edit self) {
  @scheduler.reconfigure(Config.load(@home))
  Log.line("reloaded")
}

fn Daemon.today(self) -> Date { @time_zone.to_local(Clock.now()).date }
