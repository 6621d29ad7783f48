// The event loop, which owns all of the state.
import net { Reload }
import sockets
import system
import tasks
import time { Date }
import zone
import ./config { Config }
import ./control
import ./home { Home }
import ./ledger { Outcome, RunId }
import ./periods { Job, Span }
import ./protocol { Announce, Keep, Prune, Refused, Reply, Restate, Status, Submit, Withdraw }
import ./pruning
import ./revisions { Input, Source, Withdrawal }
import ./runner { Runner }
import ./scheduler { Scheduler }
import ./startup
import ./submitting

type Daemon {
  home: Home,
  server: control.Server,
  scheduler: Scheduler,
  runner: Runner,
  max_running: Int,
  time_zone: zone.Zone,
  hangups_handled: Int = 0,
}

// Serves until a signal says to stop. Signals are events of the loop, so one never interrupts a
// change halfway.
pub fn serve(home: Home, max_running: Int, signals: sockets.SignalQueue) {
  _ = Reload.wait(-1)  // From here on, SIGHUP is counted and doesn't end the process.
  config = Config.load(home)
  time_zone = zone.local(system.time_zone())

  _lock = startup.lock(home)
  journal = startup.open_journal(home, config)
  var daemon = Daemon {
    home,
    scheduler: Scheduler.resume(config, journal),
    server: control.Server.listen(home.socket()),
    runner: Runner.new(home),
    max_running,
    time_zone,
  }

  Log.line("listening")
  daemon.run(signals) catch e {
    daemon.runner.stop_all()
    fail e
  }

  // The next daemon records these runs as interrupted, just as it would after a crash.
  daemon.runner.stop_all()
}

fn Daemon.run(edit self, signals: sockets.SignalQueue) {
  // Whatever stops the daemon may signal its commands too, and one may then exit with 0 halfway
  // through. So an ending only counts if no signal was pending once it had been seen.
  claim before Runner.next_ending(_) {
    after Daemon.wait(_, _) returned _ { sockets.SignalQueue.next(wait: 0s) returned none }
  }

  loop {
    @start_runs()
    is_stopping = @wait(signals)
    if is_stopping or signals.next(wait: 0s) is not none { return }

    // Unlike a SignalQueue, Reload gets SIGHUP under nohup too. With -1 it doesn't wait.
    if Reload.wait(-1) is :again(hangups) and hangups > @hangups_handled {
      @hangups_handled = hangups
      @reload() catch e { Log.line("not reloaded: {e}") }
    }

    while @server.next_call() is some(call) { @server.reply(call.client, @answer(call)) }
    while @runner.next_ending() is some(ending) { @finish(ending.run, ending.outcome) }
    for run in @scheduler.runs_to_stop() { @runner.stop(run) }
  }
}

// Waits until a client or a command has done something, or a signal has come. Returns whether it
// read a signal to stop.
fn Daemon.wait(edit self, signals: sockets.SignalQueue) -> Bool {
  handled = @hangups_handled
  (_, signal, _) = tasks.cancel_when_with(
    edit @runner,
    () => tasks.race(() => @server.wait(), () => signals.next(), () => Reload.wait(handled)),
    (edit commands) => commands.wait(),
  )

  signal is not none
}

fn Daemon.start_runs(edit self) {
  // A command is given the very inputs that have just been recorded for its run.
  claim before Runner.start(_, id, _, inputs, amends) {
    last Scheduler.start_next returned some(run)
      and run.id == id
      and run.inputs == inputs
      and run.amends == amends
  }

  while @scheduler.start_next(@max_running) is some(run) {
    Log.line(system.unquoted_line("{run.id} started"))
    report = @scheduler.config.reports[run.id.job.report]
    @runner.start(run.id, report, run.inputs, run.amends) catch e {
      @finish(run.id, :failed("its folder couldn't be made: {e.unquoted()}"))
    }
  }
}

fn Daemon.finish(edit self, run: RunId, reported: Outcome) {
  outcome = @scheduler.finish(run.job, reported)
  Log.line(system.unquoted_line("{run} {outcome}"))
}

fn Daemon.answer(edit self, call: control.Call) -> Reply {
  :done(@carry_out(call) catch Refused { reason } { return :refused(reason) })
}

fn Daemon.carry_out(edit self, call: control.Call) -> Text {
  match call.request {
    :announce(Announce { feed, date, revision }) => {
      @scheduler.announce(Input { source: Source { feed, date }, revision }, @today())
    }
    :withdraw(Withdraw { feed, date, wrong, right }) => {
      @scheduler.withdraw(Withdrawal { source: Source { feed, date }, wrong, right })
    }
    :status(Status { report, since }) => @scheduler.status(report, since, @today())
    :show(job) => @scheduler.show(job)
    :rerun(job) => @scheduler.rerun(job)
    :submit(Submit { report, period, run }) => {
      id = RunId { job: Job { report, period }, number: run }
      submitting.submit(@home, edit @scheduler, id, call.user)
    }
    :restate(Restate { report, period, through }) => {
      last = through else return @scheduler.restate(Job { report, period }, call.user)
      @scheduler.restate_span(Span { report, first: period, last }, call.user)
    }
    :keep(Keep { report, period, reason, through }) => {
      last = through else return @scheduler.keep(Job { report, period }, reason, call.user)
      @scheduler.keep_span(Span { report, first: period, last }, reason, call.user)
    }
    :prune(Prune { report, before }) => pruning.prune(@home, @scheduler, report, before)
    :reload => {
      @reload() catch e { fail Refused { reason: e.problem } }
      "reloaded\n"
    }
  }
}

// If the files have a mistake, the daemon carries on with what it had.
fn Daemon.reload(edit self) {
  @scheduler.reconfigure(Config.load(@home))
  Log.line("reloaded")
}

fn Daemon.today(self) -> Date { @time_zone.to_local(Clock.now()).date }
