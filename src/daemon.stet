// The event loop, which owns all of the state.
import error
import io
import sockets
import system
import tasks
import time { Date }
import zone
import ./config { Config }
import ./control
import ./home { Home }
import ./journal { Journal }
import ./protocol { Announce, Reply, Request, Status }
import ./revisions { Input, Source }
import ./scheduler { Refused, Scheduler }

type Daemon { server: control.Server, scheduler: Scheduler, time_zone: zone.Zone }

// Serves until a signal says to stop. Signals are events of the loop, so one never interrupts a
// change halfway.
pub fn serve(home: Home, signals: sockets.SignalQueue) {
  config = Config.load(home)
  time_zone = zone.local(system.time_zone())

  // The system releases the lock however this process ends, so it's never left stale.
  _lock = io.lock(home.lock(), 0s) catch io.Error { reason: :busy, .. } {
    fail error.other("another daemon is using {home.folder.display()}")
  }

  scheduler = Scheduler.new(config, Journal.open(home.journal()))
  var daemon = Daemon { server: control.Server.listen(home.socket()), scheduler, time_zone }
  Log.line("listening")
  daemon.run(signals)
}

fn Daemon.run(edit self, signals: sockets.SignalQueue) {
  loop {
    (_, signal) = tasks.race(() => @server.wait(), () => signals.next())
    if signal is not none { return }
    while @server.next_call() is some(call) { @server.reply(call.client, @answer(call.request)) }
  }
}

fn Daemon.answer(edit self, request: Request) -> Reply {
  :done(@carry_out(request) catch Refused { reason } { return :refused(reason) })
}

fn Daemon.carry_out(edit self, request: Request) -> Text {
  match request {
    :announce(Announce { feed, date, revision }) => {
      @scheduler.announce(Input { source: Source { feed, date }, revision }, @today())
    }
    :status(Status { report, since }) => @scheduler.status(report, since, @today())
  }
}

fn Daemon.today(self) -> Date { @time_zone.to_local(Clock.now()).date }
