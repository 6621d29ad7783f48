// The event loop, which owns all of the state.
import error
import io
import sockets
import tasks
import ./control
import ./home { Home }
import ./journal { Journal }
import ./protocol { Announce, Reply, Request }
import ./revisions { Input, Source }

type Daemon { server: control.Server, journal: Journal }

// Serves until a signal says to stop. Signals are events of the loop, so one never interrupts a
// change halfway.
pub fn serve(home: Home, signals: sockets.SignalQueue) {
  // The system releases the lock however this process ends, so it's never left stale.
  _lock = io.lock(home.lock(), 0s) catch io.Error { reason: :busy, .. } {
    fail error.other("another daemon is using {home.folder.display()}")
  }

  journal = Journal.open(home.journal())
  var daemon = Daemon { server: control.Server.listen(home.socket()), journal }
  Log.line("listening")
  daemon.run(signals)
}

fn Daemon.run(edit self, signals: sockets.SignalQueue) {
  loop {
    (_, signal) = tasks.race(() => @server.wait(), () => signals.next())
    if signal is not none { return }
    while @server.next_call() is some(call) { @server.reply(call.client, @answer(call.request)) }
  }
}

fn Daemon.answer(edit self, request: Request) -> Reply {
  match request {
    :announce(Announce { feed, date, revision }) => {
      :done(@announce(Input { source: Source { feed, date }, revision }))
    }
  }
}

fn Daemon.announce(edit self, input: Input) -> Text {
  revisions = @journal.ledger.revisions
  if not revisions.is_new(input) {
    return "ignored {input}: already have revision {revisions.latest[input.source]}\n"
  }

  @journal.commit(:announced(input))
  "recorded {input}\n"
}
