// Loads two years of 20 feeds for a 250-day window, over the built program's socket. No order may
// take more than three times as long as date by date.
import error
import exec { any_argument }
import io
import json
import net
import tasks
import time { Date }

data Figures { feed: Text, date: Date }

const feeds = List.filled_by(20, index => "feed{index}")
const periods_in_2026 = 261

fn date(text: Str) -> Date { Date.parse(text) else panic("{text} isn't a date") }

fn main() {
  days = date("2025-01-16").through(date("2026-12-31")).filter(day => day.weekday() <= 5)
  by_date = days.flat_map(day => feeds.map(feed => Figures { feed, date: day }))
  orders: List<(Text, List<Figures>)> = [
    ("by-feed", feeds.flat_map(feed => days.map(day => Figures { feed, date: day }))),
    ("newest-first", by_date.reversed()),
    ("after-a-recent-day", [Figures { feed: feeds[0], date: date("2027-01-06") }] + by_date),
  ]

  // Other scripts share the machine, so an order that seems slow is timed again.
  var slow = copy orders
  for round in 1..=3 {
    limit = time_load("by-date-{round}", by_date) * 3
    slow.retain(((name, order)) => time_load("{name}-{round}", order) > limit)
    if slow.is_empty() { return }
  }

  fail error.other("too slow: {slow.map(((name, _)) => name).join(", ")}")
}

// Returns how long a new daemon takes to accept these figures and run their periods.
fn time_load(name: Str, order: [Figures]) -> Duration {
  home: Path = "./{name}"
  daemon = start_daemon(home)
  began = Clock.monotonic()
  for figures in order {
    _ = ask(home, """
      \{"command":"announce","feed":"{figures.feed}","date":"{figures.date}","revision":1}
      """)
  }

  wait_for_log(home, "run 1 succeeded", periods_in_2026)
  elapsed = Clock.monotonic() - began
  Console.print("{name} took {elapsed.ms()} ms")

  if ask(home, `{"command":"status"}`).contains("risk 2026")
      or io.read_text("{home}/log").count("started") != periods_in_2026 {
    fail error.other("{name}: each period of 2026 should be current, and have had the only runs")
  }

  _ = take daemon  // This kills it.
  elapsed
}

fn start_daemon(home: Path) -> exec.Child {
  io.make_folders(home)
  io.save("{home}/holidays.txt", "")
  io.save(
    "{home}/reports.json",
    """
      \{"reports": [\{"name": "risk", "cadence": \{"rolling": 250}, "feeds": {json.encode(feeds)},
                    "first_date": "2026-01-01", "command": ["true"]}]}
      """,
  )
  program = Env.get("PROGRAM") else fail error.other("PROGRAM isn't set")
  options = exec.Start { error: :file("{home}/log", :append) }
  :started(daemon) = exec.start("{program} {any_argument(home)} serve", options)
    else fail error.other("the daemon didn't start")

  wait_for_log(home, "listening", 1)
  daemon
}

fn wait_for_log(home: Path, text: Str, count: Int) {
  for _ in 0..12_000 {
    if io.read_text("{home}/log").count(text) >= count { return }
    _ = tasks.sleep(10ms)
  }

  fail error.other("the daemon didn't log {text} {count} times")
}

fn ask(home: Path, request: Str) -> Text {
  daemon = net.connect_at("{home}/socket")
  daemon.add("{request}\n")
  var reply = List<u8>()
  while daemon.next() is some(bytes) { reply.extend(bytes) }
  if not reply.starts_with(`{"done"`) { fail error.other("got {reply.utf8_lossy()}") }
  reply.utf8_lossy()
}
