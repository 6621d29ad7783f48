// Scenes whose reports begin in February 2027. Today is Monday 2027-03-01, and 2027-02-15 was a
// holiday.
import exec
import server/scenarios { HostProcess, wait }
import ./machine { Bank, output, with_bank }

with scenarios

pub const three_reports = """
  \{"reports": [
    \{"name": "liquidity", "cadence": "daily", "feeds": ["cash", "fx"],
     "first_date": "2027-02-25", "command": ["liquidity", "--quiet"], "timeout": "1m"},
    \{"name": "capital", "cadence": "monthly", "feeds": ["cash"],
     "first_date": "2027-02-01", "command": ["capital"]},
    \{"name": "risk", "cadence": \{"rolling": 3}, "feeds": ["fx"],
     "first_date": "2027-02-26", "command": ["risk"]}
  ]}
  """

// Each report's command takes ten seconds.
pub fn with_three_reports(scene: fn(HostProcess)) {
  with_bank(Bank { reports: three_reports, holidays: "2027-02-15\n", today: "2027-03-01" }, scene)
}

// The business days of that month.
pub const february = [1, 2, 3, 4, 5, 8, 9, 10, 11, 12, 16, 17, 18, 19, 22, 23, 24, 25, 26]

// Announces revision 1 of a feed for these days of February.
pub fn deliver(feed: Str, days: [Int]) {
  for day in days { _ = output("announce {feed} 2027-02-{day.zero_pad(2)} 1") }
}

// Returns the first line of each entry in the status of February's periods.
pub fn standings() -> List<Text> {
  output("status")
    .lines()
    .filter(line => not line.starts_with(" ") and line.contains(" 2027-02"))
    .map(line => copy line)
}

// Delivers all of February, and lets its reports finish.
pub fn finish_february() {
  deliver("cash", february)
  deliver("fx", [24, 25, 26])
  wait(1m)
  expect standings().is_empty() and Exec.calls.size == 4
}

const month_end = """
  \{"reports": [\{"name": "books", "cadence": "monthly", "feeds": ["cash", "fx"],
                "first_date": "2027-02-01", "command": ["copy-inputs"]}]}
  """

// One monthly report copies its list of inputs to its result.
pub fn with_month_end(scene: fn()) {
  with_bank(
    Bank { reports: month_end, holidays: "2027-02-15\n", today: "2027-03-01" },
    _ => scene(),
  )
}

// Gives each feed's figures for each day of February a revision of their own, and returns what
// inputs.csv should then hold.
pub fn deliver_month_end() -> Text {
  var csv = "feed,date,revision\n", revision = 0
  for feed in ["cash", "fx"] {
    for day in february {
      revision += 1
      _ = output("announce {feed} 2027-02-{day.zero_pad(2)} {revision}")
      csv += "{feed},2027-02-{day.zero_pad(2)},{revision}\n"
    }
  }

  csv
}
