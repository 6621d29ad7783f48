// Words the state of the reports for people.
import time { Date }
import ./config { Config }
import ./ledger { Ledger }
import ./periods { Job }
import ./revisions { Source }

// Lists the unfinished ones among these jobs.
pub fn unfinished(jobs: [Job], config: Config, ledger: Ledger) -> Text {
  var text = ""
  for job in jobs {
    needs = config.needs(job)
    standing = ledger.standing(job, needs)
    if standing is :current { continue }

    text += "{job}: {standing.name}\n" + describe_missing(ledger.revisions.missing(needs), config)
    if standing is :failed and ledger.histories[job].last().outcome is some(outcome) {
      text += "  run {ledger.histories[job].runs.size} {outcome}\n"
    }
  }

  if text.is_empty() { "nothing is unfinished\n" } else { text }
}

fn describe_missing(missing: [Source], config: Config) -> Text {
  var text = ""
  for feed, sources in missing.group_by(source => source.feed) {
    stretches = config.calendar.stretches(sources.map(source => source.date))
    text += "  lacks {feed}: {stretches.map(describe_stretch).join(", ")}\n"
  }

  text
}

fn describe_stretch(dates: List<Date>) -> Text {
  if dates.size <= 2 { return dates.map(date => "{date}").join(", ") }
  "{dates[0]} to {dates[dates.size - 1]} ({dates.size} business days)"
}
