import ./samples { date }

const report = `{"name":"risk","cadence":{"rolling":3},"feeds":["fx","cash","fx"],"first_date":"2027-01-04","command":["true"]}`

fn problem_with(reports_json: Str, holidays: Str = "") -> Text {
  _ = Config.parse(reports_json, holidays) catch e { return e.problem }
  "none"
}

fn problem_after(before: Str, after: Str) -> Text {
  problem_with(`{"reports":[` + report.replace(before, after) + "]}")
}

test "a report's feeds are sorted, and each is kept once" {
  config = Config.parse(`{"reports":[` + report + "]}", "")
  expect config.reports["risk"].feeds == ["cash", "fx"]
  expect config.has_feed("fx") and not config.has_feed("loans")
}

test "a name can't lead out of the folder of runs" {
  expect problem_after("risk", each("..", "a/b", "", "-x", "a b")).contains("reports[0].name")
}

test "a mistake is refused, and says where it is" {
  expect problem_after(":3", ":0").contains("a window has at least one day")
  expect problem_after(":3", ":9223372036854775807").contains("begins before the year 0")
  expect problem_after(`"fx","cash","fx"`, "") == "reports.json: risk has no feeds"
  expect problem_after(`"name"`, `"colour":1,"name"`).ends_with("column 14 isn't allowed here")
  expect problem_after(`"true"`, "").contains("needs a program")
  expect problem_after(`"name"`, `"timeout":"0s","name"`).contains("longer than 0s")
  expect problem_after(report, "{report},{report}") == "reports.json: two reports are named risk"
  expect problem_with(`{"reports":[]}`, "\n1 Jan")
    == "holidays.txt: line 2 doesn't begin with a date"

  week = json.encode(Weekday.all.map(day => day.name))
  expect problem_with(`{"reports":[],"weekend":` + week + "}")
    .contains("every day is in the weekend")
}

test "the weekend and the holidays come from the two files" {
  config = Config.parse(`{"reports":[],"weekend":["friday","saturday"]}`, "2027-01-05")
  expect config.calendar.business_days(date("2027-01-04"), date("2027-01-10"))
    == ["2027-01-04", "2027-01-06", "2027-01-07", "2027-01-10"].map(day => date(day))
}
