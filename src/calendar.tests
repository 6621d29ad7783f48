import ./samples { date }

test "weekends and holidays aren't business days" {
  calendar = Calendar { holidays: Set.of([date("2027-01-01")]) }
  expect calendar.business_days(date("2026-12-31"), date("2027-01-04"))
    == [date("2026-12-31"), date("2027-01-04")]
  expect calendar.business_days_before(date("2027-01-05"), 2) == date("2026-12-31")
}

test "the weekend can be other days" {
  calendar = Calendar { weekend: [:friday, :saturday] }
  expect calendar.business_days(date("2027-01-07"), date("2027-01-10"))
    == [date("2027-01-07"), date("2027-01-10")]
}

test "counting back stops at the first year" {
  expect Calendar {}.business_days_before(date("0000-01-31"), 100) is none
}

test "a holiday file can have names, comments and blank lines" {
  expect parse_holidays("# 2027\r\n2027-01-01 New Year's Day\r\n\r\n  2027-03-26\t\n")
    == Set.of([date("2027-01-01"), date("2027-03-26")])
  expect parse_holidays("2027-01-01\n2027-02-29\n") fails BadHoliday { line_number: 2 }
}

test "each name for a day of the weekend means that day" {
  (day, off) = each(
    (Weekday.monday, "2027-01-04"),
    (Weekday.tuesday, "2027-01-05"),
    (Weekday.wednesday, "2027-01-06"),
    (Weekday.thursday, "2027-01-07"),
    (Weekday.friday, "2027-01-08"),
    (Weekday.saturday, "2027-01-09"),
    (Weekday.sunday, "2027-01-10"),
  )
  week = date("2027-01-04").through(date("2027-01-10"))
  expect week.filter(other => not Calendar { weekend: [day] }.is_business_day(other)) == [date(off)]
}

test "no holiday in a long file is dropped" {
  days = date("2027-01-01").through(date("2029-12-31"))
  expect parse_holidays(days.map(day => "{day} Holiday\n").join("")) == Set.of(days)
}
