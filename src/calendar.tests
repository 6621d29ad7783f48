import ./samples { date }

test "weekends and holidays aren't business days" {
  calendar = Calendar { holidays: Set.of([date("2027-01-01")]) }
  expect calendar.business_days(date("2026-12-31"), date("2027-01-04"))
    == [date("2026-12-31"), date("2027-01-04")]
  expect calendar.business_days_before(date("2027-01-05"), 2) == date("2026-12-31")
}

test "the weekend can be other days" {
  calendar = Calendar { weekend: [:friday, :saturday] }
  expect calendar.business_days(date("2027-01-07"), date("2027-01-10"))
    == [date("2027-01-07"), date("2027-01-10")]
}

test "counting back stops at the first year" {
  expect Calendar {}.business_days_before(date("0000-01-31"), 100) is none
}

test "a holiday file can have names, comments and blank lines" {
  expect parse_holidays("# 2027\r\n2027-01-01 New Year's Day\r\n\r\n  2027-03-26\t\n")
    == Set.of([date("2027-01-01"), date("2027-03-26")])
  expect parse_holidays("2027-01-01\n2027-02-29\n") fails BadHoliday { line_number: 2 }
}
