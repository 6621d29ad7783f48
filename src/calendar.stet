// The team's calendar, which says what dates are business days.
import time { Date }

pub table Weekday | number: Int {
  monday          | 1
  tuesday         | 2
  wednesday       | 3
  thursday        | 4
  friday          | 5
  saturday        | 6
  sunday          | 7
}

pub data Calendar { weekend: List<Weekday> = [:saturday, :sunday], holidays: Set<Date> = Set() }

pub fn Calendar.is_business_day(self, date: Date) -> Bool {
  not @holidays.has(date) and not @weekend.any(day => day.number == date.weekday())
}

// Lists the business days from `first` to `last`, including both.
pub fn Calendar.business_days(self, first: Date, last: Date) -> List<Date> {
  first.through(last).filter(date => @is_business_day(date))
}

// Returns the date that's `count` business days before this one, or none if that's before year 0.
pub fn Calendar.business_days_before(self, date: Date, count: Int) -> Date? {
  var day = date, left = count
  while left > 0 {
    day = try day.plus_days(-1)
    if @is_business_day(day) { left -= 1 }
  }

  day
}

// Splits business days that are in order into stretches that skip no business day.
pub fn Calendar.stretches(self, dates: [Date]) -> List<List<Date>> {
  var stretches = List<List<Date>>()
  for index, date in dates {
    if index == 0 or @business_days_before(date, 1) != dates[index - 1] { stretches.push([]) }
    stretches[stretches.size - 1].push(date)
  }

  stretches
}

pub data BadHoliday { line_number: Int }

// Each line has a date, and may have a name after it. Blank lines and those that begin with # are
// skipped.
pub fn parse_holidays(text: Str) -> Set<Date> {
  var holidays = Set<Date>()
  for index, line in text.lines() {
    word = line.words().first() else continue
    if word.starts_with("#") { continue }
    holidays.add(Date.parse(word) else fail BadHoliday { line_number: index + 1 })
  }

  holidays
}
