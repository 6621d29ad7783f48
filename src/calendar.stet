// The team's calendar, which says what dates are business days.
import time { Date, date_of_epoch_day, epoch_day }

pub table Weekday | number: Int {
  monday          | 1
  tuesday         | 2
  wednesday       | 3
  thursday        | 4
  friday          | 5
  saturday        | 6
  sunday          | 7
}

pub data Calendar { weekend: List<Weekday> = [:saturday, :sunday], holidays: Set<Date> = Set() }

pub fn Calendar.is_business_day(self, date: Date) -> Bool {
  claim result == (not @holidays.has(date) and not @weekend.has(Weekday.all[date.weekday() - 1]))

  not @holidays.has(date) and not @weekend.any(day => day.number == date.weekday())
}

// How many business days there are before this date. So consecutive business days have consecutive
// positions, whatever lies between them.
pub spec fn Calendar.position(self, date: Date) -> Int { @count_before(epoch_day(date)) }

const first_epoch_day = -719_528  // 0000-01-01

spec fn Calendar.count_before(self, day: Int) -> Int {
  decreases day - first_epoch_day
  claim result >= 0

  if day <= first_epoch_day { return 0 }
  @count_before(day - 1) + if @is_business_day(date_of_epoch_day(day - 1)) { 1 } else { 0 }
}

// Lists the business days from `first` to `last`, including both.
pub fn Calendar.business_days(self, first: Date, last: Date) -> List<Date> {
  claim every date: Date {
    result.has(date) == (first <= date <= last and @is_business_day(date))
  }

  claim every i, date in result { @position(date) == @position(first) + i }

  proof filtered_positions(self, first.through(last), epoch_day(first))
  first.through(last).filter(date => @is_business_day(date))
}

// Lists the business days from `first` to `last`, but stops once it has `count` of them.
pub fn Calendar.first_business_days(self, first: Date, last: Date, count: Int) -> List<Date> {
  claim every date: Date {
    result.has(date)
      == (first <= date <= last
        and @is_business_day(date)
        and @position(date) < @position(first) + count)
  }

  claim every i, date in result { @position(date) == @position(first) + i }

  var days = List<Date>(), day = first
  while day <= last and days.size < count {
    invariant first <= day and @position(day) == @position(first) + days.size
    invariant every date: Date {
      days.has(date) == (first <= date < day and date <= last and @is_business_day(date))
    }

    if @is_business_day(day) { days.push(day) }
    day = day.plus_days(1) else break
  }

  days
}

// Returns the date that's `count` business days before this one, or none if that's before year 0.
pub fn Calendar.business_days_before(self, date: Date, count: Int) -> Date? {
  claim if count >= 0 { (result is none) == (@position(date) < count) }
  claim if count >= 0 and result is some(found) {
    @position(found) == @position(date) - count
      and if count == 0 { found == date } else { @is_business_day(found) }
  }

  var day = date, left = count
  while left > 0 {
    invariant @position(day) - left == @position(date) - count
    invariant left > 0 or (if count <= 0 { day == date } else { @is_business_day(day) })

    day = try day.plus_days(-1)
    if @is_business_day(day) { left -= 1 }
  }

  day
}

// Counts the business days before this date, going back until one fails the test, up to a limit.
pub fn Calendar.count_back_while(self, date: Date, limit: Int, passes: fn(Date) -> Bool) -> Int {
  proved require limit >= 0
  claim 0 <= result <= limit and result <= @position(date)
  claim every other: Date {
    if @is_business_day(other) and 0 < @position(date) - @position(other) <= result {
      passes(other)
    }
  }

  claim result == limit or result == @position(date) or any other: Date {
    @is_business_day(other)
      and @position(other) == @position(date) - result - 1
      and not passes(other)
  }

  var day = date, count = 0
  while count < limit and @business_days_before(day, 1) is some(previous) and passes(previous) {
    invariant 0 <= count <= limit and @position(day) == @position(date) - count

    day = previous
    count += 1
  }

  count
}

// Splits business days that are in order into stretches that skip no business day.
pub fn Calendar.stretches(self, dates: [Date]) -> List<List<Date>> {
  var stretches = List<List<Date>>()
  for index, date in dates {
    if index == 0 or @business_days_before(date, 1) != dates[index - 1] { stretches.push([]) }
    stretches[stretches.size - 1].push(date)
  }

  stretches
}

pub data BadHoliday { line_number: Int }

// Each line has a date, and may have a name after it. Blank lines and those that begin with # are
// skipped.
pub fn parse_holidays(text: Str) -> Set<Date> {
  var holidays = Set<Date>()
  for index, line in text.lines() {
    word = line.words().first() else continue
    if word.starts_with("#") { continue }
    holidays.add(Date.parse(word) else fail BadHoliday { line_number: index + 1 })
  }

  holidays
}

// Business days are in the same order as their positions.
pub proof fn positions_are_in_order(calendar: Calendar, a: Date, b: Date) {
  about calendar.position(a), calendar.position(b)
  claim if a <= b { calendar.position(a) <= calendar.position(b) }
  claim if a < b and calendar.is_business_day(a) { calendar.position(a) < calendar.position(b) }

  time.epoch_day_round_trip(a)
}

// The business days among consecutive dates have consecutive positions.
proof fn filtered_positions(calendar: Calendar, dates: [Date], start: Int) {
  require start >= first_epoch_day
  require every i, date in dates { epoch_day(date) == start + i }

  spec open = dates.filter(date => calendar.is_business_day(date))
  claim open.size == calendar.count_before(start + dates.size) - calendar.count_before(start)
  claim every i, date in open { calendar.position(date) == calendar.count_before(start) + i }

  if dates.last() is some(last) {
    time.epoch_day_round_trip(last)
    filtered_positions(calendar, dates[..dates.size - 1], start)
  }
}
