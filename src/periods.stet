// Which periods a report has, and which business days each one covers.
import bytes { Bytes }
import json { Json }
import time { Date, YearMonth }
import ./calendar { Calendar }

// A rolling report has a period for each business day, which covers that many business days.
pub type Cadence = daily | monthly | rolling(WindowSize)
pub type WindowSize = Int where it >= 1, "a window has at least one day"

// A rolling period is named by its last day.
pub type Period = day(Date) | month(YearMonth)

pub Period is Shown {
  fn text(self) -> Text {
    match self {
      :day(date) => "{date}"
      :month(month) => "{month}"
    }
  }
}

pub Period is FromText {
  fn read(text: Str) -> Period? {
    if Date.parse(text) is some(date) { :day(date) } else { :month(try YearMonth.parse(text)) }
  }
}

// One report for one period.
pub data Job { report: Text, period: Period }

pub Job is Bytes, Json

pub Job is Shown {
  fn text(self) -> Text { "{@report} {@period}" }
}

// A report's periods from `first` to `last`, including both.
pub data Span { report: Text, first: Period, last: Period }

// A report whose cadence has changed has had both days and months, which a span doesn't mix.
pub fn Span.has(self, job: Job) -> Bool {
  job.report == @report
    and job.period.is_month() == @first.is_month()
    and @first.first_day() <= job.period.first_day() <= @last.first_day()
}

pub fn Period.is_month(self) -> Bool { self is :month(_) }

pub fn Period.first_day(self) -> Date {
  match self {
    :day(date) => date
    :month(month) => month.first_day()
  }
}

pub fn Period.last_day(self) -> Date {
  match self {
    :day(date) => date
    :month(month) => month.last_day()
  }
}

// Whether a cadence has this period, and the period's figures include this date's.
pub spec fn Cadence.covers(self, period: Period, date: Date, calendar: Calendar) -> Bool {
  calendar.is_business_day(date) and match (self, period) {
    (:daily, :day(day)) => date == day
    (:monthly, :month(month)) => date.year == month.year and date.month == month.month
    (:rolling(size), :day(last)) => {
      calendar.is_business_day(last)
        and 0 <= calendar.position(last) - calendar.position(date) < size
    }
    else => false
  }
}

// Whether a cadence has this period, and its day has come. A month's is its first business day.
pub spec fn Cadence.has_begun(self, period: Period, today: Date, calendar: Calendar) -> Bool {
  any day: Date {
    period.first_day() <= day <= today and @covers(period, day, calendar)
  }
}

// A window can't reach back before the year 0.
pub spec fn Cadence.has_room(self, last: Date, calendar: Calendar) -> Bool {
  if self is :rolling(size) { calendar.position(last) >= size - 1 }
}

// Lists the business days that a period covers, in order. It's empty if the cadence has no such
// period.
pub fn Cadence.dates(self, period: Period, calendar: Calendar) -> List<Date> {
  claim every date: Date {
    result.has(date) == (@covers(period, date, calendar) and @has_room(period.last_day(), calendar))
  }

  // No day is counted twice, and a window is never short.
  claim every i in 1..result.size { result[i - 1] < result[i] }
  claim if self is :rolling(size) { result.size == 0 or result.size == size }

  match (self, period) {
    (:daily, :day(date)) => calendar.business_days(date, date)
    (:monthly, :month(month)) => calendar.business_days(month.first_day(), month.last_day())
    (:rolling(size), :day(last)) if calendar.is_business_day(last) => {
      first = calendar.business_days_before(last, size - 1) else return []
      calendar.business_days(first, last)
    }
    else => []
  }
}

// Lists the period of each business day from `first` to `last`, in order and with no repeats.
pub fn Cadence.periods(self, first: Date, last: Date, calendar: Calendar) -> List<Period> {
  claim if first == @period_of(first).first_day() {
    every period: Period {
      result.has(period) == (period.first_day() >= first and @has_begun(period, last, calendar))
    }
  }

  days = calendar.business_days(first, last)
  var periods = days.map(date => @period_of(date))
  periods.dedup()
  prove every day in days { periods.has(@period_of(day)) }
  prove every period in periods {
    any day in days { period == @period_of(day) }
  }

  prove if first == @period_of(first).first_day() {
    every day: Date { (@period_of(day).first_day() >= first) == (day >= first) }
  }

  periods
}

// Lists the periods that cover a business day, leaving out any that are named for a day after
// `horizon`.
pub fn Cadence.periods_covering(
  self,
  date: Date,
  horizon: Date,
  calendar: Calendar,
) -> List<Period> {
  claim if calendar.is_business_day(date) and date <= horizon {
    every period: Period {
      result.has(period) == (@covers(period, date, calendar) and period.first_day() <= horizon)
    }
  }

  :rolling(size) = self else return [@period_of(date)]
  calendar.first_business_days(date, horizon, size).map(last => :day(last))
}

// Lists the periods that cover a business day and whose days have all arrived, leaving out any that
// are named for a day after `horizon`. Windows overlap, so this looks at each day once, and not
// once for each window.
pub fn Cadence.complete_periods_covering(
  self,
  date: Date,
  horizon: Date,
  calendar: Calendar,
  has_arrived: fn(Date) -> Bool,
) -> List<Period> {
  claim if calendar.is_business_day(date) and date <= horizon {
    every period: Period {
      if @has_room(period.last_day(), calendar) {
        result.has(period)
          == (@covers(period, date, calendar)
            and period.first_day() <= horizon
            and every day: Date {
              if @covers(period, day, calendar) { has_arrived(day) }
            })
      }
    }
  }

  if not has_arrived(date) { return [] }
  :rolling(size) = self else {
    period = @period_of(date)
    return if @dates(period, calendar).all(has_arrived) { [period] } else { [] }
  }

  // The windows have to fit between the gaps on either side of the date.
  earlier = calendar.count_back_while(date, size - 1, has_arrived)
  later = calendar.first_business_days(date, horizon, size)
  start = size - 1 - earlier
  end = later.find_where(day => not has_arrived(day)) else later.size
  if start < end { later[start..end].map(last => :day(last)) } else { [] }
}

pub fn Cadence.period_of(self, date: Date) -> Period {
  match self {
    :daily | :rolling(_) => :day(date)
    :monthly => :month(date.year_month())
  }
}
