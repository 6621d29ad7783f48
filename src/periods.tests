import ./samples { date }

fn period(text: Str) -> Period { Period.read(text) else panic("{text} isn't a period") }

fn dates_of(cadence: Cadence, name: Str) -> List<Text> {
  calendar = Calendar { holidays: Set.of([date("2027-01-01")]) }
  cadence.dates(period(name), calendar).map(day => "{day}")
}

test "a rolling window reaches back over weekends, holidays and the end of a year" {
  expect dates_of(:rolling(3), "2027-01-05") == ["2026-12-31", "2027-01-04", "2027-01-05"]
  expect dates_of(:rolling(1), "2027-01-05") == dates_of(:daily, "2027-01-05")
}

test "a month covers its business days, including a leap day" {
  january = dates_of(:monthly, "2027-01")
  expect january.size == 20 and january[0] == "2027-01-04" and january[19] == "2027-01-29"
  expect dates_of(:monthly, "2028-02").last() == "2028-02-29"
}

test "a day off, or a period of the wrong kind, covers nothing" {
  expect dates_of(each(:daily, :rolling(3)), each("2027-01-01", "2027-01-02", "2027-01")).is_empty()
  expect dates_of(:monthly, "2027-01-04").is_empty()
}

test "a period's name reads back" (original: Period) {
  expect Period.read("{original}") == original
}

type Offset = Int where 0 <= it < 70
type SmallWindow = Int where 1 <= it <= 30

fn day_at(offset: Int) -> Date {
  date("2026-12-10").plus_days(offset) else panic("it's in range")
}

test "a window has just as many business days as it should" (
  size: SmallWindow,
  holidays: List<Offset>,
  offset: Offset,
) {
  calendar = Calendar { holidays: Set.of(holidays.map(day_at)) }
  last = day_at(offset)
  if not calendar.is_business_day(last) { return }
  so_far = calendar.business_days(day_at(-60), last)
  expect Cadence.rolling(size).dates(:day(last), calendar) == so_far.last_items(size)
}

test "the periods that cover a date are those whose dates include it" (
  size: SmallWindow,
  holidays: List<Offset>,
  offset: Offset,
) {
  calendar = Calendar { holidays: Set.of(holidays.map(day_at)) }
  day = day_at(offset)
  if not calendar.is_business_day(day) { return }
  horizon = day_at(70)
  for cadence in [Cadence.daily, Cadence.monthly, Cadence.rolling(size)] {
    all = cadence.periods(day_at(0), horizon, calendar)
    expect cadence.periods_covering(day, horizon, calendar)
      == all.filter(candidate => cadence.dates(candidate, calendar).has(day))
  }
}

test "a late day completes just the periods that have it and no gap" (
  size: SmallWindow,
  holidays: List<Offset>,
  gaps: List<Offset>,
  offset: Offset,
) {
  calendar = Calendar { holidays: Set.of(holidays.map(day_at)) }
  (day, missing, horizon) = (day_at(offset), gaps.map(day_at), day_at(70))
  if not calendar.is_business_day(day) { return }
  for cadence in [Cadence.daily, Cadence.monthly, Cadence.rolling(size)] {
    expected = cadence.periods(day_at(0), horizon, calendar).filter(candidate => {
      dates = cadence.dates(candidate, calendar)
      dates.has(day) and not missing.any(gap => dates.has(gap))
    })

    expect cadence.complete_periods_covering(
      day,
      horizon,
      calendar,
      other => not missing.has(other),
    ) == expected
  }
}
