// Rounds a crossing, which is in days since 1970, down to a month of the calendar.
import time { Date, DayNumber }

// The days of 0000-01-01 and 9999-12-31, between which a Date lies.
pub const first_day = -719_528
pub const last_day = 2_932_896

// Returns the day on which `crossing` falls, or the nearest end of the calendar.
pub fn day_of(crossing: F64) -> DayNumber {
  require not crossing.is_nan()

  claim result == first_day or F64(result) <= crossing
  claim if F64(first_day) <= crossing <= F64(last_day) { F64(result) == crossing.floor() }
  claim every day: DayNumber {
    if crossing <= F64(day) { result <= day }
  }

  claim every day: DayNumber {
    if day > first_day { (result < day) == (crossing.floor() < F64(day)) }
  }

  crossing.floor().to_int_clamped(first_day, last_day)
}

// Returns the first of the month that has this day.
pub fn month_of(day: DayNumber) -> Date {
  claim result.day == 1
  claim 0 <= day - result.day_number() < time.days_in_month(result.year, result.month)
  claim every date: Date { (result <= date) == (day < day_after_month(date)) } by {
    time.epoch_day_is_monotonic(result, date)
    time.epoch_day_is_monotonic(date, result)
  }

  Date.from_day_number(day).with_day(1)
}

// The day after the month that has this date.
pub spec fn day_after_month(date: Date) -> Int {
  date.day_number() - date.day + time.days_in_month(date.year, date.month) + 1
}

// Whether `crossing` is in the month of `date` or before it. The calendar's last month stands for
// all later time too.
pub spec fn is_by_month_of(crossing: F64, date: Date) -> Bool {
  day_after_month(date) > last_day or crossing.floor() < F64(day_after_month(date))
}
