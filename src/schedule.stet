// Decides whether a lot is listed, to regrow or to test, and by which month.
part proofs/schedule

import time { Date }
import ./best_date { best_date, since_best }
import ./latest_tests {
  has_failed_latest_test, is_below, is_latest, latest_tests_stand_alone, without_history,
}
import ./lots { Lot }
import ./policy { GapYears, Policy }
import ./projection { follow_own_line }
import ./regrow_date {
  RegrowDate, is_projected_again, later_tests_end_alike, latest_tests_cap_the_month, regrow_date,
  tests_since_best_cap_the_month,
}

pub const min_gap_months = 12
const min_sown = 20
const max_sown = 100

// What a curator is asked to do.
pub type Task = regrow | regrow_for_low_stock | regrow_instead_of_test | retest(sow: Size)

// A lot that's listed. It has no `regrow_date` if it has no tests.
pub data Reminder { lot: Lot, due: Date, task: Task, regrow_date: RegrowDate? }

pub fn Reminder.is_for_test(self) -> Bool { @task is :retest(_) }

// Whether the lot has to be listed with any options. Since dates are rounded down to the month,
// that includes a lot that crosses just after the horizon, in the same month.
pub spec fn is_due(lot: Lot, policy: Policy) -> Bool {
  lot.tests.is_empty()
    or has_failed_latest_test(lot, policy.threshold)
    or regrow_date(lot, policy.threshold) is some(regrow) and regrow.month <= policy.horizon_end
}

// Whether, for all that's known, the lot is below the threshold by the end of the horizon.
pub spec fn needs_regrowing(lot: Lot, policy: Policy) -> Bool {
  lot.tests.is_empty()
    or has_failed_latest_test(lot, policy.threshold)
    or follow_own_line(lot, policy.threshold).crossing <= F64(policy.horizon_end.day_number())
}

spec fn month_number(date: Date) -> Int { 12 * date.year + date.month }

// The number of the month in which the next test is due.
spec fn test_month(latest: Date, regrow_by: Date, longest_gap: Int) -> Int {
  third = (month_number(regrow_by) - month_number(latest)).floor_div(3)
  month_number(latest) + min(max(third, 12), 12 * longest_gap)
}

// Whether `task` is a test of the right size, or regrowing for a lot that can't spare one.
spec fn is_test_of(task: Task, lot: Lot) -> Bool {
  if lot.seeds_remaining < 200 { return task is :regrow_instead_of_test }
  task is :retest(sow) and sow == min(lot.seeds_remaining, 1000) / 10
}

// Whether the lot is listed just if it's due, and then for regrowing on its regrow date.
spec fn is_listed_by_regrow_date(found: Reminder?, lot: Lot, policy: Policy) -> Bool {
  reminder = found else return not is_due(lot, policy)
  is_due(lot, policy)
    and reminder.task is :regrow
    and (reminder.regrow_date is none or reminder.regrow_date?.month == reminder.due)
}

// Whether the lot is listed just if its test's month is within the horizon, and then for that test.
spec fn is_listed_by_test_month(found: Reminder?, lot: Lot, month: Int, policy: Policy) -> Bool {
  reminder = found else return month > month_number(policy.horizon_end)
  month <= month_number(policy.horizon_end)
    and month_number(reminder.due) == month
    and is_test_of(reminder.task, lot)
}

// Returns how many seeds a test sows, or none if the lot can't spare one.
fn seeds_to_sow(lot: Lot) -> Size? {
  sow = min(lot.seeds_remaining / 10, max_sown)
  if sow < min_sown { none } else { sow }
}

// Returns the date on which the next test is due, or none if that's after the year 9999.
fn next_test_date(latest: Date, regrow_by: Date, longest_gap: GapYears) -> Date? {
  claim match result {
    some(due) => due.day == 1 and month_number(due) == test_month(latest, regrow_by, longest_gap)
    none => every date: Date {
      month_number(date) < test_month(latest, regrow_by, longest_gap)
    }
  }

  months_left = latest.year_month().months_until(regrow_by.year_month())
  latest.with_day(1).plus_months((months_left / 3).clamp(min_gap_months, 12 * longest_gap))
}

pub fn is_low(lot: Lot, policy: Policy) -> Bool {
  policy.min_seeds is some(count) and lot.seeds_remaining < count
}

// Returns what a lot with no tests is due for. It's always due this month.
fn untested_task(lot: Lot, policy: Policy) -> Task {
  if is_low(lot, policy) { return :regrow_for_low_stock }
  if policy.retest is none { return :regrow }
  sow = seeds_to_sow(lot) else return :regrow_instead_of_test
  :retest(sow)
}

// Returns when a tested lot is due and for what, or none if that isn't within the horizon.
fn tested_task(lot: Lot, regrow: RegrowDate, policy: Policy) -> (Date, Task)? {
  // A low lot is due now, unless its regrow date has passed: no lot is due later than it crosses.
  if is_low(lot, policy) {
    return (min(regrow.month, policy.this_month()), :regrow_for_low_stock)
  }

  is_flagged = regrow.month <= policy.horizon_end or is_below(regrow.latest, policy.threshold)
  if policy.retest is some(longest_gap)
      and next_test_date(regrow.latest.date, regrow.month, longest_gap) is some(test_date)
      and test_date <= policy.horizon_end {
    match seeds_to_sow(lot) {
      some(sow) => if not is_flagged { return (test_date, :retest(sow)) }
      // It's regrown when its test would have been, even if it's due later in its own right.
      none => if test_date < regrow.month { return (test_date, :regrow_instead_of_test) }
    }
  }

  if is_flagged { (regrow.month, :regrow) } else { none }
}

// Returns the lot's reminder, to regrow or to test, or none if neither is due within the horizon.
pub fn remind(lot: Lot, policy: Policy) -> Reminder? {
  // Whatever its task, a lot shows its own regrow date and the evidence for it.
  claim if result is some(reminder) {
    identical(reminder.lot, lot)
      and identical(reminder.regrow_date, regrow_date(lot, policy.threshold))
  }

  // No lot falls below the threshold unflagged, and no option drops a lot that's due.
  claim if needs_regrowing(lot, policy) or is_due(lot, policy) { result is not none }

  // No date, for a test or for regrowing, is later than the lot's regrow date.
  claim if result is some(reminder) {
    reminder.due.day == 1 and match reminder.regrow_date {
      some(regrow) => reminder.due <= regrow.month
      none => reminder.due == policy.today.with_day(1)
    }
  }

  // No lot goes past its longest gap unlisted.
  claim every test in lot.tests {
    if policy.retest is some(years)
        and is_latest(test, lot)
        and month_number(test.date) + 12 * years <= month_number(policy.horizon_end) {
      result is not none
    }
  }

  // No test takes more than a tenth of the seeds.
  claim if result is some(reminder) and reminder.task is :retest(sow) {
    10 * sow <= lot.seeds_remaining
  }

  // Every low lot is listed for regrowing, and is never called in for a test. No other is called
  // low.
  claim (policy.min_seeds is some(count) and lot.seeds_remaining < count)
    == (result is some(reminder) and reminder.task is :regrow_for_low_stock)

  // The rest give the date and the task in each case. A low lot is due this month, or on its regrow
  // date if that has passed.
  claim if is_low(lot, policy) and regrow_date(lot, policy.threshold) is some(regrow) {
    result?.due == min(policy.today.with_day(1), regrow.month)
  }

  claim if not is_low(lot, policy) and policy.retest is none {
    is_listed_by_regrow_date(result, lot, policy)
  }

  claim if not is_low(lot, policy) and policy.retest is not none and lot.tests.is_empty() {
    result is some(reminder) and is_test_of(reminder.task, lot)
  }

  // A tested lot that can spare a test gets one, unless it's already due. One that can't is due on
  // the earlier of its regrow date and its test's, and on a tie the regrow date counts.
  claim if not is_low(lot, policy)
      and policy.retest is some(years)
      and regrow_date(lot, policy.threshold) is some(regrow) {
    month = test_month(regrow.latest.date, regrow.month, years)
    keeps_its_row = if lot.seeds_remaining >= 200 {
      is_due(lot, policy)
    } else {
      month_number(regrow.month) <= month
    }

    if keeps_its_row {
      is_listed_by_regrow_date(result, lot, policy)
    } else {
      is_listed_by_test_month(result, lot, month, policy)
    }
  }

  regrow = regrow_date(lot, policy.threshold)
  (due, task) = match regrow {
    some(found) => try tested_task(lot, found, policy)
    none => (policy.this_month(), untested_task(lot, policy))
  }

  Reminder { lot, due, task, regrow_date: regrow }
}
