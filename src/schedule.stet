// Decides whether a lot is due for a germination test, or is short of seeds, and by which month.
part proofs/schedule

import time { Date }
import ./best_date { best_date, since_best }
import ./flagging { Reminder, Task, flag, is_projected_again }
import ./latest_tests { has_failed_latest_test, is_latest, without_history }
import ./lots { Lot }
import ./policy { GapYears, Policy }
import ./projection { project }

pub const min_gap_months = 12
const min_sown = 20
const max_sown = 100

const end_of_calendar = Date { year: 9999, month: 12, day: 31 }

spec fn month_number(date: Date) -> Int { 12 * date.year + date.month }

// The number of the month in which the next test is due.
spec fn test_month(latest: Date, regrow_date: Date, longest_gap: Int) -> Int {
  third = (month_number(regrow_date) - month_number(latest)).floor_div(3)
  month_number(latest) + min(max(third, 12), 12 * longest_gap)
}

// Whether `task` is a test of the right size, or regrowing for a lot that can't spare one.
spec fn is_test_of(task: Task, lot: Lot) -> Bool {
  if lot.seeds_remaining < 200 { return task is :regrow_instead_of_test }
  task is :retest(sow) and sow == min(lot.seeds_remaining, 1000) / 10
}

// Returns a test of the lot, or its regrowing if it can't spare the seeds.
fn test_or_regrow(lot: Lot) -> Task {
  sow = min(lot.seeds_remaining / 10, max_sown)
  if sow < min_sown { :regrow_instead_of_test } else { :retest(sow) }
}

// Returns the date on which the next test is due, or none if that's after the year 9999.
fn next_test_date(latest: Date, regrow_date: Date, longest_gap: GapYears) -> Date? {
  claim match result {
    some(due) => due.day == 1 and month_number(due) == test_month(latest, regrow_date, longest_gap)
    none => test_month(latest, regrow_date, longest_gap) > month_number(end_of_calendar)
  }

  months_left = latest.year_month().months_until(regrow_date.year_month())
  latest.with_day(1).plus_months((months_left / 3).clamp(min_gap_months, 12 * longest_gap))
}

// Returns the reminder to regrow that the lot would get with a long enough horizon.
pub fn eventual_regrowing(lot: Lot, policy: Policy) -> Reminder {
  // Any horizon that's long enough gives the same one.
  claim identical(flag(lot, Policy { ..policy, horizon_end: end_of_calendar }), some(result))
  claim if flag(lot, policy) is some(flagged) {
    identical(flagged, result)
  } else {
    result.due > policy.horizon_end
  }

  flag(lot, Policy { ..policy, horizon_end: end_of_calendar })
    else panic("every lot is due by the end of the calendar")
}

// This rules out the panic above.
pub proof fn every_lot_has_a_regrow_date(lot: Lot, policy: Policy) {
  claim if flag(lot, Policy { ..policy, horizon_end: end_of_calendar }) returns found {
    found is not none
  }
}

// Returns the reminder for the lot's next test, or none if that isn't due within the horizon.
fn next_test(lot: Lot, policy: Policy, longest_gap: GapYears) -> Reminder? {
  regrowing = eventual_regrowing(lot, policy)
  latest = regrowing.regrow_date?.latest
    else return Reminder { ..regrowing, task: test_or_regrow(lot) }
  due = try next_test_date(latest.date, regrowing.due, longest_gap)
  if due > policy.horizon_end { return none }
  Reminder { ..regrowing, due, task: test_or_regrow(lot) }
}

// A lot that can't spare a test is due for regrowing when its test would have been, even if it's
// due later in its own right.
fn limit_by_test_date(take flagged: Reminder, longest_gap: GapYears) -> Reminder {
  if test_or_regrow(flagged.lot) is :retest(_) { return flagged }
  latest = flagged.regrow_date?.latest else return flagged
  if next_test_date(latest.date, flagged.due, longest_gap) is some(due) and due < flagged.due {
    return Reminder { ..flagged, due, task: :regrow_instead_of_test }
  }

  flagged
}

pub fn is_low(lot: Lot, policy: Policy) -> Bool {
  policy.min_seeds is some(count) and lot.seeds_remaining < count
}

// A low lot is due now, unless its regrow date has passed: no lot is due later than it crosses.
fn low_stock_regrowing(lot: Lot, policy: Policy) -> Reminder {
  regrowing = eventual_regrowing(lot, policy)
  due = min(regrowing.due, policy.today.with_day(1))
  Reminder { ..regrowing, due, task: :regrow_for_low_stock }
}

// Returns the lot's reminder, to regrow or to test, or none if neither is due within the horizon.
pub fn remind(lot: Lot, policy: Policy) -> Reminder? {
  claim if policy.retest is none and not is_low(lot, policy) {
    identical(result, flag(lot, policy))
  }

  // No date, for a test or for regrowing, is later than the lot's regrow date.
  claim if result is some(reminder) {
    identical(reminder.lot, lot)
      and reminder.due.day == 1
      and reminder.due <= eventual_regrowing(lot, policy).due
  }

  // Whatever its task, a lot shows the evidence for its regrow date.
  claim if result is some(reminder) {
    identical(reminder.regrow_date, eventual_regrowing(lot, policy).regrow_date)
  }

  // Asking for tests never drops a lot, or makes its date later.
  claim if flag(lot, policy) is some(flagged) {
    result is some(reminder) and reminder.due <= flagged.due
  }

  // No lot goes past its longest gap unlisted.
  claim every test in lot.tests {
    if policy.retest is some(years)
        and is_latest(test, lot)
        and month_number(test.date) + 12 * years <= month_number(policy.horizon_end) {
      result is not none
    }
  }

  // No test takes more than a tenth of the seeds.
  claim if result is some(reminder) and reminder.task is :retest(sow) {
    10 * sow <= lot.seeds_remaining
  }

  // Every low lot is listed for regrowing, and is never called in for a test. It's due this month,
  // or on its regrow date if that has passed.
  claim if policy.min_seeds is some(count) and lot.seeds_remaining < count {
    regrowing = eventual_regrowing(lot, policy)
    result is some(reminder)
      and reminder.task is :regrow_for_low_stock
      and reminder.due == min(policy.today.with_day(1), regrowing.due)
  }

  // No other lot is called low.
  claim if result is some(reminder) and reminder.task is :regrow_for_low_stock {
    policy.min_seeds is some(count) and lot.seeds_remaining < count
  }

  // A tested lot that's already due keeps its row, if it can spare a test.
  claim if not lot.tests.is_empty()
      and not is_low(lot, policy)
      and lot.seeds_remaining >= 200
      and flag(lot, policy) is some(flagged) {
    identical(result, some(flagged))
  }

  // One that can't is due on the earlier of its regrow date and its test's, and on a tie the regrow
  // date counts.
  claim every test in lot.tests {
    if policy.retest is some(years)
        and is_latest(test, lot)
        and not is_low(lot, policy)
        and lot.seeds_remaining < 200 {
      regrowing = eventual_regrowing(lot, policy)
      month = test_month(test.date, regrowing.due, years)
      if month >= month_number(regrowing.due) {
        identical(result, flag(lot, policy))
      } else if result is some(reminder) {
        month_number(reminder.due) == month and reminder.task is :regrow_instead_of_test
      } else {
        month > month_number(policy.horizon_end)
      }
    }
  }

  // A tested lot that isn't due is listed just when the schedule puts its test within the horizon.
  claim every test in lot.tests {
    if policy.retest is some(years)
        and is_latest(test, lot)
        and not is_low(lot, policy)
        and flag(lot, policy) is none {
      regrowing = eventual_regrowing(lot, policy)
      month = test_month(test.date, regrowing.due, years)
      if month <= month_number(policy.horizon_end) {
        result is some(reminder)
          and month_number(reminder.due) == month
          and is_test_of(reminder.task, lot)
      } else {
        result is none
      }
    }
  }

  claim if policy.retest is not none and lot.tests.is_empty() and not is_low(lot, policy) {
    result is some(reminder)
      and reminder.due == policy.today.with_day(1)
      and is_test_of(reminder.task, lot)
  }

  if is_low(lot, policy) { return low_stock_regrowing(lot, policy) }

  longest_gap = policy.retest else return flag(lot, policy)
  if not lot.tests.is_empty() and flag(lot, policy) is some(flagged) {
    return limit_by_test_date(flagged, longest_gap)
  }

  next_test(lot, policy, longest_gap)
}

// A minimum of seeds changes nothing for a lot that has that many.
pub proof fn minimum_leaves_other_lots_alone(lot: Lot, policy: Policy) {
  claim if policy.min_seeds is some(count) and lot.seeds_remaining >= count {
    identical(remind(lot, policy), remind(lot, Policy { ..policy, min_seeds: none }))
  }
}

// Asking for tests changes nothing for a low lot.
pub proof fn tests_leave_low_lots_alone(lot: Lot, policy: Policy) {
  claim if is_low(lot, policy) {
    identical(remind(lot, policy), remind(lot, Policy { ..policy, retest: none }))
  }
}

// A lot that can't spare a test stays listed as the horizon gets longer, and its date never moves.
pub proof fn longer_horizon_keeps_the_date(lot: Lot, policy: Policy, later_end: Date) {
  require lot.seeds_remaining < 200, later_end >= policy.horizon_end

  claim if remind(lot, policy) is some(reminder)
      and remind(lot, Policy { ..policy, horizon_end: later_end }) returns found {
    found is some(later) and later.due == reminder.due
  }
}

// With tests or a minimum of seeds asked for too, a lot's earlier rows can't hide it, or put off
// its test or its regrowing.
pub proof fn earlier_tests_never_delay(lot: Lot, policy: Policy) {
  require not has_failed_latest_test(lot, policy.threshold)

  claim if remind(lot, policy) returns found
      and remind(without_history(lot), policy) is some(limit) {
    found is some(reminder)
      and (reminder.due <= limit.due or limit.is_for_test() and reminder.task is :regrow)
  }

  alone = without_history(lot)
  flagging.latest_tests_stand_alone(lot, alone, policy.threshold)
  flagging.earlier_tests_never_delay(lot, policy)
  flagging.earlier_tests_never_delay(lot, Policy { ..policy, horizon_end: end_of_calendar })
  if not lot.tests.is_empty() { earlier_regrowing_is_listed_no_later(lot, alone, policy) }
}

// Nor can those from before its best date, if the rest are enough for a fit.
pub proof fn tests_before_the_best_never_delay(lot: Lot, recent: Lot, policy: Policy) {
  require identical(recent, since_best(lot)), is_projected_again(lot, policy.threshold)

  claim if remind(lot, policy) returns found and remind(recent, policy) is some(limit) {
    found is some(reminder)
      and (reminder.due <= limit.due or limit.is_for_test() and reminder.task is :regrow)
  }

  if best_date(lot.tests) is some(best) {
    flagging.later_tests_end_alike(lot, recent, best, policy.threshold)
  }

  flagging.tests_before_the_best_never_delay(lot, recent, policy)
  flagging.tests_before_the_best_never_delay(lot, recent, Policy {
    ..policy,
    horizon_end: end_of_calendar,
  })

  earlier_regrowing_is_listed_no_later(lot, recent, policy)
}

// A lot whose fit is below the threshold on its latest date is listed for regrowing, whatever the
// options.
pub proof fn fit_below_threshold_is_listed(lot: Lot, policy: Policy) {
  require not lot.tests.is_empty(), every test in lot.tests { test.date <= policy.horizon_end }

  claim if project(lot, policy.threshold).is_fit_below and remind(lot, policy) returns found {
    found is some(reminder) and not reminder.is_for_test()
  }
}
