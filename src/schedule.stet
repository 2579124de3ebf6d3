// Decides whether a lot is due for a germination test, and by which month.
import time { Date }
import ./flagging { GapYears, Policy, Reminder, Task, cut_short, flag, without_history }
import ./lots { Lot }

pub const min_gap_months = 12
const min_sown = 20
const max_sown = 100

const end_of_calendar = Date { year: 9999, month: 12, day: 31 }

// Returns a test of the lot, or its regrowing if it can't spare the seeds.
fn test_or_regrow(lot: Lot, regrow_date: Date?) -> Task {
  sow = min(lot.seeds_remaining / 10, max_sown)
  if sow < min_sown { :regrow_instead_of_test } else { :retest(sow, regrow_date) }
}

// Returns the date on which the next test is due, or none if that's after the year 9999.
fn next_test_date(latest: Date, regrow_date: Date, longest_gap: GapYears) -> Date? {
  months_left = latest.year_month().months_until(regrow_date.year_month())
  latest.with_day(1).plus_months((months_left / 3).clamp(min_gap_months, 12 * longest_gap))
}

// Returns the reminder to regrow that the lot would get with a long enough horizon.
fn eventual_regrowing(lot: Lot, policy: Policy) -> Reminder {
  flag(lot, Policy { ..policy, horizon_end: end_of_calendar })
    else panic("every lot is due by the end of the calendar")
}

// Returns the reminder for the lot's next test, or none if that isn't due within the horizon.
fn next_test(lot: Lot, policy: Policy, longest_gap: GapYears) -> Reminder? {
  regrowing = eventual_regrowing(lot, policy)
  :tested(latest, _) = regrowing.evidence
    else return Reminder { ..regrowing, task: test_or_regrow(lot, none) }
  due = try next_test_date(latest.date, regrowing.due, longest_gap)
  if due > policy.horizon_end { return none }
  Reminder { ..regrowing, due, task: test_or_regrow(lot, regrowing.due) }
}

// A lot that can't spare a test is due for regrowing when its test would have been. Earlier tests
// that make it due in its own right mustn't put that off, so it gets the earlier of the two dates.
fn limit_by_latest_tests(
  take flagged: Reminder,
  policy: Policy,
  longest_gap: GapYears,
) -> Reminder {
  if test_or_regrow(flagged.lot, none) is :retest(_, _) { return flagged }
  :tested(latest, basis) = flagged.evidence else return flagged
  alone = without_history(flagged.lot)
  if flag(alone, policy) is none
      and next_test(alone, policy, longest_gap) is some(limit)
      and limit.due < flagged.due {
    return Reminder { ..limit, lot: flagged.lot, evidence: :tested(latest, cut_short(basis)) }
  }

  flagged
}

// Returns the lot's reminder, to regrow or to test, or none if neither is due within the horizon.
pub fn remind(lot: Lot, policy: Policy) -> Reminder? {
  longest_gap = policy.retest else return flag(lot, policy)
  if not lot.tests.is_empty() and flag(lot, policy) is some(flagged) {
    return limit_by_latest_tests(flagged, policy, longest_gap)
  }

  next_test(lot, policy, longest_gap)
}
