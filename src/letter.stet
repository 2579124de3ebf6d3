// The words of a curator's message.
part proofs/letter

import unicode
import ./flagging {
  Policy, Reminder, flag, has_failed_latest_test, is_below, is_by_month_of, is_cut_short,
}
import ./lots { Lot }
import ./messages { Message }
import ./projection { has_three_dates, project }

// A mark beside a lot, which is explained below the table. They're in order of urgency.
table Note        | label: Str                      | meaning: Str {
  below_threshold | "below threshold"               | "the latest test fell short."
  never_tested    | "never tested"                  | "there's nothing to project from."
  too_few_tests   | "default slope (too few tests)" | "projected at the species' usual decline."
  no_decline      | "default slope (no decline)"    | "its tests are level or rising."
  slow_fit        | "default slope (slow fit)"      | "its own tests would give it longer."
}

fn notes(reminder: Reminder, policy: Policy) -> List<Note> {
  :tested(latest, basis) = reminder.evidence else return [:never_tested]
  var found: List<Note> = if is_below(latest, policy.threshold) { [:below_threshold] } else { [] }
  match basis {
    :fitted => {}
    :too_few_tests => found.push(:too_few_tests)
    :no_decline => found.push(:no_decline)
    :slow_fit => found.push(:slow_fit)
  }

  found
}

// A flagged lot has each mark just when the rule for that mark applies to it.
pub proof fn marks_follow_the_rules(lot: Lot, policy: Policy) {
  claim if flag(lot, policy) is some(reminder) {
    marks = notes(reminder, policy)
    is_tested = not lot.tests.is_empty()
    marks.has(:never_tested) == not is_tested
      and marks.has(:below_threshold) == has_failed_latest_test(lot, policy.threshold)
      and marks.has(:too_few_tests) == (is_tested and not has_three_dates(lot.tests))
      and marks.has(:no_decline)
        == (is_tested and project(lot, policy.threshold).basis == :no_decline)
      and marks.has(:slow_fit)
        == (is_tested
          and project(lot, policy.threshold).basis == :fitted
          and is_cut_short(lot, policy.threshold))
  }

  // A curator can take a date with no mark to come from the lot's own fit.
  claim if flag(lot, policy) is some(reminder) and notes(reminder, policy).is_empty() {
    own = project(lot, policy.threshold)
    own.basis == :fitted and is_by_month_of(own.crossing, reminder.due)
  }
}

fn row(reminder: Reminder, policy: Policy) -> List<Text> {
  claim result.size == 7
    and result[0] == "{reminder.due}"
    and result[1] == reminder.lot.id
    and result[4] == reminder.lot.seeds_remaining.with_commas()
  claim every note in notes(reminder, policy) { result[6].contains(note.label) } by {
    join_has_each_part(notes(reminder, policy).map(each => each.label.bytes), ", ", note.label)
  }

  lot = reminder.lot
  latest_test = match reminder.evidence {
    :never_tested => "-"
    :tested(test, _) => "{test.date} {test.germinated}/{test.sown}"
  }

  [
    "{reminder.due}",
    lot.id,
    lot.accession,
    lot.species.name,
    lot.seeds_remaining.with_commas(),
    latest_test,
    notes(reminder, policy).map(note => note.label).join(", "),
  ]
}

fn lots_table(message: Message, policy: Policy) -> Text {
  // Below the header there's a row for every reminder, in order, and no other.
  claim any unicode.format_table(rows, _) returned text {
    result == text
      and rows.size == 1 + message.reminders.size
      and every at, reminder in message.reminders { rows[1 + at] == row(reminder, policy) }
  }

  var rows: List<List<Text>> = [
    ["Due", "Lot", "Accession", "Species", "Seeds left", "Latest test", "Notes"],
  ]
  for reminder in message.reminders { rows.push(row(reminder, policy)) }
  unicode.format_table(rows, [:left, :left, :left, :left, :right])
}

// Explains the notes that the message uses.
fn legend(message: Message, policy: Policy) -> Text {
  var text = ""
  for note in Note.all {
    if message.reminders.any(reminder => notes(reminder, policy).has(note)) {
      text.add("* {note.label}: {note.meaning}\n")
    }
  }

  text
}

pub fn lot_count(message: Message) -> Text { message.reminders.size.with_noun("lot", "lots") }

pub fn subject(message: Message, policy: Policy) -> Text {
  "Seed regeneration: {lot_count(message)} due by {policy.horizon_end}"
}

pub fn body(message: Message, policy: Policy) -> Text {
  claim result.contains(lots_table(message, policy))

  """
    As of {policy.today}, these lots of yours are due for regrowing by {policy.horizon_end}.

    {lots_table(message, policy)}
    A lot is due from the month in which its germination is projected below {policy.threshold}%.
    {legend(message, policy)}
    """
}
