// The words of a curator's message.
part proofs/letter

import unicode { Align }
import ./best_date { since_best }
import ./latest_tests { has_failed_latest_test, is_below }
import ./lots { Lot }
import ./messages { Message }
import ./months { is_by_month_of }
import ./policy { Policy }
import ./projection { follow_own_line, has_three_dates }
import ./regrow_date { has_poor_record, is_cut_short, is_earlier_since_best }
import ./schedule { Reminder, is_low, min_gap_months, remind }

// A mark beside a lot, which is explained below the tables. A row and the explanations both give
// them in this order, which is that of urgency.
table Note        | label: Str {
  low_stock       | "low stock"
  below_threshold | "below threshold"
  never_tested    | "never tested"
  too_few_seeds   | "too few seeds to test"
  too_few_tests   | "default slope (too few tests)"
  no_decline      | "default slope (no decline)"
  slow_fit        | "default slope (slow fit)"
  poor_record     | "poor record"
  since_best      | "since best test"
}

fn Note.meaning(self, policy: Policy) -> Text {
  match self {
    :low_stock => {
      count = policy.min_seeds else panic("no lot is low without a count")
      "its seed count is under {count.with_commas()}."
    }
    :below_threshold => "the latest test fell short."
    :never_tested => "there's nothing to project from."
    :too_few_seeds => "it's due when its test would have been."
    :too_few_tests => "projected at the species' usual decline."
    :no_decline => "its tests are level or rising."
    :slow_fit => "its own tests would give it longer."
    :poor_record => "its tests together still fall short."
    :since_best => "its earlier tests are left out."
  }
}

fn Note.applies_to(self, reminder: Reminder, policy: Policy) -> Bool {
  regrow = reminder.regrow_date
  match self {
    :low_stock => reminder.task is :regrow_for_low_stock
    :below_threshold => regrow?.latest is some(latest) and is_below(latest, policy.threshold)
    :never_tested => regrow is none
    :too_few_seeds => reminder.task is :regrow_instead_of_test
    :too_few_tests => regrow?.basis is some(:too_few_tests)
    :no_decline => regrow?.basis is some(:no_decline)
    :slow_fit => regrow?.basis is some(:slow_fit)
    :poor_record => regrow?.basis is some(:poor_record)
    :since_best => regrow?.is_since_best == true
  }
}

// `marks_follow_the_rules` says which these are for any lot.
fn notes(reminder: Reminder, policy: Policy) -> List<Note> {
  claim every note: Note { result.has(note) == note.applies_to(reminder, policy) }

  Note.all.filter(note => note.applies_to(reminder, policy))
}

table Column  | heading: Str  | align: Align {
  due         | "Due"         | :left
  test_due    | "Test due"    | :left
  lot         | "Lot"         | :left
  accession   | "Accession"   | :left
  species     | "Species"     | :left
  seeds_left  | "Seeds left"  | :right
  sow         | "Sow"         | :right
  latest_test | "Latest test" | :left
  regrow      | "Regrow"      | :left
  notes       | "Notes"       | :left
}

fn Column.cell(self, reminder: Reminder, policy: Policy) -> Text {
  claim if self is :due | :test_due { result == "{reminder.due}" }
  claim if self is :lot { result == reminder.lot.id }
  claim if self is :seeds_left { result == reminder.lot.seeds_remaining.with_commas() }
  claim if self is :sow and reminder.task is :retest(seeds) { result == "{seeds}" }
  claim if self is :regrow and reminder.regrow_date is some(regrow) { result == "{regrow.month}" }
  claim every note in notes(reminder, policy) {
    if self is :notes { result.contains(note.label) }
  } by {
    join_has_each_part(notes(reminder, policy).map(each => each.label.bytes), ", ", note.label)
  }

  match self {
    :due | :test_due => "{reminder.due}"
    :lot => reminder.lot.id
    :accession => reminder.lot.accession
    :species => reminder.lot.species.name
    :seeds_left => reminder.lot.seeds_remaining.with_commas()
    :sow => if reminder.task is :retest(sow) {
      "{sow}"
    } else {
      panic("the reminder is for a test")
    }
    :latest_test => match reminder.regrow_date?.latest {
      some(test) => "{test.date} {test.germinated}/{test.sown}"
      none => "-"
    }
    :regrow => if reminder.regrow_date is some(regrow) { "{regrow.month}" } else { "-" }
    :notes => notes(reminder, policy).map(note => note.label).join(", ")
  }
}

// A message has a table for each of these that it has lots for.
table Section | due_for: Str {
  to_regrow   | "regrowing"
  to_test     | "a germination test"
}

fn Section.lists(self, reminder: Reminder) -> Bool {
  if reminder.is_for_test() { self is :to_test } else { self is :to_regrow }
}

fn Section.columns(self) -> List<Column> {
  claim result.has(:lot) and result.has(:seeds_left) and result.has(:notes)
  claim match self {
    :to_regrow => result.has(:due)
    :to_test => result.has(:test_due) and result.has(:sow) and result.has(:regrow)
  }

  match self {
    :to_regrow => [:due, :lot, :accession, :species, :seeds_left, :latest_test, :notes]
    :to_test => [
      :test_due,
      :lot,
      :accession,
      :species,
      :seeds_left,
      :sow,
      :latest_test,
      :regrow,
      :notes,
    ]
  }
}

fn row(reminder: Reminder, columns: [Column], policy: Policy) -> List<Text> {
  claim result.size == columns.size
    and every at, column in columns { result[at] == column.cell(reminder, policy) }

  columns.map(column => column.cell(reminder, policy))
}

fn lots_table(section: Section, message: Message, policy: Policy) -> Text {
  // Below the header there's a row for every lot of this section, in order, and no other.
  claim any unicode.format_table(rows, _) returned text {
    reminders = message.reminders.filter(each => each.is_for_test() == (section == :to_test))
    result == text and rows.size == 1 + reminders.size and every at, reminder in reminders {
      rows[1 + at] == row(reminder, section.columns(), policy)
    }
  }

  columns = section.columns()
  var rows: List<List<Text>> = [columns.map(column => "{column.heading}")]
  for at, reminder in message.reminders {
    invariant rows.size >= 1
      and rows[1..]
        == message.reminders[..at]
          .filter(each => each.is_for_test() == (section == :to_test))
          .map(each => row(each, columns, policy))

    if section.lists(reminder) { rows.push(row(reminder, columns, policy)) }
  }

  unicode.format_table(rows, columns.map(column => column.align))
}

// Explains the notes that the message uses.
fn legend(message: Message, policy: Policy) -> Text {
  var text = ""
  for note in Note.all {
    if message.reminders.any(reminder => note.applies_to(reminder, policy)) {
      text.add("* {note.label}: {note.meaning(policy)}\n")
    }
  }

  text
}

fn in_lots(count: Int) -> Text { count.with_noun("lot", "lots") }

pub fn lot_count(message: Message) -> Text { in_lots(message.reminders.size) }

pub fn subject(message: Message, policy: Policy) -> Text {
  var counts = List<Text>()
  if message.regrow_count() > 0 { counts.push("{in_lots(message.regrow_count())} due") }
  if message.test_count() > 0 { counts.push("{in_lots(message.test_count())} to retest") }
  "Seed regeneration: {counts.join(" and ")} by {policy.horizon_end}"
}

fn section_text(section: Section, message: Message, policy: Policy) -> Text {
  """
    As of {policy.today}, these lots of yours are due for {section.due_for} by {policy.horizon_end}.

    {lots_table(section, message, policy)}

    """
}

pub fn body(message: Message, policy: Policy) -> Text {
  claim if message.regrow_count() > 0 { result.contains(lots_table(:to_regrow, message, policy)) }
  claim if message.test_count() > 0 { result.contains(lots_table(:to_test, message, policy)) }

  var text = ""
  if message.regrow_count() > 0 { text.add(section_text(:to_regrow, message, policy)) }
  if message.test_count() > 0 { text.add(section_text(:to_test, message, policy)) }

  prove if message.regrow_count() > 0 { text.contains(lots_table(:to_regrow, message, policy)) }

  text.add("A lot is due from the month in which its germination is projected below ")
  text.add("{policy.threshold}%.\n")
  if message.test_count() > 0 and policy.retest is some(years) {
    text.add("A test is due a third of the way to that month, ")
    text.add("but {min_gap_months} to {12 * years} months after the latest.\n")
  }

  text + legend(message, policy)
}
