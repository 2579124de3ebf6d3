// The words of a curator's message.
import unicode
import ./flagging { Policy, Reminder, is_below }
import ./messages { Message }

// A mark beside a lot, which is explained below the table. They're in order of urgency.
table Note        | label: Str                      | meaning: Str {
  below_threshold | "below threshold"               | "the latest test fell short."
  never_tested    | "never tested"                  | "there's nothing to project from."
  too_few_tests   | "default slope (too few tests)" | "projected at the species' usual decline."
  no_decline      | "default slope (no decline)"    | "its tests are level or rising."
}

fn notes(reminder: Reminder, policy: Policy) -> List<Note> {
  :tested(latest, basis) = reminder.evidence else return [:never_tested]
  var found: List<Note> = if is_below(latest, policy.threshold) { [:below_threshold] } else { [] }
  match basis {
    :fitted => {}
    :too_few_tests => found.push(:too_few_tests)
    :no_decline => found.push(:no_decline)
  }

  found
}

fn row(reminder: Reminder, policy: Policy) -> List<Text> {
  lot = reminder.lot
  latest_test = match reminder.evidence {
    :never_tested => "-"
    :tested(test, _) => "{test.date} {test.germinated}/{test.sown}"
  }

  [
    "{reminder.due}",
    lot.id,
    lot.accession,
    lot.species.name,
    lot.seeds_remaining.with_commas(),
    latest_test,
    notes(reminder, policy).map(note => note.label).join(", "),
  ]
}

fn lots_table(message: Message, policy: Policy) -> Text {
  var rows: List<List<Text>> = [
    ["Due", "Lot", "Accession", "Species", "Seeds left", "Latest test", "Notes"],
  ]
  for reminder in message.reminders { rows.push(row(reminder, policy)) }
  unicode.format_table(rows, [:left, :left, :left, :left, :right])
}

// Explains the notes that the message uses.
fn legend(message: Message, policy: Policy) -> Text {
  var text = ""
  for note in Note.all {
    if message.reminders.any(reminder => notes(reminder, policy).has(note)) {
      text.add("* {note.label}: {note.meaning}\n")
    }
  }

  text
}

pub fn lot_count(message: Message) -> Text { message.reminders.size.with_noun("lot", "lots") }

pub fn subject(message: Message, policy: Policy) -> Text {
  "Seed regeneration: {lot_count(message)} due by {policy.horizon_end}"
}

pub fn body(message: Message, policy: Policy) -> Text {
  """
    As of {policy.today}, these lots of yours are due for regrowing by {policy.horizon_end}.

    {lots_table(message, policy)}
    A lot is due from the month in which its germination is projected below {policy.threshold}%.
    {legend(message, policy)}
    """
}
