// Shares the flagged lots out among their curators.
import ./lots { Lot }
import ./policy { Policy }
import ./schedule { Reminder, is_due, needs_regrowing, remind }

pub data Message { curator: Text, reminders: List<Reminder> }

pub fn Message.test_count(self) -> Size { @reminders.count(each => each.is_for_test()) }
pub fn Message.regrow_count(self) -> Size { @reminders.count(each => not each.is_for_test()) }

spec fn Message.lists(self, lot: Lot) -> Bool {
  any reminder in @reminders { identical(reminder.lot, lot) }
}

// Whether the message has some lots, which are all its curator's and are in order of date.
spec fn Message.is_well_formed(self) -> Bool {
  @reminders.size > 0
    and (every reminder in @reminders { reminder.lot.curator == @curator })
    and every i in 1..@reminders.size { @reminders[i - 1].due <= @reminders[i].due }
}

spec fn Message.shares_a_lot_with(self, other: Message) -> Bool {
  any own in @reminders {
    any theirs in other.reminders { own.lot.id == theirs.lot.id }
  }
}

spec fn have_distinct_curators(messages: [Message]) -> Bool {
  every i in 0..messages.size {
    every j in 0..i { messages[i].curator != messages[j].curator }
  }
}

// Whether no lot's id is in two places, in one message or in two.
spec fn have_no_lot_twice(messages: [Message]) -> Bool {
  (every message in messages { message.reminders.all_distinct(reminder => reminder.lot.id) })
    and every i in 0..messages.size {
      every j in 0..i { not messages[i].shares_a_lot_with(messages[j]) }
    }
}

fn share_out(reminders: [Reminder]) -> List<Message> {
  claim have_distinct_curators(result)
  claim every message in result { message.is_well_formed() }
  claim every reminder in reminders {
    any message in result { message.lists(reminder.lot) }
  }

  // A curator gets each of their reminders once, as it was made.
  claim every message in result {
    is_permutation(message.reminders, reminders.filter(each => each.lot.curator == message.curator))
  }

  claim if reminders.all_distinct(reminder => reminder.lot.id) { have_no_lot_twice(result) }

  groups = reminders.group_by(reminder => reminder.lot.curator)
  messages =
    groups.map((curator, own) => Message { curator, reminders: own.sorted_by(each => each.due) })
  prove every message in messages {
    if reminders.all_distinct(each => each.lot.id) {
      message.reminders.all_distinct(each => each.lot.id)
    }
  } by {
    own = reminders.filter(each => each.lot.curator == message.curator)
    prove own.all_distinct(each => each.lot.id)
    permutation_distinct(message.reminders, own, each => each.lot.id)
  }

  prove every message in messages {
    every reminder in message.reminders {
      reminder.lot.curator == message.curator
        and any each in reminders { identical(each, reminder) }
    }
  }

  prove have_distinct_curators(messages)
  prove if reminders.all_distinct(each => each.lot.id) {
    every a in reminders {
      every b in reminders {
        if a.lot.id == b.lot.id { a.lot.curator == b.lot.curator }
      }
    }
  }

  messages
}

// Returns a message for each curator who has a flagged lot. Curators, and lots with the same date,
// are in the order of `lots`.
pub fn plan(lots: [Lot], policy: Policy) -> List<Message> {
  // Together these say that a lot that's due is listed exactly once, in its curator's message.
  claim every lot in lots {
    if is_due(lot, policy) or needs_regrowing(lot, policy) or remind(lot, policy) is not none {
      any message in result { message.lists(lot) }
    }
  }

  claim every message in result { message.is_well_formed() }
  claim have_distinct_curators(result)
  claim if lots.all_distinct(lot => lot.id) { have_no_lot_twice(result) }

  // So what's proved of a lot's reminder also holds of what its curator is told.
  claim every message in result {
    every reminder in message.reminders {
      any lot in lots { identical(remind(lot, policy), some(reminder)) }
    }
  }

  reminders = lots.filter_map(lot => remind(lot, policy))

  // A lot has one reminder at most, so sharing them out can't list it twice.
  prove if lots.all_distinct(lot => lot.id) { reminders.all_distinct(each => each.lot.id) }

  share_out(reminders)
}
