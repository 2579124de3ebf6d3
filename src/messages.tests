import ./samples { barley, tested, usual_policy }

fn summary(lots: [Lot]) -> List<Text> {
  plan(lots, usual_policy).map(message => {
    "{message.curator}: {message.reminders.map(reminder => reminder.lot.id).join(" ")}"
  })
}

expect summary([]) == []

test "each curator gets their own flagged lots, earliest first" {
  lots = [
    barley([tested("2026-01-01", 87)], "soon", "bo"),
    barley([], "untested", "ann"),
    barley([tested("2026-01-01", 99)], "healthy", "cy"),
    barley([tested("2026-01-01", 70)], "failed", "bo"),
    barley([tested("2026-01-01", 99)], "sound", "bo"),
    barley([tested("2026-01-01", 87)], "also-soon", "bo"),
  ]
  expect summary(lots) == ["bo: failed soon also-soon", "ann: untested"]
}
