test "par earns three stars, and up to four minutes more earns two" {
  expect [12, 13, 16, 17].map(minutes => Score { minutes, par: 12 }.stars()) == [3, 2, 2, 1]
}

test "the logbook keeps each map's quickest trip" {
  var logbook = Logbook {}
  for minutes in [16, 14, 18] { logbook.record("a", Score { minutes, par: 12 }) }
  logbook.record("b", Score { minutes: 30, par: 30 })
  expect logbook.best.values().map(score => score.minutes) == [14, 30]
}
