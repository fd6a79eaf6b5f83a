test "a change applies from its minute on, and replaces later ones" {
  var history = History { first: 1 }
  history.set(10, 2, always_lists: false)
  history.set(30, 3, always_lists: false)
  expect [-5, 9, 10, 29, 30].map(minute => history.at(minute)) == [1, 1, 2, 2, 3]
  history.set(20, 2, always_lists: false)
  expect history.at(30) == 2 and history.changes.size == 1
}

test "the parts are the minutes whose value passes" (changes: List<(u8, Bool)>, minute: u8) {
  var history = History { first: true }
  for (since, value) in changes { history.set(since, value, always_lists: false) }
  parts = history.parts_where(Span { start: 10, end: 200 }, value => value)
  expect parts.any(part => part.start <= minute < part.end)
    == (10 <= minute < 200 and history.at(minute))
}
