test "a change applies from its minute on, and replaces later ones" {
  var history = History { first: 1 }
  history.set(10, 2)
  history.set(30, 3)
  expect [-5, 9, 10, 29, 30].map(minute => history.at(minute)) == [1, 1, 2, 2, 3]
  history.set(20, 2)
  expect history.at(30) == 2 and history.changes.size == 1
}
