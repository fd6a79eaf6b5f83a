import time { Date }
import ./days { CourtDay, Period }

// Each letter is a day of 100 minutes that tolerates 10. It's (o)pen, (c)losed, (d)isrupted or
// (p)rotected.
fn run_of(letters: Str) -> List<Day> {
  List.filled_by(letters.size, at => {
    span = Span { start: at * 100, end: at * 100 + 100 }
    court = CourtDay {
      date: Date.from_day_number(at),
      span,
      is_closed: letters[at] == 'c',
      periods: [Period { span, tolerated_minutes: 10 }],
    }

    Day(
      Frozen.of(court),
      1,
      if letters[at] == 'd' { [span] } else { [] },
      [],
      has_estimate: false,
      is_protected: letters[at] == 'p',
    )
  })
}

expect landings(run_of("odccdoco"), []).map(landing => landing.day) == [0, 5, 5, 5, 5, 5, 7, 7]

test "a window extends the deadlines that were carried to its day too" {
  found = landings(run_of("odcocdoo"), [Span { start: 300, end: 311 }])
  expect found.map(landing => landing.day) == [0, 6, 6, 6, 6, 6, 6, 7]
  expect found.map(landing => landing.is_extended_by_window)
    == [false, true, true, true, false, false, false, false]
}

test "deadlines pass over a protected day, and a window on it extends none" {
  found = landings(run_of("opdo"), [Span { start: 100, end: 200 }])
  expect found.map(landing => landing.day) == [0, 3, 3, 3]
  expect not found.any(landing => landing.is_extended_by_window)
}
