fn date(text: Str) -> Date { Date.parse(text) else panic("that's a date") }

fn shown_at(day: Str, wall: Str) -> Text {
  clock = CourtClock("America/Sao_Paulo")
  clock.show(clock.minute_at(date(day), WallTime.read(wall) else panic("that's a time")))
}

expect WallTime.read("06:30") == WallTime { minutes: 390 }
expect WallTime.read(each("", "6:30", "24:01", "23:60", "06:30:15", "06:30:00", "-1:00")) is none

test "a wall time reads back" (wall: WallTime) { expect WallTime.read("{wall}") == wall }

test "only HH:MM is read as a wall time" {
  parts = ["", "6", "06", "24", "00", "006", "00.5", " 06", "+6"]
  var texts = parts.map(part => "{part}")
  for _ in 0..3 {
    for text in texts {
      if WallTime.read(text) is some(wall) { expect "{wall}" == text }
    }

    texts = texts.flat_map(text => parts.map(part => "{text}:{part}"))
  }
}

expect shown_at("2027-03-01", "23:00") == "2027-03-01T23:00:00-03:00"
expect shown_at("2027-03-01", "24:00") == "2027-03-02T00:00:00-03:00"

test "the court's date isn't UTC's" {
  late_evening = minute_of(time.parse("2027-03-02T02:59:59Z") else panic("that's a time"))
  expect CourtClock("America/Sao_Paulo").date_of(late_evening) == date("2027-03-01")
}

// Brazil last had summer time from November 2018 to February 2019.
test "a day may be short or long" {
  clock = CourtClock("America/Sao_Paulo")
  expect clock.whole_day(date("2018-11-04")).minutes() == 23 * 60
  expect shown_at("2018-11-04", each("00:00", "00:30", "01:00")) == "2018-11-04T01:00:00-02:00"
  expect clock.whole_day(date("2019-02-16")).minutes() == 25 * 60
  expect shown_at("2019-02-16", "23:00") == "2019-02-16T23:00:00-02:00"
  expect shown_at("2019-02-16", "24:00") == "2019-02-17T00:00:00-03:00"
}

// A CourtDay refuses a threshold that sticks out of its day. These zones have changed their clocks
// at midnight, just after it and by half an hour, and Samoa skipped a whole day.
test "wall times are in order, and inside their day, however the clocks change" {
  clock = CourtClock(
    each(
      "America/Sao_Paulo",
      "America/Havana",
      "America/St_Johns",
      "Australia/Lord_Howe",
      "Pacific/Apia",
    )
  )
  for day in date("2010-01-01").through(date("2011-12-31")) {
    whole = clock.whole_day(day)
    minutes = [0, 1, 30, 60, 135, 180, 1380, 1439, 1440].map(wall => clock.minute_at(day, WallTime {
      minutes: wall,
    }))

    expect minutes.is_sorted() and minutes.first() == whole.start and minutes.last() == whole.end
  }
}
