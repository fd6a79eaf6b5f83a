// Dates and times as the API takes them, and the court's wall clock.
import time { Date }
import tzdata
import zone
import ./spans { Minute, Span }

// The ranges catch a mistyped year.
pub type CourtDate = Date where 2000 <= it.year <= 2199, "must be in the years 2000 to 2199"

pub const first_date: Date = Date { year: 2000, month: 1, day: 1 }

pub type Timestamp = Moment
  where it.micros() % 60_000_000 == 0 and 946_684_800 <= it.seconds() < 7_258_118_400,
    "must be a whole minute in the years 2000 to 2199"

// The minute that a moment falls in.
pub fn minute_of(moment: Moment) -> Minute { moment.seconds().floor_div(60) }

fn moment_of(minute: Minute) -> Moment { Moment.from_seconds(minute * 60) }

const minutes_a_day = 24 * 60

// A time on the wall, from "00:00" to "24:00", which is the end of the day.
pub data WallTime { minutes: Int } where 0 <= minutes <= minutes_a_day

pub WallTime is Shown {
  fn text(self) -> Text {
    "{(@minutes / 60).zero_pad(2)}:{(@minutes % 60).zero_pad(2)}"
  }
}

pub WallTime is FromText {
  misfit = "must be a time from 00:00 to 24:00"

  fn read(text: Str) -> WallTime? {
    if text == "24:00" { return WallTime { minutes: minutes_a_day } }
    if text.size != "HH:MM".size { return none }  // `parse` would take seconds too.
    time_of_day = try time.TimeOfDay.parse(text)
    WallTime { minutes: time_of_day.hour * 60 + time_of_day.minute }
  }
}

pub type ZoneName = Text
  where tzdata.load(it) is not none, "must be a time zone, such as America/Sao_Paulo"

pub type CourtClock { zone: zone.Zone }

pub fn CourtClock.new(name: ZoneName) -> CourtClock {
  CourtClock { zone: tzdata.load(name) else panic("a ZoneName can be loaded") }
}

pub fn CourtClock.date_of(self, minute: Minute) -> Date { @zone.to_local(moment_of(minute)).date }

// This isn't 24 hours long if the clocks change that day.
pub fn CourtClock.whole_day(self, date: Date) -> Span {
  if not 0 < date.year < 9998 { panic("the court's dates are far from the years 0 and 9999") }

  Span {
    start: minute_of(@zone.start_of_day(date)),
    end: minute_of(@zone.start_of_day(add_days(date, 1))),
  }
}

pub proof fn days_are_in_order(clock: CourtClock, earlier: Date, later: Date) {
  require earlier < later
  claim if clock.whole_day(earlier) returns first {
    if clock.whole_day(later) returns second { first.end <= second.start }
  }
}

// The first minute at which the wall clock shows that time, or a later one if it's skipped.
pub fn CourtClock.minute_at(self, date: Date, wall: WallTime) -> Minute {
  if wall.minutes == minutes_a_day { return @whole_day(date).end }

  local = zone.LocalTime {
    date,
    time: time.TimeOfDay.from_ms_since_midnight(wall.minutes * 60_000),
  }

  minute_of(match @zone.to_moment(local) {
    :unique(moment) | :ambiguous(moment, _) => moment
    :skipped(earlier, _) =>
      @zone.next_change(earlier) else panic("a change of the clocks skipped it")
  })
}

// As in "2027-03-01T22:00:00-03:00".
pub fn CourtClock.show(self, minute: Minute) -> Text { @zone.format("%FT%T%:z", moment_of(minute)) }

pub fn add_days(date: Date, days: Int) -> Date {
  date.plus_days(days) else panic("the court's dates are far from the years 0 and 9999")
}
