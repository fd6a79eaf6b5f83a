// Runs generated actions on the server, and compares it with a plain model that looks at every
// minute. The model is written from the spec, and calls none of the server's code. Its times are
// minutes since Monday 2027-03-01 began in São Paulo, and its days count from 0.
import server/scenarios { kill, move_clock, Reply, start }
import ./scenes { downtime_of, extended, Office, open_office, with_server }

type Server = web | db | portal  // `filing` needs the first two.
type DayIndex = Int where 0 <= it <= 4
type Choice = Int where 0 <= it <= 3

// These begin close together, and on both sides of 06:00, 23:00 and midnight.
table Begin | minute: Int {
  dawn      | 330
  ten       | 600
  half_past | 630
  noon      | 720
  late      | 1350
  midnight  | 1430
}

table Length | minutes: Int {
  half_hour  | 30
  longer     | 31
  hour       | 60
  hours      | 120
  whole_day  | 1440
}

type Action =
  | propose(Server, DayIndex, Begin, Length)
  | propose_and_approve(Server, DayIndex, Begin, Length)
  | report(Server, Begin, Length)
  | approve(Choice)
  | cancel(Choice)
  | set_count(DayIndex, Choice)
  | toggle_holiday(DayIndex)
  | skip_hours(Choice)
  | crash

type Actions = List<Action> where it.size <= 14

data Stop { server: Server, start: Int, end: Int }

data Model {
  now: Int = 360,
  counts: List<Int> = [5, 0, 7, 0, 9],
  holidays: Set<Int> = Set(),
  outages: List<Stop> = [],
  confirmed: List<Stop> = [],  // the part of each outage that had passed when it was reported
  windows: List<(Reply, Stop)> = [],
  // the due day, count and revised day that a clerk accepted
  approvals: List<(Int, Int, Int)> = [],
}

fn minutes_down(stops: [Stop], from: Int, to: Int) -> Int {
  var total = 0
  for minute in from..to {
    if stops.any(stop => stop.server != :portal and stop.start <= minute < stop.end) { total += 1 }
  }

  total
}

fn Model.is_bad_day(self, stops: [Stop], day: Int) -> Bool {
  day % 7 >= 5
    or @holidays.has(day)
    or minutes_down(stops, day * 1440 + 360, day * 1440 + 1380) > 60
    or minutes_down(stops, day * 1440 + 1380, day * 1440 + 1440) > 0
}

// Where the deadlines of each of the first five days land.
fn Model.landings(self, stops: [Stop]) -> List<Int> {
  List.filled_by(5, due => {
    var day = due
    while @is_bad_day(stops, day) { day += 1 }
    day
  })
}

fn day_name(day: Int) -> Text { (day + 1).zero_pad(2) }

fn time_name(minute: Int) -> Text {
  "{day_name(minute / 1440)} {(minute % 1440 / 60).zero_pad(2)}:{(minute % 60).zero_pad(2)}"
}

fn Stop.body(self) -> Text {
  downtime_of(@server.name, time_name(@start), time_name(@end))
}

fn stop_at(server: Server, day: Int, begin: Begin, length: Length) -> Stop {
  Stop { server, start: day * 1440 + begin.minute, end: day * 1440 + begin.minute + length.minutes }
}

fn Model.booked(self, office: Office) -> List<Stop> {
  @windows.filter(((reply, _)) => office.status_of(reply) == "booked").map(((_, stop)) => stop)
}

// Returns the reply, unless the window's start has passed.
fn Model.propose(edit self, office: Office, stop: Stop) -> Reply? {
  before = @outages + @booked(office)
  reply = office.technician.post("/windows", stop.body())
  expect reply.status() == if stop.start > @now { 201 } else { 400 }
  if stop.start <= @now { return none }

  (was, would_be) = (@landings(before), @landings(before + [stop]))
  certain = @landings(@confirmed)
  for due, count in @counts {
    if count > 0 and was[due] != would_be[due] {
      expect reply.text_at("status") == "pending"
      row = extended([(day_name(due), count, day_name(would_be[due]))])
      expect reply.json_at("extensions").contains(row[1..row.size - 1])
    }
  }

  // The clerks aren't bothered if nothing moves any further than it's certain to.
  if every due, count in @counts { count == 0 or would_be[due] == certain[due] } {
    expect reply.text_at("status") == "booked"
  }

  @windows.push((reply, stop))
  reply
}

fn Model.approve(edit self, office: Office, window: Reply) {
  was_pending = office.status_of(window) == "pending"
  booked_before = @booked(office).size
  reply = office.approve(window)
  expect reply.status() == if was_pending { 200 } else { 409 }
  if not was_pending { return }

  expect @booked(office).size == booked_before + 1  // Nothing is sent back by an approval.
  for i in 0..reply.int_at("approved.size") {
    due = reply.text_at("approved.{i}.due").last_bytes(2).to_int()
      else panic("a date ends with a day")
    revised = reply.text_at("approved.{i}.revised_due").last_bytes(2).to_int()
      else panic("a date ends with a day")
    @approvals.push((due - 1, reply.int_at("approved.{i}.count"), revised - 1))
  }
}

fn Model.act(edit self, office: Office, action: Action) {
  match action {
    :propose(server, day, begin, length) => {
      _ = @propose(office, stop_at(server, day, begin, length))
    }
    :propose_and_approve(server, day, begin, length) => {
      if @propose(office, stop_at(server, day, begin, length)) is some(reply) {
        @approve(office, reply)
      }
    }
    :report(server, begin, length) => {
      stop = stop_at(server, @now / 1440, begin, length)
      expect office.technician.post("/outages", stop.body()).status()
        == if stop.start <= @now { 201 } else { 400 }
      if stop.start <= @now {
        @outages.push(stop)
        @confirmed.push(Stop { ..stop, end: min(stop.end, @now) })
      }
    }
    :approve(choice) => if @windows.get(choice) is some((reply, _)) { @approve(office, reply) }
    :cancel(choice) => if @windows.get(choice) is some((reply, stop)) {
      may_cancel = stop.start > @now and office.status_of(reply) != "canceled"
      expect office.cancel(reply).status() == if may_cancel { 200 } else { 409 }
    }
    :set_count(day, choice) => {
      @counts[day] = choice * 4
      office.set_deadlines("filing", day_name(day), choice * 4)
    }
    :toggle_holiday(day) => {
      path = "/holidays/2027-03-{day_name(day)}"
      if @holidays.has(day) {
        expect office.admin.delete(path).status() == 204
        @holidays.retain(each => each != day)
      } else {
        expect office.admin.put(path, `{"name":"A holiday"}`).status() == 200
        @holidays.add(day)
      }
    }
    :skip_hours(choice) => {
      move_clock(1h * (choice * 6 + 5))
      @now += 60 * (choice * 6 + 5)
    }
    :crash => {
      kill()
      start([])
    }
  }
}

// If the windows that haven't begun move a deadline, then a clerk has accepted that.
fn Model.check_approvals(self, booked: [Stop]) {
  with_all = @landings(@outages + booked)
  with_begun = @landings(@outages + booked.filter(stop => stop.start <= @now))
  for due, count in @counts {
    expect count == 0
      or with_all[due] == with_begun[due]
      or @approvals.any(
        ((day, most, latest)) => day == due and count <= most and with_all[due] <= latest
      )
  }
}

fn Model.check_statements(self, office: Office, booked: [Stop]) {
  stops = @outages + booked
  landed = @landings(stops)
  for day in 0..8 {
    var rows = List<(Text, Int, Text)>()
    for due, count in @counts {
      if count > 0 and due < landed[due] and due <= day <= landed[due] {
        rows.push((day_name(due), count, day_name(landed[due])))
      }
    }

    statement = office.clerk.get("/statements/2027-03-{day_name(day)}")
    expect statement.int_at("services.1.unavailable_minutes")
      == minutes_down(stops, day * 1440, day * 1440 + 1440)
    expect statement.json_at("services.1.revised_deadlines")
      == extended(rows.map(((due, count, revised)) => (due[..], count, revised[..])))
  }
}

fn play(actions: [Action]) {
  with_server(() => {
    office = open_office()
    var model = Model {}
    for day, count in model.counts { office.set_deadlines("filing", day_name(day), count) }
    for action in actions {
      model.act(office, action)
      model.check_approvals(model.booked(office))
    }

    model.check_statements(office, model.booked(office))
  })
}

test "the server agrees with a model that looks at every minute" (actions: Actions) with scenarios {
  set_time_limit(2m)
  play(actions)
}
