// Runs generated actions on the server and on the model in src/model.tests, and compares the two.
import json { Json }
import time { Date }
import server/scenarios { kill, move_clock, Reply, start }
import ./model { Model, Move, Server, Service, Stop }
import ./scenes { Office, open_office, with_server }

type DayIndex = Int where 0 <= it <= 4
type Choice = Int where 0 <= it <= 3

// These begin close together, and on both sides of 06:00, 23:00 and midnight.
table Begin | minute: Int {
  dawn      | 330
  ten       | 600
  half_past | 630
  noon      | 720
  late      | 1350
  midnight  | 1430
}

table Length | minutes: Int {
  half_hour  | 30
  longer     | 31
  hour       | 60
  hours      | 120
  whole_day  | 1440
}

// A Choice of a window counts back from the latest.
type Action =
  | propose(Server, DayIndex, Begin, Length)
  | propose_and_approve(Server, DayIndex, Begin, Length)
  | approve(Choice)
  | cancel(Choice)
  | report(Server, Begin, Length)
  | set_count(Service, DayIndex, Choice)
  | toggle_holiday(DayIndex)
  | skip_hours(Choice)
  | crash

type Actions = List<Action> where it.size <= 14

fn stop_at(server: Server, day: Int, begin: Begin, length: Length) -> Stop {
  Stop { server, start: day * 1440 + begin.minute, end: day * 1440 + begin.minute + length.minutes }
}

fn date_of(day: Int) -> Date {
  Date { year: 2027, month: 3, day: 1 }.plus_days(day) else panic("the model stays near 2027")
}

fn time_of(minute: Int) -> Text {
  wall = "{(minute % 1440 / 60).zero_pad(2)}:{(minute % 60).zero_pad(2)}"
  "{date_of(minute / 1440)}T{wall}:00-03:00"
}

fn body_of(stop: Stop) -> Text {
  json.object()
    .put("servers", [stop.server.name])
    .put("start", time_of(stop.start))
    .put("end", time_of(stop.end))
    .put("reason", "a disk")
    .finish()
}

data ShownMove is Json { service: Text, due: Date, count: Int, revised_due: Date }

fn json_of(moves: [Move]) -> Text {
  json.encode(moves.map(move => ShownMove {
    service: move.service.name,
    due: date_of(move.due),
    count: move.count,
    revised_due: date_of(move.revised),
  }))
}

// `proposed` has the server's reply for each of the model's windows.
data Pair { office: Office, model: Model = Model {}, proposed: List<Reply> = [] }

fn chosen(choice: Choice, count: Int) -> Int? {
  if count == 0 { none } else { count - 1 - choice % count }
}

fn Pair.propose(edit self, stop: Stop) {
  before = @model.downtime()
  reply = @office.technician.post("/windows", body_of(stop))
  expect reply.status() == @model.propose(stop)
  if reply.status() != 201 { return }
  @proposed.push(reply)

  // Whatever the rule for blame says, a window waits if it changes where a deadline lands.
  (was, would_be) = (@model.moves(before), @model.moves(before + [stop]))
  for move in would_be {
    if was.has(move) { continue }
    expect reply.text_at("status") == "pending"
    expect reply.json_at("extensions").contains(json_of([move]).trim_prefix("[").trim_suffix("]"))
  }

  // The clerks aren't bothered if nothing moves any further than it's certain to.
  if would_be == @model.moves(@model.confirmed()) { expect reply.text_at("status") == "booked" }
}

fn Pair.approve(edit self, at: Int) {
  expect @office.approve(@proposed[at]).status() == @model.approve(at)

  // Nothing is sent back by an approval.
  for other, window in @model.windows {
    expect @office.status_of(@proposed[other]) == @model.status_name(window)
  }
}

fn Pair.set_count(edit self, service: Service, day: Int, count: Int) {
  @model.counts[Int(service)][day] = count
  @office.set_deadlines(service.name, (day + 1).zero_pad(2), count)
}

fn Pair.set_holiday(edit self, day: Int, is_holiday: Bool) {
  path = "/holidays/{date_of(day)}"
  if is_holiday {
    expect @office.admin.put(path, `{"name":"A holiday"}`).status() == 200
    @model.holidays.add(day)
  } else {
    expect @office.admin.delete(path).status() == 204
    @model.holidays.retain(other => other != day)
  }
}

fn Pair.act(edit self, action: Action) {
  match action {
    :propose(server, day, begin, length) => @propose(stop_at(server, day, begin, length))
    :propose_and_approve(server, day, begin, length) => {
      at = @proposed.size
      @propose(stop_at(server, day, begin, length))
      if at < @proposed.size { @approve(at) }
    }
    :approve(choice) => if chosen(choice, @proposed.size) is some(at) { @approve(at) }
    :cancel(choice) => if chosen(choice, @proposed.size) is some(at) {
      expect @office.cancel(@proposed[at]).status() == @model.cancel(at)
    }
    :report(server, begin, length) => {
      stop = stop_at(server, @model.now / 1440, begin, length)
      expect @office.technician.post("/outages", body_of(stop)).status() == @model.report(stop)
    }
    :set_count(service, day, choice) => @set_count(service, day, choice * 4)
    :toggle_holiday(day) => @set_holiday(day, not @model.holidays.has(day))
    :skip_hours(choice) => {
      move_clock(1h * (choice * 6 + 5))
      @model.now += 60 * (choice * 6 + 5)
    }
    :crash => {
      kill()
      start([])
    }
  }

  @model.send_back()
}

fn Pair.check_windows(self) {
  for at, window in @model.windows {
    shown = @office.clerk.get("/windows/{@proposed[at].text_at("id")}")
    expect shown.text_at("status") == @model.status_name(window)
    expect shown.text_at("end") == time_of(window.stop.end)
    expect shown.json_at("extensions") == json_of(@model.moves_by(window.stop))
    expect shown.json_at("approved") == json_of(window.approved)
  }
}

// The harm that approval guards against, with no word of blame: if the windows that haven't begun
// move a deadline, then a clerk accepted that for a window that's still booked.
fn check_approvals(model: Model) {
  stops = model.downtime()
  anyway = model.moves(stops.filter(stop => stop.start <= model.now))
  for move in model.moves(stops) {
    expect anyway.has(move) or model.booked().any(window => window.has_approval_for(move))
  }
}

fn Pair.check_statements(self) {
  stops = @model.downtime()
  moves = @model.moves(stops)
  for day in 0..8 {
    statement = @office.clerk.get("/statements/{date_of(day)}")
    expect statement.json_at("is_closed") == "{@model.is_closed(day)}"
    for at, service in Service.all {
      expect statement.int_at("services.{at}.unavailable_minutes")
        == @model.minutes_down(service, stops, day * 1440, day * 1440 + 1440)
      expect statement.json_at("services.{at}.is_disrupted")
        == "{not @model.exceeded(service, stops, day).is_empty()}"
      expect statement.json_at("services.{at}.revised_deadlines") == json_of(
        moves.filter(move => move.service == service and move.due <= day <= move.revised)
      )
    }
  }
}

fn play(actions: [Action]) {
  with_server(() => {
    var pair = Pair { office: open_office() }
    for service in Service.all {
      for day, count in copy pair.model.counts[Int(service)] { pair.set_count(service, day, count) }
    }

    for action in actions {
      pair.act(action)
      pair.check_windows()
      check_approvals(pair.model)
    }

    pair.check_statements()
  })
}

test "the server agrees with a model that looks at every minute" (actions: Actions) with scenarios {
  set_time_limit(2m)
  play(actions)
}
