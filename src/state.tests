// These break the rules in `State.rules` on purpose. The routes never do, so nothing else would
// notice if one were weakened.
import json
import ./clock { WallTime }
import ./policy { Threshold }
import ./windows

const monday: Date = Date { year: 2027, month: 3, day: 1 }

fn web_only() -> Servers {
  names: List<Name> = ["web"]
  Set.of(names)
}

fn an_hour(start: Minute = 1) -> Downtime {
  Downtime {
    servers: Frozen.of(web_only()),
    span: Span { start, end: start + 60 },
    reason: "a disk",
  }
}

fn a_court() -> Court {
  all_day = Threshold {
    from: WallTime { minutes: 0 },
    to: WallTime { minutes: 1440 },
    tolerated_minutes: 60,
  }

  Court {
    time_zone: "America/Sao_Paulo",
    policy: History { first: Policy { thresholds: [all_day], closed_weekdays: [] } },
  }
}

fn an_outage() -> Outage {
  Outage {
    downtime: an_hour(),
    reported_by: Person { id: "someone", name: "tiago" },
    reported_at: 0,
  }
}

fn a_withdrawn_outage() -> Outage {
  Outage { ..an_outage(), withdrawal: Withdrawal { by: an_outage().reported_by, at: 9 } }
}

fn a_certificate(is_closed: Bool = false) -> Certificate {
  Certificate {
    findings: Frozen.of(Findings { date: monday, is_closed, services: [] }),
    issued_by: Person { id: "someone", name: "clara" },
    issued_at: "2027-03-02T09:00:00-03:00",
  }
}

fn a_window(status: Status) -> Window {
  Window { downtime: an_hour(), status, events: Frozen.of([]) }
}

fn a_begun_window() -> Window { Window { ..a_window(:booked), downtime: an_hour(start: 0) } }

fn Window.moved_to(self, start: Minute) -> Window {
  var window = Window { ..self, downtime: an_hour(start) }
  window.record(Event { action: :moved, at: 0, by: none, left: @downtime.span })
  window
}

// A booked window, approved to move that many of Monday's deadlines to that day of the month.
fn an_approved_window(count: Int = 5, revised: Int = 3) -> Window {
  extension = Extension { service: "0", due: monday, count, revised_due: monday.with_day(revised) }
  Window { ..a_window(:booked), approved: Frozen.of([extension]) }
}

// Whether someone in that role may make the edit, to a State with a reported and a withdrawn
// outage, a certificate with a protected day, and a window at each of several stages.
fn is_allowed(role: Role, make_edit: fn(edit State)) -> Bool {
  var before = State { court: a_court() }
  before.services.put("0", Service { servers: History { first: web_only() } })
  for status in [Status.pending, :booked] { before.windows.put(status.name, a_window(status)) }
  before.windows.put("approved", an_approved_window())
  before.windows.put("moved", a_window(:booked).moved_to(5))
  before.windows.put("begun", a_begun_window())
  before.outages.put("reported", an_outage())
  before.outages.put("withdrawn", a_withdrawn_outage())
  before.certificates.put(1, a_certificate())
  before.protected_days.put(("1", monday), 1)
  var after = copy before, tx = saved_state.fake_tx("someone", Moment.epoch(), role.number)
  make_edit(edit after)
  saved_state.run_rules(before, after, edit tx)
  tx.broken_rule is none
}

fn who_may(make_edit: fn(edit State)) -> List<Role> {
  Role.all.filter(role => is_allowed(role, make_edit))
}

test "only an administrator sets up the court" {
  expect who_may(state => {
    state.court = Court {
      ..a_court(),
      policy: History { first: Policy { ..a_court().policy.first, closed_weekdays: [:sunday] } },
    }
  }) == [:administrator]

  expect who_may(state => state.holidays.put(monday, Holiday { name: "Carnival" }))
    == [:administrator]
  expect who_may(state => state.deadlines.put(("filing", monday), 1)) == [:administrator]
  expect who_may(state => state.services.put("filing", Service {
    servers: History { first: Set() },
  })) == [:administrator]
}

test "only a technician reports outages and proposes windows" {
  expect who_may(state => state.outages.put("new", an_outage())) == [:technician]
  expect who_may(state => state.windows.put("new", a_window(:pending))) == [:technician]
}

test "an outage is corrected only by adding a version" {
  corrected = Outage { ..an_outage(), downtime: an_hour(start: 5) }
  expect who_may(state => state.outages.put("reported", corrected)).is_empty()

  with_history = Outage { ..corrected, earlier: Frozen.of(an_outage().reports()) }
  expect who_may(state => state.outages.put("reported", with_history)) == [:technician]
}

test "an outage is withdrawn as it stands and for good, and never removed" {
  expect who_may(state => state.outages.put("reported", a_withdrawn_outage())) == [:technician]

  altered = Outage { ..a_withdrawn_outage(), downtime: an_hour(start: 5) }
  restored = Outage { ..an_outage(), earlier: Frozen.of(an_outage().reports()) }
  expect who_may(state => state.outages.put("reported", altered)).is_empty()
  expect who_may(state => state.outages.put("withdrawn", restored)).is_empty()
  expect who_may(state => state.outages.remove(each("reported", "withdrawn"))).is_empty()
}

test "only a clerk books a pending window, or adds to what's approved" {
  expect who_may(state => state.windows.put("pending", a_window(:booked))) == [:clerk]

  extension = Extension { service: "filing", due: monday, count: 1, revised_due: monday }
  approved = Window { ..a_window(:booked), approved: Frozen.of([extension]) }
  expect who_may(state => state.windows.put(each("new", "booked"), approved)).is_empty()
}

test "an approval may be narrowed, and never widened" {
  expect who_may(state => state.windows.put("approved", an_approved_window(revised: 2)))
    == [:technician]
  others: List<Text> = ["booked"]
  wider = each(an_approved_window(count: 6), an_approved_window(revised: 4), Window {
    ..an_approved_window(),
    combination: Frozen.of(Set.of(others)),
  })

  expect who_may(state => state.windows.put("approved", wider)).is_empty()
}

test "nobody books a window that has begun" {
  begun = Window { ..a_window(:booked), downtime: an_hour(start: each(-5, 0)) }
  expect who_may(state => state.windows.put("new", begun)).is_empty()
}

test "an approval ends with the booking" {
  status = each(Status.pending, Status.canceled)
  expect who_may(state => state.windows.put("approved", Window { ..an_approved_window(), status }))
    .is_empty()
  expect is_allowed(
    :technician,
    state => state.windows.put("approved", an_approved_window().unbooked(status)),
  )
}

test "if a route booked a new window that extends a deadline, that change would send it back" {
  var state = State { court: a_court() }
  state.services.put("0", Service { servers: History { first: web_only() } })
  state.deadlines.put(("0", monday), 5)
  noon = minute_of(monday.start_of_day() + 15h)
  downtime = Downtime { ..an_hour(), span: Span { start: noon, end: noon + 61 } }

  // Another window's approval of just the same extension is no excuse.
  state.windows.put("approved", Window { ..an_approved_window(), downtime })
  state.windows.put("new", Window { ..a_window(:booked), downtime })
  approvals.send_back_unapproved(edit state, Moment.epoch())
  expect state.windows.all().values().map(window => window.status) == [:booked, :pending]
}

test "an older build's approval still stands, and its finish still shows no old times" {
  var before = State { court: a_court() }
  before.services.put("0", Service { servers: History { first: web_only() } })
  before.deadlines.put(("0", monday), 5)
  noon = minute_of(monday.start_of_day() + 15h)
  downtime = Downtime { ..an_hour(), span: Span { start: noon, end: noon + 61 } }
  approved = Window { ..an_approved_window(), downtime }
  before.windows.put("approved", approved)

  var finished = Window { ..a_window(:booked), downtime: an_hour(start: noon - 24 * 60) }
  finished.record(Event { action: :finished, at: finished.downtime.span.end, by: none })
  before.windows.put("finished", finished)

  now = monday.start_of_day()
  var after = copy before, tx = saved_state.fake_tx("someone", now, Role.administrator.number)
  after.holidays.put(Date { year: 2027, month: 12, day: 25 }, Holiday { name: "Christmas" })
  approvals.send_back_unapproved(edit after, now)
  saved_state.run_rules(before, after, edit tx)
  expect tx.broken_rule is none and after.windows.get("approved") == approved
  expect json.encode(windows.current_view(after, "finished", now))
    .ends_with(`"events":[{"action":"finished","at":"2027-02-28T13:00:00-03:00"}]}`)
}

test "nobody removes a window, or loses the times that it has left" {
  moved = Window { ..a_window(:booked), downtime: an_hour(start: 5) }
  expect who_may(state => state.windows.put(each("booked", "moved"), moved)).is_empty()
  expect who_may(state => state.windows.remove("booked")).is_empty()
}

test "a window that has begun may end earlier, but only if its events keep the times that it had" {
  was = a_begun_window()
  end = each(30, 61)
  var window = Window { ..was, downtime: Downtime { ..was.downtime, span: Span { start: 0, end } } }
  expect who_may(state => state.windows.put("begun", window)).is_empty()

  window.record(Event { action: :finished, at: 0, by: none, left: was.downtime.span })
  expect is_allowed(:technician, state => state.windows.put("begun", window)) == (end == 30)
}

test "only a technician moves a window, and only from and to a start that's still to come" {
  status = each(Status.pending, Status.booked)
  expect who_may(state => state.windows.put(status.name, a_window(status).moved_to(5)))
    == [:technician]
  expect who_may(state => state.windows.put("booked", a_window(:booked).moved_to(0))).is_empty()
  expect who_may(state => state.windows.put("begun", a_begun_window().moved_to(5))).is_empty()
}

test "a move can't be recorded as a finish, nor a finish as a move" {
  (id, was, action) =
    each(("booked", a_window(:booked), Action.finished), ("begun", a_begun_window(), Action.moved))
  span = Span { ..was.downtime.span, end: 30 }
  var window = Window { ..was, downtime: Downtime { ..was.downtime, span } }
  window.record(Event { action, at: 0, by: none, left: was.downtime.span })
  expect who_may(state => state.windows.put(id, window)).is_empty()
}

test "an approval doesn't follow its window to new minutes" {
  expect who_may(state => state.windows.put("approved", an_approved_window().moved_to(2)))
    .is_empty()
}

test "there are at most 50 services" {
  service = Service { servers: History { first: Set() } }
  expect is_allowed(:administrator, state => for i in 0..50 { state.services.put("{i}", service) })
  expect not is_allowed(
    :administrator,
    state => for i in 0..51 { state.services.put("{i}", service) },
  )
}

test "only a clerk issues a certificate, with the next number, and nobody changes or removes one" {
  expect who_may(state => state.certificates.put(2, a_certificate())) == [:clerk]
  expect who_may(state => state.certificates.put(each(0, 1, 3), a_certificate(is_closed: true)))
    .is_empty()
  expect who_may(state => state.certificates.remove(1)).is_empty()
}

test "there are at most 10,000 certificates" {
  number = each(10_000, 10_001)
  var before = State { court: a_court() }
  for earlier in 1..number { before.certificates.put(earlier, a_certificate()) }
  var after = copy before, tx = saved_state.fake_tx("someone", Moment.epoch(), Role.clerk.number)
  after.certificates.put(number, a_certificate())
  saved_state.run_rules(before, after, edit tx)
  expect (tx.broken_rule is none) == (number == 10_000)
}

test "only a new certificate protects a day, and nobody takes that back" {
  expect who_may(state => {
    state.certificates.put(2, a_certificate())
    state.protected_days.put(("0", monday), 2)
  }) == [:clerk]

  expect who_may(state => state.protected_days.put(("0", monday), each(1, 2))).is_empty()
  expect who_may(state => state.protected_days.remove(("1", monday))).is_empty()
}
