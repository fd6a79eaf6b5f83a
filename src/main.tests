// Tests of the whole server: who may call each route, and what survives a fault.
import json
import tasks
import server/access_test { Customer }
import server/request_search
import server/scenarios { checkpoint, move_clock, Reply, TestClient }
import ./scenes {
  at, downtime_of, hire, log_in, morning_after, Office, office_at_nine, open_office, path_of,
  set_clock, usual_court, with_server,
}

fn propose_once(office: Office, i: Int) -> Reply {
  office.technician.with_header("idempotency-key", "key-{i}")
    .post("/windows", downtime_of("web", "02 1{i}:00", "02 1{i}:40"))
}

test "whatever fails, an acknowledged window is kept, and a retry doesn't propose it twice"
    with scenarios {
  set_time_limit(2m)
  with_server(() => {
    office = open_office()
    office.set_deadlines("filing", "02", 120)
    replies = simulate(() => tasks.map_index(2, i => propose_once(office, i)))
    for reply in replies {
      if reply.end is :status(201) { expect office.status_of(reply) == reply.text_at("status") }
    }

    retries = tasks.map_index(2, i => propose_once(office, i))
    expect retries.map(reply => office.status_of(reply)).sorted() == ["booked", "pending"]
    expect office.clerk.get("/windows").int_at("windows.size") == 2
  })
}

test "whatever fails, an outage is never saved without sending back the window that it affects"
    with scenarios {
  set_time_limit(2m)
  with_server(() => {
    office = open_office()
    office.set_deadlines("filing", "01", 120)
    window = office.propose("web", "01 20:00", "01 20:40")
    reply =
      simulate(() => office.technician.post("/outages", downtime_of("db", "01 06:00", "01 06:30")))

    is_saved = office.clerk.get("/outages").int_at("outages.size") == 1
    expect is_saved or reply.end is not :status(201)
    expect office.status_of(window) == if is_saved { "pending" } else { "booked" }
  })
}

test "whatever fails, an acknowledged approval is kept, along with its combination" with scenarios {
  set_time_limit(2m)
  with_server(() => {
    office = open_office()
    office.set_deadlines("filing", "02", 120)
    (first, second) = (propose_once(office, 0), propose_once(office, 1))
    reply = simulate(() => office.approve_as_shown(second))

    office.set_deadlines("filing", "02", 119)  // This has the server look at the approvals again.
    expect office.status_of(first) == "booked"
    expect office.status_of(second) == "booked" or reply.end is not :status(200)
  })
}

test "whatever fails, an acknowledged certificate is kept, and no number is skipped"
    with scenarios {
  set_time_limit(2m)
  with_server(() => {
    (office, _) = morning_after()
    shown = ["01", "02-26"].map(day => office.statement(day))
    replies = simulate(() => tasks.map_index(2, i => office.issue_as_shown(shown[i])))

    retries = shown.map(statement => office.issue(statement.text_at("date")))
    expect retries.map(reply => reply.int_at("number")).sorted() == [1, 2]
    for i, reply in replies {
      if reply.end is :status(201) {
        expect retries[i].status() == 200 and retries[i].body == reply.body
      }
    }
  })
}

test "a repeat with a key runs again if it was refused, and needs a session that's still open"
    with scenarios {
  with_server(() => {
    office = office_at_nine()
    deleting = office.admin.with_header("idempotency-key", "holiday")
    expect deleting.delete("/holidays/2027-04-21").status() == 404
    expect office.admin.put("/holidays/2027-04-21", `{"name":"Tiradentes"}`).status() == 200
    expect deleting.delete("/holidays/2027-04-21").status() == 204

    leaving = office.technician.with_header("idempotency-key", "logout")
    for status in [204, 401] { expect leaving.post("/logout", "").status() == status }

    changing = office.clerk.with_header("idempotency-key", "password")
    change = `{"old_password":"clara password","new_password":"only mine now"}`
    for status in [200, 401] { expect changing.post("/password", change).status() == status }
  })
}

test "a repeat with a key hires nobody twice, but doesn't get the first reply" with scenarios {
  with_server(() => {
    admin = office_at_nine().admin
    hiring = admin.with_header("idempotency-key", "caio")
    caio = `{"name":"caio","password":"caio password","role":"clerk"}`
    expect hiring.post("/staff", caio).status() == 201
    repeat = hiring.post("/staff", caio)
    expect repeat.status() == 409 and repeat.text_at("error") == "already_done"
    expect admin.get("/staff").body.count(`"caio"`) == 1
  })
}

test "a key stands for one request, and lasts a day" with scenarios {
  with_server(() => {
    technician = office_at_nine().technician.with_header("idempotency-key", "disks")
    saturday = downtime_of("db", "06 01:00", "06 02:00")
    first = technician.post("/windows", saturday)
    other = technician.post("/windows", downtime_of("db", "07 01:00", "07 02:00"))
    expect other.status() == 409 and other.text_at("error") == "key_reused"

    set_clock("02 08:59")
    expect technician.post("/windows", saturday).body == first.body
    set_clock("02 09:01")
    expect technician.post("/windows", saturday).text_at("id") != first.text_at("id")
  })
}

// The administrator sets the court up once, since everyone works for the same one.
fn with_court(scene: fn()) {
  with_server(() => {
    office = open_office()
    office.set_deadlines("filing", "02", 2)
    scene()
  })
}

// The access test and the request search copy the requests that this sends, and vary them. So it
// takes each kind of record through its steps. `name` goes in what's saved, to show up any leak.
fn set_up_customer(name: Str) -> Customer {
  office = hire_staff(name)
  put_each_working_week(office.admin)
  enter_settings(office, name)
  report_outages(office)
  decide_windows(office)
  outdate_a_certificate(office, name)
  _ = office.clerk.get("/slots?server=web&minutes=60&from={at("20 09:00")}&to={at("20 12:00")}")
  begin_windows(office, name)
  change_a_password(office.admin, "{name}-spare")
  as_customer(office)
}

fn hire_staff(name: Str) -> Office {
  admin = log_in("ada")
  Office {
    admin,
    clerk: hire(admin, "{name}-clerk", "clerk"),
    technician: hire(admin, "{name}-technician", "technician"),
  }
}

// Without these, the access test reports that no request closed Tuesday, or any day up to Saturday,
// or two days at once. The PUTs share a `since`, so each replaces the one before, and the court is
// left closed on Sundays alone. The last one is also the example of `replace_later`.
fn put_each_working_week(admin: TestClient) {
  for day in ["tuesday", "wednesday", "thursday", "friday", "saturday", "sunday"] {
    closed = json.encode(Set.of([copy day, "sunday"]).into_list())
    rest = `],"closed_weekdays":` + closed + `,"since":"2027-03-01T12:00:00Z","replace_later":`
    _ = admin.put("/court", usual_court.replace("]}", "{rest}{day == "sunday"}}"))
  }
}

fn enter_settings(office: Office, name: Str) {
  _ = office.admin.put("/services/{name}", `{"servers":["web"]}`)
  _ = office.admin.put("/holidays/2027-03-04", json.object().put("name", name).finish())
  office.set_deadlines("filing", "03", 2)
}

fn report_outages(office: Office) {
  _ = office.correct(office.report("web", "01 05:00", "01 06:00"), "web", "01 05:00", "01 06:30")
  both = downtime_of("web", "01 04:00", "01 04:30").replace(`["web"]`, `["db","web"]`)
  _ = office.technician.post("/outages", both)
}

fn decide_windows(office: Office) {
  _ = office.cancel(office.approve(office.propose("web", "02 10:00", "02 12:00")))
  _ = office.move(office.propose("db", "03 09:00", "03 11:00"), "03 10:00", "03 12:00")
  _ = office.statement("02")
}

// Friday is certified, and left outdated for the search to correct.
fn outdate_a_certificate(office: Office, name: Str) {
  _ = office.issue("02-26", name)
  _ = office.report("web", "02-26 10:00", "02-26 10:05")
}

// Two windows begin. One is finished here, and the other is left for the search to finish.
fn begin_windows(office: Office, name: Str) {
  soon = Moment.from_seconds((checkpoint().at / 60_000 + 2) * 60)
  brief = json.object()
    .put("servers", ["portal"])
    .put("start", soon)
    .put("end", soon + 30m)
    .put("reason", name)
  begun = office.technician.post("/windows", brief.finish())
  _ = office.technician.post("/windows", brief.finish())

  move_clock(5m)
  ending = json.object().put("end", soon + 1m)
  _ = office.technician.post("{path_of(begun)}/finish", ending.finish())
}

// That ends its owner's sessions, so a spare clerk is hired for it.
fn change_a_password(admin: TestClient, spare: Str) {
  change =
    json.object().put("old_password", "{spare} password").put("new_password", "a better password")
  _ = hire(admin, spare, "clerk").post("/password", change.finish())
}

// The office's people, with the routes that have to refuse each of them.
fn as_customer(office: Office) -> Customer {
  Customer {
    people: [office.admin, office.clerk, office.technician],
    refused: [
      (
        office.clerk,
        "POST PUT DELETE /* except /windows/:id/approve /windows/:id/reject /statements/:date/issue /login /logout /password",
      ),
      (
        office.technician,
        "POST PUT DELETE /* except /outages/* /windows /windows/:id/cancel /windows/:id/finish /windows/:id/move /login /logout /password",
      ),
      (office.admin, "POST PUT DELETE /windows/*"),
      (office.admin, "POST PUT DELETE /outages/*"),
      (office.admin, "POST PUT DELETE /statements/*"),
    ],
  }
}

test "each role is refused the others' routes, and a stranger sees only certificates"
    with scenarios {
  set_time_limit(5m)
  access_test.run(with_court, set_up_customer, [
    :shared("/*"),
    :shared_reply("GET /certificates"),
    :shared_reply("GET /certificates/:number"),
  ])
}

test "no sequence of requests breaks a rule" (seed: request_search.Seed) with scenarios {
  set_time_limit(2m)
  request_search.run(with_court, seed, set_up_customer)
}
