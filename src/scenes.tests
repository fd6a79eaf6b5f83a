// Helpers for the tests that run the real server on a simulated network, disk and clock. Each scene
// begins on Monday 2027-03-01, just after 06:00 in São Paulo. A `day` is any date that `date`
// takes, and a `start`, an `end` or a `when` is any time that `at` takes.
import json
import time
import server/scenarios { Reply, TestClient, anonymous, as_user, checkpoint, move_clock }
import ./main

pub fn with_server(scene: fn()) {
  scenarios.run(main.main, settings: ["ADMIN_NAME=ada", "ADMIN_PASSWORD=ada password"], scene)
}

pub fn log_in(name: Str) -> TestClient {
  as_user(name)
    .with_login(anonymous().post("/login", "name={name}&password={name}+password", :form))
}

pub fn hire(admin: TestClient, name: Str, role: Str) -> TestClient {
  body = json.object().put("name", name).put("password", "{name} password").put("role", role)
  expect admin.post("/staff", body.finish()).status() == 201
  log_in(name)
}

// A whole date, from one that may leave out that it's in 2027, or in March too: "2028-03-01",
// "02-26" or "08".
pub fn date(day: Str) -> Text {
  match day.count("-") {
    0 => "2027-03-{day}"
    1 => "2027-{day}"
    else => day
  }
}

// A time in São Paulo, from a day and a time such as "02 14:30" or "02-26 10:00".
pub fn at(when: Str) -> Text {
  (day, time_of_day) = when.cut(' ')
  "{date(day)}T{time_of_day else panic("a time follows the day")}:00-03:00"
}

pub fn set_clock(when: Str) {
  wanted = time.parse(at(when)) else panic("that's a time")
  move_clock(wanted - Moment.from_ms(checkpoint().at))
}

// More than 60 minutes from 06:00 to 23:00 disrupts a day, and so does any minute after that.
pub const usual_court = """
  \{"time_zone":"America/Sao_Paulo","thresholds":[
    \{"from":"06:00","to":"23:00","tolerated_minutes":60},
    \{"from":"23:00","to":"24:00","tolerated_minutes":0}]}
  """

// Adds to the body of a PUT that it applies from the start of that day.
pub fn starting(day: Str, body: Str) -> Text {
  "{body.trim_suffix("}")},\"since\":\"{at("{day} 00:00")}\"}"
}

pub fn replacing_later(body: Str) -> Text { body.trim_suffix("}") + `,"replace_later":true}` }

pub data Office { admin: TestClient, clerk: TestClient, technician: TestClient }

// Sets up the usual court, with each of those services and the body that defines it.
fn office_with(services: [(Str, Str)]) -> Office {
  admin = log_in("ada")
  expect admin.put("/court", usual_court).status() == 200
  for (name, body) in services { expect admin.put("/services/{name}", body).status() == 200 }
  Office {
    admin,
    clerk: hire(admin, "clara", "clerk"),
    technician: hire(admin, "tiago", "technician"),
  }
}

pub fn open_office() -> Office {
  office_with([("filing", `{"servers":["web","db"]}`), ("appeals", `{"servers":["portal","db"]}`)])
}

// It's Monday, March 1 at 09:00, and the only service has no deadlines yet.
pub fn office_at_nine() -> Office {
  set_clock("01 09:00")
  office_with([("filing", `{"servers":["db"]}`)])
}

// It's February 22, and the only service has 120 deadlines on Monday, March 1.
pub fn office_a_week_before() -> Office {
  move_clock(24h * -7)
  office = office_with([("filing", `{"servers":["db"]}`)])
  office.set_deadlines("filing", "01", 120)
  office
}

// It's Tuesday at 09:00, and that service was out on Monday from 10:00 to 12:00, as was reported at
// 12:00. Returns the outage's id too.
pub fn morning_after() -> (Office, Text) {
  office = office_a_week_before()
  set_clock("01 12:00")
  outage = office.report("db", "01 10:00", "01 12:00")
  set_clock("02 09:00")
  (office, outage)
}

pub fn Office.set_deadlines(self, service: Str, day: Str, count: Int) {
  body = json.object().put("count", count).finish()
  expect @admin.put("/services/{service}/deadlines/{date(day)}", body).status() == 200
}

pub fn downtime_of(server: Str, start: Str, end: Str) -> Text {
  json.object()
    .put("servers", [server])
    .put("start", at(start))
    .put("end", at(end))
    .put("reason", "a disk")
    .finish()
}

// Returns the outage's id.
pub fn Office.report(self, server: Str, start: Str, end: Str) -> Text {
  reply = @technician.post("/outages", downtime_of(server, start, end))
  expect reply.status() == 201
  reply.text_at("id")
}

pub fn Office.correct(self, id: Str, server: Str, start: Str, end: Str) -> Reply {
  @technician.put("/outages/{id}", downtime_of(server, start, end))
}

pub fn Office.statement(self, day: Str) -> Reply {
  shown = @clerk.get("/statements/{date(day)}")
  expect shown.text_at("date") == date(day)
  shown
}

pub fn Office.is_forecast(self, day: Str) -> Bool {
  @statement(day).json_at("is_forecast") == "true"
}

// The body that issues a statement as it was shown.
pub fn order_for(shown: Reply, reason: Str? = none) -> Text {
  var body = json.object().put("fingerprint", shown.text_at("fingerprint"))
  if reason is some(text) { body = body.put("reason", text) }
  body.finish()
}

// The clerk issues the statement without looking at it again.
pub fn Office.issue_as_shown(self, shown: Reply, reason: Str? = none) -> Reply {
  @clerk.post("/statements/{shown.text_at("date")}/issue", order_for(shown, reason))
}

// The clerk looks at the day's statement, and then issues what they saw.
pub fn Office.issue(self, day: Str, reason: Str? = none) -> Reply {
  @issue_as_shown(@statement(day), reason)
}

// One field of each item in a list.
pub fn column(reply: Reply, list: Str, field: Str) -> List<Text> {
  List.filled_by(reply.int_at("{list}.size"), i => reply.text_at("{list}.{i}.{field}"))
}

// The numbers in a list of certificates.
pub fn numbers_in(list: Reply) -> List<Int> {
  List.filled_by(
    list.int_at("certificates.size"),
    place => list.int_at("certificates.{place}.number"),
  )
}

pub fn Office.outdated(self) -> List<Int> { numbers_in(@clerk.get("/corrections")) }

// What a statement or a certificate says of that service in one field, as JSON.
pub fn service_in(stated: Reply, service: Str, field: Str) -> Text {
  for place in 0..stated.int_at("services.size") {
    if stated.text_at("services.{place}.service") == service {
      return stated.json_at("services.{place}.{field}")
    }
  }

  panic("it has that service")
}

pub fn filing_in(stated: Reply, field: Str) -> Text { service_in(stated, "filing", field) }

pub fn Office.filing_on(self, day: Str, field: Str) -> Text { filing_in(@statement(day), field) }

// For how many minutes `filing` is unavailable that day.
pub fn Office.minutes_on(self, day: Str) -> Int {
  @filing_on(day, "unavailable_minutes").to_int() else panic("minutes are whole")
}

// The JSON for some deadlines of `filing`, each with its day, count and revised day.
pub fn extended(rows: [(Str, Int, Str)]) -> Text {
  items = rows.map(((due, count, revised)) => {
    json.object()
      .put("service", "filing")
      .put("due", date(due))
      .put("count", count)
      .put("revised_due", date(revised))
      .finish()
  })

  "[{items.join(",")}]"
}

pub fn Office.propose(self, server: Str, start: Str, end: Str) -> Reply {
  @technician.post("/windows", downtime_of(server, start, end))
}

// Here and below, a `window` is any reply that has shown it.
pub fn path_of(window: Reply) -> Text { "/windows/{window.text_at("id")}" }

// The window as it now stands.
pub fn Office.show(self, window: Reply) -> Reply { @clerk.get(path_of(window)) }

pub fn Office.status_of(self, window: Reply) -> Text {
  @technician.get(path_of(window)).text_at("status")
}

pub fn actions_of(window: Reply) -> List<Text> { column(window, "events", "action") }

// The body that approves a window as it was shown.
pub fn approval_of(shown: Reply) -> Text {
  json.object().put("fingerprint", shown.text_at("fingerprint")).finish()
}

// The clerk approves the window without looking at it again.
pub fn Office.approve_as_shown(self, shown: Reply) -> Reply {
  @clerk.post("{path_of(shown)}/approve", approval_of(shown))
}

// The clerk looks at the window, and then approves what they saw.
pub fn Office.approve(self, window: Reply) -> Reply { @approve_as_shown(@show(window)) }

pub fn Office.reject(self, window: Reply) -> Reply { @clerk.post("{path_of(window)}/reject", "") }

pub fn Office.cancel(self, window: Reply) -> Reply {
  @technician.post("{path_of(window)}/cancel", "")
}

pub fn Office.finish(self, window: Reply, end: Str) -> Reply {
  @technician.post("{path_of(window)}/finish", json.object().put("end", at(end)).finish())
}

pub fn times_of(start: Str, end: Str) -> Text {
  json.object().put("start", at(start)).put("end", at(end)).finish()
}

pub fn Office.move(self, window: Reply, start: Str, end: Str) -> Reply {
  @technician.post("{path_of(window)}/move", times_of(start, end))
}
