// Runs a busy court through the built server, and kills it partway. This is run in
// an empty folder, with the program's path in PROGRAM, a free port in PORT, and that port's address
// in URL.
import exec
import json { Json }
import settings
import time
import web

data Login is Json { name: Text, password: Text }
data Session is Json { token: Text }

// Starts the server, and waits until it says that it's ready.
fn start() -> exec.Child {
  program = settings.program("PROGRAM") else panic("PROGRAM isn't set")
  options = exec.Start {
    output: :pipe,
    error: :inherit,
    overrides: exec.any_environment(),
    settings: [
      exec.EnvVar { name: "ADMIN_NAME", value: "ada" },
      exec.EnvVar { name: "ADMIN_PASSWORD", value: "ada password" },
    ],
  }

  :started(server) = exec.start(program, options) else panic("the server didn't start")
  if Exec.stream(server, :output)?.next() is none { panic("the server didn't start") }
  server
}

fn log_in(name: Str) -> web.Client {
  url = settings.url("URL") else panic("URL isn't set")
  var api = web.Client { site: web.site(url) }
  login = Login { name, password: "{name} password" }
  token = api.post_json<Session>("/login", json.encode(login)).token
  api.auth = web.bearer_from_secret(copy token, url)
  api
}

fn put(api: web.Client, path: Url, body: Str) {
  _ = api.request(path, web.Request {
    method: "PUT",
    body: :bytes("application/json", copy body.bytes),
  })
}

fn post(api: web.Client, path: Url, body: Str) -> json.Tree { api.post_json<json.Tree>(path, body) }

fn hire(admin: web.Client, name: Str, role: Str) -> web.Client {
  _ = post(
    admin,
    "/staff",
    json.object().put("name", name).put("password", "{name} password").put("role", role).finish(),
  )
  log_in(name)
}

pub data Load { services: Int, windows: Int, certificates: Int }

// 32 servers with the longest names. Every service shares the last one.
fn servers_of(service: Int) -> List<Text> {
  List.filled_by(31, i => "{service}-{i}".pad_start(64, 'x')) + ["db"]
}

fn downtime(start: Moment, length: Duration) -> Text {
  json.object()
    .put("servers", servers_of(0))
    .put("start", start)
    .put("end", start + length)
    .put("reason", "r".repeat(200))
    .finish()
}

// The most thresholds and servers, with 100 deadlines for each service on each day of the
// coming year. The court never closes, so the weekday of a run doesn't matter.
fn set_up(admin: web.Client, today: Moment, load: Load) {
  thresholds = List.filled_by(8, i => {
    json.object()
      .put("from", "{(6 + 2 * i).zero_pad(2)}:00")
      .put("to", "{(8 + 2 * i).zero_pad(2)}:00")
      .put("tolerated_minutes", 30)
      .finish()
  })

  put(
    admin,
    "/court",
    `{"time_zone":"UTC","closed_weekdays":[],"thresholds":[` + thresholds.join(",") + "]}",
  )
  for service in 0..load.services {
    put(admin, "/services/s{service}", json.object().put("servers", servers_of(service)).finish())
    for day in 0..366 {
      put(admin, "/services/s{service}/deadlines/{time.date(today + 24h * day)}", `{"count":100}`)
    }
  }
}

// Every fifth window is in the daytime, and so needs approval.
fn book_a_year(technician: web.Client, clerk: web.Client, today: Moment, load: Load) {
  for i in 0..load.windows {
    day = today + 24h * (2 + i * 360 / load.windows)
    is_daytime = i % 5 == 0
    window = post(technician, "/windows", downtime(day + if is_daytime { 10h } else { 1h }, 90m))
    if (window.at("status").text() == "pending") != is_daytime {
      panic("a window has the wrong status")
    }

    if is_daytime {
      approval = json.object().put("fingerprint", window.at("fingerprint").text()).finish()
      _ = post(clerk, "/windows/{window.at("id").text()}/approve", approval)
    }
  }
}

// The least disturbing window is moved as often as it may be, and ends up where it began.
fn move_to_and_fro(technician: web.Client) {
  ranking = technician.get_json<json.Tree>("/ranking")
  window = ranking.at("windows").item(0)
  home = time.parse(window.at("start").text()) else panic("that's a time")
  for count in 1..=200 {
    from = home + 1h * (count % 2)
    times = json.object().put("start", from).put("end", from + 90m).finish()
    moved = post(technician, "/windows/{window.at("id").text()}/move", times)
    if moved.at("events").items().count() != count + 1 { panic("a move isn't on record") }
  }
}

// Yesterday gets number 1, and each earlier day the next.
fn certify_past_days(clerk: web.Client, today: Moment, load: Load) {
  for number in 1..=load.certificates {
    date = time.date(today - 24h * number)
    shown = clerk.get_json<json.Tree>("/statements/{date}")
    order = json.object().put("fingerprint", shown.at("fingerprint").text()).finish()
    if post(clerk, "/statements/{date}/issue", order).at("number").as_int() != number {
      panic("a certificate has the wrong number")
    }
  }
}

// slow/largest.stet has the most services and windows that the server allows.
fn main() {
  try_court(Load { services: 5, windows: 100, certificates: 500 })
}

pub fn try_court(load: Load) {
  var server = start()
  today = time.date(Clock.now()).start_of_day()
  admin = log_in("ada")
  (technician, clerk) = (hire(admin, "tiago", "technician"), hire(admin, "clara", "clerk"))
  set_up(admin, today, load)

  // They overlap, and cover yesterday's first 1,001 minutes.
  for i in 0..2_000 {
    _ = post(technician, "/outages", downtime(today - 24h + 1m * (i / 2), 2m))
  }

  certify_past_days(clerk, today, load)
  book_a_year(technician, clerk, today, load)
  move_to_and_fro(technician)

  _ = exec.stop(server, :kill, 0s)
  server = start()

  statement = clerk.get_json<json.Tree>("/statements/{time.date(today - 24h)}")
  if not statement.at("services")
      .items()
      .all(each => each.at("unavailable_minutes").as_int() == 1_001) {
    panic("the outages are miscounted")
  }

  put(admin, "/services/s0/deadlines/{time.date(today - 24h)}", `{"count":100}`)
  outdated = clerk.get_json<json.Tree>("/corrections").at("certificates")
  if outdated.items().count() != 1 or outdated.item(0).at("number").as_int() != 1 {
    panic("certificates are lost or misjudged")
  }

  ranking = clerk.get_json<json.Tree>("/ranking")
  extending = ranking.at("windows")
    .items()
    .filter(each => each.at("deadlines_extended").as_int() == 100 * load.services)
  if ranking.at("windows").items().count() != load.windows or extending.size != load.windows / 5 {
    panic("windows are lost or misjudged")
  }

  (from, to) = (today + 48h, today + 24h * 33)
  slots =
    technician.get_json<json.Tree>("/slots?server=db&minutes=600&limit=100&from={from}&to={to}")
  if slots.at("slots").items().count() != 100 { panic("slots are missing") }

  if exec.stop(server, :term, 10s) is not :exited(0) { panic("the server didn't stop cleanly") }
}
