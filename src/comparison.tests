// Runs generated actions on the server and on the model in src/model.tests, and compares the two.
import json { Json }
import time { Date }
import server/scenarios { anonymous, kill, move_clock, power_loss, Reply, start }
import ./model { Extension, Limit, Model, Server, Service, Sight, Statement, Stop, usual_limits }
import ./scenes { approval_of, numbers_in, Office, open_office, path_of, with_server }

type DayIndex = Int where 0 <= it <= 4
type Choice = Int where 0 <= it <= 3

// These begin close together, and on both sides of 06:00, 23:00 and midnight.
table Begin | minute: Int {
  dawn      | 330
  ten       | 600
  half_past | 630
  noon      | 720
  late      | 1350
  midnight  | 1430
}

table Length | minutes: Int {
  half_hour  | 30
  longer     | 31
  hour       | 60
  hours      | 120
  whole_day  | 1440
}

type Nudge = Int where -1 <= it <= 1  // in quarters of an hour

type Servers = web | db | portal | web_and_portal

table listed(servers: Servers) -> List<Server> {
  :web            => [:web]
  :db             => [:db]
  :portal         => [:portal]
  :web_and_portal => [:web, :portal]
}

type Limits = usual | strict | lenient | overlapping

table limits_of(limits: Limits) -> List<Limit> {
  :usual       => usual_limits
  :strict      => [Limit { from: 0, to: 1440, tolerated: 29 }]
  :lenient     => [Limit { from: 360, to: 1380, tolerated: 120 }]
  :overlapping => usual_limits + [Limit { from: 300, to: 660, tolerated: 30 }]
}

type Week = usual | no_day_off | long_weekend | wednesdays_only

table closed_weekdays(week: Week) -> List<Int> {
  :usual           => [5, 6]
  :no_day_off      => []
  :long_weekend    => [0, 4, 5, 6]
  :wednesdays_only => [0, 1, 3, 4, 5, 6]
}

const weekdays: List<Text> = [
  "monday", "tuesday", "wednesday", "thursday", "friday", "saturday", "sunday",
]

// When a new setting applies from, which may be in the past or the future. None is now.
type Since = (DayIndex, Begin)?

// A Choice of a window, an outage or a day that's over counts back from the latest.
type Action =
  | propose(Servers, DayIndex, Begin, Length)
  | propose_and_approve(Servers, DayIndex, Begin, Length)
  | look(Choice)
  | approve(Choice)  // as it was last seen, or else as it was proposed
  | look_and_approve(Choice)
  | mix_up(seen: Choice, approved: Choice)  // looks at one, and sends its fingerprint to the other
  | reject(Choice)
  | cancel(Choice)
  | move(Choice, DayIndex, Begin, Length)
  | nudge(Choice, start: Nudge, end: Nudge)
  | finish(Choice, Length?)  // how long it lasted, if at all
  | wait_and_finish(Choice, Length?)
  | report(Servers, Begin, Length)
  | correct(Choice, Servers, Begin, Length)
  | confirm(Choice)  // with the same fields
  | withdraw(Choice)
  | read_statement(Choice)
  | issue(has_reason: Bool)  // the statement that was last read
  | read_and_issue(Choice, has_reason: Bool)
  | set_count(Service, DayIndex, Choice)
  | toggle_holiday(DayIndex)
  | set_policy(Limits, Week?, Since, replaces: Bool)
  | set_servers(Service, Servers?, Since, replaces: Bool)
  | skip_hours(Choice)
  | crash
  | lose_power

type Actions = List<Action> where it.size <= 20

fn stop_at(servers: Servers, day: Int, begin: Begin, length: Length) -> Stop {
  from = day * 1440 + begin.minute
  Stop { servers: listed(servers), start: from, end: from + length.minutes }
}

fn minute_of(since: Since) -> Int? { since.map(((day, begin)) => day * 1440 + begin.minute) }

fn date_of(day: Int) -> Date {
  Date { year: 2027, month: 3, day: 1 }.plus_days(day) else panic("the model stays near 2027")
}

fn wall_time(minutes: Int) -> Text { "{(minutes / 60).zero_pad(2)}:{(minutes % 60).zero_pad(2)}" }

fn time_of(minute: Int) -> Text {
  "{date_of(minute / 1440)}T{wall_time(minute % 1440)}:00-03:00"
}

fn body_of(stop: Stop) -> Text {
  json.object()
    .put("servers", stop.servers.map(server => server.name))
    .put("start", time_of(stop.start))
    .put("end", time_of(stop.end))
    .put("reason", "a disk")
    .finish()
}

data ShownExtension is Json { service: Text, due: Date, count: Int, revised_due: Date }

fn json_of(extensions: [Extension]) -> Text {
  json.encode(extensions.map(extension => ShownExtension {
    service: extension.service.name,
    due: date_of(extension.due),
    count: extension.count,
    revised_due: date_of(extension.revised),
  }))
}

// `proposed`, `seen` and `outage_ids` are in the order of the model's windows and outages.
data Pair {
  office: Office,
  model: Model = Model {},
  proposed: List<Reply> = [],
  seen: List<(Reply, Sight)> = [],  // what the clerk last saw of each
  outage_ids: List<Text> = [],
  statement_seen: (Reply, Statement)? = none,
  issued: List<Reply> = [],  // each certificate, as it was first sent
  events: Map<Text, List<Text>> = Map(),  // the JSON that each outage should have, by its id
  booked_at_approval: Map<Int, List<Bool>> = Map(),  // which were booked, as each was last approved
}

fn chosen(choice: Choice, count: Int) -> Int? {
  if count == 0 { none } else { count - 1 - choice % count }
}

fn Pair.show(self, at: Int) -> Reply { @office.show(@proposed[at]) }

fn Pair.statement(self, day: Int) -> Reply { @office.statement("{date_of(day)}") }

fn Pair.propose(edit self, stop: Stop) {
  before = @model.downtime()
  reply = @office.technician.post("/windows", body_of(stop))
  expect reply.status() == @model.propose(stop)
  if reply.status() != 201 { return }
  @proposed.push(reply)
  @seen.push((reply, @model.sight_of(@proposed.size - 1)))

  // Whatever the rule for blame says, a window waits if it changes where a deadline lands.
  (was, would_be) = (@model.extensions(before), @model.extensions(before + [stop]))
  for extension in would_be {
    if was.has(extension) { continue }
    expect reply.text_at("status") == "pending"
    expect reply.json_at("extensions")
      .contains(json_of([extension]).trim_prefix("[").trim_suffix("]"))
  }

  // The clerks aren't bothered if nothing is extended any further than it's certain to.
  if would_be == @model.extensions(@model.confirmed()) {
    expect reply.text_at("status") == "booked"
  }
}

fn Pair.look(edit self, at: Int) { @seen[at] = (@show(at), @model.sight_of(at)) }

fn Pair.approve(edit self, at: Int, looked_at: Int? = none) {
  (shown, sight) = @seen[looked_at else at]
  reply = @office.clerk.post("{path_of(@proposed[at])}/approve", approval_of(shown))
  expect reply.status() == @model.approve(at, sight)
  if reply.status() == 200 {
    @booked_at_approval[at] = @model.windows.map(window => window.status == :booked)

    // Whatever the model says, the clerk was shown all that they've approved.
    expect reply.json_at("approved") == shown.json_at("extensions")
    for field in ["id", "servers", "start", "end", "combination"] {
      expect reply.json_at(field) == shown.json_at(field)
    }
  }

  // Nothing is sent back by an approval.
  for other, window in @model.windows {
    expect @office.status_of(@proposed[other]) == @model.status_name(window)
  }
}

fn Pair.move(edit self, at: Int, from: Int, to: Int) {
  was = @model.windows[at].stop
  body = json.object().put("start", time_of(from)).put("end", time_of(to)).finish()
  reply = @office.technician.post("{path_of(@proposed[at])}/move", body)
  expect reply.status() == @model.move(at, from, to)
  if reply.status() != 200 { return }
  expect @show(at).body == reply.body

  // Whatever the model says, its new minutes weren't booked at any approval so far.
  if from < was.start or to > was.end {
    for _, edit was_booked in @booked_at_approval {
      if at < was_booked.size { was_booked[at] = false }
    }
  }
}

fn Pair.finish(edit self, at: Int, lasted: Length?, waits: Bool) {
  end = @model.windows[at].stop.start + (lasted?.minutes else 0)
  if waits and end > @model.now { @skip_minutes(end - @model.now) }
  body = json.object().put("end", time_of(end)).finish()
  reply = @office.technician.post("{path_of(@proposed[at])}/finish", body)
  expect reply.status() == @model.finish(at, end)
  if reply.status() != 200 { return }

  // It's on record, even if the window ran to its booked end, and a repeat changes nothing.
  expect reply.text_at("events.{reply.int_at("events.size") - 1}.action")
    == if lasted is none { "canceled" } else { "finished" }
  expect @office.technician.post("{path_of(@proposed[at])}/finish", body).body == reply.body
  expect @show(at).body == reply.body
}

fn Pair.report(edit self, stop: Stop) {
  reply = @office.technician.post("/outages", body_of(stop))
  expect reply.status() == @model.report(stop)
  if reply.status() != 201 { return }
  @outage_ids.push(reply.text_at("id"))
  @note_event(reply.text_at("id"), "reported", stop)
}

fn Pair.note_event(edit self, id: Str, action: Str, stop: Stop) {
  head =
    json.object().put("action", action).put("at", time_of(@model.now)).put("by", "tiago").finish()
  @events.get_or_insert(id, []).push("{head.trim_suffix("}")},{body_of(stop).trim_prefix("\{")}")
}

fn Pair.correct(edit self, at: Int, stop: Stop) {
  status = @office.technician.put("/outages/{@outage_ids[at]}", body_of(stop)).status()
  expect status == @model.correct(at, stop)
  if status == 200 { @note_event(@outage_ids[at], "corrected", stop) }
}

fn Pair.issue(edit self, has_reason: Bool) {
  (shown, seen) = @statement_seen else return
  reply = @office.issue_as_shown(shown, if has_reason { "a recount" } else { none })
  expect reply.status() == @model.issue(seen, has_reason)
  if reply.status() >= 400 { return }
  expect @model.newest(seen.day) == reply.int_at("number") - 1

  // Whatever the model says, the certificate has what the clerk was shown, and that's no forecast.
  for field in ["date", "is_closed", "services"] {
    expect reply.json_at(field) == shown.json_at(field)
  }

  expect @statement(seen.day).json_at("is_forecast") == "false"
  if reply.status() == 201 { @issued.push(reply) }
}

fn Pair.skip_minutes(edit self, minutes: Int) {
  move_clock(1m * minutes)
  @model.now += minutes
}

// The changes to a setting that the server lists, as JSON by their `since`.
fn Pair.changes(self, path: Str, versions: Str) -> Map<Text, Text> {
  shown = @office.admin.get(path)
  var found = Map<Text, Text>()
  for at in 1..shown.int_at("{versions}.size") {
    found[shown.text_at("{versions}.{at}.since")] = shown.json_at("{versions}.{at}")
  }

  found
}

// Sends a PUT of a setting, whose versions are at that place in the reply to a GET of `list`.
// Returns its status, and when each change that's then listed begins.
fn Pair.put_setting(
  self,
  path: Str,
  take body: json.Writer,
  since: Int?,
  replaces: Bool,
  list: Str,
  versions: Str,
) -> (Int, List<Text>) {
  body = body.put("since", since.map(time_of))
  if replaces { body = body.put("replace_later", true) }
  before = @changes(list, versions)
  status = @office.admin.put(path, body.finish()).status()
  after = @changes(list, versions)

  // The harm that `later_changes` guards against. What's accepted for later is a change, and the
  // only change that may go, begun or not, is one that the administrator named by its `since`.
  named = time_of(since else @model.now)
  expect status != 200 or named <= time_of(@model.now) or after.has(named)
  expect replaces or before.all((from, version) => from == named or after.get(from) == version)
  (status, after.keys())
}

data SentLimit is Json { from: Text, to: Text, tolerated_minutes: Int }

// Whether the server calls each day of the first two weeks closed.
fn Pair.closures(self) -> List<Text> {
  List.filled_by(14, day => @statement(day).json_at("is_closed"))
}

fn Pair.set_policy(edit self, limits: List<Limit>, week: List<Int>?, since: Int?, replaces: Bool) {
  var body = json.object()
    .put("time_zone", "America/Sao_Paulo")
    .put("thresholds", limits.map(limit => SentLimit {
      from: wall_time(limit.from),
      to: wall_time(limit.to),
      tolerated_minutes: limit.tolerated,
    }))

  if week is some(days) {
    body = body.put("closed_weekdays", days.map(day => weekdays[day]))
  }

  before = @closures()
  (status, changes) = @put_setting("/court", body, since, replaces, "/court", "policies")
  after = @closures()

  // Whatever the model says, no day opens or closes unless the administrator asked for that.
  expect week is not none or replaces or after == before
  expect status == @model.set_policy(limits, week, since else @model.now, replaces)
  expect changes == @model.policy_changes.map(time_of)
  expect after == List.filled_by(after.size, day => "{@model.is_closed(day)}")
}

fn Pair.set_servers(
  edit self,
  service: Service,
  servers: List<Server>,
  since: Int?,
  replaces: Bool,
) {
  body = json.object().put("servers", servers.map(server => server.name))
  (path, versions) = ("/services/{service.name}", "services.{Int(service)}.versions")
  (status, changes) = @put_setting(path, body, since, replaces, "/services", versions)
  expect status == @model.set_servers(service, servers, since else @model.now, replaces)
  expect changes == @model.server_changes[Int(service)].map(time_of)
}

fn Pair.set_count(edit self, service: Service, day: Int, count: Int) {
  @model.counts[Int(service)][day] = count
  @office.set_deadlines(service.name, "{date_of(day)}", count)
}

fn Pair.set_holiday(edit self, day: Int, is_holiday: Bool) {
  path = "/holidays/{date_of(day)}"
  if is_holiday {
    expect @office.admin.put(path, `{"name":"A holiday"}`).status() == 200
    @model.holidays.add(day)
  } else {
    expect @office.admin.delete(path).status() == 204
    @model.holidays.retain(other => other != day)
  }
}

fn Pair.act(edit self, action: Action) {
  match action {
    :propose(servers, day, begin, length) => @propose(stop_at(servers, day, begin, length))
    :propose_and_approve(servers, day, begin, length) => {
      at = @proposed.size
      @propose(stop_at(servers, day, begin, length))
      if at < @proposed.size { @approve(at) }
    }
    :look(choice) => if chosen(choice, @proposed.size) is some(at) { @look(at) }
    :approve(choice) => if chosen(choice, @proposed.size) is some(at) { @approve(at) }
    :look_and_approve(choice) => {
      @act(:look(choice))
      @act(:approve(choice))
    }
    :mix_up(seen, approved) => if chosen(seen, @proposed.size) is some(looked_at)
        and chosen(approved, @proposed.size) is some(at) {
      @look(looked_at)
      @approve(at, looked_at)
    }
    :cancel(choice) => if chosen(choice, @proposed.size) is some(at) {
      expect @office.cancel(@proposed[at]).status() == @model.cancel(at)
    }
    :reject(choice) => if chosen(choice, @proposed.size) is some(at) {
      expect @office.reject(@proposed[at]).status() == @model.reject(at)
    }
    :move(choice, day, begin, length) => if chosen(choice, @proposed.size) is some(at) {
      from = day * 1440 + begin.minute
      @move(at, from, from + length.minutes)
    }
    :nudge(choice, from, to) => if chosen(choice, @proposed.size) is some(at) {
      stop = @model.windows[at].stop
      @move(at, stop.start + 15 * from, stop.end + 15 * to)
    }
    :finish(choice, lasted) | :wait_and_finish(choice, lasted) => if chosen(choice, @proposed.size)
        is some(at) {
      @finish(at, lasted, waits: action is :wait_and_finish(_, _))
    }
    :report(servers, begin, length) => @report(stop_at(servers, @model.now / 1440, begin, length))
    :correct(choice, servers, begin, length) => if chosen(choice, @outage_ids.size) is some(at) {
      @correct(at, stop_at(servers, @model.outages[at].stop.start / 1440, begin, length))
    }
    :confirm(choice) => if chosen(choice, @outage_ids.size) is some(at) {
      @correct(at, @model.outages[at].stop)
    }
    :withdraw(choice) => if chosen(choice, @outage_ids.size) is some(at) {
      expect @office.technician.delete("/outages/{@outage_ids[at]}").status() == 204
      @note_event(@outage_ids[at], "withdrawn", @model.outages[at].stop)
      @outage_ids.remove(at)
      @model.outages.remove(at)
    }
    :read_statement(choice) => {
      day = chosen(choice, @model.now / 1440) else 0
      @statement_seen = (@statement(day), @model.statement(day))
    }
    :issue(has_reason) => @issue(has_reason)
    :read_and_issue(choice, has_reason) => {
      @act(:read_statement(choice))
      @issue(has_reason)
    }
    :set_count(service, day, choice) => @set_count(service, day, choice * 4)
    :toggle_holiday(day) => @set_holiday(day, not @model.holidays.has(day))
    :set_policy(limits, week, since, replaces) =>
      @set_policy(limits_of(limits), week.map(closed_weekdays), minute_of(since), replaces)
    :set_servers(service, servers, since, replaces) =>
      @set_servers(service, servers.map(listed) else [], minute_of(since), replaces)
    :skip_hours(choice) => @skip_minutes(60 * (choice * 6 + 5))
    :crash | :lose_power => {
      if action == :crash { kill() } else { power_loss() }
      start([])
    }
  }

  @model.send_back()
}

data ShownEvent is Json { old_start: Text?, old_end: Text? }

fn times_left(window: Reply) -> List<(Text, Text)> {
  json.decode<List<ShownEvent>>(window.json_at("events"))
    .filter_map(event => (try event.old_start, try event.old_end))
}

fn Pair.check_windows(self) {
  list = @office.clerk.get("/windows")
  summaries = Map.of_pairs(List.filled_by(@proposed.size, place => {
    (list.text_at("windows.{place}.id"), list.json_at("windows.{place}"))
  }))

  var fingerprints = Set<Text>()
  for at, window in @model.windows {
    shown = @show(at)
    fingerprints.add(shown.text_at("fingerprint"))
    expect shown.text_at("status") == @model.status_name(window)
    expect shown.text_at("start") == time_of(window.stop.start)
    expect shown.text_at("end") == time_of(window.stop.end)
    expect times_left(shown) == window.left.map(stop => (time_of(stop.start), time_of(stop.end)))
    expect shown.json_at("approved") == json_of(window.approved)

    sight = @model.sight_of(at)
    others = sight.combination
      .map(other => (@model.windows[other].stop.start, @proposed[other].text_at("id")))
      .sorted()
      .map(((_, id)) => summaries.get(id) else panic("every window is listed"))
    expect shown.json_at("extensions") == json_of(sight.extensions)
    expect shown.json_at("combination") == "[{others.join(",")}]"
  }

  // No window's fingerprint could be taken for another's.
  expect fingerprints.size == @proposed.size
}

// The harm that approval guards against, with no word of blame.
fn Pair.check_approvals(self) {
  // If the windows that haven't begun extend a deadline, a clerk accepted that for a window that's
  // still booked.
  stops = @model.downtime()
  extensions = @model.extensions(stops)
  anyway = @model.extensions(stops.filter(stop => stop.start <= @model.now))
  for extension in extensions {
    expect anyway.has(extension)
      or @model.booked().any(window => window.has_approval_for(extension))
  }

  // If one of them makes the difference, it was already booked when the clerk accepted that.
  for at in 0..@model.windows.size {
    var without = copy @model
    _ = without.cancel(at)
    left = without.extensions(without.downtime())
    for extension in extensions {
      expect left.has(extension) or @booked_at_approval.any((approver, was_booked) => {
        was_booked.get(at) == true and @model.windows[approver].has_approval_for(extension)
      })
    }
  }
}

fn Pair.check_outages(self) {
  for id, events in @events {
    expect @office.clerk.get("/outages/{id}").json_at("events") == "[{events.join(",")}]"
  }

  expect @office.clerk.get("/outages").int_at("outages.size") == @outage_ids.size
  expect @office.clerk.get("/outages?withdrawn=true").int_at("outages.size")
    == @events.size - @outage_ids.size
}

fn Pair.check_certificates(self) {
  certificates = @model.certificates
  numbers = List
    .filled_by(certificates.size, at => at + 1)
    .sorted_by(number => certificates[number - 1].day)
  expect numbers_in(anonymous().get("/certificates")) == numbers
  expect @office.outdated() == numbers.filter(number => @model.is_outdated(number - 1))

  for at, first in @issued {
    next = numbers.first_where(
      number => number > at + 1 and certificates[number - 1].day == certificates[at].day
    )
    gained = next.map(number => "\"replaced_by\":{number},") else ""
    expect anonymous().get("/certificates/{at + 1}").body
      == first.body.replace(`"services"`, gained + `"services"`)
    @check_promises(first)
  }
}

// The harm that protection guards against, with no word of protected days. Deadlines that are still
// on record land no earlier than the certificate said.
fn Pair.check_promises(self, certificate: Reply) {
  for service in Service.all {
    path = "services.{Int(service)}.revised_deadlines"
    for promised in json.decode<List<ShownExtension>>(certificate.json_at(path)) {
      if @model.counts[Int(service)][promised.due.day - 1] == 0 { continue }
      stated = @office.statement("{promised.due}").json_at(path)
      expect json.decode<List<ShownExtension>>(stated)
        .any(each => each.due == promised.due and each.revised_due >= promised.revised_due)
    }
  }
}

data ShownInterval is Json { start: Text, end: Text, minutes: Int }
data ShownUse is Json { start: Text, end: Text, tolerated_minutes: Int, unavailable_minutes: Int }

fn Pair.check_statements(self, days: Int) {
  for day in 0..days { @check_statement(@statement(day), day, @model.downtime()) }
}

// The statement reads as it should if `stops` is all of the downtime.
fn Pair.check_statement(self, statement: Reply, day: Int, stops: [Stop]) {
  extensions = @model.extensions(stops)
  expect statement.json_at("is_closed") == "{@model.is_closed(day)}"
  for at, service in Service.all {
    expect statement.int_at("services.{at}.unavailable_minutes")
      == @model.minutes_down(service, stops, day * 1440, day * 1440 + 1440)
    is_disrupted = not @model.exceeded(service, stops, day).is_empty()
    expect statement.json_at("services.{at}.is_disrupted") == "{is_disrupted}"
    expect statement.json_at("services.{at}.is_protected")
      == "{@model.is_protected(service, day) and not @model.is_closed(day) and not is_disrupted}"
    expect statement.json_at("services.{at}.revised_deadlines")
      == json_of(reaching(extensions, day).filter(each => each.service == service))

    intervals = @model.runs_down(service, stops, day).map(((start, end)) => {
      ShownInterval { start: time_of(start), end: time_of(end), minutes: end - start }
    })

    expect statement.json_at("services.{at}.unavailable") == json.encode(intervals)

    uses = @model.limits_on(day).map(limit => ShownUse {
      start: time_of(limit.from),
      end: time_of(limit.to),
      tolerated_minutes: limit.tolerated,
      unavailable_minutes: @model.minutes_down(service, stops, limit.from, limit.to),
    })

    expect @model.is_closed(day)
      or statement.json_at("services.{at}.thresholds") == json.encode(uses)
  }
}

// The harm that `is_forecast` warns of. A statement without it reads the same if no estimated
// minute ever happened, nor any downtime that's still to come.
fn Pair.check_forecasts(self) {
  (stops, today) = (@model.downtime(), @model.now / 1440)
  certain = @model.confirmed()
    + @model.booked().map(window => Stop { ..window.stop, end: min(window.stop.end, @model.now) })
  extensions = @model.extensions(stops)
  before_today =
    @model.extensions(stops.map(stop => Stop { ..stop, end: min(stop.end, today * 1440) }))
  for day in 0..=today {
    statement = @statement(day)
    is_forecast = statement.json_at("is_forecast") == "true"
    if not is_forecast { @check_statement(statement, day, certain) }

    // It's no false alarm: the day isn't over, downtime from today on carries its deadlines
    // further, or there's an estimate on the day or in their way.
    stated = reaching(extensions, day)
    expect is_forecast
      == (day == today
        or stated != reaching(before_today, day)
        or Service.all.any(service => @model.has_estimate(service, day))
        or stated.any(extension => any passed in extension.due..extension.revised {
          not @model.counts_as_closed(extension.service, passed)
            and @model.has_estimate(extension.service, passed)
        }))
  }
}

fn reaching(extensions: [Extension], day: Int) -> List<Extension> {
  extensions.filter(each => each.due <= day <= each.revised)
}

// The cost and start that a ranking shows for one of its items.
fn shown_rank(ranking: Reply, item: Str) -> (Int, Int, Text) {
  (
    ranking.int_at("{item}.deadlines_extended"),
    ranking.int_at("{item}.counted_minutes"),
    ranking.text_at("{item}.start"),
  )
}

fn Pair.check_ranking(self) {
  var ranks = Map<Text, (Int, Int, Int)>()
  for at, window in @model.windows {
    if window.status is (:pending | :booked) and window.stop.start > @model.now {
      ranks[@proposed[at].text_at("id")] = @model.rank(window.stop)
    }
  }

  // Windows that tie on all three may come in either order, but each comes once.
  ranking = @office.clerk.get("/ranking")
  expect ranking.int_at("windows.size") == ranks.size
  for place, rank in ranks.values().sorted() {
    expect shown_rank(ranking, "windows.{place}") == (rank.0, rank.1, time_of(rank.2))
    own_rank = ranks.swap_remove(ranking.text_at("windows.{place}.id"))
    expect own_rank == rank
  }
}

// A search for slots, over the day and a half from some time after today.
data Search {
  servers: Servers = :db,
  days_ahead: Choice = 0,
  begin: Begin = :dawn,
  length: Length = :longer,
  step: Length = :hours,
  limit: Choice = 3,
}

fn Pair.check_slots(self, search: Search) {
  from = (@model.now / 1440 + 1 + search.days_ahead) * 1440 + search.begin.minute
  (to, minutes, limit) = (from + 36 * 60, search.length.minutes, 1 + 33 * search.limit)
  servers = listed(search.servers)
  var stops = List<Stop>(), next = from
  while next + minutes <= to {
    stops.push(Stop { servers, start: next, end: next + minutes })
    next += search.step.minutes
  }

  named = servers.map(server => "server={server.name}").join("&")
  range = "from={time_of(from)}&to={time_of(to)}&step={search.step.minutes}"
  slots = @office.technician.get("/slots?{named}&{range}&minutes={minutes}&limit={limit}")
  ranked = stops.map(stop => (@model.rank(stop), stop)).sorted_by(((rank, _)) => rank)
  expect slots.int_at("slots.size") == min(limit, ranked.size)
  for place, (rank, stop) in ranked.first_items(limit) {
    extensions = @model.extensions_by(stop)
    expect shown_rank(slots, "slots.{place}") == (rank.0, rank.1, time_of(rank.2))
    expect slots.text_at("slots.{place}.end") == time_of(stop.end)
    expect slots.json_at("slots.{place}.extensions") == json_of(extensions)
    expect slots.json_at("slots.{place}.needs_approval") == "{not extensions.is_empty()}"
  }
}

fn Pair.new() -> Pair {
  var pair = Pair { office: open_office() }
  for service in Service.all {
    for day, count in copy pair.model.counts[Int(service)] { pair.set_count(service, day, count) }
  }

  pair
}

fn play(actions: [Action], search: Search = Search {}) {
  with_server(() => {
    var pair = Pair()
    for action in actions {
      pair.act(action)
      pair.check_windows()
      pair.check_approvals()
      pair.check_forecasts()
      pair.check_certificates()
    }

    pair.check_outages()
    pair.check_statements(days: 8)
    pair.check_ranking()
    pair.check_slots(search)
  })
}

test "the server agrees with a model that looks at every minute" (actions: Actions, search: Search)
    with scenarios {
  set_time_limit(2m)
  play(actions, search)
}

// Generated actions seldom get as far as a window that relies on something else to stay booked, or
// the days after a disruption.
type Opening =
  | combination
  | overtaken
  | carried_over
  | excused
  | under_way
  | replaced
  | morning_after
  | days_after

fn Opening.actions(self) -> List<Action> {
  match self {
    :combination => [
      :propose(:web, 2, :ten, :longer),
      :propose(:portal, 2, :ten, :hours),
      :propose_and_approve(:db, 2, :noon, :longer),
    ]
    :overtaken => [
      :propose(:web, 2, :noon, :half_hour),
      :propose(:db, 2, :half_past, :longer),
      :propose(:web, 2, :ten, :half_hour),
    ]
    :carried_over => [
      :propose(:web, 1, :ten, :hours),
      :propose_and_approve(:web, 0, :ten, :hours),
      :propose(:db, 2, :noon, :longer),
    ]
    :replaced => [
      :propose(:web, 1, :ten, :hours),
      :propose_and_approve(:web, 0, :ten, :hours),
      :cancel(1),
      :propose(:web, 1, :noon, :hour),
      :skip_hours(3),
      :skip_hours(0),
    ]
    :excused => [
      :skip_hours(0),
      :report(:db, :dawn, :hours),
      :propose(:web, 0, :late, :hour),
      :propose(:db, 1, :noon, :longer),
    ]
    :under_way => [
      :propose(:web, 1, :noon, :longer),
      :propose_and_approve(:db, 0, :ten, :whole_day),
      :skip_hours(1),
    ]
    :morning_after => [:report(:db, :dawn, :hours), :skip_hours(3), :skip_hours(0)]
    :days_after => [
      :report(:db, :dawn, :hours),
      :skip_hours(3),
      :skip_hours(0),
      :report(:web, :ten, :hours),
      :skip_hours(3),
      :skip_hours(3),
    ]
  }
}

test "it agrees once windows rely on each other" (opening: Opening, actions: Actions)
    with scenarios {
  set_time_limit(2m)
  play(opening.actions() + actions)
}

type Nudges = List<(Choice, Nudge, Nudge)> where it.size <= 4

test "it agrees when those windows are moved a little" (opening: Opening, nudges: Nudges)
    with scenarios {
  set_time_limit(2m)
  var actions = opening.actions()
  for (choice, from, to) in nudges {
    actions += [:nudge(choice, from, to), :approve(0), :look_and_approve(choice)]
  }

  play(actions)
}

// Nor do they often get as far as a certificate, and then take its grounds away.
type Certified = outage | withdrawn_outage | holiday_ahead | two_days | window

fn Certified.actions(self) -> List<Action> {
  issue: Action = :read_and_issue(0, has_reason: false)
  match self {
    :outage => Opening.morning_after.actions() + [:confirm(0), issue]
    :withdrawn_outage => Certified.outage.actions() + [:withdraw(0)]
    :holiday_ahead => [
      :toggle_holiday(1),
      :toggle_holiday(2),
      :toggle_holiday(0),
      :skip_hours(3),
      issue,
      :toggle_holiday(2),
    ]
    :two_days => Opening.days_after.actions()
      + [:confirm(0), :confirm(1), :read_and_issue(1, has_reason: false)]
    :window => [
      :propose_and_approve(:web, 0, :ten, :hours),
      :skip_hours(3),
      issue,
      :finish(0, :half_hour),
    ]
  }
}

test "each of those openings does issue a certificate" with scenarios {
  opening = each(Certified.all)
  with_server(() => {
    var pair = Pair()
    for action in opening.actions() { pair.act(action) }
    expect pair.issued.size == 1
  })
}

test "it agrees once there's a certificate" (opening: Certified, actions: Actions) with scenarios {
  set_time_limit(2m)
  play(opening.actions() + actions)
}

test "it agrees about a window that's finished at its start, early or on time, and then again"
    with scenarios {
  lengths: List<Length?> = [none, :half_hour, :hour]
  play([
    :propose(:web, 0, :ten, :hour),
    :wait_and_finish(0, each(lengths)),
    :wait_and_finish(0, each(lengths)),
  ])
}

test "it agrees that a repeated finish narrows an approval no further" with scenarios {
  play([
    :propose_and_approve(:web, 0, :half_past, :hours),
    :propose_and_approve(:web, 0, :late, :whole_day),
    :wait_and_finish(0, :half_hour),
    :set_policy(:overlapping, :long_weekend, none, replaces: false),
    :wait_and_finish(0, :half_hour),
  ])
}

type Puts = List<(Limits, Week?, Servers?, Since, Bool)> where it.size <= 8

test "it agrees about settings that are scheduled or backdated over each other" (puts: Puts)
    with scenarios {
  set_time_limit(2m)
  first_day = each(0, 2, 4)
  with_server(() => {
    var pair = Pair()
    pair.act(:set_policy(:usual, :long_weekend, (0, :dawn), replaces: false))  // not the default
    pair.skip_minutes(first_day * 1440)
    for (limits, week, servers, since, replaces) in puts {
      pair.act(:set_policy(limits, week, since, replaces))
      pair.act(:set_servers(:filing, servers, since, replaces))
      pair.skip_minutes(6 * 60)  // So some steps come in the very minute that a change begins.
    }

    pair.check_statements(days: 5)
  })
}

// Only its last minute disrupts the 32nd day, so every deadline is carried to the 33rd.
test "it agrees about downtime of the full 31 days" with scenarios {
  set_time_limit(2m)
  is_outage = each(false, true)
  with_server(() => {
    var pair = Pair()
    month = Stop { servers: [:db], start: 1381, end: 1381 + 31 * 1440 }
    if is_outage {
      pair.skip_minutes(month.start - pair.model.now)
      pair.report(month)
    } else {
      pair.propose(month)
      pair.approve(0)
    }

    after = stop_at(:web, 32, :ten, :hours)
    expect pair.model.rank(after).0 == 5 + 7 + 9
    pair.propose(after)
    pair.check_windows()
    pair.check_statements(days: 40)
    pair.check_ranking()

    list = if is_outage { "outages" } else { "windows" }
    expect pair.office.clerk.get("/{list}?from={date_of(31)}").text_at("{list}.0.end")
      == time_of(month.end)
  })
}

// The server looks 4 days to each side of a window, and then 16, 64 and 256.
test "it agrees about deadlines that are carried across a recess" with scenarios {
  set_time_limit(2m)
  length = each(3, 4, 5, 15, 16, 17, 63, 64, 65)
  with_server(() => {
    var pair = Pair()
    pair.act(:set_policy(:usual, :no_day_off, none, replaces: false))
    for day in 1..=length { pair.set_holiday(day, true) }
    pair.propose(stop_at(:db, 0, :ten, :hours))
    pair.approve(0)
    pair.propose(stop_at(:db, length + 1, :ten, :hours))
    pair.check_windows()
    pair.approve(1)
    pair.check_statements(days: length + 4)
    pair.check_ranking()
  })
}
