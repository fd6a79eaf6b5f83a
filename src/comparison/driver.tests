// Takes each action on both the server and the model, and compares their answers to it.
import json { Json }
import server/scenarios { kill, move_clock, power_loss, Reply, start }
import ../model { Limit, Model, Server, Service, Sight, Statement, Stop }
import ../scenes { approval_of, Office, open_office, path_of }
import ./actions { Action, chosen, closed_weekdays, Length, limits_of, listed, minute_of, stop_at }
import ./spelling { body_of, date_of, json_of, time_of, wall_time, weekdays }

// `proposed`, `seen` and `outage_ids` are in the order of the model's windows and outages.
pub data Pair {
  office: Office,
  model: Model = Model {},
  proposed: List<Reply> = [],
  seen: List<(Reply, Sight)> = [],  // what the clerk last saw of each
  outage_ids: List<Text> = [],
  statement_seen: (Reply, Statement)? = none,
  issued: List<Reply> = [],  // each certificate, as it was first sent
  events: Map<Text, List<Text>> = Map(),  // the JSON that each outage should have, by its id
  booked_at_approval: Map<Int, List<Bool>> = Map(),  // which were booked, as each was last approved
}

pub fn Pair.new() -> Pair {
  var pair = Pair { office: open_office() }
  for service in Service.all {
    for day, count in copy pair.model.counts[Int(service)] { pair.set_count(service, day, count) }
  }

  pair
}

pub fn Pair.show(self, at: Int) -> Reply { @office.show(@proposed[at]) }

pub fn Pair.statement(self, day: Int) -> Reply { @office.statement("{date_of(day)}") }

pub fn Pair.propose(edit self, stop: Stop) {
  before = @model.downtime()
  reply = @office.technician.post("/windows", body_of(stop))
  expect reply.status() == @model.propose(stop)
  if reply.status() != 201 { return }
  @proposed.push(reply)
  @seen.push((reply, @model.sight_of(@proposed.size - 1)))

  // Whatever the rule for blame says, a window waits if it changes where a deadline lands.
  (was, would_be) = (@model.extensions(before), @model.extensions(before + [stop]))
  for extension in would_be {
    if was.has(extension) { continue }
    expect reply.text_at("status") == "pending"
    expect reply.json_at("extensions")
      .contains(json_of([extension]).trim_prefix("[").trim_suffix("]"))
  }

  // The clerks aren't bothered if nothing is extended any further than it's certain to.
  if would_be == @model.extensions(@model.confirmed()) {
    expect reply.text_at("status") == "booked"
  }
}

fn Pair.look(edit self, at: Int) { @seen[at] = (@show(at), @model.sight_of(at)) }

pub fn Pair.approve(edit self, at: Int, looked_at: Int? = none) {
  (shown, sight) = @seen[looked_at else at]
  reply = @office.clerk.post("{path_of(@proposed[at])}/approve", approval_of(shown))
  expect reply.status() == @model.approve(at, sight)
  if reply.status() == 200 {
    @booked_at_approval[at] = @model.windows.map(window => window.status == :booked)

    // Whatever the model says, the clerk was shown all that they've approved.
    expect reply.json_at("approved") == shown.json_at("extensions")
    for field in ["id", "servers", "start", "end", "combination"] {
      expect reply.json_at(field) == shown.json_at(field)
    }
  }

  // Nothing is sent back by an approval.
  for other, window in @model.windows {
    expect @office.status_of(@proposed[other]) == @model.status_name(window)
  }
}

fn Pair.move(edit self, at: Int, from: Int, to: Int) {
  was = @model.windows[at].stop
  body = json.object().put("start", time_of(from)).put("end", time_of(to)).finish()
  reply = @office.technician.post("{path_of(@proposed[at])}/move", body)
  expect reply.status() == @model.move(at, from, to)
  if reply.status() != 200 { return }
  expect @show(at).body == reply.body

  // Whatever the model says, its new minutes weren't booked at any approval so far.
  if from < was.start or to > was.end {
    for _, edit was_booked in @booked_at_approval {
      if at < was_booked.size { was_booked[at] = false }
    }
  }
}

fn Pair.finish(edit self, at: Int, lasted: Length?, waits: Bool) {
  end = @model.windows[at].stop.start + (lasted?.minutes else 0)
  if waits and end > @model.now { @skip_minutes(end - @model.now) }
  body = json.object().put("end", time_of(end)).finish()
  reply = @office.technician.post("{path_of(@proposed[at])}/finish", body)
  expect reply.status() == @model.finish(at, end)
  if reply.status() != 200 { return }

  // It's on record, even if the window ran to its booked end, and a repeat changes nothing.
  expect reply.text_at("events.{reply.int_at("events.size") - 1}.action")
    == if lasted is none { "canceled" } else { "finished" }
  expect @office.technician.post("{path_of(@proposed[at])}/finish", body).body == reply.body
  expect @show(at).body == reply.body
}

pub fn Pair.report(edit self, stop: Stop) {
  reply = @office.technician.post("/outages", body_of(stop))
  expect reply.status() == @model.report(stop)
  if reply.status() != 201 { return }
  @outage_ids.push(reply.text_at("id"))
  @note_event(reply.text_at("id"), "reported", stop)
}

fn Pair.note_event(edit self, id: Str, action: Str, stop: Stop) {
  head =
    json.object().put("action", action).put("at", time_of(@model.now)).put("by", "tiago").finish()
  @events.get_or_insert(id, []).push("{head.trim_suffix("}")},{body_of(stop).trim_prefix("\{")}")
}

fn Pair.correct(edit self, at: Int, stop: Stop) {
  status = @office.technician.put("/outages/{@outage_ids[at]}", body_of(stop)).status()
  expect status == @model.correct(at, stop)
  if status == 200 { @note_event(@outage_ids[at], "corrected", stop) }
}

fn Pair.issue(edit self, has_reason: Bool) {
  (shown, seen) = @statement_seen else return
  reply = @office.issue_as_shown(shown, if has_reason { "a recount" } else { none })
  expect reply.status() == @model.issue(seen, has_reason)
  if reply.status() >= 400 { return }
  expect @model.newest(seen.day) == reply.int_at("number") - 1

  // Whatever the model says, the certificate has what the clerk was shown, and that's no forecast.
  for field in ["date", "is_closed", "services"] {
    expect reply.json_at(field) == shown.json_at(field)
  }

  expect @statement(seen.day).json_at("is_forecast") == "false"
  if reply.status() == 201 { @issued.push(reply) }
}

pub fn Pair.skip_minutes(edit self, minutes: Int) {
  move_clock(1m * minutes)
  @model.now += minutes
}

// The changes to a setting that the server lists, as JSON by their `since`.
fn Pair.changes(self, path: Str, versions: Str) -> Map<Text, Text> {
  shown = @office.admin.get(path)
  var found = Map<Text, Text>()
  for at in 1..shown.int_at("{versions}.size") {
    found[shown.text_at("{versions}.{at}.since")] = shown.json_at("{versions}.{at}")
  }

  found
}

// Sends a PUT of a setting, whose versions are at that place in the reply to a GET of `list`.
// Returns its status, and when each change that's then listed begins.
fn Pair.put_setting(
  self,
  path: Str,
  take body: json.Writer,
  since: Int?,
  replaces: Bool,
  list: Str,
  versions: Str,
) -> (Int, List<Text>) {
  body = body.put("since", since.map(time_of))
  if replaces { body = body.put("replace_later", true) }
  before = @changes(list, versions)
  status = @office.admin.put(path, body.finish()).status()
  after = @changes(list, versions)

  // The harm that `later_changes` guards against. What's accepted for later is a change, and the
  // only change that may go, begun or not, is one that the administrator named by its `since`.
  named = time_of(since else @model.now)
  expect status != 200 or named <= time_of(@model.now) or after.has(named)
  expect replaces or before.all((from, version) => from == named or after.get(from) == version)
  (status, after.keys())
}

data SentLimit is Json { from: Text, to: Text, tolerated_minutes: Int }

// Whether the server calls each day of the first two weeks closed.
fn Pair.closures(self) -> List<Text> {
  List.filled_by(14, day => @statement(day).json_at("is_closed"))
}

fn Pair.set_policy(edit self, limits: List<Limit>, week: List<Int>?, since: Int?, replaces: Bool) {
  var body = json.object()
    .put("time_zone", "America/Sao_Paulo")
    .put("thresholds", limits.map(limit => SentLimit {
      from: wall_time(limit.from),
      to: wall_time(limit.to),
      tolerated_minutes: limit.tolerated,
    }))

  if week is some(days) {
    body = body.put("closed_weekdays", days.map(day => weekdays[day]))
  }

  before = @closures()
  (status, changes) = @put_setting("/court", body, since, replaces, "/court", "policies")
  after = @closures()

  // Whatever the model says, no day opens or closes unless the administrator asked for that.
  expect week is not none or replaces or after == before
  expect status == @model.set_policy(limits, week, since else @model.now, replaces)
  expect changes == @model.policy_changes.map(time_of)
  expect after == List.filled_by(after.size, day => "{@model.is_closed(day)}")
}

fn Pair.set_servers(
  edit self,
  service: Service,
  servers: List<Server>,
  since: Int?,
  replaces: Bool,
) {
  body = json.object().put("servers", servers.map(server => server.name))
  (path, versions) = ("/services/{service.name}", "services.{Int(service)}.versions")
  (status, changes) = @put_setting(path, body, since, replaces, "/services", versions)
  expect status == @model.set_servers(service, servers, since else @model.now, replaces)
  expect changes == @model.server_changes[Int(service)].map(time_of)
}

fn Pair.set_count(edit self, service: Service, day: Int, count: Int) {
  @model.counts[Int(service)][day] = count
  @office.set_deadlines(service.name, "{date_of(day)}", count)
}

pub fn Pair.set_holiday(edit self, day: Int, is_holiday: Bool) {
  path = "/holidays/{date_of(day)}"
  if is_holiday {
    expect @office.admin.put(path, `{"name":"A holiday"}`).status() == 200
    @model.holidays.add(day)
  } else {
    expect @office.admin.delete(path).status() == 204
    @model.holidays.retain(other => other != day)
  }
}

pub fn Pair.act(edit self, action: Action) {
  match action {
    :propose(servers, day, begin, length) => @propose(stop_at(servers, day, begin, length))
    :propose_and_approve(servers, day, begin, length) => {
      at = @proposed.size
      @propose(stop_at(servers, day, begin, length))
      if at < @proposed.size { @approve(at) }
    }
    :look(choice) => if chosen(choice, @proposed.size) is some(at) { @look(at) }
    :approve(choice) => if chosen(choice, @proposed.size) is some(at) { @approve(at) }
    :look_and_approve(choice) => {
      @act(:look(choice))
      @act(:approve(choice))
    }
    :mix_up(seen, approved) => if chosen(seen, @proposed.size) is some(looked_at)
        and chosen(approved, @proposed.size) is some(at) {
      @look(looked_at)
      @approve(at, looked_at)
    }
    :cancel(choice) => if chosen(choice, @proposed.size) is some(at) {
      expect @office.cancel(@proposed[at]).status() == @model.cancel(at)
    }
    :reject(choice) => if chosen(choice, @proposed.size) is some(at) {
      expect @office.reject(@proposed[at]).status() == @model.reject(at)
    }
    :move(choice, day, begin, length) => if chosen(choice, @proposed.size) is some(at) {
      from = day * 1440 + begin.minute
      @move(at, from, from + length.minutes)
    }
    :nudge(choice, from, to) => if chosen(choice, @proposed.size) is some(at) {
      stop = @model.windows[at].stop
      @move(at, stop.start + 15 * from, stop.end + 15 * to)
    }
    :finish(choice, lasted) | :wait_and_finish(choice, lasted) => if chosen(choice, @proposed.size)
        is some(at) {
      @finish(at, lasted, waits: action is :wait_and_finish(_, _))
    }
    :report(servers, begin, length) => @report(stop_at(servers, @model.now / 1440, begin, length))
    :correct(choice, servers, begin, length) => if chosen(choice, @outage_ids.size) is some(at) {
      @correct(at, stop_at(servers, @model.outages[at].stop.start / 1440, begin, length))
    }
    :confirm(choice) => if chosen(choice, @outage_ids.size) is some(at) {
      @correct(at, @model.outages[at].stop)
    }
    :withdraw(choice) => if chosen(choice, @outage_ids.size) is some(at) {
      expect @office.technician.delete("/outages/{@outage_ids[at]}").status() == 204
      @note_event(@outage_ids[at], "withdrawn", @model.outages[at].stop)
      @outage_ids.remove(at)
      @model.outages.remove(at)
    }
    :read_statement(choice) => {
      day = chosen(choice, @model.now / 1440) else 0
      @statement_seen = (@statement(day), @model.statement(day))
    }
    :issue(has_reason) => @issue(has_reason)
    :read_and_issue(choice, has_reason) => {
      @act(:read_statement(choice))
      @issue(has_reason)
    }
    :set_count(service, day, choice) => @set_count(service, day, choice * 4)
    :toggle_holiday(day) => @set_holiday(day, not @model.holidays.has(day))
    :set_policy(limits, week, since, replaces) =>
      @set_policy(limits_of(limits), week.map(closed_weekdays), minute_of(since), replaces)
    :set_servers(service, servers, since, replaces) =>
      @set_servers(service, servers.map(listed) else [], minute_of(since), replaces)
    :skip_hours(choice) => @skip_minutes(60 * (choice * 6 + 5))
    :crash | :lose_power => {
      if action == :crash { kill() } else { power_loss() }
      start([])
    }
  }

  @model.send_back()
}
