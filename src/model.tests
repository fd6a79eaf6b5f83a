// A plain model of the court, which looks at every minute. It's written from SPEC.md and NOTES.md,
// and calls none of the server's code. Its times are minutes since Monday 2027-03-01 began in São
// Paulo, and its days count from 0. src/comparison.tests compares the server with it.

pub type Server = web | db | portal
pub type Service = appeals | filing

pub data Stop { servers: List<Server>, start: Int, end: Int }
pub data Limit { from: Int, to: Int, tolerated: Int }
pub data Policy { limits: List<Limit>, closed_weekdays: List<Int> }  // Monday is 0.

// `count` deadlines are extended from the day `due` to the day `revised`.
pub data Extension { service: Service, due: Int, count: Int, revised: Int }

pub data Outage { stop: Stop, reported_at: Int }

// What a statement says of one service. `uses` has each threshold with its unavailable minutes.
pub data Entry {
  runs: List<(Int, Int)>,
  uses: List<(Limit, Int)>,
  is_disrupted: Bool,
  is_protected: Bool,
  extensions: List<Extension>,
}

// A statement or a certificate, with an entry for each service.
pub data Statement { day: Int, is_closed: Bool, entries: List<Entry> }

pub type Status = pending | booked | rejected | canceled

// `covers` has the places of the other windows that those extensions were approved for.
pub data Window {
  stop: Stop,
  status: Status,
  approved: List<Extension> = [],
  covers: List<Int> = [],
  finished_at: Int? = none,  // the end that its last finish gave
  left: List<Stop> = [],     // as it was before each move, and each finish that didn't cancel it
}

fn Window.unapproved(self, status: Status) -> Window {
  Window { ..self, status, approved: [], covers: [] }
}

// What a clerk is shown of a window: its place, its extensions, the places of the windows in its
// combination, and all the times that it and they have had.
pub data Sight {
  at: Int,
  extensions: List<Extension>,
  combination: List<Int>,
  times: List<List<Stop>>,
}

pub const usual_limits: List<Limit> = [
  Limit { from: 360, to: 1380, tolerated: 60 },
  Limit { from: 1380, to: 1440, tolerated: 0 },
]

pub data Model {
  now: Int = 360,
  counts: List<List<Int>> = [[0, 3, 0, 2, 0], [5, 0, 7, 0, 9]],  // by service, and then by day
  holidays: Set<Int> = Set(),
  // Every setting that was ever entered, in that order, with the minute that it applies from.
  policies: List<(Int, Policy)> = [(0, Policy { limits: usual_limits, closed_weekdays: [5, 6] })],
  servers: List<(Int, Service, List<Server>)> = [
    (0, :filing, [:web, :db]),
    (0, :appeals, [:portal, :db]),
  ],
  // The minutes of the changes that still stand, for the court and by service.
  policy_changes: List<Int> = [],
  server_changes: List<List<Int>> = [[], []],
  outages: List<Outage> = [],
  windows: List<Window> = [],
  certificates: List<Statement> = [],  // in the order that they were issued
}

fn Model.servers_at(self, service: Service, minute: Int) -> [Server] {
  (_, _, needed) = @servers.last_where(((since, of, _)) => of == service and since <= minute)
    else panic("each service has servers from the start")
  needed
}

fn Model.is_stopped(self, service: Service, stopped: [Server], minute: Int) -> Bool {
  @servers_at(service, minute).any(server => stopped.has(server))
}

fn Model.policy_at(self, minute: Int) -> read Policy {
  (_, policy) = @policies.last_where(((since, _)) => since <= minute)
    else panic("there's a policy from the start")
  policy
}

fn Model.policy_on(self, day: Int) -> read Policy { @policy_at(day * 1440 + 1439) }

pub fn Model.is_closed(self, day: Int) -> Bool {
  @policy_on(day).closed_weekdays.has(day % 7) or @holidays.has(day)
}

pub fn Model.is_protected(self, service: Service, day: Int) -> Bool {
  @certificates.any(certified => {
    entry = certified.entries[Int(service)]
    (certified.day == day and (certified.is_closed or entry.is_disrupted))
      or entry.extensions.any(each => each.due <= day < each.revised)
  })
}

pub fn Model.counts_as_closed(self, service: Service, day: Int) -> Bool {
  @is_closed(day) or @is_protected(service, day)
}

// The thresholds that can disrupt a day, with their times on that day.
pub fn Model.limits_on(self, day: Int) -> List<Limit> {
  if @is_closed(day) { return [] }
  @policy_on(day).limits
    .map(limit => Limit { ..limit, from: day * 1440 + limit.from, to: day * 1440 + limit.to })
}

pub fn Model.minutes_down(self, service: Service, stops: [Stop], from: Int, to: Int) -> Int {
  var down = Set<Int>()
  for stop in stops {
    for minute in max(from, stop.start)..min(to, stop.end) {
      if @is_stopped(service, stop.servers, minute) { down.add(minute) }
    }
  }

  down.size
}

// Each unbroken run of the day's unavailable minutes, as its start and end.
pub fn Model.runs_down(self, service: Service, stops: [Stop], day: Int) -> List<(Int, Int)> {
  var runs = List<(Int, Int)>()
  for minute in day * 1440..day * 1440 + 1440 {
    if @minutes_down(service, stops, minute, minute + 1) == 0 { continue }
    if runs.last() is some((start, end)) and end == minute {
      runs[runs.size - 1] = (start, minute + 1)
    } else {
      runs.push((minute, minute + 1))
    }
  }

  runs
}

pub fn Model.exceeded(self, service: Service, stops: [Stop], day: Int) -> List<Limit> {
  @limits_on(day)
    .filter(limit => @minutes_down(service, stops, limit.from, limit.to) > limit.tolerated)
}

// Every deadline that's extended, if that's all of the downtime.
pub fn Model.extensions(self, stops: [Stop]) -> List<Extension> {
  var extensions = List<Extension>()
  for service in Service.all {
    for due, count in @counts[Int(service)] {
      if count == 0 { continue }
      var revised = due
      while @counts_as_closed(service, revised)
          or not @exceeded(service, stops, revised).is_empty() {
        revised += 1
      }

      if revised > due { extensions.push(Extension { service, due, count, revised }) }
    }
  }

  extensions
}

pub fn Model.booked(self) -> List<Window> { @windows.filter(window => window.status == :booked) }

pub fn Model.downtime(self) -> List<Stop> {
  @outages.map(outage => outage.stop) + @booked().map(window => window.stop)
}

// The part of each outage that had passed when it was reported.
pub fn Model.confirmed(self) -> List<Stop> {
  @outages.map(outage => Stop { ..outage.stop, end: min(outage.stop.end, outage.reported_at) })
}

// The rest of each outage.
fn Model.estimated(self) -> List<Stop> {
  @outages.map(outage => Stop { ..outage.stop, start: outage.reported_at })
}

pub fn Model.has_estimate(self, service: Service, day: Int) -> Bool {
  @minutes_down(service, @estimated(), day * 1440, day * 1440 + 1440) > 0
}

// The extensions that a window has a part in, or would have if it were booked.
pub fn Model.extensions_by(self, stop: Stop) -> List<Extension> {
  stops = @downtime() + [stop]
  @extensions(stops).filter(extension => any day in extension.due..extension.revised {
    @exceeded(extension.service, stops, day)
        .any(limit => @minutes_down(extension.service, [stop], limit.from, limit.to) > 0)
      and @exceeded(extension.service, @confirmed(), day).is_empty()
      and not @is_protected(extension.service, day)
  })
}

pub fn Model.statement(self, day: Int) -> Statement {
  (stops, midnight) = (@downtime(), day * 1440)
  extensions = @extensions(stops).filter(each => each.due <= day <= each.revised)
  entries = Service.all.map(service => {
    is_disrupted = not @exceeded(service, stops, day).is_empty()
    Entry {
      runs: @runs_down(service, stops, day),
      uses: @policy_on(day).limits.map(limit => {
        (limit, @minutes_down(service, stops, midnight + limit.from, midnight + limit.to))
      }),
      is_disrupted,
      is_protected: @is_protected(service, day) and not @is_closed(day) and not is_disrupted,
      extensions: extensions.filter(each => each.service == service),
    }
  })

  Statement { day, is_closed: @is_closed(day), entries }
}

fn Model.is_unsettled(self, service: Service, day: Int) -> Bool {
  day >= @now / 1440 or @has_estimate(service, day)
}

fn Model.is_forecast(self, statement: Statement) -> Bool {
  Service.all.any(service => {
    @is_unsettled(service, statement.day)
      or statement.entries[Int(service)].extensions.any(
        extension => any day in extension.due..extension.revised {
          not @counts_as_closed(service, day) and @is_unsettled(service, day)
        }
      )
  })
}

// The place of the day's newest certificate.
pub fn Model.newest(self, day: Int) -> Int? {
  @certificates.find_last_where(certified => certified.day == day)
}

pub fn Model.is_outdated(self, at: Int) -> Bool {
  day = @certificates[at].day
  @newest(day) == at and @certificates[at] != @statement(day)
}

// What a window is ranked by: the deadlines that it extends, its minutes inside thresholds on open
// days, and its start.
pub fn Model.rank(self, stop: Stop) -> (Int, Int, Int) {
  var counted = 0
  for day in stop.start / 1440..=stop.end / 1440 {
    limits = @limits_on(day)
    for minute in max(stop.start, day * 1440)..min(stop.end, day * 1440 + 1440) {
      if limits.any(limit => limit.from <= minute < limit.to) { counted += 1 }
    }
  }

  (@extensions_by(stop).sum(each => each.count), counted, stop.start)
}

pub fn Window.has_approval_for(self, extension: Extension) -> Bool {
  @approved.any(given => {
    (given.service, given.due) == (extension.service, extension.due)
      and extension.count <= given.count
      and extension.revised <= given.revised
  })
}

pub fn Model.status_name(self, window: Window) -> Text {
  if window.status == :pending and window.stop.start <= @now {
    "expired"
  } else {
    window.status.name
  }
}

pub fn Model.sight_of(self, at: Int) -> Sight {
  window = @windows[at]
  extensions = @extensions_by(window.stop)
  if @status_name(window) != "pending" {
    return Sight {
      at,
      extensions,
      combination: window.covers,
      times: @times_of(window.covers + [at]),
    }
  }

  var if_booked = copy self
  if_booked.windows[at].status = :booked
  var combination = List<Int>()
  for place, other in @windows {
    if other.status == :booked
        and other.stop.start > @now
        and if_booked.extensions_by(other.stop).any(extension => extensions.has(extension)) {
      combination.push(place)
    }
  }

  Sight { at, extensions, combination, times: @times_of(combination + [at]) }
}

fn Model.times_of(self, places: [Int]) -> List<List<Stop>> {
  places.map(place => @windows[place].left + [@windows[place].stop])
}

// This follows every change.
pub fn Model.send_back(edit self) {
  loop {
    booked = @booked()
    is_unapproved = List.filled_by(@windows.size, at => {
      window = @windows[at]
      window.status == :booked
        and window.stop.start > @now
        and @extensions_by(window.stop).any(
          extension => not window.has_approval_for(extension)
            and not booked.any(other => other.covers.has(at) and other.has_approval_for(extension))
        )
    })

    if not is_unapproved.has(true) { return }
    for at, goes_back in is_unapproved {
      if goes_back { @windows[at] = @windows[at].unapproved(:pending) }
    }
  }
}

// The minutes of a setting's changes after a PUT, or none if that's refused. `applies_at` says
// whether the PUT's settings already apply at some minute.
fn Model.changes_after(
  self,
  changes: [Int],
  since: Int,
  replaces: Bool,
  applies_at: fn(Int) -> Bool,
) -> List<Int>? {
  if not replaces and changes.any(minute => minute > since) { return none }
  var left = changes.filter(minute => minute < since)
  is_repeat = changes.has(since) and applies_at(since)
  if since > @now or is_repeat or not applies_at(since - 1) { left.push(since) }
  left
}

// Each of these makes a request, and returns the HTTP status that it should get.

pub fn Model.set_policy(
  edit self,
  limits: List<Limit>,
  week: List<Int>?,
  since: Int,
  replaces: Bool,
) -> Int {
  policy = Policy { limits, closed_weekdays: week else @policy_at(since).closed_weekdays }
  changes = @changes_after(@policy_changes, since, replaces, minute => @policy_at(minute) == policy)
  @policy_changes = changes else return 409
  @policies.push((since, policy))
  200
}

pub fn Model.set_servers(
  edit self,
  service: Service,
  servers: List<Server>,
  since: Int,
  replaces: Bool,
) -> Int {
  changes = @changes_after(@server_changes[Int(service)], since, replaces, minute => {
    @servers_at(service, minute) == servers
  })

  @server_changes[Int(service)] = changes else return 409
  @servers.push((since, service, servers))
  200
}

pub fn Model.propose(edit self, stop: Stop) -> Int {
  if stop.start <= @now { return 400 }
  @windows.push(Window {
    stop,
    status: if @extensions_by(stop).is_empty() { :booked } else { :pending },
  })

  201
}

pub fn Model.approve(edit self, at: Int, seen: Sight) -> Int {
  Window { stop, status, .. } = @windows[at]
  if status != :pending or stop.start <= @now or seen != @sight_of(at) { return 409 }
  @windows[at] = Window {
    ..@windows[at],
    status: :booked,
    approved: seen.extensions,
    covers: seen.combination,
  }

  200
}

pub fn Model.reject(edit self, at: Int) -> Int {
  Window { stop, status, .. } = @windows[at]
  if status != :pending or stop.start <= @now { return 409 }
  @windows[at] = @windows[at].unapproved(:rejected)
  200
}

pub fn Model.cancel(edit self, at: Int) -> Int {
  Window { stop, status, .. } = @windows[at]
  if status is not (:pending | :booked) or stop.start <= @now { return 409 }
  @windows[at] = @windows[at].unapproved(:canceled)
  200
}

pub fn Model.finish(edit self, at: Int, end: Int) -> Int {
  Window { stop, status, .. } = copy @windows[at]
  if @windows[at].finished_at == end { return 200 }
  if status != :booked or stop.start > @now { return 409 }
  if end < stop.start or end > stop.end or end > @now { return 400 }
  if end == stop.start {
    @windows[at] = Window { ..@windows[at].unapproved(:canceled), finished_at: end }
    return 200
  }

  @windows[at].left.push(stop)
  @windows[at].stop.end = end
  @windows[at].finished_at = end
  @narrow_approval(at)
  200
}

fn Model.narrow_approval(edit self, at: Int) {
  left = @extensions_by(@windows[at].stop)
  @windows[at].approved = @windows[at].approved.filter_map(given => {
    extension = try left.first_where(each => (each.service, each.due) == (given.service, given.due))
    Extension { ..given, revised: min(given.revised, extension.revised) }
  })
}

pub fn Model.move(edit self, at: Int, start: Int, end: Int) -> Int {
  Window { stop, status, .. } = copy @windows[at]
  if status is not (:pending | :booked) or stop.start <= @now { return 409 }
  if start <= @now or end <= start { return 400 }
  if (start, end) == (stop.start, stop.end) { return 200 }

  @windows[at].left.push(stop)
  @windows[at].stop = Stop { ..stop, start, end }
  if stop.start <= start and end <= stop.end {
    @narrow_approval(at)
    return 200
  }

  is_harmless = @extensions_by(@windows[at].stop).is_empty()
  @windows[at] = @windows[at].unapproved(if is_harmless { status } else { :pending })
  for edit other in @windows { other.covers.retain(place => place != at) }
  200
}

pub fn Model.report(edit self, stop: Stop) -> Int {
  if stop.start > @now { return 400 }
  @outages.push(Outage { stop, reported_at: @now })
  201
}

pub fn Model.correct(edit self, at: Int, stop: Stop) -> Int {
  if stop.start > @now { return 400 }
  @outages[at] = Outage { stop, reported_at: @now }
  200
}

pub fn Model.issue(edit self, seen: Statement, has_reason: Bool) -> Int {
  if @is_forecast(@statement(seen.day)) or seen != @statement(seen.day) { return 409 }
  if @newest(seen.day) is some(at) {
    if not @is_outdated(at) { return 200 }
    if not has_reason { return 400 }
  }

  @certificates.push(seen)
  201
}
