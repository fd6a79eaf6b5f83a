// The stored data, and the rules that every change to it follows.
import error
import time { Date }
import server/saved_state { Tx }
import server/store
import ./approvals
import ./clock { CourtClock, minute_of, ZoneName }
import ./deadlines { Extension }
import ./findings { Findings }
import ./history { History }
import ./meaning { are_all_approved, honors_certificates, new_minutes_are_unapproved }
import ./policy { Policy }
import ./roles { Role }
import ./spans { Minute, Span }

pub type Description = Text
  where not it.is_blank() and it.char_count() <= 200, "must have 1 to 200 characters"

const name_characters = ascii_set("abcdefghijklmnopqrstuvwxyz0123456789-_.")

// Of a service or a server. There are no capitals, so that one server can't have two spellings.
pub type Name = Text
  where 1 <= it.size <= 64 and it.bytes.all(byte => name_characters.has(byte)),
    "must be 1 to 64 lower-case letters, digits, dots, hyphens or underscores"

pub type Servers = Set<Name> where it.size <= 32, "must have at most 32 servers"
pub type DeadlineCount = Int where 0 <= it <= 1_000_000_000

// A service is down while any of its servers is.
pub data Service { servers: History<Servers> }

// When the service is down, if those servers are off during `span`.
pub fn Service.stopped_by(self, stopped: Servers, span: Span) -> List<Span> {
  @servers.parts_where(span, needed => needed.has_any(stopped))
}

pub data Holiday { name: Description }

pub data Court { time_zone: ZoneName, policy: History<Policy> }

pub fn Court.clock(self) -> CourtClock { CourtClock(@time_zone) }

pub const longest_downtime = 31 * 24 * 60  // in minutes

// Here and in a Window, large fields are shared, since a read may hold thousands of rows at once.
pub data Downtime { servers: Frozen<Servers>, span: Span, reason: Description }
  where span.end - span.start <= longest_downtime

// This avoids `minute_of`, which could panic, so that a rule's proof can use it.
pub fn Downtime.has_begun(self, now: Moment) -> Bool { @span.start * 60 <= now.seconds() }

// The name is kept too, since the account may be removed.
pub data Person { id: Text, name: Text }

// One version of an outage.
pub data Report { downtime: Downtime, by: Person, at: Minute }

pub data Withdrawal { by: Person, at: Minute }

// The first three fields are its last report. It's downtime only until it's withdrawn.
pub data Outage {
  downtime: Downtime,
  reported_by: Person,
  reported_at: Minute,
  earlier: Frozen<List<Report>> = Frozen.of([]),
  withdrawal: Withdrawal? = none,
}

pub fn Outage.is_withdrawn(self) -> Bool { @withdrawal is not none }

// Every version, oldest first.
pub fn Outage.reports(self) -> List<Report> {
  @earlier.value + [Report { downtime: @downtime, by: @reported_by, at: @reported_at }]
}

// The part that had passed when it was last reported.
pub fn Outage.confirmed(self) -> Downtime? {
  Downtime { ..@downtime, span: try @downtime.span.part_before(@reported_at) }
}

// The rest, which stays an estimate until it's reported again, however long ago it ended.
pub fn Outage.estimated(self) -> Downtime? {
  Downtime { ..@downtime, span: try @downtime.span.part_from(@reported_at) }
}

// Each outage is in just one of these.
pub data OutageIndexes { start: store.Index<Int>, withdrawn_start: store.Index<Int> }

pub OutageIndexes is store.Indexes<Text, Outage> {
  fn add_keys(edit self, _id: Text, outage: Outage) {
    start = outage.downtime.span.start
    if outage.is_withdrawn() { @withdrawn_start.add(start) } else { @start.add(start) }
  }
}

// Only a booked window is downtime. A pending one is waiting for a clerk.
pub type Status = pending | booked | rejected | canceled

pub type Action = proposed | approved | rejected | canceled | finished | sent_back | moved

// `by` is none for what the service does by itself. `left` has the window's times just before a
// move or a finish, though older builds didn't save them for a finish.
pub data Event { action: Action, at: Minute, by: Person?, left: Span? = none }

pub data Window {
  downtime: Downtime,
  status: Status,
  approved: Frozen<List<Extension>> = Frozen.of([]),  // what a clerk accepted in booking it
  combination: Frozen<Set<Text>> = Frozen.of(Set()),  // the other windows that they accepted it for
  events: Frozen<List<Event>>,
}

pub fn Window.record(edit self, event: Event) {
  claim identical(self, Window { ..old self, events: @events })
  claim if event.left is some(span) {
    @earlier_times() == (old self).earlier_times() + [span]
  } else {
    @earlier_times() == (old self).earlier_times()
  }

  @events.edit_value(events => events.push(event))
}

// The times that it had before each move or finish, oldest first.
pub fn Window.earlier_times(self) -> List<Span> { @events.filter_map(event => event.left) }

pub fn Window.move_count(self) -> Int { @events.count(event => event.action == :moved) }

// A pending window expires at its start.
pub fn Window.is_waiting(self, now: Moment) -> Bool {
  @status == :pending and not @downtime.has_begun(now)
}

pub fn Window.is_upcoming(self, now: Moment) -> Bool {
  @status is (:pending | :booked) and not @downtime.has_begun(now)
}

pub fn Window.without_approval(self) -> Window {
  Window { ..self, approved: Frozen.of([]), combination: Frozen.of(Set()) }
}

// An approval ends once its window is no longer booked.
pub fn Window.unbooked(self, status: Status) -> Window { Window { ..@without_approval(), status } }

pub data WindowIndexes { start: store.Index<Int>, status: store.Index<(Text, Int)> }

pub WindowIndexes is store.Indexes<Text, Window> {
  fn add_keys(edit self, _id: Text, window: Window) {
    @start.add(window.downtime.span.start)
    @status.add((window.status.name, window.downtime.span.start))
  }
}

pub data Correction { replaces: Int, reason: Description }

// Its times are kept as they were shown, so it reads the same whatever becomes of the zone's rules.
pub data Certificate {
  findings: Frozen<Findings>,
  issued_by: Person,
  issued_at: Text,
  correction: Correction? = none,
}

pub data CertificateIndexes { date: store.Index<Date> }

pub CertificateIndexes is store.Indexes<Int, Certificate> {
  fn add_keys(edit self, _number: Int, certificate: Certificate) {
    @date.add(certificate.findings.date)
  }
}

pub type State {
  pub court: Court? = none,
  pub holidays: store.Table<Date, Holiday> = store.Table(),
  pub services: store.Table<Text, Service> = store.Table(),
  // How many deadlines are due, by service and by their date before any extension.
  pub deadlines: store.Table<(Text, Date), DeadlineCount> = store.Table(),
  pub outages: store.Table<Text, Outage, store.InMemory, OutageIndexes> = store.Table(),
  pub windows: store.Table<Text, Window, store.InMemory, WindowIndexes> = store.Table(),
  pub certificates: store.Table<Int, Certificate, store.InMemory, CertificateIndexes> =
    store.Table(),
  // By service and date, with the number of the first certificate that protected it.
  pub protected_days: store.Table<(Text, Date), Int> = store.Table(),
}

pub State is store.Tables

// There are no default thresholds, since a court's own may be stricter.
pub fn State.required_court(self) -> read Court {
  @court else fail error.conflict("an administrator has to PUT /court first", code: "not_set_up")
}

// The outages that overlap `span` and aren't withdrawn, with their ids.
pub fn State.outages_in(self, span: Span) -> List<(Text, Outage)> {
  claim every (id, outage) in result { @outages.row(id) is some(row) and identical(row, outage) }
  claim every id: Text {
    if @outages.row(id) is some(outage) {
      result.any(each => each.0 == id)
        == (not outage.is_withdrawn() and outage.downtime.span.overlaps(span))
    }
  }

  var found =
    @outages.all_by(it => it.start).after(span.start - longest_downtime).before(span.end).to_list()
  prove every id: Text {
    if @outages.row(id) is some(outage)
        and not outage.is_withdrawn()
        and outage.downtime.span.overlaps(span) {
      found.map(row => row.0).has(id)
    }
  }

  found.retain(((_, outage)) => outage.downtime.span.overlaps(span))
  found
}

// The windows with that status that overlap `span`, with their ids.
pub fn State.windows_in(self, status: Status, span: Span) -> List<(Text, Window)> {
  claim every (id, window) in result { @windows.row(id) is some(row) and identical(row, window) }
  claim every id: Text {
    if @windows.row(id) is some(window) {
      result.any(each => each.0 == id)
        == (window.status == status and window.downtime.span.overlaps(span))
    }
  }

  rows = @windows
    .all_by(it => it.status)
    .after((status.name, span.start - longest_downtime))
    .before((status.name, span.end))
  var found = rows.to_list()
  prove every id: Text {
    if @windows.row(id) is some(window)
        and window.status == status
        and window.downtime.span.overlaps(span) {
      found.map(row => row.0).has(id)
    }
  }

  prove every (_, window) in found { window.status.name == status.name }
  found.retain(((_, window)) => window.downtime.span.overlaps(span))
  found
}

// The windows with that status that haven't begun, by their start.
pub fn State.upcoming(self, status: Status, now: Moment) -> List<(Text, Window)> {
  claim every (id, window) in result { @windows.row(id) is some(row) and identical(row, window) }
  claim every id: Text {
    if @windows.row(id) is some(window) {
      result.any(each => each.0 == id)
        == (window.status == status and not window.downtime.has_begun(now))
    }
  }

  found = @windows
    .all_by(it => it.status)
    .under(status.name)
    .after((status.name, minute_of(now)))
    .to_list()
  prove every id: Text {
    if @windows.row(id) is some(window)
        and window.status == status
        and not window.downtime.has_begun(now) {
      found.map(row => row.0).has(id)
    }
  }

  found
}

// How many windows with that status haven't begun.
pub fn State.count_upcoming(self, status: Status, now: Moment) -> Int {
  @windows.all_by(it => it.status).under(status.name).after((status.name, minute_of(now))).count()
}

// Its number, if the date has one.
pub fn State.newest_certificate(self, date: Date) -> Int? {
  @certificates.all_with_key(it => it.date, date).reversed().limit(1).keys().first()
}

// The number of the certificate that corrects this one, which is the next for its date.
pub fn State.replacement_of(self, number: Int, date: Date) -> Int? {
  @certificates.all_with_key(it => it.date, date).after(number).limit(1).keys().first()
}

fn State.has_same_setup(self, before: State) -> Bool {
  @court == before.court
    and @holidays.all_changes(before.holidays, (_, _, _) => false)
    and @services.all_changes(before.services, (_, _, _) => false)
    and @deadlines.all_changes(before.deadlines, (_, _, _) => false)
}

fn State.has_same_outages(self, before: State) -> Bool {
  @outages.all_changes(before.outages, (_, _, _) => false)
}

fn State.has_same_records(self, before: State) -> Bool {
  @has_same_setup(before)
    and @has_same_outages(before)
    and @windows.all_changes(before.windows, (_, _, _) => false)
    and @protected_days.all_changes(before.protected_days, (_, _, _) => false)
}

pub const database = saved_state.Database<State>.new()

pub State is saved_state.Stored {
  keeps_members = true

  // This is here so that no route can forget it. A change such as a login needn't pay for it.
  fn add_to_change(before: State, edit after: State, edit tx: Tx) {
    claim after.has_same_records(before) or are_all_approved(after, tx.now)

    if after.has_same_records(before) { return }

    approvals.send_back_unapproved(edit after, tx.now) catch _ {
      panic("a court that has windows is set up")
    }
  }

  fn rules(before: State, after: State, edit tx: Tx) {
    // A new table won't compile until it's listed here.
    State {
      court,
      holidays,
      services,
      deadlines: _,
      outages,
      windows,
      certificates,
      protected_days,
    } = after

    tx.guard_rule(
      "only an administrator sets up the court",
      tx.role == Role.administrator.number or after.has_same_setup(before),
    )

    tx.guard_rule(
      "only a technician reports outages",
      tx.role == Role.technician.number or after.has_same_outages(before),
    )

    has_every_version =
      outages.all_changes(before.outages, (_, was, row) => keeps_history(was, row))
    kept_every_version = tx.keeps_rule("no version of an outage is lost", has_every_version)
    proved require kept_every_version

    allowed_steps =
      windows.all_changes(before.windows, (_, was, window) => is_allowed_step(tx.role, was, window))
    tx.guard_rule("a window changes only as its author's role allows", allowed_steps)

    // One that had begun would be out of the clerks' reach, since it's never sent back.
    in_time = windows.all_changes(before.windows, (_, was, row) => {
      row is some(window)
        and (window.status != :booked
          or (was?.status == :booked and was?.downtime.span.start == window.downtime.span.start)
          or not window.downtime.has_begun(tx.now))
    })

    kept_in_time = tx.keeps_rule("a window is booked only before it begins", in_time)
    proved require kept_in_time

    kept_times = tx.keeps_rule(
      "a window moves only before it begins, and its events keep all the times that it had",
      windows.all_changes(before.windows, (_, was, row) => keeps_times(was, row, tx.now)),
    )
    proved require kept_times

    // Fingerprints and the limit of 200 go by this count.
    tx.guard_rule(
      "each change to a window's times before it begins is a move, and nothing else is",
      windows.all_changes(before.windows, (_, was, row) => counts_moves(was, row, tx.now)),
    )

    kept_certificates = tx.keeps_rule(
      "a certificate never changes or disappears",
      certificates.all_old_rows(before.certificates, _ => false),
    )
    proved require kept_certificates

    tx.guard_rule(
      "only a clerk issues a certificate, and it takes the next number",
      certificates.all_changes(before.certificates, (number, _, _) => {
        tx.role == Role.clerk.number and number == before.certificates.size() + 1
      }),
    )

    tx.guard_rule(
      "only a new certificate protects a day, and that lasts for good",
      protected_days.all_changes(before.protected_days, (_, was, row) => {
        was is none
          and row is some(number)
          and certificates.has(number)
          and not before.certificates.has(number)
      }),
    )

    // A new zone would move the downtime on record to other hours and days.
    tx.guard_rule(
      "the time zone is fixed once there's downtime",
      court?.time_zone == before.court?.time_zone or outages.size() + windows.size() == 0,
      message: "The time zone can't change once there's downtime on record.",
    )

    tx.guard_rule(
      "the time zone is fixed once there's a certificate",
      court?.time_zone == before.court?.time_zone or certificates.size() == 0,
      message: "The time zone can't change once there's a certificate.",
    )

    tx.guard_rule(
      "there are at most 10,000 certificates",
      certificates.size() <= 10_000,
      message: "There are too many certificates.",
    )

    tx.guard_rule(
      "there are at most 100,000 outages",
      outages.size() <= 100_000,
      message: "There are too many outages.",
    )

    tx.guard_rule(
      "an outage is corrected at most 200 times",
      outages.all_new_values(before.outages, outage => outage.earlier.size, size => size <= 200),
      message: "That outage has been corrected too many times.",
    )

    tx.guard_rule(
      "there are at most 100,000 windows",
      windows.size() <= 100_000,
      message: "There are too many windows.",
    )

    tx.guard_rule(
      "a window is moved at most 200 times",
      windows.all_new_values(before.windows, window => window.move_count(), count => count <= 200),
      message: "That window has been moved too many times.",
    )

    tx.guard_rule(
      "the thresholds change at most 200 times",
      (court?.policy.changes.size else 0) <= 200,
      message: "The thresholds have changed too many times.",
    )

    tx.guard_rule(
      "there are at most 50 services",
      services.size() <= 50,
      message: "There are too many services.",
    )

    tx.guard_rule(
      "a service's servers change at most 200 times",
      services.all_new_values(
        before.services,
        service => service.servers.changes.size,
        size => size <= 200,
      ),
      message: "That service's servers have changed too many times.",
    )

    tx.guard_rule(
      "there are at most 5,000 holidays",
      holidays.size() <= 5_000,
      message: "There are too many holidays.",
    )

    if not tx.skips_proof {
      proved require if honors_certificates(before) { honors_certificates(after) }
      proved require new_minutes_are_unapproved(before, after)
    }
  }
}

// An outage is never removed. A change adds one version after all that it had, or else withdraws
// it, which is final.
fn keeps_history(old_row: Outage?, new_row: Outage?) -> Bool {
  outage = new_row else return false
  was = old_row else return true
  if was.is_withdrawn() { return false }
  if outage.is_withdrawn() {
    return outage == Outage { ..was, withdrawal: outage.withdrawal }
  }

  outage.earlier.value == was.reports()
}

// Any change to a window's times adds the old ones to its events. Once it has begun, it can only
// finish, and a finish on time adds them too.
fn keeps_times(old_row: Window?, new_row: Window?, now: Moment) -> Bool {
  window = new_row else return false
  was = old_row else return true
  (from, to) = (was.downtime.span, window.downtime.span)
  if to == from and window.earlier_times() == was.earlier_times() { return true }

  window.earlier_times() == was.earlier_times() + [from]
    and if was.downtime.has_begun(now) {
      to.start == from.start and to.end <= from.end
    } else {
      to != from
    }
}

fn counts_moves(old_row: Window?, new_row: Window?, now: Moment) -> Bool {
  window = new_row else return false
  was = old_row else return true
  is_move = window.downtime.span != was.downtime.span and not was.downtime.has_begun(now)
  window.move_count() == was.move_count() + if is_move { 1 } else { 0 }
}

// `old_row` is none for a new window, and `new_row` for one that's removed.
fn is_allowed_step(role: Int, old_row: Window?, new_row: Window?) -> Bool {
  window = new_row else return false
  has_approval = not window.approved.is_empty() or not window.combination.is_empty()
  if has_approval and window.status != :booked { return false }
  was = old_row
    else return role == Role.technician.number
      and not has_approval
      and window.status is (:pending | :booked)

  (from, to) = (was.downtime, window.downtime)
  if to.servers != from.servers { return false }
  if to.span != from.span and role != Role.technician.number { return false }

  // An approval doesn't follow its window to new minutes, and only a clerk adds to one.
  if has_approval and not from.span.contains(to.span) { return false }

  // The `==` saves time, since one move may change the combinations of hundreds of large approvals.
  is_no_wider = (window.approved == was.approved
      or window.approved.all(each => was.approved.any(given => given.allows(each))))
    and was.combination.has_all(window.combination)
  if role != Role.clerk.number and not is_no_wider { return false }

  match (was.status, window.status) {
    (:pending, :booked) | (:pending, :rejected) => role == Role.clerk.number
    (:pending, :canceled) | (:booked, :canceled) | (:booked, :booked) =>
      role == Role.technician.number
    (:booked, :pending) => true  // Anyone's change may send a window back to the clerks.
    (:pending, :pending) => to.span != from.span
    else => false
  }
}
