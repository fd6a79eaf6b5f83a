// Maintenance windows, with their approvals and their events.
part of state

// Only a booked window is downtime. A pending one is waiting for a clerk.
pub type Status = pending | booked | rejected | canceled

pub type Action = proposed | approved | rejected | canceled | finished | sent_back | moved

// `by` is none for what the service does by itself. `left` has the window's times just before a
// move or a finish, though older builds didn't save them for a finish.
pub data Event { action: Action, at: Minute, by: Person?, left: Span? = none }

pub data Window {
  downtime: Downtime,
  status: Status,
  approved: Frozen<List<Extension>> = Frozen.of([]),  // what a clerk accepted in booking it
  combination: Frozen<Set<Text>> = Frozen.of(Set()),  // the other windows that they accepted it for
  events: Frozen<List<Event>>,
}

pub fn Window.record(edit self, event: Event) {
  claim identical(self, Window { ..old self, events: @events })
  claim if event.left is some(span) {
    @earlier_times() == (old self).earlier_times() + [span]
  } else {
    @earlier_times() == (old self).earlier_times()
  }

  @events.edit_value(events => events.push(event))
}

// The times that it had before each move or finish, oldest first.
pub fn Window.earlier_times(self) -> List<Span> { @events.filter_map(event => event.left) }

pub fn Window.move_count(self) -> Int { @events.count(event => event.action == :moved) }

// A pending window expires at its start.
pub fn Window.is_waiting(self, now: Moment) -> Bool {
  @status == :pending and not @downtime.has_begun(now)
}

pub fn Window.is_upcoming(self, now: Moment) -> Bool {
  @status is (:pending | :booked) and not @downtime.has_begun(now)
}

pub fn Window.without_approval(self) -> Window {
  Window { ..self, approved: Frozen.of([]), combination: Frozen.of(Set()) }
}

// An approval ends once its window is no longer booked.
pub fn Window.unbooked(self, status: Status) -> Window { Window { ..@without_approval(), status } }

pub data WindowIndexes { start: store.Index<Int>, status: store.Index<(Text, Int)> }

pub WindowIndexes is store.Indexes<Text, Window> {
  fn add_keys(edit self, _id: Text, window: Window) {
    @start.add(window.downtime.span.start)
    @status.add((window.status.name, window.downtime.span.start))
  }
}

// The windows with that status that overlap `span`, with their ids.
pub fn State.windows_in(self, status: Status, span: Span) -> List<(Text, Window)> {
  claim every (id, window) in result { @windows.row(id) is some(row) and identical(row, window) }
  claim every id: Text {
    if @windows.row(id) is some(window) {
      result.any(each => each.0 == id)
        == (window.status == status and window.downtime.span.overlaps(span))
    }
  }

  rows = @windows
    .all_by(it => it.status)
    .after((status.name, earliest_start_reaching(span.start)))
    .before((status.name, span.end))
  var found = rows.to_list()
  prove every id: Text {
    if @windows.row(id) is some(window)
        and window.status == status
        and window.downtime.span.overlaps(span) {
      found.map(row => row.0).has(id)
    }
  }

  prove every (_, window) in found { window.status.name == status.name }
  found.retain(((_, window)) => window.downtime.span.overlaps(span))
  found
}

// The windows with that status that haven't begun, by their start.
pub fn State.upcoming(self, status: Status, now: Moment) -> List<(Text, Window)> {
  claim every (id, window) in result { @windows.row(id) is some(row) and identical(row, window) }
  claim every id: Text {
    if @windows.row(id) is some(window) {
      result.any(each => each.0 == id)
        == (window.status == status and not window.downtime.has_begun(now))
    }
  }

  found = @windows
    .all_by(it => it.status)
    .under(status.name)
    .after((status.name, minute_of(now)))
    .to_list()
  prove every id: Text {
    if @windows.row(id) is some(window)
        and window.status == status
        and not window.downtime.has_begun(now) {
      found.map(row => row.0).has(id)
    }
  }

  found
}

// How many windows with that status haven't begun.
pub fn State.count_upcoming(self, status: Status, now: Moment) -> Int {
  @windows.all_by(it => it.status).under(status.name).after((status.name, minute_of(now))).count()
}

// Two more things are proved of all the windows together, in src/state.stet. A booked one is
// approved until it begins (`add_to_change`), and no approval follows one to new minutes (`rules`).
fn window_rules(before: State, after: State, edit tx: Tx) {
  tx.guard_rule(
    "a window changes only as its author's role allows",
    after.windows.all_changes(before.windows, (_, was, row) => is_allowed_step(tx.role, was, row)),
  )

  kept_in_time = tx.keeps_rule(
    "a window is booked only before it begins",
    after.windows.all_changes(before.windows, (_, was, row) => books_in_time(was, row, tx.now)),
  )
  proved require kept_in_time

  kept_times = tx.keeps_rule(
    "a window moves only before it begins, and its events keep all the times that it had",
    after.windows.all_changes(before.windows, (_, was, row) => keeps_times(was, row, tx.now)),
  )
  proved require kept_times

  // Fingerprints and the limit of 200 go by this count.
  tx.guard_rule(
    "each change to a window's times before it begins is a move, and nothing else is",
    after.windows.all_changes(before.windows, (_, was, row) => counts_moves(was, row, tx.now)),
  )
}

// `old_row` is none for a new window, and `new_row` for one that's removed.
fn is_allowed_step(role: Int, old_row: Window?, new_row: Window?) -> Bool {
  window = new_row else return false
  has_approval = not window.approved.is_empty() or not window.combination.is_empty()
  if has_approval and window.status != :booked { return false }
  was = old_row
    else return role == Role.technician.number
      and not has_approval
      and window.status is (:pending | :booked)

  (from, to) = (was.downtime, window.downtime)
  if to.servers != from.servers { return false }
  if to.span != from.span and role != Role.technician.number { return false }

  // An approval doesn't follow its window to new minutes, and only a clerk adds to one.
  if has_approval and not from.span.contains(to.span) { return false }

  // The `==` saves time, since one move may change the combinations of hundreds of large approvals.
  is_no_wider = (window.approved == was.approved
      or window.approved.all(each => was.approved.any(given => given.allows(each))))
    and was.combination.has_all(window.combination)
  if role != Role.clerk.number and not is_no_wider { return false }

  match (was.status, window.status) {
    (:pending, :booked) | (:pending, :rejected) => role == Role.clerk.number
    (:pending, :canceled) | (:booked, :canceled) | (:booked, :booked) =>
      role == Role.technician.number
    (:booked, :pending) => true  // Anyone's change may send a window back to the clerks.
    (:pending, :pending) => to.span != from.span
    else => false
  }
}

// A window that was booked after it began would be out of the clerks' reach, since it's never sent
// back.
fn books_in_time(old_row: Window?, new_row: Window?, now: Moment) -> Bool {
  window = new_row else return false
  window.status != :booked
    or (old_row?.status == :booked and old_row?.downtime.span.start == window.downtime.span.start)
    or not window.downtime.has_begun(now)
}

// Any change to a window's times adds the old ones to its events. Once it has begun, it can only
// finish, and a finish on time adds them too.
fn keeps_times(old_row: Window?, new_row: Window?, now: Moment) -> Bool {
  window = new_row else return false
  was = old_row else return true
  (from, to) = (was.downtime.span, window.downtime.span)
  if to == from and window.earlier_times() == was.earlier_times() { return true }

  window.earlier_times() == was.earlier_times() + [from]
    and if was.downtime.has_begun(now) {
      to.start == from.start and to.end <= from.end
    } else {
      to != from
    }
}

fn counts_moves(old_row: Window?, new_row: Window?, now: Moment) -> Bool {
  window = new_row else return false
  was = old_row else return true
  is_move = window.downtime.span != was.downtime.span and not was.downtime.has_begun(now)
  window.move_count() == was.move_count() + if is_move { 1 } else { 0 }
}

fn window_limits(before: State, after: State, edit tx: Tx) {
  tx.guard_rule(
    "there are at most 100,000 windows",
    after.windows.size() <= 100_000,
    message: "There are too many windows.",
  )

  tx.guard_rule(
    "a window is moved at most 200 times",
    after.windows.all_new_values(
      before.windows,
      window => window.move_count(),
      count => count <= 200,
    ),
    message: "That window has been moved too many times.",
  )
}
