// Keeps booked windows approved as the records change around them. A window that was harmless when
// it was booked may not be after an outage, a stricter threshold or a new deadline count.
import ./clock { minute_of }
import ./deadlines { Extension }
import ./delays { Delay, delays_in, no_delay_is_missing }
import ./meaning { are_all_approved, extends, has_approval, is_approved, is_booked }
import ./spans { enclosing, Span }
import ./state { Event, State, Window }
import ./timelines { Timeline }

// Sends every booked window that hasn't begun back to the clerks, if it has a part in an extension
// that none of them has approved for it.
pub fn send_back_unapproved(edit state: State, now: Moment) {
  claim if succeeds { are_all_approved(state, now) }
  claim only_sends_back(old state, state, now)

  // A window takes its approval with it, and another may have relied on that.
  loop {
    invariant only_sends_back(old state, state, now)

    found = unapproved_windows(state, now)
    if found.is_empty() { return }

    for (id, window) in found { state.windows.put(id, sent_back(window, now)) }
  }
}

pub fn sent_back(window: Window, now: Moment) -> Window {
  var waiting = window.unbooked(:pending)
  waiting.record(Event { action: :sent_back, at: minute_of(now), by: none })
  waiting
}

// All that changes is that some booked windows which haven't begun become pending, with no
// approval.
pub spec fn only_sends_back(before: State, after: State, now: Moment) -> Bool {
  identical(after, State { ..before, windows: after.windows }) and every id: Text {
    identical(after.windows.row(id), before.windows.row(id))
      or (before.windows.row(id) is some(was)
        and was.status == :booked
        and not was.downtime.has_begun(now)
        and after.windows.row(id) is some(window)
        and window.status == :pending
        and identical(window.downtime, was.downtime)
        and window.earlier_times() == was.earlier_times()
        and window.approved.is_empty()
        and window.combination.is_empty())
  }
}

// Afterward, no other window's approval covers this one, not even that of a window that's over.
pub fn remove_from_combinations(edit state: State, id: Str) {
  claim only_narrows_combinations(old state, state)
  claim every approver: Text {
    if state.windows.row(approver) is some(window) { not window.combination.has(id) }
  }

  rows = state.windows.all().to_list()
  for done, (approver, window) in rows {
    invariant only_narrows_combinations(old state, state)
    invariant every (earlier, _) in rows[..done] {
      if state.windows.row(earlier) is some(row) { not row.combination.has(id) }
    }

    if not window.combination.has(id) { continue }
    var others = copy window.combination.value
    others.retain(other => other != id)
    state.windows.put(approver, Window { ..window, combination: Frozen.of(others) })
  }
}

pub spec fn only_narrows_combinations(before: State, after: State) -> Bool {
  identical(after, State { ..before, windows: after.windows }) and every id: Text {
    identical(after.windows.row(id), before.windows.row(id))
      or (before.windows.row(id) is some(was)
        and after.windows.row(id) is some(window)
        and identical(window, Window { ..was, combination: window.combination })
        and was.combination.has_all(window.combination))
  }
}

// What a clerk is shown of a window, and what they accept in approving it.
pub data Terms { extensions: List<Extension>, combination: Set<Text> }

// Unless the window is waiting for a clerk, its combination is the one that it was approved with.
pub fn terms_of(state: State, window: Window, now: Moment) -> Terms {
  claim succeeds == (state.court is not none)
  claim if succeeds {
    every extension: Extension {
      result.extensions.has(extension) == extends(state, window.downtime, extension)
    }
  }

  downtime = window.downtime
  all_timelines = timelines.around(state, downtime.span)
  extensions = timelines.extensions(all_timelines, downtime.servers, downtime.span)
  if extensions.is_empty() or not window.is_waiting(now) {
    return Terms { extensions, combination: window.combination }
  }

  // Other windows may have a part only once this one is booked.
  once_booked = all_timelines.map(timeline => timeline.with_downtime(downtime))
  combination = with_a_part(state.upcoming(:booked, now), once_booked, Set.of(extensions))
  Terms { extensions, combination }
}

// Those of the windows that have a part in any of the extensions.
fn with_a_part(
  windows: [(Text, Window)],
  all_timelines: [Timeline],
  extensions: Set<Extension>,
) -> Set<Text> {
  var delays = delays_in(all_timelines)
  delays.retain(delay => extensions.has(delay.extension))

  // Of the deadlines that land together, the first to be due passes over all of the others' days.
  delays.dedup_by(delay => (delay.extension.service, delay.extension.revised_due))

  var found = Set<Text>()
  for (id, window) in windows {
    if delays.any(
      delay => delay.span.overlaps(window.downtime.span) and delay.is_caused_by(window.downtime)
    ) {
      found.add(id)
    }
  }

  found
}

fn unapproved_windows(state: State, now: Moment) -> List<(Text, Window)> {
  claim if succeeds and result.is_empty() { are_all_approved(state, now) }
  claim if succeeds {
    every (id, window) in result {
      state.windows.row(id) is some(row)
        and identical(row, window)
        and window.status == :booked
        and not window.downtime.has_begun(now)
    }
  }

  upcoming = state.upcoming(:booked, now)
  whole = enclosing(upcoming.map(((_, window)) => window.downtime.span)) else return []
  all_timelines = timelines.around(state, whole)
  delays = delays_in(all_timelines)

  // The timelines all begin on one day, and no deadline from before it reaches these windows. The
  // largest combinations come first, since they're the likeliest to have any given window.
  start = all_timelines[0].days[0].court.span.start
  booked = state.windows_in(:booked, Span { start, end: whole.end })
    .sorted_by(((_, window)) => -window.combination.size)
  offending = unvouched(proof_only(state), delays, upcoming, booked)

  prove every (id, window) in upcoming {
    offending.has(id) or is_approved(state, id, window.downtime)
  } by {
    prove every extension: Extension {
      if extends(state, window.downtime, extension) {
        any delay in delays {
          delay.extension == extension and delay.involves(state, window.downtime)
        }
      }
    } by {
      no_delay_is_missing(state, all_timelines, whole, delays, id, window.downtime, extension)
    }
  }

  upcoming.filter(((id, _)) => offending.has(id))
}

// Those of `upcoming` that have a part in some delay, without an approval from any of `booked`.
fn unvouched(
  state: ProofOnly<State>,
  delays: [Delay],
  upcoming: [(Text, Window)],
  booked: [(Text, Window)],
) -> Set<Text> {
  proved require every (id, window) in booked {
    state.windows.row(id) is some(row) and identical(row, window) and window.status == :booked
  }

  claim every delay in delays { is_settled(state, delay, upcoming, result) }

  approvers = approvers_of(delays, booked)
  var offending = Set<Text>()
  for at, delay in delays {
    for done, (id, window) in upcoming {
      invariant every earlier in delays[..at] { is_settled(state, earlier, upcoming, offending) }
      invariant is_settled(state, delay, upcoming[..done], offending)

      prove if is_vouched_for(id, approvers[at], booked) {
        has_approval(state, id, delay.extension)
      }

      // The cheaper tests come first, since this follows every change.
      if delay.span.overlaps(window.downtime.span)
          and not is_vouched_for(id, approvers[at], booked)
          and not offending.has(id)
          and delay.is_caused_by(window.downtime) {
        offending.add(id)
      }
    }
  }

  offending
}

spec fn is_settled(
  state: State,
  delay: Delay,
  windows: [(Text, Window)],
  offending: Set<Text>,
) -> Bool {
  every (id, window) in windows {
    if delay.involves(state, window.downtime) {
      offending.has(id) or has_approval(state, id, delay.extension)
    }
  }
}

// For each delay, the places in `booked` of the windows whose approval allows it.
fn approvers_of(delays: [Delay], booked: [(Text, Window)]) -> List<List<Size>> {
  claim are_approvers(result, delays, booked)

  places = Map.of_pairs(
    List.filled_by(
      delays.size,
      at => ((delays[at].extension.service, delays[at].extension.due), at),
    )
  )
  var approvers = List.filled(delays.size, List<Size>())
  for approver, (_, window) in booked {
    invariant are_approvers(approvers, delays, booked)

    for given in window.approved {
      if places.get((given.service, given.due)) is some(at) and given.allows(delays[at].extension) {
        approvers[at].push(approver)
      }
    }
  }

  approvers
}

spec fn are_approvers(approvers: [List<Size>], delays: [Delay], booked: [(Text, Window)]) -> Bool {
  approvers.size == delays.size and every at, delay in delays {
    every approver in approvers[at] {
      approver < booked.size
        and any given in booked[approver].1.approved { given.allows(delay.extension) }
    }
  }
}

fn is_vouched_for(id: Str, approvers: [Size], booked: [(Text, Window)]) -> Bool {
  approvers.any(at => booked[at].0 == id or booked[at].1.combination.has(id))
}
