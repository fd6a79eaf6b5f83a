// The routes that rank windows by the deadlines that they would disturb: those that have been
// proposed, and those that a technician could propose.
import format
import json { Json }
import server/http { Request, SignedIn }
import server/verbs { Verbs }
import ./clock { minute_of, Timestamp }
import ./deadlines { Extension }
import ./downtime { bad_field, check_servers }
import ./spans { minutes_covered, Span }
import ./state { database, longest_downtime, Name, Servers, State }
import ./timelines { extensions, Timeline }
import ./windows { Summary }

pub fn add_routes(edit router: http.Router<Text>) {
  router.read("GET /ranking", rank_windows)
  router.read("GET /slots", rank_slots)
}

// `counted_minutes` are those that fall within a threshold on an open day. With fewer of them, it
// takes more bad luck to disrupt a day.
data Cost is Json { deadlines_extended: Int, counted_minutes: Int }

fn cost_of(all_timelines: [Timeline], servers: Servers, span: Span) -> Cost {
  // Every service has the court's calendar, and a known server belongs to at least one.
  var counted = List<Span>()
  for day in all_timelines[0].days {
    if day.court.is_closed or not day.court.span.overlaps(span) { continue }
    for period in day.court.periods { counted.push(period.span) }
  }

  Cost {
    deadlines_extended: extensions(all_timelines, servers, span).sum(each => each.count),
    counted_minutes: minutes_covered(counted, span),
  }
}

// The least disturbing comes first, and then the earliest.
fn rank(cost: Cost, span: Span) -> (Int, Int, Int) {
  (cost.deadlines_extended, cost.counted_minutes, span.start)
}

data RankedWindow is Json { summary: format.Flat<Summary>, cost: format.Flat<Cost> }
data Ranking is Json { windows: List<RankedWindow> }

fn rank_windows(_: SignedIn<Text>, request: Request) -> Ranking {
  now = Clock.now()
  database.read(request, state => Ranking { windows: ranked_windows(state, now) })
}

fn ranked_windows(state: State, now: Moment) -> List<RankedWindow> {
  clock = state.required_court().clock()
  upcoming = state.upcoming(:pending, now) + state.upcoming(:booked, now)
  whole = spans.enclosing(upcoming.map(((_, window)) => window.downtime.span)) else return []
  all_timelines = timelines.around(state, whole)

  var costed = upcoming.map(
    ((id, window)) => (
      id,
      window,
      cost_of(all_timelines, window.downtime.servers, window.downtime.span),
    )
  )
  costed.sort_by(((_, window, cost)) => rank(cost, window.downtime.span))
  costed.map(((id, window, cost)) => RankedWindow {
    summary: format.Flat(windows.summary(clock, id, window, now)),
    cost: format.Flat(cost),
  })
}

const max_slots = 1_500

type Minutes = Int where 1 <= it <= longest_downtime
type SlotCount = Int where 1 <= it <= 100

// Slots of that many minutes, which lie between `from` and `to` and start `step` minutes apart.
data Search is http.Query {
  server: List<Name> = [],
  minutes: Minutes,
  from: Timestamp,
  to: Timestamp,
  step: Minutes = 30,
  limit: SlotCount = 10,
}

fn Search.slots(self, now: Moment) -> List<Span> {
  (from, to) = (minute_of(@from), minute_of(@to))
  if not @minutes <= to - from <= longest_downtime {
    fail bad_field("to", "must leave room for the window, and be within 31 days of `from`")
  }

  count = (to - from - @minutes) / @step + 1
  if count > max_slots { fail bad_field("step", "must give at most 1,500 slots") }
  if not windows.may_start_at(from, now) { fail bad_field("from", "must be in the next 366 days") }

  List
    .filled_by(count, i => Span { start: from + i * @step, end: from + i * @step + @minutes })
    .filter(slot => windows.may_start_at(slot.start, now))
}

data Slot is Json {
  start: Text,
  end: Text,
  cost: format.Flat<Cost>,
  needs_approval: Bool,
  extensions: List<Extension>,
}

data SlotList is Json { slots: List<Slot> }

fn rank_slots(_: SignedIn<Text>, request: Request, search: Search) -> SlotList {
  if not 1 <= search.server.size <= 32 { fail bad_field("server", "must be given 1 to 32 times") }
  servers = Set.of(search.server)
  slots = search.slots(Clock.now())

  database.read(request, state => {
    clock = state.required_court().clock()
    check_servers(state, "server", servers)
    all_timelines =
      timelines.around(state, Span { start: minute_of(search.from), end: minute_of(search.to) })

    var costed = slots.map(span => (span, cost_of(all_timelines, servers, span)))
    costed.sort_by(((span, cost)) => rank(cost, span))
    SlotList {
      slots: costed.first_items(search.limit).map(((span, cost)) => Slot {
        start: clock.show(span.start),
        end: clock.show(span.end),
        cost: format.Flat(cost),
        needs_approval: cost.deadlines_extended > 0,
        extensions: extensions(all_timelines, servers, span),
      }),
    }
  })
}
