// Compares what the server shows with the model, and looks for the harm that each rule prevents.
import json { Json }
import server/scenarios { anonymous, Reply }
import ../model { Extension, Service, Stop }
import ../scenes { numbers_in }
import ./actions { listed, Search }
import ./driver { Pair }
import ./spelling { json_of, ShownExtension, time_of }

data ShownEvent is Json { old_start: Text?, old_end: Text? }

fn times_left(window: Reply) -> List<(Text, Text)> {
  json.decode<List<ShownEvent>>(window.json_at("events"))
    .filter_map(event => (try event.old_start, try event.old_end))
}

pub fn check_windows(pair: Pair) {
  list = pair.office.clerk.get("/windows")
  summaries = Map.of_pairs(List.filled_by(pair.proposed.size, place => {
    (list.text_at("windows.{place}.id"), list.json_at("windows.{place}"))
  }))

  var fingerprints = Set<Text>()
  for at, window in pair.model.windows {
    shown = pair.show(at)
    fingerprints.add(shown.text_at("fingerprint"))
    expect shown.text_at("status") == pair.model.status_name(window)
    expect shown.text_at("start") == time_of(window.stop.start)
    expect shown.text_at("end") == time_of(window.stop.end)
    expect times_left(shown) == window.left.map(stop => (time_of(stop.start), time_of(stop.end)))
    expect shown.json_at("approved") == json_of(window.approved)

    sight = pair.model.sight_of(at)
    others = sight.combination
      .map(other => (pair.model.windows[other].stop.start, pair.proposed[other].text_at("id")))
      .sorted()
      .map(((_, id)) => summaries.get(id) else panic("every window is listed"))
    expect shown.json_at("extensions") == json_of(sight.extensions)
    expect shown.json_at("combination") == "[{others.join(",")}]"
  }

  // No window's fingerprint could be taken for another's.
  expect fingerprints.size == pair.proposed.size
}

// The harm that approval guards against, with no word of blame.
pub fn check_approvals(pair: Pair) {
  // If the windows that haven't begun extend a deadline, a clerk accepted that for a window that's
  // still booked.
  stops = pair.model.downtime()
  extensions = pair.model.extensions(stops)
  anyway = pair.model.extensions(stops.filter(stop => stop.start <= pair.model.now))
  for extension in extensions {
    expect anyway.has(extension)
      or pair.model.booked().any(window => window.has_approval_for(extension))
  }

  // If one of them makes the difference, it was already booked when the clerk accepted that.
  for at in 0..pair.model.windows.size {
    var without = copy pair.model
    _ = without.cancel(at)
    left = without.extensions(without.downtime())
    for extension in extensions {
      expect left.has(extension) or pair.booked_at_approval.any((approver, was_booked) => {
        was_booked.get(at) == true and pair.model.windows[approver].has_approval_for(extension)
      })
    }
  }
}

pub fn check_outages(pair: Pair) {
  for id, events in pair.events {
    expect pair.office.clerk.get("/outages/{id}").json_at("events") == "[{events.join(",")}]"
  }

  expect pair.office.clerk.get("/outages").int_at("outages.size") == pair.outage_ids.size
  expect pair.office.clerk.get("/outages?withdrawn=true").int_at("outages.size")
    == pair.events.size - pair.outage_ids.size
}

pub fn check_certificates(pair: Pair) {
  certificates = pair.model.certificates
  numbers = List
    .filled_by(certificates.size, at => at + 1)
    .sorted_by(number => certificates[number - 1].day)
  expect numbers_in(anonymous().get("/certificates")) == numbers
  expect pair.office.outdated() == numbers.filter(number => pair.model.is_outdated(number - 1))

  for at, first in pair.issued {
    next = numbers.first_where(
      number => number > at + 1 and certificates[number - 1].day == certificates[at].day
    )
    gained = next.map(number => "\"replaced_by\":{number},") else ""
    expect anonymous().get("/certificates/{at + 1}").body
      == first.body.replace(`"services"`, gained + `"services"`)
    check_promises(pair, first)
  }
}

// The harm that protection guards against, with no word of protected days. Deadlines that are still
// on record land no earlier than the certificate said.
fn check_promises(pair: Pair, certificate: Reply) {
  for service in Service.all {
    path = "services.{Int(service)}.revised_deadlines"
    for promised in json.decode<List<ShownExtension>>(certificate.json_at(path)) {
      if pair.model.counts[Int(service)][promised.due.day - 1] == 0 { continue }
      stated = pair.office.statement("{promised.due}").json_at(path)
      expect json.decode<List<ShownExtension>>(stated)
        .any(each => each.due == promised.due and each.revised_due >= promised.revised_due)
    }
  }
}

data ShownInterval is Json { start: Text, end: Text, minutes: Int }
data ShownUse is Json { start: Text, end: Text, tolerated_minutes: Int, unavailable_minutes: Int }

pub fn check_statements(pair: Pair, days: Int) {
  for day in 0..days {
    check_statement(pair, pair.statement(day), day, pair.model.downtime())
  }
}

// The statement reads as it should if `stops` is all of the downtime.
fn check_statement(pair: Pair, statement: Reply, day: Int, stops: [Stop]) {
  extensions = pair.model.extensions(stops)
  expect statement.json_at("is_closed") == "{pair.model.is_closed(day)}"
  for at, service in Service.all {
    expect statement.int_at("services.{at}.unavailable_minutes")
      == pair.model.minutes_down(service, stops, day * 1440, day * 1440 + 1440)
    is_disrupted = not pair.model.exceeded(service, stops, day).is_empty()
    expect statement.json_at("services.{at}.is_disrupted") == "{is_disrupted}"
    expect statement.json_at("services.{at}.is_protected")
      == "{pair.model.is_protected(service, day) and not pair.model.is_closed(day) and not is_disrupted}"
    expect statement.json_at("services.{at}.revised_deadlines")
      == json_of(reaching(extensions, day).filter(each => each.service == service))

    intervals = pair.model.runs_down(service, stops, day).map(((start, end)) => {
      ShownInterval { start: time_of(start), end: time_of(end), minutes: end - start }
    })

    expect statement.json_at("services.{at}.unavailable") == json.encode(intervals)

    uses = pair.model.limits_on(day).map(limit => ShownUse {
      start: time_of(limit.from),
      end: time_of(limit.to),
      tolerated_minutes: limit.tolerated,
      unavailable_minutes: pair.model.minutes_down(service, stops, limit.from, limit.to),
    })

    expect pair.model.is_closed(day)
      or statement.json_at("services.{at}.thresholds") == json.encode(uses)
  }
}

// The harm that `is_forecast` warns of. A statement without it reads the same if no estimated
// minute ever happened, nor any downtime that's still to come.
pub fn check_forecasts(pair: Pair) {
  (stops, today) = (pair.model.downtime(), pair.model.now / 1440)
  certain = pair.model.confirmed() + pair.model.booked()
    .map(window => Stop { ..window.stop, end: min(window.stop.end, pair.model.now) })
  extensions = pair.model.extensions(stops)
  before_today =
    pair.model.extensions(stops.map(stop => Stop { ..stop, end: min(stop.end, today * 1440) }))
  for day in 0..=today {
    statement = pair.statement(day)
    is_forecast = statement.json_at("is_forecast") == "true"
    if not is_forecast { check_statement(pair, statement, day, certain) }

    // It's no false alarm: the day isn't over, downtime from today on carries its deadlines
    // further, or there's an estimate on the day or in their way.
    stated = reaching(extensions, day)
    expect is_forecast
      == (day == today
        or stated != reaching(before_today, day)
        or Service.all.any(service => pair.model.has_estimate(service, day))
        or stated.any(extension => any passed in extension.due..extension.revised {
          not pair.model.counts_as_closed(extension.service, passed)
            and pair.model.has_estimate(extension.service, passed)
        }))
  }
}

fn reaching(extensions: [Extension], day: Int) -> List<Extension> {
  extensions.filter(each => each.due <= day <= each.revised)
}

// The cost and start that a ranking shows for one of its items.
fn shown_rank(ranking: Reply, item: Str) -> (Int, Int, Text) {
  (
    ranking.int_at("{item}.deadlines_extended"),
    ranking.int_at("{item}.counted_minutes"),
    ranking.text_at("{item}.start"),
  )
}

pub fn check_ranking(pair: Pair) {
  var ranks = Map<Text, (Int, Int, Int)>()
  for at, window in pair.model.windows {
    if window.status is (:pending | :booked) and window.stop.start > pair.model.now {
      ranks[pair.proposed[at].text_at("id")] = pair.model.rank(window.stop)
    }
  }

  // Windows that tie on all three may come in either order, but each comes once.
  ranking = pair.office.clerk.get("/ranking")
  expect ranking.int_at("windows.size") == ranks.size
  for place, rank in ranks.values().sorted() {
    expect shown_rank(ranking, "windows.{place}") == (rank.0, rank.1, time_of(rank.2))
    own_rank = ranks.swap_remove(ranking.text_at("windows.{place}.id"))
    expect own_rank == rank
  }
}

pub fn check_slots(pair: Pair, search: Search) {
  from = (pair.model.now / 1440 + 1 + search.days_ahead) * 1440 + search.begin.minute
  (to, minutes, limit) = (from + 36 * 60, search.length.minutes, 1 + 33 * search.limit)
  servers = listed(search.servers)
  var stops = List<Stop>(), next = from
  while next + minutes <= to {
    stops.push(Stop { servers, start: next, end: next + minutes })
    next += search.step.minutes
  }

  named = servers.map(server => "server={server.name}").join("&")
  range = "from={time_of(from)}&to={time_of(to)}&step={search.step.minutes}"
  slots = pair.office.technician.get("/slots?{named}&{range}&minutes={minutes}&limit={limit}")
  ranked = stops.map(stop => (pair.model.rank(stop), stop)).sorted_by(((rank, _)) => rank)
  expect slots.int_at("slots.size") == min(limit, ranked.size)
  for place, (rank, stop) in ranked.first_items(limit) {
    extensions = pair.model.extensions_by(stop)
    expect shown_rank(slots, "slots.{place}") == (rank.0, rank.1, time_of(rank.2))
    expect slots.text_at("slots.{place}.end") == time_of(stop.end)
    expect slots.json_at("slots.{place}.extensions") == json_of(extensions)
    expect slots.json_at("slots.{place}.needs_approval") == "{not extensions.is_empty()}"
  }
}
