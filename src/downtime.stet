// What outages and windows have in common: checking them as they come in, and showing them.
import error
import json { Json }
import server/saved_state { Tx }
import ./clock { CourtClock, minute_of, Timestamp }
import ./spans { Span }
import ./state { Description, Downtime, longest_downtime, Person, Servers, State }

pub type StoppedServers = Servers where not it.is_empty(), "must name a server"

pub data NewDowntime is Json {
  servers: StoppedServers,
  start: Timestamp,
  end: Timestamp,
  reason: Description,
}

pub fn NewDowntime.checked(self, state: State) -> Downtime {
  span = checked_span(@start, @end)
  check_servers(state, "servers", @servers)
  Downtime { servers: Frozen.of(@servers), span, reason: @reason }
}

pub fn checked_span(from: Timestamp, to: Timestamp) -> Span {
  (start, end) = (minute_of(from), minute_of(to))
  if not 0 < end - start <= longest_downtime {
    fail bad_field("end", "must be after the start, by 31 days at most")
  }

  Span { start, end }
}

// A misspelled server would stop no service, and so its downtime would look harmless.
pub fn check_servers(state: State, field: Literal, servers: Servers) {
  services = state.services.all().values()
  for server in servers {
    if not services.any(service => service.servers.ever(listed => listed.has(server))) {
      fail bad_field(field, "must each be behind some service")
    }
  }
}

pub fn bad_field(field: Literal, reason: error.Sentence) -> error.Error {
  error.with_field(error.bad_request(reason), field)
}

pub data DowntimeView is Json { servers: Servers, start: Text, end: Text, reason: Text }

pub fn view(clock: CourtClock, downtime: Downtime) -> DowntimeView {
  DowntimeView {
    servers: downtime.servers,
    start: clock.show(downtime.span.start),
    end: clock.show(downtime.span.end),
    reason: downtime.reason,
  }
}

// Whoever is making this change.
pub fn author(tx: Tx) -> Person {
  member =
    tx.members.get(tx.user_id) else panic("a removed member's change is refused before it runs")
  Person { id: member.id, name: member.name }
}
