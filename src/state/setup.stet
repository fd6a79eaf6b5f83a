// What an administrator enters: the court, its holidays, its services and their deadline counts.
part of state

pub data Court { time_zone: ZoneName, policy: History<Policy> }

pub fn Court.clock(self) -> CourtClock { CourtClock(@time_zone) }

pub data Holiday { name: Description }

// A service is down while any of its servers is.
pub data Service { servers: History<Servers> }

// When the service is down, if those servers are off during `span`.
pub fn Service.stopped_by(self, stopped: Servers, span: Span) -> List<Span> {
  @servers.parts_where(span, needed => needed.has_any(stopped))
}

pub type DeadlineCount = Int where 0 <= it <= 1_000_000_000

// There are no default thresholds, since a court's own may be stricter.
pub fn State.required_court(self) -> read Court {
  @court else fail error.conflict("an administrator has to PUT /court first", code: "not_set_up")
}

fn State.has_same_setup(self, before: State) -> Bool {
  @court == before.court
    and @holidays.all_changes(before.holidays, (_, _, _) => false)
    and @services.all_changes(before.services, (_, _, _) => false)
    and @deadlines.all_changes(before.deadlines, (_, _, _) => false)
}

fn setup_rules(before: State, after: State, edit tx: Tx) {
  tx.guard_rule(
    "only an administrator sets up the court",
    tx.role == Role.administrator.number or after.has_same_setup(before),
  )

  // A new zone would shift the downtime on record to other hours and days.
  tx.guard_rule(
    "the time zone is fixed once there's downtime",
    after.court?.time_zone == before.court?.time_zone
      or after.outages.size() + after.windows.size() == 0,
    message: "The time zone can't change once there's downtime on record.",
  )

  tx.guard_rule(
    "the time zone is fixed once there's a certificate",
    after.court?.time_zone == before.court?.time_zone or after.certificates.size() == 0,
    message: "The time zone can't change once there's a certificate.",
  )
}

fn setup_limits(before: State, after: State, edit tx: Tx) {
  tx.guard_rule(
    "the thresholds change at most 200 times",
    (after.court?.policy.changes.size else 0) <= 200,
    message: "The thresholds have changed too many times.",
  )

  tx.guard_rule(
    "there are at most 50 services",
    after.services.size() <= 50,
    message: "There are too many services.",
  )

  tx.guard_rule(
    "a service's servers change at most 200 times",
    after.services.all_new_values(
      before.services,
      service => service.servers.changes.size,
      size => size <= 200,
    ),
    message: "That service's servers have changed too many times.",
  )

  tx.guard_rule(
    "there are at most 5,000 holidays",
    after.holidays.size() <= 5_000,
    message: "There are too many holidays.",
  )
}
