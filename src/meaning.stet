// What the stored records mean, a minute and a date at a time. None of this runs. The claims about
// timelines, extensions and approvals are made in these terms.
import time { Date }
import ./days { CourtDay }
import ./state { Downtime, Service, State }
import ./timelines { court_day }

// This is none until the court is set up, and for a date that's too far off to work out.
pub fn day_on(state: State, date: Date) -> CourtDay? {
  claim if result is some(day) { day.date == date }

  court_day(state, state.required_court().clock(), date) catch _ { return none }
}

pub spec fn stops(downtime: Downtime, service: Service, minute: Int) -> Bool {
  downtime.span.start <= minute < downtime.span.end
    and service.servers.at(minute).has_any(downtime.servers)
}

// Whether an outage or a booked window has the service down.
pub spec fn is_down(state: State, service: Service, minute: Int) -> Bool {
  (any id: Text {
    state.outages.row(id) is some(outage) and stops(outage.downtime, service, minute)
  })
    or any id: Text {
      state.windows.row(id) is some(window)
        and window.status == :booked
        and stops(window.downtime, service, minute)
    }
}

// Whether an outage was reported to have had it down, after the fact.
pub spec fn was_down(state: State, service: Service, minute: Int) -> Bool {
  any id: Text {
    state.outages.row(id) is some(outage)
      and stops(outage.downtime, service, minute)
      and minute < outage.reported_at
  }
}
