// The days that certificates protect, so that no deadline lands earlier than one of them said.
import time { Date }
import ./clock { add_days }
import ./findings { Findings, ServiceStatement }
import ./state { State }

// Protects the days that the certificate `number` counts on.
pub fn protect(edit state: State, number: Int, findings: Findings) {
  for stated in findings.services {
    for date in days_to_protect(findings, stated) {
      if not state.protected_days.has((stated.service, date)) {
        state.protected_days.put((stated.service, date), number)
      }
    }
  }
}

fn days_to_protect(findings: Findings, stated: ServiceStatement) -> List<Date> {
  var dates = List<Date>()
  if findings.is_closed or stated.is_disrupted { dates.push(findings.date) }

  // The moves all reach one day, so between them they pass over an unbroken run of dates.
  first = stated.revised_deadlines.min_by(moved => moved.due)?.due else return dates
  end = stated.revised_deadlines.max_by(moved => moved.revised_due)?.revised_due else return dates
  dates + first.through(add_days(end, -1))
}
