// The days that certificates protect, so that no deadline lands earlier than one of them said.
import time { Date }
import ./clock { add_days }
import ./findings { Findings, ServiceStatement }
import ./meaning {
  counts_on, honors_certificates, is_extension, is_protected, protects, takes_filings,
}
import ./deadlines { Extension }
import ./state { Downtime, Service, State }

// Protects the days that the certificate `number` counts on.
pub fn protect(edit state: State, number: Int, findings: Findings) {
  proved require every stated in findings.services { stated.extensions_reach(findings.date) }
  claim identical(state, State { ..old state, protected_days: state.protected_days })
  claim every name: Text {
    every date: Date {
      is_protected(state, name, date)
        == (is_protected(old state, name, date) or protects(findings, name, date))
    }
  }

  for done, stated in findings.services {
    invariant every name: Text {
      every date: Date {
        is_protected(state, name, date)
          == (is_protected(old state, name, date) or any each in findings.services[..done] {
            each.service == name and counts_on(findings, each, date)
          })
      }
    }

    protect_days(edit state, number, stated.service, days_to_protect(findings, stated))
  }
}

fn protect_days(edit state: State, number: Int, service: Str, dates: [Date]) {
  claim identical(state, State { ..old state, protected_days: state.protected_days })
  claim every name: Text {
    every date: Date {
      is_protected(state, name, date)
        == (is_protected(old state, name, date) or (name == service and dates.has(date)))
    }
  }

  for date in dates {
    if not state.protected_days.has((service, date)) {
      state.protected_days.put((service, date), number)
    }
  }
}

fn days_to_protect(findings: Findings, stated: ServiceStatement) -> List<Date> {
  proved require stated.extensions_reach(findings.date)
  claim every date: Date { result.has(date) == counts_on(findings, stated, date) }

  var dates = List<Date>()
  if findings.is_closed or stated.is_disrupted { dates.push(findings.date) }

  // The extensions all reach one day, so between them they pass over an unbroken run of dates.
  first = stated.revised_deadlines.min_by(each => each.due)?.due else return dates
  end = stated.revised_deadlines.max_by(each => each.revised_due)?.revised_due else return dates
  dates + first.through(add_days(end, -1))
}

// The harm that protection guards against. Whatever the other records are, and whatever window is
// added, deadlines that a certificate extended can't stay on any date before the one that it gave.
pub proof fn no_deadline_lands_earlier(
  state: State,
  number: Int,
  stated: ServiceStatement,
  promised: Extension,
  window: Downtime?,
) {
  require honors_certificates(state)
  require state.certificates.row(number) is some(certificate)
    and certificate.findings.services.has(stated)
  require stated.revised_deadlines.has(promised)
  claim every service: Service {
    every date: Date {
      if promised.due <= date < promised.revised_due {
        not takes_filings(state, stated.service, service, window, date)
      }
    }
  }

  claim every extension: Extension {
    if is_extension(state, window, extension)
        and (extension.service, extension.due) == (stated.service, promised.due) {
      extension.revised_due >= promised.revised_due
    }
  }
}

// This covers a new court, and one that was saved before there were certificates. `State.rules`
// shows that every change keeps it true.
pub proof fn a_court_without_certificates_honors_them(state: State) {
  claim honors_certificates(State {
    ..state,
    certificates: State {}.certificates,
    protected_days: State {}.protected_days,
  })
}
