// The routes for certificates, which are numbered copies of statements that anyone may read.
import error
import format
import json { Json }
import time { Date }
import server/http { Anyone, Request, Response }
import server/verbs { Verbs }
import ./access { Clerk }
import ./clock { CourtDate, minute_of }
import ./downtime
import ./findings { ServiceStatement }
import ./listing { Wanted }
import ./protection
import ./state { Certificate, database, Person, State }
import ./statements { Statement, statement }

pub fn add_routes(edit router: http.Router<Text>) {
  router.write("POST /statements/:date/issue", issue)
  router.read("GET /certificates", list)
  router.read("GET /certificates/:number", show)
}

data Summary is Json { number: Int, issued_at: Text, issued_by: Text, date: Date, is_closed: Bool }

fn summary(number: Int, certificate: Certificate) -> Summary {
  Summary {
    number,
    issued_at: certificate.issued_at,
    issued_by: certificate.issued_by.name,
    date: certificate.findings.date,
    is_closed: certificate.findings.is_closed,
  }
}

data CertificateView is Json { summary: format.Flat<Summary>, services: List<ServiceStatement> }

fn view(state: State, number: Int) -> CertificateView {
  certificate = error.found(state.certificates.get(number))
  CertificateView {
    summary: format.Flat(summary(number, certificate)),
    services: certificate.findings.services,
  }
}

fn show(_: Anyone, request: Request, number: Int) -> CertificateView {
  database.read(request, state => view(state, number))
}

data CertificateList is Json { certificates: List<Summary>, next: Text? }

fn list(_: Anyone, request: Request, wanted: Wanted) -> CertificateList {
  database.read(request, state => {
    rows = state.certificates.all_by(it => it.date).from(wanted.from)
    page = rows.page(wanted.cursor, wanted.limit, summary)
    CertificateList { certificates: page.items, next: page.next }
  })
}

data Order is Json { fingerprint: Text }

fn issue(clerk: Clerk, request: Request, date: CourtDate, order: Order) -> Response {
  database.write(request, clerk.staff, (state, tx) => {
    (number, is_new) = certify(edit state, date, order, downtime.author(tx), tx.now)
    http.json_of(if is_new { 201 } else { 200 }, view(state, number))
  })
}

// Returns the number of the date's certificate, and whether it's new.
fn certify(edit state: State, date: Date, order: Order, clerk: Person, now: Moment) -> (Int, Bool) {
  Statement { findings, is_forecast } = statement(state, date, now)
  if is_forecast {
    fail error.conflict("a forecast can't be certified", code: "is_forecast")
  }

  if findings.fingerprint() != order.fingerprint {
    fail error.conflict("the statement has changed, so look at it again", code: "stale")
  }

  if state.newest_certificate(date) is some(newest) { return (newest, false) }

  number = state.certificates.size() + 1
  protection.protect(edit state, number, findings)
  state.certificates.insert(number, Certificate {
    findings: Frozen.of(findings),
    issued_by: clerk,
    issued_at: state.required_court().clock().show(minute_of(now)),
  })

  (number, true)
}
