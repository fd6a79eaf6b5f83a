// The routes for certificates, which are numbered copies of statements that anyone may read.
import error
import format
import json { Json }
import time { Date }
import server/http { Anyone, Request, Response, SignedIn }
import server/verbs { Verbs }
import ./access { Clerk }
import ./clock { CourtDate, minute_of }
import ./downtime
import ./findings { Findings, ServiceStatement }
import ./listing { Wanted }
import ./protection
import ./state { Certificate, Correction, database, Description, Person, State }
import ./statements { Statement, statement }

pub fn add_routes(edit router: http.Router<Text>) {
  router.write("POST /statements/:date/issue", issue)
  router.read("GET /certificates", list)
  router.read("GET /certificates/:number", show)

  // This may work out a statement for each of 10,000 certificates.
  router.with(
    http.Options { time_limit: 5m },
    group => group.read("GET /corrections", list_outdated),
  )
}

data Summary is Json {
  number: Int,
  issued_at: Text,
  issued_by: Text,
  date: Date,
  is_closed: Bool,
  reason: Text?,
  replaces: Int?,
  replaced_by: Int?,
}

fn summary(state: State, number: Int, certificate: Certificate) -> Summary {
  Summary {
    number,
    issued_at: certificate.issued_at,
    issued_by: certificate.issued_by.name,
    date: certificate.findings.date,
    is_closed: certificate.findings.is_closed,
    reason: certificate.correction?.reason,
    replaces: certificate.correction?.replaces,
    replaced_by: state.replacement_of(number, certificate.findings.date),
  }
}

data CertificateView is Json { summary: format.Flat<Summary>, services: List<ServiceStatement> }

fn view(state: State, number: Int) -> CertificateView {
  certificate = error.found(state.certificates.get(number))
  CertificateView {
    summary: format.Flat(summary(state, number, certificate)),
    services: certificate.findings.services,
  }
}

fn show(_: Anyone, request: Request, number: Int) -> CertificateView {
  database.read(request, state => view(state, number))
}

data CertificateList is Json { certificates: List<Summary>, next: Text? }

fn list(_: Anyone, request: Request, wanted: Wanted) -> CertificateList {
  database.read(request, state => page_of(state, wanted, (_, _) => true))
}

fn list_outdated(_: SignedIn<Text>, request: Request, wanted: Wanted) -> CertificateList {
  now = Clock.now()
  database.read(request, state => page_of(state, wanted, (number, certified) => {
    state.newest_certificate(certified.date) == number
      and certified.is_outdated_by(statement(state, certified.date, now).findings)
  }))
}

fn page_of<E>(
  state: State,
  wanted: Wanted,
  is_listed: fn(Int, Findings) -> Bool fails E,
) -> CertificateList {
  rows = state.certificates.all_by(it => it.date).from(wanted.from)
  page = rows.page(wanted.cursor, wanted.limit, (number, certificate) => {
    if is_listed(number, certificate.findings) { summary(state, number, certificate) } else { none }
  })

  CertificateList { certificates: page.items, next: page.next }
}

// Only a correction looks at `reason`, so it's left unread until then.
data Order is Json { fingerprint: Text, reason: json.RawJson? }

fn Order.required_reason(self) -> Description {
  json.try_decode<Description>(@reason?.text() else "null") else fail downtime.bad_field(
    "reason",
    "must have 1 to 200 characters, since this is a correction",
  )
}

fn issue(clerk: Clerk, request: Request, date: CourtDate, order: Order) -> Response {
  database.write(request, clerk.staff, (state, tx) => {
    (number, is_new) = certify(edit state, date, order, downtime.author(tx), tx.now)
    http.json_of(if is_new { 201 } else { 200 }, view(state, number))
  })
}

// Returns the number of the date's newest certificate, and whether it's new.
fn certify(edit state: State, date: Date, order: Order, clerk: Person, now: Moment) -> (Int, Bool) {
  claim if fails or not result.1 { identical(state, old state) }

  // What's saved is the date's statement as it stands, which is no forecast, and has the
  // fingerprint that the clerk sent.
  claim if succeeds and result.1 {
    state.certificates.row(result.0) is some(saved)
      and saved.findings.fingerprint() == order.fingerprint
      and statement(old state, date, now) returns shown
      and identical(saved.findings.value, shown.findings)
      and not shown.is_forecast
  }

  Statement { findings, is_forecast } = statement(state, date, now)
  if is_forecast {
    fail error.conflict("a forecast can't be certified", code: "is_forecast")
  }

  if findings.fingerprint() != order.fingerprint {
    fail error.conflict("the statement has changed, so look at it again", code: "stale")
  }

  var correction: Correction? = none
  if state.newest_certificate(date) is some(newest) {
    certified = state.certificates.get(newest)?.findings else panic("the index has that number")
    if not certified.is_outdated_by(findings) { return (newest, false) }
    correction = Correction { replaces: newest, reason: order.required_reason() }
  }

  number = state.certificates.size() + 1
  protection.protect(edit state, number, findings)
  state.certificates.insert(number, Certificate {
    findings: Frozen.of(findings),
    issued_by: clerk,
    issued_at: state.required_court().clock().show(minute_of(now)),
    correction,
  })

  (number, true)
}
