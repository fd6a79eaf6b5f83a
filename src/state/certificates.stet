// Certificates, and the days that they protect.
part of state

pub data Correction { replaces: Int, reason: Description }

// Its times are kept as they were shown, so it reads the same whatever becomes of the zone's rules.
pub data Certificate {
  findings: Frozen<Findings>,
  issued_by: Person,
  issued_at: Text,
  correction: Correction? = none,
}

pub data CertificateIndexes { date: store.Index<Date> }

pub CertificateIndexes is store.Indexes<Int, Certificate> {
  fn add_keys(edit self, _number: Int, certificate: Certificate) {
    @date.add(certificate.findings.date)
  }
}

// Its number, if the date has one.
pub fn State.newest_certificate(self, date: Date) -> Int? {
  @certificates.all_with_key(it => it.date, date).reversed().limit(1).keys().first()
}

// The number of the certificate that corrects this one, which is the next for its date.
pub fn State.replacement_of(self, number: Int, date: Date) -> Int? {
  @certificates.all_with_key(it => it.date, date).after(number).limit(1).keys().first()
}

// Besides these, `State.rules` has it proved that the protected days are just the certificates'.
fn certificate_rules(before: State, after: State, edit tx: Tx) {
  kept_certificates = tx.keeps_rule(
    "a certificate never changes or disappears",
    after.certificates.all_old_rows(before.certificates, _ => false),
  )
  proved require kept_certificates

  tx.guard_rule(
    "only a clerk issues a certificate, and it takes the next number",
    after.certificates.all_changes(before.certificates, (number, _, _) => {
      tx.role == Role.clerk.number and number == before.certificates.size() + 1
    }),
  )

  tx.guard_rule(
    "only a new certificate protects a day, and that lasts for good",
    after.protected_days.all_changes(before.protected_days, (_, was, row) => {
      was is none
        and row is some(number)
        and after.certificates.has(number)
        and not before.certificates.has(number)
    }),
  )
}

fn certificate_limits(after: State, edit tx: Tx) {
  tx.guard_rule(
    "there are at most 10,000 certificates",
    after.certificates.size() <= 10_000,
    message: "There are too many certificates.",
  )
}
