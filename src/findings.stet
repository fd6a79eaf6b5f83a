// What a statement says about its date. These are the fields that a clerk certifies.
import json { Json }
import time { Date }
import ./deadlines { Extension }
import ./fingerprints

pub data Interval is Json { start: Text, end: Text, minutes: Int }

pub data ThresholdUse is Json {
  start: Text,
  end: Text,
  tolerated_minutes: Int,
  unavailable_minutes: Int,
}

pub data ServiceStatement is Json {
  service: Text,
  is_disrupted: Bool,
  is_protected: Bool,  // by a certificate, on a day that's neither closed nor disrupted
  unavailable_minutes: Int,
  unavailable: List<Interval>,
  thresholds: List<ThresholdUse>,
  // The deadlines that are extended from this day, past it or to it.
  revised_deadlines: List<Extension>,
}

pub spec fn ServiceStatement.extensions_reach(self, date: Date) -> Bool {
  every extension in @revised_deadlines { extension.due <= date <= extension.revised_due }
}

pub data Findings is Json { date: Date, is_closed: Bool, services: List<ServiceStatement> }

// Whether a certificate of these findings needs correcting, now that the date's are `current`. A
// service that was added since counts only if it has something to report.
pub fn Findings.is_outdated_by(self, current: Findings) -> Bool {
  counted = current.services.filter(stated => {
    stated.unavailable_minutes > 0
      or not stated.revised_deadlines.is_empty()
      or @services.any(certified => certified.service == stated.service)
  })

  current.is_closed != @is_closed or counted != @services
}

pub fn Findings.fingerprint(self) -> Text { fingerprints.of(json.encode(self)) }
