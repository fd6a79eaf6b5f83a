// Where deadlines land, given a run of consecutive days. Days are named by their place in the run.
import json { Json }
import time { Date }
import ./days { Day, is_to_blame, is_workable }
import ./spans { Span }

// Where the deadlines that are due on some day end up.
pub data Landing { day: Size, is_extended_by_window: Bool }

// `landed` is the first day from `due` on that isn't closed, protected or disrupted.
pub spec fn lands_on(days: [Day], window: [Span], due: Int, landed: Int) -> Bool {
  0 <= due <= landed < days.size
    and is_workable(days[landed], window)
    and every passed in due..landed { not is_workable(days[passed], window) }
}

// Each day's landing, if the service is also down during `window`, which may be empty.
pub fn landings(days: [Day], window: [Span]) -> List<Landing> {
  require days.last() is some(last) and last.takes_filings() and not last.is_disrupted_by(window)
  claim result.size == days.size
  claim every due, landing in result { lands_on(days, window, due, landing.day) }
  claim every due, landing in result {
    landing.is_extended_by_window
      == any passed in due..landing.day { is_to_blame(days[passed], window) }
  }

  var found = List.filled(days.size, Landing { day: 0, is_extended_by_window: false })
  var next = Landing { day: days.size - 1, is_extended_by_window: false }
  for due, day in reverse days {
    invariant lands_on(days, window, min(due, days.size - 1), next.day)
    invariant next.is_extended_by_window
      == any passed in due..next.day { is_to_blame(days[passed], window) }

    if day.is_disrupted_by(window) {
      next.is_extended_by_window = true
    } else if day.takes_filings() {
      next = Landing { day: due, is_extended_by_window: false }
    }

    found[due] = next
  }

  found
}

// The harm that approval guards against: if a window changes where a deadline lands at all, it's
// reported as extending that deadline. And it never brings one forward.
pub proof fn no_extension_goes_unnoticed(days: [Day], window: [Span], due: Int) {
  require days.last() is some(last) and last.takes_filings() and not last.is_disrupted_by(window)
  require 0 <= due < days.size
  claim landings(days, window)[due].day >= landings(days, [])[due].day
  claim landings(days, window)[due].day == landings(days, [])[due].day
    or landings(days, window)[due].is_extended_by_window
}

// The deadlines that a service has on one date, and the later date that they're extended to.
pub data Extension is Json { service: Text, due: Date, count: Int, revised_due: Date }

pub fn extension_of(service: Str, due: Day, landed: Day) -> Extension {
  Extension { service, due: due.court.date, count: due.deadlines, revised_due: landed.court.date }
}

// Whether approving this extension approves `other` too: it extends no more deadlines, and no
// further.
pub fn Extension.allows(self, other: Extension) -> Bool {
  (other.service, other.due) == (@service, @due)
    and other.count <= @count
    and other.revised_due <= @revised_due
}

// What's left of an approval once its window only needs `needed`.
pub fn narrowed(approved: [Extension], needed: [Extension]) -> List<Extension> {
  claim every left in result {
    any given in approved { given.allows(left) }
  }

  claim every left in result {
    any each in needed {
      (each.service, each.due) == (left.service, left.due) and left.revised_due <= each.revised_due
    }
  }

  latest = Map.of(needed, each => ((each.service, each.due), each.revised_due))
  approved.filter_map(given => Extension {
    ..given,
    revised_due: min(given.revised_due, try latest.get((given.service, given.due))),
  })
}
