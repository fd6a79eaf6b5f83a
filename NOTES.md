# Notes

## Open questions
- Should settings that change nothing hold up a PUT that's backdated over them? Rule 9 says that
  nothing an administrator entered is lost, but the ticket says that a PUT from now or earlier that
  changes nothing adds no entry. So for now, db since February 15 when filing ran on db anyway, and
  then spare since February 1, leaves filing on spare with no warning.

## Rules that must always hold
1. A minute of downtime is counted once, however many outages and windows overlap in it.
2. No window is booked to extend a deadline without a clerk's approval, even if it crosses a
   threshold only together with other windows or outages.
3. An extended deadline never lands on a closed, a disrupted or a protected day. It lands on the first
   day that's none of those, and never before its due date. More downtime never brings it forward.
4. Only a clerk approves a window, and only for the extensions that they were shown. An approval
   never covers a window that the clerk wasn't shown.
5. Only an administrator changes the thresholds, holidays, services and deadline counts.
6. New thresholds or servers don't rewrite earlier days, unless the administrator backdates them.
7. Whatever the service has acknowledged is still there after a crash.
8. A statement that isn't a forecast would read the same if no estimated minute had happened.
9. No thresholds, working week or servers that an administrator entered are lost unless the
   administrator says so.
10. A certificate says just what the clerk was shown, is never a forecast, and never changes or
    disappears. Only a clerk issues one, and their numbers run from 1 without gaps.
11. No deadline ever lands earlier than a certificate said, whatever anyone enters afterward.
12. No version of an outage is lost.
13. A moved window never counts as downtime at the times that it left, unless its new times include
    them.
14. A window's events show all the times that it had before.
15. A window that has begun never moves.

## Other rules
- One stopped server stops its service. There's no notion of a spare, so list only the servers that a
  service can't work without. Each service is judged alone, and never extends another's deadlines.
- A day is disrupted by *more* than a threshold's `tolerated_minutes`. Each threshold is judged by
  itself. Downtime outside every threshold, or on a closed day, is reported but extends nothing.
- A deadline that's due on a closed day moves to the next workable one, as a disrupted day's does.
  Downtime on the day that it was carried to extends it again.
- A window needs approval if it has a minute in an exceeded threshold, on a day that some deadline is
  due on or carried to. Pending windows aren't downtime, and don't count toward a threshold.
- On a day that's disrupted already, a window still needs approval if other windows or an outage's
  estimated end are part of the cause, since those may not happen. It doesn't if downtime that has
  been reported as past is enough.
- A clerk approves windows, and not an extension. Approving the window that crosses a threshold
  approves it and its combination: the booked windows, yet to begin, that then had a part in its
  extensions. It covers no other window, even for the same deadlines. It covers the counts and revised
  dates that were shown, or smaller and earlier ones, and ends if its window is canceled or sent back.
- A window's `combination` lists other windows, by start and then id. If it's pending, they're those
  that approving it now would cover. If it's booked, they're those that its own approval was given
  for, whatever their status now. Otherwise there are none. Its fingerprint stands for which windows
  those are and for its extensions, so an approval after a change to either gets 409 `stale`. So does
  one after any move of the window or of those others, even if it has since been moved back.
- A fingerprint also stands for which window it is. Any other window's gets 409 `stale`, even if their
  servers and times are the same.
- A booked window that hasn't begun goes back to the clerks once it has a part in an extension that
  wasn't approved for it, as after an outage, a new threshold or any rise above an approved count.
  There's no margin, and nobody is notified, so a technician has to look before starting.
- An approval that was saved without its combination covers only its own window. The others go back
  to the clerks at the next change. One that was saved with it, before clerks were shown
  combinations, still stands.
- A window is `pending`, `booked`, `rejected`, `canceled`, or `expired` if its start came while it was
  pending. A pending one is never booked without a clerk, even if it has become harmless.
- A booked window counts as downtime for all of its length, unless it's finished early. Finishing it
  at its start cancels it. An overrun is reported as an outage. A window can't be deleted.
- A move that gives a window any minute that it didn't just have ends its own approval, and takes it
  out of the combinations that were approved with it. Moving back restores neither. If it was booked
  and extends a deadline at its new times, it becomes pending, with `sent_back` after `moved`. As with
  a new window, the booked ones that it would cross a threshold with stay booked.
- A move that only takes minutes away keeps those approvals, and narrows its own as a finish does.
- A move gets 404, or else 409 `not_upcoming`, before its body is looked at.
- Finishing a window narrows its approval to the deadlines that it still extends, and to the dates
  that they now land on.
- Every `finished` event has `old_start` and `old_end`, the window's times just before that finish, even
  if it ran to its booked end. One that was saved before those were kept has neither. Nor does the
  `canceled` event of a finish at the start, which leaves the times as they are. A finish isn't a
  move, and doesn't count toward the 200.
- Repeating a finish with the same end gets 200 and records nothing, even if it canceled the window.
- A window that has begun is never sent back, whatever is entered afterward.
- An outage can't start in the future, or before the court's 2000-01-01. It counts until its `end`.
  Its minutes from its last report or correction on are estimated, and it has `is_estimate`, until a
  technician PUTs it at or after its end, even with the same fields.
- An outage has an event for its report, for every PUT, even of the same fields, and for its deletion.
  One that was saved before events were kept begins with `reported`, from its last report.
- A deleted outage is withdrawn for good. It stays readable, but is neither downtime nor an estimate,
  and a PUT or DELETE of it gets 404. `reported_by` is whoever last reported or corrected an outage.
- Outages need no clerk. A technician's word is enough, even for one that extends deadlines or excuses
  a window.
- Rankings go by deadlines extended, then by minutes inside thresholds on open days, then by start.
- A statement lists the deadlines that move off that day, past it or onto it. It includes booked
  windows and outages' estimates, so it has `is_forecast` until its day is over, and so is every
  later open day that one of those deadlines passes over.
- A statement is also a forecast while an estimated minute stops a service on its own day, open or
  closed, or on any open day that one of that service's listed deadlines moves off or passes over.
  That holds even if confirmed downtime is enough.
- A statement is worked out from the records each time. So correcting or deleting an outage, or
  finishing a past window, changes it, however long ago it was taken. A certificate is a copy of its
  `date`, `is_closed` and `services`, which are also what its fingerprint stands for.
- For each service in it, a certificate protects its own day, if it calls that closed or disrupted,
  and every day that one of the service's listed deadlines moves off or passes over. That lasts for
  good, even after a correction, and even for a holiday that's still to come.
- A protected day counts as closed for that service in deciding where its deadlines land, what a
  window or a slot extends, and which statements are forecasts. Unavailable minutes, `is_closed`,
  `is_disrupted` and the rankings' counted minutes follow the records alone. `is_protected` is true
  just when the day is protected but is neither closed nor disrupted.
- A certificate fixes no counts. If one is set to 0 afterward, statements stop listing those deadlines,
  though their days stay protected.
- A date's newest certificate is outdated while that date's statement, forecast or not, differs from
  it in `is_closed` or `services`. A service that was added since counts only if it has unavailable
  minutes or revised deadlines in that statement.
- Issuing gets 409 `is_forecast`, or else 409 `stale`, before anything else is looked at. If the date's
  newest certificate isn't outdated, it gets 200 with that one, and saves nothing. If it is, the
  correction needs a `reason`, which can't be all spaces. Otherwise `reason` is ignored, whatever it is.
- New thresholds or servers apply from `since`, or else from now. A day is judged by the thresholds
  and working week in force as it ends. The first thresholds apply to all earlier time, and so do a
  new service's servers if it has no `since`.
- A PUT of the court or a service replaces every change from its `since` on. If one of those is
  after that `since`, begun or not, it gets 409 `later_changes` and saves nothing, unless it has
  `"replace_later": true`. So correcting the last change at its own `since` needs no flag.
- A PUT whose `since` is still to come is a change even if those settings would apply then anyway,
  unless it's the court's first. It's listed, counts toward the 200, and stays once it has begun, even
  if it's sent again. Any other PUT of the settings that applied just before its `since` isn't a
  change, so it isn't listed, and holds up no other PUT.
- A PUT of the court without `closed_weekdays` keeps the week that applied at its `since`, or else
  now, just before that PUT. Only the court's first defaults to Saturday and Sunday. An empty list
  closes no weekday, and null gets 400.
- A service is retired by giving it no servers, and still counts toward the 50. Downtime can only name
  a server that is, was or will be behind some service. Names are lower case.
- The time zone can't change once there's an outage, even a withdrawn one, a window or a certificate.
- A deadline can land on a date that the clocks skipped altogether, as Samoa's did 2011-12-30.
- The administrator chooses each person's first password, and so could sign in as a clerk. Another
  administrator is added by starting the server with a new `ADMIN_NAME`, and none can be removed.
- Sizes: 50 services of 32 servers, 8 thresholds, 200 changes each to the thresholds and to a
  service, 5,000 holidays, 10,000 certificates, 100,000 outages with the withdrawn ones, and 100,000
  windows, of which 500 may be upcoming. An outage takes 200 PUTs, and can still be deleted after
  them. An outage, a window or a search for slots spans at most 31 days, and a search tries at most
  1,500. A window starts within 366 days, and takes 200 moves. Dates are in the years 2000 to 2199.
