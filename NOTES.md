# Notes

## Rules that must always hold
1. A minute of downtime is counted once, however many outages and windows overlap in it.
2. No window is booked to extend a deadline without a clerk's approval, even if it crosses a
   threshold only together with other windows or outages.
3. An extended deadline never lands on a closed, a disrupted or a protected day. It lands on the first
   day that's none of those, and never before its due date. More downtime never brings it forward.
4. Only a clerk approves a window, and only for the extensions that they were shown. An approval
   never covers a window that the clerk wasn't shown.
5. Only an administrator changes the thresholds, holidays, services and deadline counts.
6. New thresholds or servers don't rewrite earlier days, unless the administrator backdates them.
7. Whatever the service has acknowledged is still there after a crash.
8. A statement that isn't a forecast would read the same if no estimated minute had happened.
9. No change to the thresholds, the working week or a service's servers is lost unless the
   administrator says so. Settings from now or earlier that change nothing aren't a change, and hold
   up no PUT.
10. A certificate says just what the clerk was shown, is never a forecast, and never changes or
    disappears. Only a clerk issues one, and their numbers run from 1 without gaps.
11. No deadline ever lands earlier than a certificate said, whatever anyone enters afterward.
12. No version of an outage is lost.
13. A moved window never counts as downtime at the times that it left, unless its new times include
    them.
14. A window's events show all the times that it had before.
15. A window that has begun never moves.

## Other rules

### Settings
- A day is judged by the thresholds and working week in force as it ends. The court's first settings
  apply to all earlier time, whatever their `since`.
- A PUT of the court or a service replaces every change from its `since` on. If one of those is after
  that `since`, begun or not, it gets 409 `later_changes` and saves nothing, unless it has
  `"replace_later": true`. Settings that would apply at their `since` anyway are a change only if it's
  still to come. Such a change is listed and counted like any other, and stays once it has begun,
  even if it's sent again.
- A PUT of the court without `closed_weekdays` keeps the week that applied at its `since`, or else
  now. Only the court's first defaults to Saturday and Sunday. An empty list closes no weekday, and
  null gets 400.
- A service is retired by giving it no servers, and still counts toward the 50. Downtime can only name
  a server that is, was or will be behind some service. Names are lower case.
- The time zone can't change once there's an outage, even a withdrawn one, a window or a certificate.

### Deadlines
- One stopped server stops its service. There's no notion of a spare, so list only the servers that a
  service can't work without. Each service is judged alone, and never extends another's deadlines.
- Each threshold is judged by itself. Downtime outside every threshold, or on a closed day, is reported
  but extends nothing.
- Downtime on the day that a deadline was carried to extends it again.

### Windows and approvals
- A window needs approval if it has a minute in an exceeded threshold, on a day that some deadline is
  due on or carried to. Pending windows aren't downtime, and don't count toward a threshold.
- On a day that's disrupted already, a window still needs approval if other windows or an outage's
  estimated end are part of the cause, since those may not happen. It doesn't if downtime that has
  been reported as past is enough.
- A clerk approves windows, and not an extension. An approval covers its window and its combination:
  the booked windows, yet to begin, that then had a part in its extensions. It covers no other window,
  even for the same deadlines. It covers the counts and revised dates that were shown, or smaller and
  earlier ones, and ends if its window is canceled or sent back.
- A window's `combination` is listed by start and then id. A pending window's is what approving it now
  would cover. A booked window's is what its own approval was given for, whatever their status now.
  Any other window has none.
- A window's fingerprint stands for which window it is, its extensions, which windows are in its
  combination, and every move of it or of them, even one that has been moved back. An approval gets
  409 `stale` if any of those differs. A statement's stands for its `date`, `is_closed` and `services`.
- A booked window that hasn't begun goes back to the clerks once it has a part in an extension that
  wasn't approved for it, as after an outage, a new threshold or any rise above an approved count.
  There's no margin, and nobody is notified, so a technician has to look before starting.
- A window is `pending`, `booked`, `rejected`, `canceled`, or `expired` if its start came while it was
  pending. A pending one is never booked without a clerk, even if it has become harmless. No window
  can be deleted.
- A move that gives a window any minute that it didn't just have ends its own approval, and takes it
  out of the combinations that were approved with it. Moving back restores neither. If it was booked
  and extends a deadline at its new times, it becomes pending, with `sent_back` after `moved`. As with
  a new window, the booked ones that it would cross a threshold with stay booked. A move that only
  takes minutes away treats approvals as a finish does.
- A move gets 404, or else 409 `not_upcoming`, before its body is looked at.
- A booked window is downtime for all of its length, unless it's finished early. An overrun is reported
  as an outage. A finish keeps the approvals that cover the window, but narrows its own to the deadlines
  that it still extends, and to the dates that they now land on. Its event has the old times, even if
  the window ran to its booked end. A finish at the start cancels the window instead, and neither
  changes nor records its times. Repeating either with the same end gets 200 and records nothing.
- Rankings go by deadlines extended, then by minutes inside thresholds on open days, then by start.

### Outages
- An outage can't start in the future, or before the court's 2000-01-01. It counts until its `end`.
  Its minutes from its last report or correction on are estimated, and it has `is_estimate`, until a
  technician PUTs it at or after its end, even with the same fields.
- An outage has an event for its report, for every PUT, even of the same fields, and for its deletion.
  `reported_by` is whoever last reported or corrected it.
- A deleted outage is withdrawn for good. It stays readable, but is neither downtime nor an estimate,
  and a PUT or DELETE of it gets 404.
- Outages need no clerk. A technician's word is enough, even for one that extends deadlines or excuses
  a window.

### Statements and certificates
- A statement lists the deadlines that are extended from that day, past it or to it. It's worked out
  from the records each time, so correcting or deleting an outage, or finishing a past window, changes
  it, however long ago it was taken.
- A statement includes booked windows and outages' estimates. So it has `is_forecast` until its day is
  over, and while an estimated minute stops a service on it, even if it's closed or confirmed downtime
  is enough. The same goes for each open day that a service's listed deadlines leave or pass over.
- For each service in it, a certificate protects its own day, if it calls that closed or disrupted,
  and every day that one of the service's listed deadlines leaves or passes over. That lasts for
  good, even after a correction, and even for a holiday that's still to come.
- A protected day counts as closed for that service in deciding where its deadlines land, what a
  window or a slot extends, and which statements are forecasts, and in nothing else. `is_protected` is
  true just when the day is protected but is neither closed nor disrupted.
- A certificate fixes no counts. If one is set to 0 afterward, statements stop listing those deadlines,
  though their days stay protected.
- A date's newest certificate is outdated while that date's statement, forecast or not, differs from
  it in `is_closed` or `services`. A service that was added since counts only if it has unavailable
  minutes or revised deadlines in that statement.
- Issuing gets 409 `is_forecast`, or else 409 `stale`, before anything else is looked at. If the date's
  newest certificate isn't outdated, it gets 200 with that one, and saves nothing. If it is, the
  correction needs a `reason`, which can't be all spaces. Otherwise `reason` is ignored, whatever it is.

### Accounts, older data and sizes
- The administrator chooses each person's first password, and so could sign in as a clerk. Another
  administrator is added by starting the server with a new `ADMIN_NAME`, and none can be removed.
- Older builds saved less. An approval without its combination covers only its own window, so the
  others go back to the clerks at the next change. A finish without the old times shows none. An
  outage without its events begins with `reported`, from its last report.
- Sizes: 50 services of 32 servers, 8 thresholds, 200 changes each to the thresholds and to a
  service, 5,000 holidays, 10,000 certificates, 100,000 outages with the withdrawn ones, and 100,000
  windows, of which 500 may be upcoming. An outage takes 200 PUTs, and can still be deleted after
  them. An outage, a window or a search for slots spans at most 31 days, and a search tries at most
  1,500. A window starts within 366 days, and takes 200 moves, not counting finishes. Dates are in the
  years 2000 to 2199.
