# Notes

## Open questions about the spec
- **Does one stopped server stop a service?** Here it does. There's no notion of a spare, so list
  only the servers that a service can't work without.
- **Does downtime of one service extend another's deadlines?** Here it doesn't. Deadlines are
  counted for a service, and each service is judged by itself.
- **What if a booked window becomes consequential later,** as after an outage, a new threshold or a
  higher deadline count? Here it goes back to the clerks, if it hasn't begun. That holds even if an
  approved count rises by one. Nobody is notified, so a technician has to look before starting.
- **Does a window need approval on a day that's disrupted already?** Here it does if other windows
  or an outage's estimated end are part of the cause, since those may not happen. It doesn't if
  downtime that has been reported as past is enough.
- **Is a statement final?** Here it's worked out from the records each time. An outage that's
  reported or corrected late changes it, and can take an extension back.

## Rules that must always hold
1. A minute of downtime is counted once, however many outages and windows overlap in it.
2. No window is booked to extend a deadline without a clerk's approval, even if it crosses a
   threshold only together with other windows or outages.
3. An extended deadline never lands on a closed or a disrupted day. It lands on the first day that's
   neither, and a deadline never moves earlier.
4. Only a clerk approves a window, and only for the extensions that they were shown.
5. Only an administrator changes the thresholds, holidays, services and deadline counts.
6. New thresholds or servers don't rewrite earlier days, unless the administrator backdates them.
7. Whatever the service has acknowledged is still there after a crash.
