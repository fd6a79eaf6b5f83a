# Reviews

## 2027-01-08, of d9ad93d
**No bug found.** The gaps below are all named in README.md or NOTES.md, but could hurt a user.

### What I tried
All of it ran against the built server.
- 200 random courts of 70 steps each, in six time zones and around changes of the clocks, with moves,
  approvals, holidays, outages and certificates. A separate model that counts minutes checked the
  statements, and that no booked window shifted a deadline without an approval for its times. Each
  court read the same after a kill and a restart.
- Moves by a stranger and by the wrong roles, half a second before the start and just after it, and
  with an `Idempotency-Key` that was reused, or repeated after a restart.
- 260 moves of one window from 16 callers, and 12 simultaneous proposals that cross a threshold together.
- Odd times, zones, names, reasons and bodies, the first and last dates, and paging through 3,001 outages.
- 50 services with a year of deadlines, and 499 nightly windows, 263 approved daily ones, or 11 approved
  months on end.

I didn't try disk faults, or the limits of 100,000 rows and 10,000 certificates.

### For the owner to decide, worst first
1. **A window that has begun can extend deadlines that no clerk approved.** Report a 70-minute outage
   today, when 120 deadlines are due. A two-hour window for later today is then booked at once. Delete
   the outage after the window begins: it stays booked, extends the 120, and has no approval. One
   technician can do all of that. Likewise, a five-day window stayed booked when 120 deadlines were entered
   for its fourth day, just after it began. And an outage from now, with a 31-day estimate, moved
   deadlines by a month. Should these be listed for the clerks?
2. **A finish erases the end that was booked.** A window was approved for 03:32 to 05:32, and finished
   at 03:33. Nothing in it then showed 05:32, or what the clerk had approved. A second finish, at 03:32,
   canceled it. There's no time limit on that, so a technician can take back any extension that's due
   to a past window and isn't certified. The ticket on moves says "A window's events show all the times that it had
   before", and NOTES.md asks about it. Should `finished` keep the old end?
3. **At the largest sizes, a small change can be refused however often it's sent.** Take 50 services
   on one server, deadlines on every day of a year, and 499 booked windows from 01:00 to 02:30 across
   that year, none of which extends anything. A `PUT /court` that tolerates 60 minutes from 00:00 to 24:00
   got 422 `over_cpu` five times out of five, so the old thresholds stayed. Its message says to "ask for
   less at once". With 365 windows it failed once and then passed, and with 30 services or 250 windows
   it took 0.6 s or less. With 11 approved months on end and 127 more windows, even a five-minute outage got
   422 while the machine was busy. Should settings and outages get more time?
4. **A mistyped holiday can become permanent.** Thursday January 7 is disrupted, the 8th is a holiday,
   and Monday the 11th is entered as one by mistake. Certify the 7th, and delete that holiday. The 11th
   still counts as closed: its own 50 deadlines move to the 12th, though no certificate listed them, and
   an eight-hour window on it needs no clerk. /corrections is empty. Should issuing warn of the days to come
   that it will protect?
5. **Two kinds of PUT change past statements without a warning.** A service used `old`, and then `new` from
   December 1. A PUT of `old` and `web` since November 1 got 200 without `replace_later`, dropped
   December's change, and so took back an extension on December 10. And a new service with no `since`
   was shown as disrupted by an outage from before it was added, which outdated that day's certificate.
6. **A fingerprint doesn't say which window it's for.** Two pending windows on one day, from 14:00 to
   16:00 and from 06:00 to 22:00, extended the same deadlines and had the same fingerprint. Sent to the
   second's id, the first's fingerprint booked it. So a clerk's slip in the id isn't caught.
7. **Nobody is told when a window goes back to the clerks.** One more deadline than was approved, 121
   for 120, made a booked window pending. A technician who doesn't look again would switch the servers
   off for an expired window, which statements don't count as downtime.
