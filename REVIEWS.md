# Reviews

## 2027-01-08, of d9ad93d
**No bug found.** The gaps below are all named in README.md or NOTES.md, but could hurt a user.

### What I tried
All of it ran against the built server.
- 200 random courts of 70 steps each, in six time zones and around changes of the clocks, with moves,
  approvals, holidays, outages and certificates. A separate model that counts minutes checked the
  statements, and that no booked window shifted a deadline without an approval for its times. Each
  court read the same after a kill and a restart.
- Moves by a stranger and by the wrong roles, half a second before the start and just after it, and
  with an `Idempotency-Key` that was reused, or repeated after a restart.
- 260 moves of one window from 16 callers, and 12 simultaneous proposals that cross a threshold together.
- Odd times, zones, names, reasons and bodies, the first and last dates, and paging through 3,001 outages.
- 50 services with a year of deadlines, and 499 nightly windows, 263 approved daily ones, or 11 approved
  months on end.

I didn't try disk faults, or the limits of 100,000 rows and 10,000 certificates.

### For the owner to decide, worst first
1. **A window that has begun can extend deadlines that no clerk approved.** Report a 70-minute outage
   today, when 120 deadlines are due. A two-hour window for later today is then booked at once. Delete
   the outage after the window begins: it stays booked, extends the 120, and has no approval. One
   technician can do all of that. Likewise, a five-day window stayed booked when 120 deadlines were entered
   for its fourth day, just after it began. And an outage from now, with a 31-day estimate, moved
   deadlines by a month. Should these be listed for the clerks?
2. **A finish erases the end that was booked.** A window was approved for 03:32 to 05:32, and finished
   at 03:33. Nothing in it then showed 05:32, or what the clerk had approved. A second finish, at 03:32,
   canceled it. There's no time limit on that, so a technician can take back any extension that's due
   to a past window and isn't certified. The ticket on moves says "A window's events show all the times that it had
   before", and NOTES.md asks about it. Should `finished` keep the old end?
3. **At the largest sizes, a small change can be refused however often it's sent.** Take 50 services
   on one server, deadlines on every day of a year, and 499 booked windows from 01:00 to 02:30 across
   that year, none of which extends anything. A `PUT /court` that tolerates 60 minutes from 00:00 to 24:00
   got 422 `over_cpu` five times out of five, so the old thresholds stayed. Its message says to "ask for
   less at once". With 365 windows it failed once and then passed, and with 30 services or 250 windows
   it took 0.6 s or less. With 11 approved months on end and 127 more windows, even a five-minute outage got
   422 while the machine was busy. Should settings and outages get more time?
4. **A mistyped holiday can become permanent.** Thursday January 7 is disrupted, the 8th is a holiday,
   and Monday the 11th is entered as one by mistake. Certify the 7th, and delete that holiday. The 11th
   still counts as closed: its own 50 deadlines move to the 12th, though no certificate listed them, and
   an eight-hour window on it needs no clerk. /corrections is empty. Should issuing warn of the days to come
   that it will protect?
5. **Two kinds of PUT change past statements without a warning.** A service used `old`, and then `new` from
   December 1. A PUT of `old` and `web` since November 1 got 200 without `replace_later`, dropped
   December's change, and so took back an extension on December 10. And a new service with no `since`
   was shown as disrupted by an outage from before it was added, which outdated that day's certificate.
6. **A fingerprint doesn't say which window it's for.** Two pending windows on one day, from 14:00 to
   16:00 and from 06:00 to 22:00, extended the same deadlines and had the same fingerprint. Sent to the
   second's id, the first's fingerprint booked it. So a clerk's slip in the id isn't caught.
7. **Nobody is told when a window goes back to the clerks.** One more deadline than was approved, 121
   for 120, made a booked window pending. A technician who doesn't look again would switch the servers
   off for an expired window, which statements don't count as downtime.

## 2027-01-08, of 318162d
**One small bug**, in what README.md promises of repeats. I found no wrong deadline, lost data or panic.

### The bug: a repeat doesn't always get the first reply
README.md says that with an `Idempotency-Key`, "A repeat gets the first reply, or 409 `already_done` if
that was over 1 MiB". It gives no other exception, so each repeat below should have got its first reply.
- As an administrator, send `DELETE /holidays/2027-04-21` with a key, when there's no such holiday: 404.
  PUT that holiday, and repeat the DELETE with its key. It got 204, and the holiday was gone.
- Send `POST /staff` twice with one key and `{"name": "caio", "password": "a long password", "role":
  "clerk"}`. The first got 201, with under 100 bytes. The repeat got 409 `already_done`, and no id.
- Repeats of `POST /logout` and `POST /password` got 401, where the first got 204 and 200.

None of those was saved twice. `stet doc IDEMPOTENCY` also says that a key lasts only a day, which README.md
doesn't mention. I didn't try that.

### What I tried
All of it ran against the built server, mostly where the last review didn't look.
- **Disk faults.** Ten kills under eight writers, and writes refused by a limit on file size, lost nothing
  that was acknowledged. With each data file cut short, changed, emptied or removed, the server either had
  every outage or refused to start. A second server on the folder was refused, and a link to it worked.
- **Upgrades** from data that 6683e10, 08e7b56 and 1955a2c wrote, with their sessions, keys and cursors.
  Nothing was lost. Going back, each old build refused the newer data, and left it intact.
- **The limits**, together: 100,000 outages, 10,000 certificates, 500 upcoming windows and 50 services, with
  yearly recesses and a four-month outage. A restart took 1 s, and a change 0.2 s. /corrections took 50 s,
  where README.md measured 19 s, and up to 79 s for six callers at once, who held up nobody else.
- **/ranking and /slots** on 40 random courts, against a separate model that counts minutes.
- **Thresholds in 598 time zones**, on 31,000 dates, nearly all at changes of the clocks, against Python's
  older copy of the zones. They differed in 15 zones outside Brazil, in ways that look like newer rules.
- **Accounts**: look-alike names, removal, new passwords, and a clerk's name as `ADMIN_NAME`. Also forged
  cursors, 200 approvals that raced a move, four requests at once for a certificate, and README.md's walkthrough.

I didn't try a change of the machine's clock, or anything that needs days to pass.

### For the owner to decide, worst first
These follow README.md and NOTES.md, and are in addition to the seven above.
1. **A lawyer can't tell that a certificate is outdated.** Certificate 1 moved 120 deadlines from January 4
   to the 5th. An outage then disrupted the 5th, and the statement said the 6th. The public certificate
   still gave the 5th, with no sign of that, and only staff can read /corrections. Should it be marked until
   a clerk corrects it?
2. **A scheduled return to today's servers is dropped if it's entered first.** A service runs on `a`. PUT `a`
   since April 1, and then `b` since March 1. Both got 200, but the service stays on `b` for good. So eight
   hours off for `a` on April 5, with 120 deadlines due, were booked with no clerk. Rule 9 says that a
   scheduled change is never lost. Should the first PUT be kept, or refused?
3. **New thresholds can take back today's extension.** With 60 minutes tolerated, a 70-minute outage earlier
   today moved 120 deadlines to Monday. A `PUT /court` of 90 minutes, with no `since`, made them due today
   again. That could happen late in the evening. Should new thresholds begin the next day?
4. **A `PUT /court` without `closed_weekdays` resets them.** A court that was closed from Friday to Sunday
   sent only its zone and thresholds, and Fridays became open, so deadlines could land on them. Should the
   working week be kept?
5. **An administrator who leaves keeps full access.** A second administrator got 403 on removing the first,
   and no route resets another's password. An administrator can also remove the clerk `clara`, add a new
   `clara`, and issue a certificate that reads as hers. Should one administrator be able to remove another?
6. **A wrong time zone is permanent after one trial window.** A court was set up in America/Manaus, and one
   window was proposed and canceled. Changing to America/Sao_Paulo then got 409, so the only cure is a new
   data folder. Should canceled windows and withdrawn outages count?
