# Court maintenance windows

This HTTP service books downtime for a court's filing systems. Technicians need to switch servers
off, but enough downtime on a due date extends lawyers' deadlines. The service shows which deadlines
any planned downtime would extend, finds the least disturbing times for it, and has a clerk approve
it if it extends any. It also tells clerks what was unavailable each day, and when those deadlines
are now due.

## How it works

Each member of staff has one of three roles, and no role includes another.

**An administrator describes the court.** They enter its working week and holidays, its *services*
with the servers that each one needs, and how many deadlines each service has on each date. They also
enter its *thresholds*, each of which tolerates so many minutes of downtime between two times of day.
An open day with more than that is *disrupted* for the service. Deadlines that are due on a closed or
disrupted day are *extended* to the next day that's neither.

**A technician records downtime.** A *window* is downtime that's planned, and an *outage* is downtime
that wasn't. If an outage's end is still to come, it's an *estimate* until a technician confirms it.
A window that would extend no deadline is *booked* at once. One that would extend some, alone or with
other downtime, is *pending* until a clerk decides. A technician can move or cancel a window before
it begins, and finish it early afterward.

**A clerk approves windows.** They're shown a window's extensions and its *combination*, which is the
other booked windows that have a part in those extensions. They also get a *fingerprint*, a short code
that stands for what they were shown. They send it back to approve the window, which is refused if
any of that has changed. If a booked window comes to extend more than was approved before it begins,
it goes back to the clerks.

**A clerk certifies days.** A day's *statement* gives each service's unavailable minutes and revised
due dates. It's a *forecast* while it rests on an estimate, or on a day that isn't over. After that, a
clerk can send back its fingerprint to issue it as a numbered *certificate*, which anyone can read.
The days that a certificate's extensions rest on become *protected*: they count as closed for good,
so that no deadline lands earlier than it said. If the statement later changes, the certificate is
*outdated*, and a clerk can issue a correction.

NOTES.md has the finer rules and the size limits.

## Running it

Build the server, and start it with the first administrator's name and password:

    stet build
    ADMIN_NAME=ada ADMIN_PASSWORD='a long password' tmp/main

It listens on 127.0.0.1:8080 and keeps its data in data/, unless you set `HOST`, `PORT` or `DATA`. To
serve it under a host name, list that in `HOSTS`.

Then run this in another terminal. It needs bash, curl, jq and GNU date.

```bash
api() { curl -s -X "$2" "127.0.0.1:8080$3" -H "Authorization: Bearer $1" ${4:+--json "$4"}; echo; }
login() { curl -s 127.0.0.1:8080/login -d "name=$1&password=a long password" | jq -r .token; }
day=$(date -d 'next Friday + 7 days' +%F)

# The administrator describes the court, where 120 deadlines are due that Friday, and adds staff.
admin=$(login ada)
api $admin PUT /court '{"time_zone": "America/Sao_Paulo", "thresholds": [
  {"from": "06:00", "to": "23:00", "tolerated_minutes": 60},
  {"from": "23:00", "to": "24:00", "tolerated_minutes": 0}]}'
api $admin PUT /services/filing '{"servers": ["web", "db"]}'
api $admin PUT /services/filing/deadlines/$day '{"count": 120}'
api $admin POST /staff '{"name": "tiago", "password": "a long password", "role": "technician"}'
api $admin POST /staff '{"name": "clara", "password": "a long password", "role": "clerk"}'

# The best 90 minutes of that day are at night. The technician asks for the afternoon anyway.
technician=$(login tiago)
api $technician GET "/slots?server=db&minutes=90&from=${day}T00:00:00-03:00&to=${day}T23:00:00-03:00&limit=2"
window=$(api $technician POST /windows '{"servers": ["db"], "reason": "New disks",
  "start": "'$day'T14:00:00-03:00", "end": "'$day'T15:30:00-03:00"}')
echo "$window"  # It's pending, since it would extend the 120 deadlines to Monday.

# The clerk approves it, and Friday's statement then has those deadlines.
clerk=$(login clara)
api $clerk POST /windows/$(jq -r .id <<< "$window")/approve "$(jq '{fingerprint}' <<< "$window")"
api $clerk GET /statements/$day

# Only a day that's over can be certified. Reading the certificate needs no login.
past=/statements/$(date -d '2 days ago' +%F)
api $clerk POST $past/issue "$(api $clerk GET $past | jq '{fingerprint}')"
curl -s 127.0.0.1:8080/certificates/1
```

## Routes

Bodies are JSON, and a failure is `{"error": CODE, "message": …}`. Times are RFC 3339 in whole
minutes, with any offset, and come back in the court's time zone. Dates are the court's, and a
threshold's times are HH:MM. In the table, "staff" is all three roles, and a field in brackets is
optional. A GET takes its fields in the query string.

| Route | Who | Purpose | Fields |
|-|-|-|-|
| `POST /login` | anyone | Get a bearer `token` | `name`, `password` |
| `POST /logout` | staff | End the session | |
| `POST /password` | staff | Change your password | `old_password`, `new_password` |
| `POST /staff` | administrator | Add a `technician` or a `clerk` | `name`, `password`, `role` |
| `GET /staff`, `DELETE /staff/:id` | administrator | List or remove staff | |
| `PUT /court` | administrator | Set up the court | `time_zone`, `thresholds`, [`closed_weekdays`, `since`, `replace_later`] |
| `PUT /holidays/:date` | administrator | Add a holiday | `name` |
| `DELETE /holidays/:date` | administrator | Remove one | |
| `PUT /services/:name` | administrator | Set a service's servers | `servers`, [`since`, `replace_later`] |
| `PUT /services/:name/deadlines/:date` | administrator | Say how many are due | `count` |
| `GET /court`, `GET /holidays`, `GET /services` | staff | Read the settings | |
| `GET /services/:name/deadlines` | staff | List the counts | [`from`, `limit`, `cursor`] |
| `POST /outages`, `PUT /outages/:id` | technician | Report or correct an outage | `servers`, `start`, `end`, `reason` |
| `DELETE /outages/:id` | technician | Withdraw one | |
| `GET /outages` | staff | List outages | [`from`, `limit`, `cursor`, `withdrawn`] |
| `GET /outages/:id` | staff | Read one, with its `events` | |
| `GET /slots` | staff | Rank possible windows | `server`, `minutes`, `from`, `to`, [`step`, `limit`] |
| `POST /windows` | technician | Propose a window | `servers`, `start`, `end`, `reason` |
| `POST /windows/:id/move` | technician | Give it other times | `start`, `end` |
| `POST /windows/:id/cancel` | technician | Call it off | |
| `POST /windows/:id/finish` | technician | Say when it really ended | `end` |
| `POST /windows/:id/approve` | clerk | Book a pending window | `fingerprint` |
| `POST /windows/:id/reject` | clerk | Refuse one | |
| `GET /windows` | staff | List windows | [`from`, `limit`, `cursor`] |
| `GET /windows/:id` | staff | Read one | |
| `GET /ranking` | staff | Rank the upcoming windows | |
| `GET /statements/:date` | staff | Read a day's statement | |
| `POST /statements/:date/issue` | clerk | Certify it | `fingerprint`, [`reason`] |
| `GET /certificates` | anyone | List certificates | [`from`, `limit`, `cursor`] |
| `GET /certificates/:number` | anyone | Read one | |
| `GET /corrections` | staff | List the outdated ones | [`from`, `limit`, `cursor`] |
| `GET /healthz` | anyone | See whether it's up | |

**Settings.** Begin with `PUT /court`. New thresholds or servers apply from now, unless `since`
schedules or backdates them. If there's already a change after that time, the PUT gets 409
`later_changes`, and you can send `"replace_later": true` to drop that change. A `count` is of the
deadlines that are due on its date before any extension.

**Windows.** A window shows its `status`, the `extensions` that it would cause now, its `combination`,
its `fingerprint`, what was `approved`, and who did what in `events`. A `moved` or `finished` event has
the times before it, in `old_start` and `old_end`. No earlier approval covers a window that a move has
given a new minute, so look at its `status` afterward.

**Rankings.** The least disturbing comes first. /ranking has the pending and booked windows that
haven't begun. /slots tries a start every 30 minutes and gives the best 10, unless you set `step` or
`limit`. Repeat `server` to name several.

**Certificates.** A statement has `is_forecast`, and the number of its date's newest `certificate`, if
any. Issuing it gets 201 with a new certificate, or 200 with one that's still right. A certificate has
`number`, `issued_at` and `issued_by`, and the statement's `date`, `is_closed` and `services`. A
correction also has `reason` and `replaces`, and the one that it corrects gains `replaced_by`.

**Lists.** A list begins at the date `from`, and a page has 100 items, unless `limit` asks for 1 to
1,000. Send a page's `next` as the `cursor` to get the one after it. Withdrawn outages are listed only
with `withdrawn=true`, which leaves out the others. Certificates are listed by date and then number,
without their `services`.

### Repeating a write

If you may have to retry a write, send it with an `Idempotency-Key` header, and repeat it with the same
key. A key lasts a day. In that time, a write that was saved isn't saved again, and its repeat gets the
first reply. After that, the repeat runs as a new request. There are exceptions:

- A write that was refused runs again, and may succeed. A DELETE that got 404 will remove a holiday
  that has been added since.
- A repeat of `POST /staff` gets 409 `already_done`, so find the new id in `GET /staff`. A write whose
  first reply was over 1 MiB gets that too.
- A repeat of `POST /logout` or `POST /password` gets 401, since the first one ended its session.
- A different request with a key that's in use gets 409 `key_reused`.

## Limits to know about

- A count that was never entered is 0, so it sends no window to a clerk.
- A window that has begun is never sent back to the clerks. So a later change, such as a new count or a
  deleted outage, can leave it extending deadlines that nobody approved.
- A past window can be finished at any time, which can take back an extension that isn't certified.
- New thresholds with no `since` judge the whole of today, so they can take back today's extension.
- A new service with no `since` appears in earlier statements, as if it had always had its servers. That
  can outdate a certificate.
- A certificate protects a mistyped holiday for good. Deleting the holiday doesn't reopen the day.
- The public can't see that a certificate is outdated, until a clerk corrects it.
- A removed clerk's name can be used again, so a name on an approval or a certificate may be either
  person's.
- Even a canceled window fixes the time zone, so check the zone before you try one out.

### Speed

With 50 services, a year of deadlines and 500 windows (slow/largest.stet), a change takes about 0.1 s. A
move took 0.2 s with 100,000 windows on record, and 0.3 s when it took a window out of some 500
combinations.

A change that needs over a second gets 422 and saves nothing. At that size, this happened on booking
every service down for a fourth month on end, and on tightening the thresholds so that all the windows
would extend deadlines. Issuing is a change too, so a day with some 35,000 outages of 50 services can't
be certified.

Reads may take longer. A statement for a day at the end of 100,000 outages in a row takes about 12 s.
/corrections works out a statement for each certified date until its page is full, and is stopped after
5 minutes. With 50 services, 8 thresholds and 9,860 certificates it took 3 s, and the server used 0.6 GB.
With 100,000 outages too, that was 19 s and 1.6 GB, and with long recesses as well it took 50 s.

## What's proved, and what's only tested

`stet prove --thorough` checks the proofs, and `stet test --thorough --scripts` runs the tests. The rules
are numbered as in NOTES.md.

### Proved

The claims are in the terms of src/meaning.stet, which says from the stored records alone when a service
is down and where a deadline lands. So they hold for downtime of any allowed length, and for a deadline
that's carried any distance. They're about calls that return, and take the store's word for its tables.
A change that panics or runs out of time saves nothing.

- **Each minute counts once (rule 1).** A statement has every service, and counts each of its unavailable
  minutes once, for the day and for each threshold. No outage or booked window is left out, and no
  withdrawn outage counts (src/statements.stet).
- **A window that extends a deadline waits for a clerk (rule 2).** Its extensions are just those that it has
  a part in, and include every deadline that would land anywhere else without it (src/timelines.stet,
  src/meaning.stet). A new window is saved as pending if it has any, and as booked if it has none
  (src/windows.stet).
- **A booked window stays approved until it begins (rule 2).** After any route changes the records, whatever
  it extends has been approved, either for it or for a booked window whose combination lists it. No window
  becomes booked after its start (src/approvals.stet, src/state.stet, src/state/windows.stet).
- **Deadlines land on the right day (rule 3).** A statement lists just the deadlines that are extended from
  its day, past it or to it. Each lands on the first later day that isn't closed, disrupted or protected.
  An open day is called disrupted just when a threshold is exceeded. Otherwise it's called protected just
  when a certificate counts on it (src/statements.stet). A window never brings a deadline forward
  (src/deadlines.stet). A deadline can land on a date that the clocks skipped altogether, as Samoa's did
  2011-12-30, and nothing is proved of the deadlines in that date's statement.
- **A clerk approves what the window extends (rule 4).** An approval saves just what the window then extends,
  and only if the clerk sent the fingerprint of that window, those extensions and the combination that's
  saved (src/decisions.stet). Narrowing an approval never adds to it, and leaves no date later than the
  window still needs (src/deadlines.stet). If any route gives a window a minute outside its current times,
  it loses its approval and its place in every approved combination (src/state.stet).
- **New settings leave the past alone (rule 6).** Changing the thresholds or an existing service's servers
  from some minute on leaves what applied before that minute as it was (src/history.stet).
- **Forecasts are marked (rule 8).** A statement is a forecast just while a day that it rests on isn't over,
  or has an estimated minute that stops a service. It rests on its own day, and for each service, on the
  open, unprotected days that the listed deadlines leave or pass over. If it isn't a forecast, its minutes
  and revised deadlines are right whether or not any estimated minute happened (src/statements.stet).
- **No change of settings is lost unasked (rule 9).** Settings whose `since` is still to come are saved as a
  change, apart from the court's first. Without `replace_later`, new settings keep every change, unless
  they give other settings for its very `since`. If there's one after their `since`, they're refused and
  nothing changes (src/history.stet). New thresholds without `closed_weekdays` take the week that applied
  at their `since`. Without `replace_later` too, the week stays as it was at every minute (src/court.stet).
- **A certificate is a true copy, for good (rule 10).** One that's issued is the date's statement at that
  moment, which isn't a forecast and has the fingerprint that the clerk sent (src/certificates.stet). No
  route changes or removes one (src/state/certificates.stet).
- **No deadline lands earlier than a certificate said (rule 11).** After any change by any route, a service's
  protected days are just those that the certificates count on, replaced or not (src/state.stet). So
  deadlines that a certificate extended can't land before the date that it gave, whatever else is on
  record and whatever window is added (src/protection.stet).
- **An outage keeps its history (rule 12).** No route removes an outage or changes a withdrawn one. Any other
  change to one keeps all of its versions, in order (src/state/outages.stet).
- **A window counts only at its new times (rule 13).** A move or an early finish saves the window with just
  those, and adds no other downtime (src/rescheduling.stet).
- **A window keeps its history (rules 14 and 15).** Any route that changes a window's times saves the old ones
  in its events, after all the earlier ones, and no route loses those. Once it has begun, its start never
  changes, and its end only comes earlier (src/state/windows.stet).

### Checked on every change

These aren't proved, but the server refuses any change that breaks one, whichever route makes it
(src/state/).

- Only a clerk books a pending window or widens an approval, only a technician records downtime, and only
  an administrator sets up the court (rules 4 and 5).
- Only a clerk issues a certificate, and it takes the next number (rule 10).
- A window is never removed or given other servers, and has no approval unless it's booked. Only a
  technician changes its times, and that counts as a move just if it hasn't begun.

### Only tested

- What the service has acknowledged survives crashes and disk faults (rule 7), simultaneous requests keep
  the rules, and a write that's repeated with its key isn't saved twice.
- A route passes on the times and flags that it was sent, and its reply shows what was worked out, saved or
  fingerprinted, including `events`.
- The calendar is right: when a date and its thresholds begin and end in the court's time zone, its weekday,
  and which settings apply. The proofs share it with the code (`court_day` and `History.at`).
- Every kind of change to the records has the booked windows looked at again (`has_same_records`), and none
  is sent back needlessly. The right windows go in a combination.
- A finish or a shortening move narrows the window's approval, and no further than it should. A finish on
  time saves the old times too.
- Different windows, extensions, combinations or statements have different fingerprints, and a move makes
  an earlier one stale.
- A statement has the right unavailable intervals, and the right hours and tolerance for each threshold. A
  list of extensions is in order, and has nothing twice. It also has a service that was added after its day.
- The right requests to issue a certificate are accepted, the right certificates are outdated, and each
  correction replaces the right one.
- The rankings have the right costs and order.

Much of that is tested by src/comparison.tests. It generates every kind of change to the court's records,
apart from adding a service, and compares the server with a model that looks at every minute
(src/model.tests).
