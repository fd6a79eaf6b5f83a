# Court maintenance windows

An HTTP service that books downtime for a court's filing systems. It combines booked windows with
unexpected outages, shows which filing deadlines each window would extend, and ranks windows by
that. A window that extends none is booked at once, and any other waits for a clerk. Clerks get a
daily statement of unavailability and revised due dates, and issue it as a numbered certificate that
anyone can read. No deadline then lands earlier than it said. NOTES.md has the finer rules.

## Running it

    stet build
    ADMIN_NAME=ada ADMIN_PASSWORD='a long password' tmp/main

It listens on `HOST` and `PORT` (127.0.0.1:8080), and keeps its data in the folder `DATA` (data/).
To serve it under a host name, list that in `HOSTS`. This walks through it, with bash, curl and jq:

```bash
api() { curl -s -X "$2" "127.0.0.1:8080$3" -H "Authorization: Bearer $1" ${4:+--json "$4"}; echo; }
login() { curl -s 127.0.0.1:8080/login -d "name=$1&password=a long password" | jq -r .token; }
day=$(date -d 'next Friday + 7 days' +%F)

admin=$(login ada)
api $admin PUT /court '{"time_zone": "America/Sao_Paulo", "thresholds": [
  {"from": "06:00", "to": "23:00", "tolerated_minutes": 60},
  {"from": "23:00", "to": "24:00", "tolerated_minutes": 0}]}'
api $admin PUT /services/filing '{"servers": ["web", "db"]}'
api $admin PUT /services/filing/deadlines/$day '{"count": 120}'
api $admin POST /staff '{"name": "tiago", "password": "a long password", "role": "technician"}'
api $admin POST /staff '{"name": "clara", "password": "a long password", "role": "clerk"}'

# The best 90 minutes of that day are at night. The technician asks for the afternoon anyway.
technician=$(login tiago)
api $technician GET "/slots?server=db&minutes=90&from=${day}T00:00:00-03:00&to=${day}T23:00:00-03:00&limit=2"
window=$(api $technician POST /windows '{"servers": ["db"], "reason": "New disks",
  "start": "'$day'T14:00:00-03:00", "end": "'$day'T15:30:00-03:00"}')
echo "$window"  # It's pending, since 120 deadlines would move to Monday.

clerk=$(login clara)
api $clerk POST /windows/$(jq -r .id <<< "$window")/approve "$(jq '{fingerprint}' <<< "$window")"
api $clerk GET /statements/$day

# Only a day that's over can be certified. Reading the certificate needs no login.
past=/statements/$(date -d '2 days ago' +%F)
api $clerk POST $past/issue "$(api $clerk GET $past | jq '{fingerprint}')"
curl -s 127.0.0.1:8080/certificates/1
```

## Routes

Bodies are JSON. Times are RFC 3339 in whole minutes, with any offset, and come back in the court's
time zone. Dates are the court's, and a threshold's times are HH:MM. A failure is `{"error": CODE, "message": …}`. A write may carry an
`Idempotency-Key` header, so that it's safe to repeat. A repeat gets the first reply, or 409
`already_done` if that was over 1 MiB. No role includes another, and "staff" is all three.

| Route | Who | What it takes or gives |
|-|-|-|
| `POST /login` | anyone | `name`, `password`. Gives a bearer `token` |
| `POST /logout`, `POST /password` | staff | The second takes `old_password`, `new_password` |
| `GET /staff`, `POST /staff`, `DELETE /staff/:id` | administrator | `name`, `password`, `role` (`technician` or `clerk`) |
| `PUT /court` | administrator | `time_zone`, `thresholds`, and optionally `closed_weekdays` (Saturday and Sunday at first, and then as they were), `since` and `replace_later`. This comes first |
| `PUT /holidays/:date`, `DELETE /holidays/:date` | administrator | `name` |
| `PUT /services/:name` | administrator | `servers`, and optionally `since` and `replace_later`. Here and for the court, a PUT gets 409 `later_changes` if there's any change after its `since`, unless that flag is true |
| `PUT /services/:name/deadlines/:date` | administrator | `count`: how many are due that day, before any extension |
| `POST /outages`, `PUT /outages/:id`, `DELETE /outages/:id` | technician | `servers`, `start`, `end`, `reason`. If `end` is still to come, it has `is_estimate` until it's PUT again at or after its end. A deleted one stays readable, with `is_withdrawn` |
| `GET /outages/:id` | staff | The outage, and its `events`: who reported, corrected or withdrew it, when, and what it then said |
| `POST /windows` | technician | The same fields. Gives its `status`, `extensions`, `combination` (the other windows that its approval covers) and `fingerprint` |
| `POST /windows/:id/cancel` | technician | For a window that hasn't begun |
| `POST /windows/:id/move` | technician | `start`, `end`, for a window that hasn't begun. Adds a `moved` event with `old_start` and `old_end`. If the window gains any minute, no earlier approval covers it, so look at its `status` |
| `POST /windows/:id/finish` | technician | `end`, if the servers came back early. Adds a `finished` event with `old_start` and `old_end`, or `canceled` if `end` is its start |
| `POST /windows/:id/approve`, `POST /windows/:id/reject` | clerk | The first takes the `fingerprint` that the clerk was shown, and gets 409 if that was another window's, if the extensions or the combination have changed, or if any of those windows has moved |
| `GET /windows/:id` | staff | Its status, what it would extend now, its combination, what was approved, and who did what |
| `GET /ranking` | staff | The pending and booked windows that haven't begun, least disturbing first |
| `GET /slots` | staff | `server` (repeatable), `minutes`, `from`, `to`, and optionally `step` (30) and `limit` (10). Possible windows, least disturbing first |
| `GET /statements/:date` | staff | Each service's unavailable minutes, use of each threshold, and revised due dates. `is_forecast` says that it rests on an estimate, or on a day that isn't over, and a service's `is_protected` that the day counts as closed only because of a certificate. It has a `fingerprint`, and the number of its date's newest `certificate`, if any |
| `POST /statements/:date/issue` | clerk | The statement's `fingerprint`, and a `reason` if this corrects an outdated certificate. Gives 201 with a new certificate, or 200 with one that's still right. Gets 409 `is_forecast` or `stale` |
| `GET /certificates/:number` | anyone | `number`, `issued_at`, `issued_by`, and the statement's `date`, `is_closed` and `services`. A correction has `reason` and `replaces`, and what it corrects has `replaced_by` |
| `GET /certificates` | anyone | The `certificates` without their `services`, by date and then number. Optionally `from`, `limit` and `cursor`, as below |
| `GET /corrections` | staff | The same, for those that are their date's newest and no longer match its statement |
| `GET /court`, `GET /holidays`, `GET /services` | staff | What the administrator entered |
| `GET /windows`, `GET /outages`, `GET /services/:name/deadlines` | staff | Optionally `from` (a date), `limit`, and `cursor` (the last page's `next`). Withdrawn outages are left out, and `withdrawn=true` lists only them |
| `GET /healthz` | anyone | Whether it's up |

## What's proved, and what's tested

The rules are numbered as in NOTES.md. The claims are in the terms of src/meaning.stet, which says
from the stored records alone when a service is down and where a deadline lands. So they hold for
downtime of any allowed length, and for a deadline that's carried any distance.

Proved:
- **Rule 1.** A statement has every service, and counts each of its unavailable minutes once, for the
  day and for each threshold. No outage or booked window is left out, and no withdrawn outage
  counts (src/statements.stet).
- **Rule 2.** A window's extensions are just those that it has a part in, alone or with other downtime.
  They include every deadline that would land anywhere else without it (src/timelines.stet,
  src/meaning.stet). A new window is saved as pending if it has any, and as booked if it has none
  (src/windows.stet).
- **Rule 2, until a window begins.** After any change by any route, whatever a booked window extends has
  been approved, either for that window or for a booked one whose combination lists it. No window
  becomes booked after its start (src/state.stet, src/approvals.stet). One that has begun stays booked,
  so a later change, such as a new count or a deleted outage, can leave it extending deadlines that
  nobody approved.
- **Rule 3.** A statement lists just the deadlines that move off its day, past it or onto it. Each lands on
  the first later day that isn't closed, disrupted or protected. An open day is called disrupted just
  when a threshold is exceeded. Otherwise it's called protected just when a certificate counts on it
  (src/statements.stet). A window never brings a deadline forward (src/deadlines.stet).
- **Rule 4, in part.** An approval saves just what the window then extends, and only if the clerk sent the
  fingerprint of that window, those extensions and the combination that's saved (src/decisions.stet).
  Narrowing an approval never adds to it, and leaves no date later than the window still needs
  (src/deadlines.stet). That an early finish or a shortening move does narrow it is only tested.
- **Rule 4, for moves.** If any route gives a window a minute outside its current times, it loses its
  approval and its place in every approved combination (src/state.stet). That a move makes an earlier
  fingerprint stale is only tested.
- **Rule 6, in part.** Changing thresholds or servers from some minute on leaves what applied before
  that minute as it was (src/history.stet). Adding a service is different: without `since`, it appears in
  earlier statements as if it had always had those servers.
- **Rule 8.** A statement is marked as a forecast just while a day that it rests on isn't over, or has an
  estimated minute that stops a service. It rests on its own day, and for each service, on the open,
  unprotected days that the listed deadlines move off or pass over. If it isn't a forecast, its minutes
  and revised deadlines are right whether or not any estimated minute happened (src/statements.stet).
- **Rule 9, for changes.** Settings whose `since` is still to come are saved as a change, apart from the
  court's first. Without `replace_later`, new settings keep every change, begun or not, unless they
  give other settings for its very `since`. If there's one after their `since`, they're refused and nothing
  changes (src/history.stet). This says nothing of settings from now or earlier that applied anyway.
  Those aren't saved as a change, so a PUT can be backdated over them.
- **Rule 9, for the working week.** New thresholds without `closed_weekdays` take the week that applied at
  their `since`. Without `replace_later` too, the week stays as it was at every minute (src/court.stet).
- **Rule 10, in part.** A certificate that's issued is a copy of the date's statement at that moment,
  which isn't a forecast and has the fingerprint that the clerk sent (src/certificates.stet). No route
  changes or removes one (src/state.stet). When a request is accepted, which certificates are outdated,
  and which replaces which are only tested.
- **Rule 11.** After any change by any route, a service's protected days are just those that the
  certificates count on, replaced or not (src/state.stet). So deadlines that a certificate moved can't
  land before the date that it gave, whatever else is on record and whatever window is added
  (src/protection.stet).
- **Rule 12.** No route removes an outage or changes a withdrawn one. Any other change to one keeps
  all of its versions, in order (src/state.stet).
- **Rule 13.** A move saves the window with just its new times, and adds no other downtime
  (src/rescheduling.stet). So by rule 1, it counts only at those.
- **Rules 14 and 15.** Any route that changes a window's times saves the old ones in its events, after
  all the earlier ones, and no route loses those. Once it has begun, its start never changes, and its
  end only comes earlier (src/state.stet). That a finish on time saves them too is only tested. A finish
  that an older build saved has none.

Where the proofs stop:
- They're about what's worked out and saved. It's only tested that a route passes on the times and flags
  that it was sent, and that a reply shows what was worked out, saved or fingerprinted, including `events`.
- They share the calendar with the code (`court_day` and `History.at`). When a date and its thresholds
  begin and end in the court's time zone, its weekday, and which settings apply are only tested. They
  say nothing of the deadlines in a statement for a date that the clocks skipped altogether.
- Booked windows are looked at again only when the court's records have changed (`has_same_records`).
  That every kind of change is noticed is only tested.
- They cover a statement's totals of minutes. Its list of unavailable intervals, and the hours and
  tolerance that it shows for each threshold, are only tested.
- They would let a window be sent back needlessly, or a finish or a move drop too much of an approval.
  That neither happens is only tested, and so is which windows go in a combination.
- They say what's in a list of extensions, and not its order or that nothing comes twice.
- They're about calls that return, and take the store's word for its tables. A change that panics or
  runs out of time saves nothing.

Checked as the server runs, on every change, whichever route makes it (src/state.stet):
- **Rules 4 and 5.** Only a clerk books a pending window or widens an approval, only a technician
  records downtime, and only an administrator sets up the court.
- **Rule 10.** Only a clerk issues a certificate, and it takes the next number.
- A window is never removed or given other servers, and has no approval unless it's booked. Only a
  technician changes its times, and that counts as a move just if it hasn't begun.

Only tested: **rule 7**, the order and costs of the rankings, and that different windows, extensions,
combinations or statements have different fingerprints. src/comparison.tests makes every kind of change
to the court's records, apart from adding a service, on the server and on a model that looks at every
minute (src/model.tests). After every step it compares each window's status, extensions, combination and
approval, which statements are forecasts, the certificates and /corrections. After a PUT of settings it
compares which changes are listed. At the end it compares the outages' events, the statements, /ranking
and /slots. Other tests cover added services, simultaneous requests, crashes and disk faults.

With 50 services, a year of deadlines and 500 windows (slow/largest.stet), a change takes about 0.1 s. A
change gets 422 and saves nothing if it needs over a second. At that size, that happened on booking
every service down for a fourth month on end, and on tightening the thresholds so that all the windows
would extend deadlines. A statement for a day at the end of 100,000 outages in a row takes about 12 s. A
move took 0.2 s with 100,000 windows on record, and 0.3 s when it took a window out of some 500
combinations.

Issuing is a change too, so a statement that needs over a second can't be certified. With 50 services,
that took some 35,000 outages in one day. /corrections works out a statement for each certified date
from `from` on, until its page is full, and is stopped after 5 minutes. With 50 services, 8 thresholds and
9,860 certificates it took 3 s, and the server used 0.6 GB. With 100,000 outages too, that was 19 s and
1.6 GB.
