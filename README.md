# Court maintenance windows

An HTTP service that books downtime for a court's filing systems. It combines booked windows with
unexpected outages, shows which filing deadlines each window would extend, and ranks windows by
that. A window that extends none is booked at once, and any other waits for a clerk. Clerks get a
daily statement of unavailability and revised due dates. NOTES.md has the finer rules, and the
questions that the spec leaves open.

## Running it

    stet build
    ADMIN_NAME=ada ADMIN_PASSWORD='a long password' tmp/main

It listens on `HOST` and `PORT` (127.0.0.1:8080), and keeps its data in the folder `DATA` (data/).
To serve it under a host name, list that in `HOSTS`. This walks through it, with bash, curl and jq:

```bash
api() { curl -s -X "$2" "127.0.0.1:8080$3" -H "Authorization: Bearer $1" ${4:+--json "$4"}; echo; }
login() { curl -s 127.0.0.1:8080/login -d "name=$1&password=a long password" | jq -r .token; }
day=$(date -d 'next Friday + 7 days' +%F)

admin=$(login ada)
api $admin PUT /court '{"time_zone": "America/Sao_Paulo", "thresholds": [
  {"from": "06:00", "to": "23:00", "tolerated_minutes": 60},
  {"from": "23:00", "to": "24:00", "tolerated_minutes": 0}]}'
api $admin PUT /services/filing '{"servers": ["web", "db"]}'
api $admin PUT /services/filing/deadlines/$day '{"count": 120}'
api $admin POST /staff '{"name": "tiago", "password": "a long password", "role": "technician"}'
api $admin POST /staff '{"name": "clara", "password": "a long password", "role": "clerk"}'

# The best 90 minutes of that day are at night. The technician asks for the afternoon anyway.
technician=$(login tiago)
api $technician GET "/slots?server=db&minutes=90&from=${day}T00:00:00-03:00&to=${day}T23:00:00-03:00&limit=2"
window=$(api $technician POST /windows '{"servers": ["db"], "reason": "New disks",
  "start": "'$day'T14:00:00-03:00", "end": "'$day'T15:30:00-03:00"}')
echo "$window"  # It's pending, since 120 deadlines would move to Monday.

clerk=$(login clara)
api $clerk POST /windows/$(jq -r .id <<< "$window")/approve "$(jq '{fingerprint}' <<< "$window")"
api $clerk GET /statements/$day
```

## Routes

Bodies are JSON. Times are RFC 3339 in whole minutes, with any offset, and come back in the court's
time zone. Dates are the court's. A failure is `{"error": CODE, "message": …}`. A write may carry an
`Idempotency-Key` header, so that it's safe to repeat. No role includes another, and "staff" is all
three.

| Route | Who | What it takes or gives |
|-|-|-|
| `POST /login` | anyone | `name`, `password`. Gives a bearer `token` |
| `POST /logout`, `POST /password` | staff | The second takes `old_password`, `new_password` |
| `GET /staff`, `POST /staff`, `DELETE /staff/:id` | administrator | `name`, `password`, `role` (`technician` or `clerk`) |
| `PUT /court` | administrator | `time_zone`, `thresholds`, and optionally `closed_weekdays` (Saturday and Sunday) and `since`. This comes first |
| `PUT /holidays/:date`, `DELETE /holidays/:date` | administrator | `name` |
| `PUT /services/:name` | administrator | `servers`, and optionally `since` |
| `PUT /services/:name/deadlines/:date` | administrator | `count`: how many are due that day, before any extension |
| `POST /outages`, `PUT /outages/:id`, `DELETE /outages/:id` | technician | `servers`, `start`, `end`, `reason`. While it lasts, `end` is an estimate |
| `POST /windows` | technician | The same fields. Gives its `status`, `extensions` and `fingerprint` |
| `POST /windows/:id/cancel` | technician | For a window that hasn't begun |
| `POST /windows/:id/finish` | technician | `end`, if the servers came back early |
| `POST /windows/:id/approve`, `POST /windows/:id/reject` | clerk | The first takes the `fingerprint` that the clerk was shown, and gets 409 if the extensions have changed |
| `GET /windows/:id` | staff | Its status, what it would extend now, what was approved, and who did what |
| `GET /ranking` | staff | The pending and booked windows that haven't begun, least disturbing first |
| `GET /slots` | staff | `server` (repeatable), `minutes`, `from`, `to`, and optionally `step` (30) and `limit` (10). Possible windows, least disturbing first |
| `GET /statements/:date` | staff | Each service's unavailable minutes, use of each threshold, and revised due dates |
| `GET /court`, `GET /holidays`, `GET /services` | staff | What the administrator entered |
| `GET /windows`, `GET /outages`, `GET /services/:name/deadlines` | staff | Optionally `from` (a date), `limit`, and `cursor` (the last page's `next`) |
| `GET /healthz` | anyone | Whether it's up |

## What's proved, and what's tested

Proved, for the downtime, thresholds and run of days that each function is given:
- Each unavailable minute is counted once, however the downtime overlaps (src/spans.stet).
- An open day is disrupted exactly when its downtime exceeds what some threshold tolerates
  (src/days.stet).
- A deadline lands on the first day from its due date on that's neither closed nor disrupted
  (src/deadlines.stet).
- If a window changes where a deadline lands, alone or with other downtime, it's marked as extending
  that deadline. It never brings one forward (src/deadlines.stet).
- Changing thresholds or servers from some minute on leaves what applied before that minute as it
  was (src/history.stet).

Checked on every change, whichever route makes it (src/state.stet):
- Only a clerk books a pending window, only a technician records downtime, and only an administrator
  sets up the court.
- A booked window that hasn't begun goes back to the clerks, if it now has a part in an extension
  that they haven't approved. The search for such windows is only tested.

Only tested: gathering the stored records into days (time zones, holidays, and which servers stop
which service), turning the marks into a window's status, fingerprints, the rankings, and the
replies. src/model.tests compares statuses and statements with a model that looks at every minute.
Other tests cover simultaneous requests, crashes and disk faults.

With 50 services, a year of deadlines and 500 windows (slow/largest.stet), a change takes about
0.1 s. A change gets 422 and saves nothing if it needs over a second. At that size, that took booking
every service down for about nine months on end. A statement for a day at the end of 100,000 outages
in a row takes about 12 s.
