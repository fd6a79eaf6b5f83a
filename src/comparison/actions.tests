// The actions that the comparison generates, and what each choice in one stands for.
import ../model { Limit, Server, Service, Stop, usual_limits }

pub type DayIndex = Int where 0 <= it <= 4
pub type Choice = Int where 0 <= it <= 3

// These begin close together, and on both sides of 06:00, 23:00 and midnight.
pub table Begin | minute: Int {
  dawn          | 330
  ten           | 600
  half_past     | 630
  noon          | 720
  late          | 1350
  midnight      | 1430
}

pub table Length | minutes: Int {
  half_hour      | 30
  longer         | 31
  hour           | 60
  hours          | 120
  whole_day      | 1440
}

pub type Nudge = Int where -1 <= it <= 1  // in quarters of an hour

pub type Servers = web | db | portal | web_and_portal

pub table listed(servers: Servers) -> List<Server> {
  :web            => [:web]
  :db             => [:db]
  :portal         => [:portal]
  :web_and_portal => [:web, :portal]
}

pub type Limits = usual | strict | lenient | overlapping

pub table limits_of(limits: Limits) -> List<Limit> {
  :usual       => usual_limits
  :strict      => [Limit { from: 0, to: 1440, tolerated: 29 }]
  :lenient     => [Limit { from: 360, to: 1380, tolerated: 120 }]
  :overlapping => usual_limits + [Limit { from: 300, to: 660, tolerated: 30 }]
}

pub type Week = usual | no_day_off | long_weekend | wednesdays_only

pub table closed_weekdays(week: Week) -> List<Int> {
  :usual           => [5, 6]
  :no_day_off      => []
  :long_weekend    => [0, 4, 5, 6]
  :wednesdays_only => [0, 1, 3, 4, 5, 6]
}

// When a new setting applies from, which may be in the past or the future. None is now.
pub type Since = (DayIndex, Begin)?

// A Choice of a window, an outage or a day that's over counts back from the latest.
pub type Action =
  | propose(Servers, DayIndex, Begin, Length)
  | propose_and_approve(Servers, DayIndex, Begin, Length)
  | look(Choice)
  | approve(Choice)  // as it was last seen, or else as it was proposed
  | look_and_approve(Choice)
  | mix_up(seen: Choice, approved: Choice)  // looks at one, and sends its fingerprint to the other
  | reject(Choice)
  | cancel(Choice)
  | move(Choice, DayIndex, Begin, Length)
  | nudge(Choice, start: Nudge, end: Nudge)
  | finish(Choice, Length?)  // how long it lasted, if at all
  | wait_and_finish(Choice, Length?)
  | report(Servers, Begin, Length)
  | correct(Choice, Servers, Begin, Length)
  | confirm(Choice)  // with the same fields
  | withdraw(Choice)
  | read_statement(Choice)
  | issue(has_reason: Bool)  // the statement that was last read
  | read_and_issue(Choice, has_reason: Bool)
  | set_count(Service, DayIndex, Choice)
  | toggle_holiday(DayIndex)
  | set_policy(Limits, Week?, Since, replaces: Bool)
  | set_servers(Service, Servers?, Since, replaces: Bool)
  | skip_hours(Choice)
  | crash
  | lose_power

pub type Actions = List<Action> where it.size <= 20

pub fn stop_at(servers: Servers, day: Int, begin: Begin, length: Length) -> Stop {
  from = day * 1440 + begin.minute
  Stop { servers: listed(servers), start: from, end: from + length.minutes }
}

pub fn minute_of(since: Since) -> Int? { since.map(((day, begin)) => day * 1440 + begin.minute) }

pub fn chosen(choice: Choice, count: Int) -> Int? {
  if count == 0 { none } else { count - 1 - choice % count }
}

// A search for slots, over the day and a half from some time after today.
pub data Search {
  servers: Servers = :db,
  days_ahead: Choice = 0,
  begin: Begin = :dawn,
  length: Length = :longer,
  step: Length = :hours,
  limit: Choice = 3,
}
