// The court's own rules for when downtime extends a deadline.
import json { Json }
import time { Date }
import ./clock { WallTime }

pub type Weekday = monday | tuesday | wednesday | thursday | friday | saturday | sunday

pub fn weekday_of(date: Date) -> Weekday { Weekday.all[date.weekday() - 1] }

pub type ToleratedMinutes = Int where 0 <= it <= 24 * 60

// A day is disrupted if a service is down for more than `tolerated_minutes` between these times.
pub data Threshold { from: WallTime, to: WallTime, tolerated_minutes: ToleratedMinutes }
  where from.minutes < to.minutes, "must end after it begins"

pub Threshold is Json

pub type Thresholds = List<Threshold> where 1 <= it.size <= 8, "must have 1 to 8 thresholds"

// With no day open, an extended deadline would have nowhere to land.
pub type ClosedWeekdays = List<Weekday> where it.size <= 6, "must leave a day open"

pub data Policy { thresholds: Thresholds, closed_weekdays: ClosedWeekdays }
