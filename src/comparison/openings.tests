// Fixed first steps, which bring the court to a state that generated actions then go on from.
import ./actions { Action }

// Generated actions seldom get as far as a window that relies on something else to stay booked, or
// the days after a disruption.
pub type Opening =
  | combination
  | overtaken
  | carried_over
  | excused
  | under_way
  | replaced
  | morning_after
  | days_after

pub fn Opening.actions(self) -> List<Action> {
  match self {
    :combination => [
      :propose(:web, 2, :ten, :longer),
      :propose(:portal, 2, :ten, :hours),
      :propose_and_approve(:db, 2, :noon, :longer),
    ]
    :overtaken => [
      :propose(:web, 2, :noon, :half_hour),
      :propose(:db, 2, :half_past, :longer),
      :propose(:web, 2, :ten, :half_hour),
    ]
    :carried_over => [
      :propose(:web, 1, :ten, :hours),
      :propose_and_approve(:web, 0, :ten, :hours),
      :propose(:db, 2, :noon, :longer),
    ]
    :replaced => [
      :propose(:web, 1, :ten, :hours),
      :propose_and_approve(:web, 0, :ten, :hours),
      :cancel(1),
      :propose(:web, 1, :noon, :hour),
      :skip_hours(3),
      :skip_hours(0),
    ]
    :excused => [
      :skip_hours(0),
      :report(:db, :dawn, :hours),
      :propose(:web, 0, :late, :hour),
      :propose(:db, 1, :noon, :longer),
    ]
    :under_way => [
      :propose(:web, 1, :noon, :longer),
      :propose_and_approve(:db, 0, :ten, :whole_day),
      :skip_hours(1),
    ]
    :morning_after => [:report(:db, :dawn, :hours), :skip_hours(3), :skip_hours(0)]
    :days_after => [
      :report(:db, :dawn, :hours),
      :skip_hours(3),
      :skip_hours(0),
      :report(:web, :ten, :hours),
      :skip_hours(3),
      :skip_hours(3),
    ]
  }
}

// Nor do they often get as far as a certificate, and then take its grounds away.
pub type Certified = outage | withdrawn_outage | holiday_ahead | two_days | window

pub fn Certified.actions(self) -> List<Action> {
  issue: Action = :read_and_issue(0, has_reason: false)
  match self {
    :outage => Opening.morning_after.actions() + [:confirm(0), issue]
    :withdrawn_outage => Certified.outage.actions() + [:withdraw(0)]
    :holiday_ahead => [
      :toggle_holiday(1),
      :toggle_holiday(2),
      :toggle_holiday(0),
      :skip_hours(3),
      issue,
      :toggle_holiday(2),
    ]
    :two_days => Opening.days_after.actions()
      + [:confirm(0), :confirm(1), :read_and_issue(1, has_reason: false)]
    :window => [
      :propose_and_approve(:web, 0, :ten, :hours),
      :skip_hours(3),
      issue,
      :finish(0, :half_hour),
    ]
  }
}
