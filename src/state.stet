// The stored data, and the rules that every change to it follows.
import error
import time { Date }
import server/saved_state { Tx }
import server/store
import ./clock { CourtClock, ZoneName }
import ./history { History }
import ./policy { Policy }
import ./roles { Role }

pub type Description = Text
  where not it.is_blank() and it.char_count() <= 200, "must have 1 to 200 characters"

const name_characters = ascii_set("abcdefghijklmnopqrstuvwxyz0123456789-_.")

// Of a service or a server. There are no capitals, so that one server can't have two spellings.
pub type Name = Text
  where 1 <= it.size <= 64 and it.bytes.all(byte => name_characters.has(byte)),
    "must be 1 to 64 lower-case letters, digits, dots, hyphens or underscores"

pub type Servers = List<Name> where it.size <= 32, "must have at most 32 servers"
pub type DeadlineCount = Int where 0 <= it <= 1_000_000_000

// A service is down while any of its servers is.
pub data Service { servers: History<Servers> }

pub data Holiday { name: Description }

pub data Court { time_zone: ZoneName, policy: History<Policy> }

pub fn Court.clock(self) -> CourtClock { CourtClock(@time_zone) }

pub type State {
  pub court: Court? = none,
  pub holidays: store.Table<Date, Holiday> = store.Table(),
  pub services: store.Table<Text, Service> = store.Table(),
  // How many deadlines are due, by service and by their date before any extension.
  pub deadlines: store.Table<(Text, Date), DeadlineCount> = store.Table(),
}

pub State is store.Tables

// There are no default thresholds, since a court's own may be stricter.
pub fn State.required_court(self) -> read Court {
  @court else fail error.conflict("an administrator has to PUT /court first", code: "not_set_up")
}

pub const database = saved_state.Database<State>.new()

pub State is saved_state.Stored {
  keeps_members = true

  fn rules(before: State, after: State, edit tx: Tx) {
    // A new table won't compile until it's listed here.
    State { court, holidays, services, deadlines } = after

    same_setup = court == before.court
      and holidays.all_changes(before.holidays, (_, _, _) => false)
      and services.all_changes(before.services, (_, _, _) => false)
      and deadlines.all_changes(before.deadlines, (_, _, _) => false)
    tx.guard_rule(
      "only an administrator sets up the court",
      tx.role == Role.administrator.number or same_setup,
    )

    tx.guard_rule(
      "the thresholds change at most 200 times",
      (court?.policy.changes.size else 0) <= 200,
      message: "The thresholds have changed too many times.",
    )

    tx.guard_rule(
      "there are at most 50 services",
      services.size() <= 50,
      message: "There are too many services.",
    )

    tx.guard_rule(
      "a service's servers change at most 200 times",
      services.all_new_values(
        before.services,
        service => service.servers.changes.size,
        size => size <= 200,
      ),
      message: "That service's servers have changed too many times.",
    )

    tx.guard_rule(
      "there are at most 5,000 holidays",
      holidays.size() <= 5_000,
      message: "There are too many holidays.",
    )
  }
}
