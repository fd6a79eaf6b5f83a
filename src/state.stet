// The stored data, and the rules that every change to it follows.
import time { Date }
import server/saved_state { Tx }
import server/store
import ./roles { Role }

pub type Description = Text
  where not it.is_blank() and it.char_count() <= 200, "must have 1 to 200 characters"

pub data Holiday { name: Description }

pub type State { pub holidays: store.Table<Date, Holiday> = store.Table() }
pub State is store.Tables

pub const database = saved_state.Database<State>.new()

pub State is saved_state.Stored {
  keeps_members = true

  fn rules(before: State, after: State, edit tx: Tx) {
    // A new table won't compile until it's listed here.
    State { holidays } = after

    same_setup = holidays.all_changes(before.holidays, (_, _, _) => false)
    tx.guard_rule(
      "only an administrator sets up the court",
      tx.role == Role.administrator.number or same_setup,
    )

    tx.guard_rule(
      "there are at most 5,000 holidays",
      holidays.size() <= 5_000,
      message: "There are too many holidays.",
    )
  }
}
