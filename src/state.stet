// The stored data. Each file in src/state/ has one kind of record: its types, its queries, the
// rules that every change to it follows, and its size limits. This one has what they share.
part state/setup, state/outages, state/windows, state/certificates

import error
import time { Date }
import server/saved_state { Tx }
import server/store
import ./approvals
import ./clock { CourtClock, minute_of, ZoneName }
import ./deadlines { Extension }
import ./findings { Findings }
import ./history { History }
import ./meaning { are_all_approved, honors_certificates, new_minutes_are_unapproved }
import ./policy { Policy }
import ./roles { Role }
import ./spans { Minute, Span }

pub type Description = Text
  where not it.is_blank() and it.char_count() <= 200, "must have 1 to 200 characters"

const name_characters = ascii_set("abcdefghijklmnopqrstuvwxyz0123456789-_.")

// Of a service or a server. There are no capitals, so that one server can't have two spellings.
pub type Name = Text
  where 1 <= it.size <= 64 and it.bytes.all(byte => name_characters.has(byte)),
    "must be 1 to 64 lower-case letters, digits, dots, hyphens or underscores"

pub type Servers = Set<Name> where it.size <= 32, "must have at most 32 servers"

pub const longest_downtime = 31 * 24 * 60  // in minutes

// Here and in a Window, large fields are shared, since a read may hold thousands of rows at once.
pub data Downtime { servers: Frozen<Servers>, span: Span, reason: Description }
  where span.end - span.start <= longest_downtime

// Outages and windows are indexed by their start. So a search for those that last until `minute`
// begins this far back, and then drops any that ended too soon.
pub fn earliest_start_reaching(minute: Minute) -> Int { minute - longest_downtime }

// This avoids `minute_of`, which could panic, so that a rule's proof can use it.
pub fn Downtime.has_begun(self, now: Moment) -> Bool { @span.start * 60 <= now.seconds() }

// The name is kept too, since the account may be removed.
pub data Person { id: Text, name: Text }

pub type State {
  pub court: Court? = none,
  pub holidays: store.Table<Date, Holiday> = store.Table(),
  pub services: store.Table<Text, Service> = store.Table(),
  // How many deadlines are due, by service and by their date before any extension.
  pub deadlines: store.Table<(Text, Date), DeadlineCount> = store.Table(),
  pub outages: store.Table<Text, Outage, store.InMemory, OutageIndexes> = store.Table(),
  pub windows: store.Table<Text, Window, store.InMemory, WindowIndexes> = store.Table(),
  pub certificates: store.Table<Int, Certificate, store.InMemory, CertificateIndexes> =
    store.Table(),
  // By service and date, with the number of the first certificate that protected it.
  pub protected_days: store.Table<(Text, Date), Int> = store.Table(),
}

pub State is store.Tables

fn State.has_same_records(self, before: State) -> Bool {
  @has_same_setup(before)
    and @has_same_outages(before)
    and @windows.all_changes(before.windows, (_, _, _) => false)
    and @protected_days.all_changes(before.protected_days, (_, _, _) => false)
}

pub const database = saved_state.Database<State>.new()

pub State is saved_state.Stored {
  keeps_members = true

  // This is here so that no route can forget it. A change such as a login needn't pay for it.
  fn add_to_change(before: State, edit after: State, edit tx: Tx) {
    claim after.has_same_records(before) or are_all_approved(after, tx.now)

    if after.has_same_records(before) { return }

    approvals.send_back_unapproved(edit after, tx.now) catch _ {
      panic("a court that has windows is set up")
    }
  }

  fn rules(before: State, after: State, edit tx: Tx) {
    // A new table won't compile until it's listed here.
    State {
      court: _,
      holidays: _,
      services: _,
      deadlines: _,
      outages: _,
      windows: _,
      certificates: _,
      protected_days: _,
    } = after

    setup_rules(before, after, edit tx)
    outage_rules(before, after, edit tx)
    window_rules(before, after, edit tx)
    certificate_rules(before, after, edit tx)

    certificate_limits(after, edit tx)
    outage_limits(before, after, edit tx)
    window_limits(before, after, edit tx)
    setup_limits(before, after, edit tx)

    // These are about whole tables, so they're proved and never run. They stay in this function,
    // which passes its helpers' proofs on to each route only if it has a `proved require` too.
    if not tx.skips_proof {
      proved require if honors_certificates(before) { honors_certificates(after) }
      proved require new_minutes_are_unapproved(before, after)
    }
  }
}
