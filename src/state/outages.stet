// Unexpected outages, with every version of each.
part of state

// One version of an outage.
pub data Report { downtime: Downtime, by: Person, at: Minute }

pub data Withdrawal { by: Person, at: Minute }

// The first three fields are its last report. It's downtime only until it's withdrawn.
pub data Outage {
  downtime: Downtime,
  reported_by: Person,
  reported_at: Minute,
  earlier: Frozen<List<Report>> = Frozen.of([]),
  withdrawal: Withdrawal? = none,
}

pub fn Outage.is_withdrawn(self) -> Bool { @withdrawal is not none }

// Every version, oldest first.
pub fn Outage.reports(self) -> List<Report> {
  @earlier.value + [Report { downtime: @downtime, by: @reported_by, at: @reported_at }]
}

// The part that had passed when it was last reported.
pub fn Outage.confirmed(self) -> Downtime? {
  Downtime { ..@downtime, span: try @downtime.span.part_before(@reported_at) }
}

// The rest, which stays an estimate until it's reported again, however long ago it ended.
pub fn Outage.estimated(self) -> Downtime? {
  Downtime { ..@downtime, span: try @downtime.span.part_from(@reported_at) }
}

// Each outage is in just one of these.
pub data OutageIndexes { start: store.Index<Int>, withdrawn_start: store.Index<Int> }

pub OutageIndexes is store.Indexes<Text, Outage> {
  fn add_keys(edit self, _id: Text, outage: Outage) {
    start = outage.downtime.span.start
    if outage.is_withdrawn() { @withdrawn_start.add(start) } else { @start.add(start) }
  }
}

// The outages that overlap `span` and aren't withdrawn, with their ids.
pub fn State.outages_in(self, span: Span) -> List<(Text, Outage)> {
  claim every (id, outage) in result { @outages.row(id) is some(row) and identical(row, outage) }
  claim every id: Text {
    if @outages.row(id) is some(outage) {
      result.any(each => each.0 == id)
        == (not outage.is_withdrawn() and outage.downtime.span.overlaps(span))
    }
  }

  var found = @outages
    .all_by(it => it.start)
    .after(earliest_start_reaching(span.start))
    .before(span.end)
    .to_list()
  prove every id: Text {
    if @outages.row(id) is some(outage)
        and not outage.is_withdrawn()
        and outage.downtime.span.overlaps(span) {
      found.map(row => row.0).has(id)
    }
  }

  found.retain(((_, outage)) => outage.downtime.span.overlaps(span))
  found
}

fn State.has_same_outages(self, before: State) -> Bool {
  @outages.all_changes(before.outages, (_, _, _) => false)
}

fn outage_rules(before: State, after: State, edit tx: Tx) {
  tx.guard_rule(
    "only a technician reports outages",
    tx.role == Role.technician.number or after.has_same_outages(before),
  )

  has_every_version =
    after.outages.all_changes(before.outages, (_, was, row) => keeps_history(was, row))
  kept_every_version = tx.keeps_rule("no version of an outage is lost", has_every_version)
  proved require kept_every_version
}

// An outage is never removed. A change adds one version after all that it had, or else withdraws
// it, which is final.
fn keeps_history(old_row: Outage?, new_row: Outage?) -> Bool {
  outage = new_row else return false
  was = old_row else return true
  if was.is_withdrawn() { return false }
  if outage.is_withdrawn() {
    return outage == Outage { ..was, withdrawal: outage.withdrawal }
  }

  outage.earlier.value == was.reports()
}

fn outage_limits(before: State, after: State, edit tx: Tx) {
  tx.guard_rule(
    "there are at most 100,000 outages",
    after.outages.size() <= 100_000,
    message: "There are too many outages.",
  )

  tx.guard_rule(
    "an outage is corrected at most 200 times",
    after.outages.all_new_values(
      before.outages,
      outage => outage.earlier.size,
      size => size <= 200,
    ),
    message: "That outage has been corrected too many times.",
  )
}
