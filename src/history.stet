// A setting that changes over time, so that a change today doesn't rewrite what happened before.
import error
import ./spans { covers, Minute, Span }

pub data Change<T> { since: Minute, value: T }

// `first` has always applied, until the first change.
pub data History<T> { first: T, changes: List<Change<T>> = [] }

pub fn History.is_in_order<T>(self) -> Bool {
  every i in 1..@changes.size { @changes[i - 1].since < @changes[i].since }
}

pub fn History.at<T>(self, minute: Minute) -> read T {
  if @changes.last_where(change => change.since <= minute) is some(change) {
    change.value
  } else {
    @first
  }
}

fn History.has_change<T: Equal>(self, since: Minute, value: T) -> Bool {
  @changes.any(change => change.since == since and change.value == value)
}

// Makes `value` apply from `since` on. That's refused if it would drop a later change, unless
// `replace_later` allows it.
pub fn History.put<T: Equal + Copy>(
  edit self,
  since: Minute,
  take value: T,
  now: Minute,
  replace_later: Bool,
) {
  claim succeeds == (replace_later or every change in old @changes { change.since <= since })
  claim if fails { identical(self, old self) }
  claim if succeeds {
    every minute: Minute {
      @at(minute) == if minute < since { (old self).at(minute) } else { old value }
    }
  }

  // What's entered for later is saved as a change, and no repeat of a change takes it away.
  claim if succeeds and (since > now or (old self).has_change(since, old value)) {
    @has_change(since, old value)
  }

  // A change, begun or not, is lost only if the caller says so, or names its very minute.
  claim every change in old @changes {
    if change.since != since and not replace_later { @changes.has(change) }
  }

  if not replace_later and @changes.any(change => change.since > since) {
    fail error.conflict(
      "this would drop a later change, so it needs replace_later",
      code: "later_changes",
    )
  }

  // A scheduled change that makes no difference yet would make one after an earlier PUT.
  @set(since, value, always_lists: since > now or @has_change(since, value))
}

// Makes `value` apply from `since` on, in place of any later changes too. If it would apply then
// anyway, it's listed as a change only with `always_lists`.
fn History.set<T: Equal + Copy>(edit self, since: Minute, take value: T, always_lists: Bool) {
  claim every minute: Minute {
    @at(minute) == if minute < since { (old self).at(minute) } else { old value }
  }

  claim if (old self).is_in_order() { @is_in_order() }

  @changes.retain(change => change.since < since)
  if always_lists or @at(since) != value { @changes.push(Change { since, value }) }
}

// Each value in turn, with the minute that it took effect. The first has none.
pub fn History.versions<T: Copy>(self) -> List<(Minute?, T)> {
  var versions: List<(Minute?, T)> = [(none, @first)]
  for change in @changes { versions.push((change.since, change.value)) }
  versions
}

pub fn History.ever<T>(self, test: fn(T) -> Bool) -> Bool {
  test(@first) or @changes.any(change => test(change.value))
}

// The parts of `span` during which the value passes the test.
pub fn History.parts_where<T>(self, span: Span, test: fn(T) -> Bool) -> List<Span> {
  require @is_in_order()
  claim every minute: Minute {
    covers(result, minute) == (span.start <= minute < span.end and test(@at(minute)))
  }

  var parts = List<Span>(), start = span.start
  for done, change in @changes {
    invariant span.start <= start <= span.end
    invariant every minute: Minute {
      covers(parts, minute) == (span.start <= minute < start and test(@at(minute)))
    }

    invariant every i in 0..done { @changes[i].since <= start or @changes[i].since >= span.end }
    invariant every i in done..@changes.size { start == span.start or start < @changes[i].since }

    if not span.start < change.since < span.end { continue }
    if test(@at(start)) { parts.push(Span { start, end: change.since }) }
    start = change.since
  }

  if test(@at(start)) { parts.push(Span { start, end: span.end }) }
  parts
}
