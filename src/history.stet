// A setting that changes over time, so that a change today doesn't rewrite what happened before.
import ./spans { Minute, Span }

pub data Change<T> { since: Minute, value: T }

// `first` has always applied, until the first change, and the changes are in order.
pub data History<T> { first: T, changes: List<Change<T>> = [] }

pub fn History.at<T>(self, minute: Minute) -> read T {
  if @changes.last_where(change => change.since <= minute) is some(change) {
    change.value
  } else {
    @first
  }
}

// Makes `value` apply from `since` on, in place of any later changes too.
pub fn History.set<T: Equal + Copy>(edit self, since: Minute, take value: T) {
  claim every minute: Minute {
    @at(minute) == if minute < since { (old self).at(minute) } else { old value }
  }

  @changes.retain(change => change.since < since)
  if @at(since) != value { @changes.push(Change { since, value }) }
}

// Each value in turn, with the minute that it took effect. The first has none.
pub fn History.versions<T: Copy>(self) -> List<(Minute?, T)> {
  var versions: List<(Minute?, T)> = [(none, @first)]
  for change in @changes { versions.push((change.since, change.value)) }
  versions
}

pub fn History.ever<T>(self, test: fn(T) -> Bool) -> Bool {
  test(@first) or @changes.any(change => test(change.value))
}

// The parts of `span` during which the value passes the test.
pub fn History.parts_where<T>(self, span: Span, test: fn(T) -> Bool) -> List<Span> {
  var parts = List<Span>(), start = span.start
  for change in @changes {
    if not span.start < change.since < span.end { continue }
    if test(@at(start)) { parts.push(Span { start, end: change.since }) }
    start = change.since
  }

  if test(@at(start)) { parts.push(Span { start, end: span.end }) }
  parts
}
