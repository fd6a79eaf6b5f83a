// Stretches of time in whole minutes, and how to count them when they overlap.

// Minutes since the start of 1970 in UTC. The range is that of the years 0 to 9999, and a bit more.
pub type Minute = Int where -5_000_000_000 <= it <= 5_000_000_000

// This has the minute `start`, and not the minute `end`.
pub data Span { start: Minute, end: Minute } where start <= end

pub fn Span.minutes(self) -> Int { @end - @start }

pub fn Span.overlaps(self, other: Span) -> Bool { max(@start, other.start) < min(@end, other.end) }

pub fn Span.contains(self, other: Span) -> Bool { @start <= other.start and other.end <= @end }

// The part that's inside `period`, or none if there's no such minute.
pub fn Span.part_in(self, period: Span) -> Span? {
  if @overlaps(period) {
    Span { start: max(@start, period.start), end: min(@end, period.end) }
  } else {
    none
  }
}

pub fn Span.part_before(self, minute: Minute) -> Span? {
  if @start < minute { Span { start: @start, end: min(@end, minute) } } else { none }
}

pub fn Span.part_from(self, minute: Minute) -> Span? {
  if minute < @end { Span { start: max(@start, minute), end: @end } } else { none }
}

// From the first start to the last end, or none if there are no spans.
pub fn enclosing(spans: [Span]) -> Span? {
  claim (result is none) == spans.is_empty()
  claim if result is some(whole) {
    every span in spans { whole.contains(span) }
  }

  Span {
    start: try spans.map(span => span.start).min(),
    end: try spans.map(span => span.end).max(),
  }
}

pub spec fn covers(spans: [Span], minute: Int) -> Bool {
  any span in spans { span.start <= minute < span.end }
}

// How many of the minutes in `from..to` are in at least one of the spans.
pub spec fn covered_count(spans: [Span], from: Int, to: Int) -> Int {
  range_list(from, to).count(minute => covers(spans, minute))
}

pub fn parts_in(spans: [Span], period: Span) -> List<Span> {
  claim every minute: Int {
    covers(result, minute) == (covers(spans, minute) and period.start <= minute < period.end)
  }

  spans.filter_map(span => span.part_in(period))
}

pub fn any_overlaps(spans: [Span], period: Span) -> Bool {
  claim result == any minute in period.start..period.end { covers(spans, minute) }

  prove every span in spans {
    if span.overlaps(period) { covers(spans, max(span.start, period.start)) }
  }

  spans.any(span => span.overlaps(period))
}

// The same minutes, as spans that are in order and don't touch.
pub fn merge(spans: [Span]) -> List<Span> {
  claim every minute: Int { covers(result, minute) == covers(spans, minute) }
  claim every i in 1..result.size { result[i - 1].end < result[i].start }

  sorted = spans.sorted_by(each => each.start)
  var merged = List<Span>()
  for at, span in sorted {
    invariant every minute: Int { covers(merged, minute) == covers(sorted[..at], minute) }
    invariant if merged.last() is some(last) {
      every later in sorted[at..] { last.start <= later.start }
    }

    if merged.last() is some(last) and span.start <= last.end {
      _ = merged.pop()
      merged.push(Span { start: last.start, end: max(last.end, span.end) })
    } else {
      merged.push(span)
    }
  }

  merged
}

// How many of the period's minutes are in at least one of the spans.
pub fn minutes_covered(spans: [Span], period: Span) -> Int {
  claim result == covered_count(spans, period.start, period.end)

  sorted = spans.sorted_by(each => each.start)
  var total = 0, counted_to = period.start
  for at, span in sorted {
    invariant total == covered_count(spans, period.start, counted_to)
    invariant every i in 0..at {
      min(sorted[i].end, period.end) <= max(sorted[i].start, counted_to)
    }

    (from, to) = (max(span.start, counted_to), min(span.end, period.end))
    if from < to {
      proof count_run(spans, period.start, counted_to, from, false)
      proof count_run(spans, period.start, from, to, true)
      total += to - from
      counted_to = to
    }
  }

  proof count_run(spans, period.start, counted_to, period.end, false)
  total
}

// A run of minutes that are all covered adds its length to the count, and a gap adds nothing.
proof fn count_run(spans: [Span], start: Int, from: Int, to: Int, is_covered: Bool) {
  require start <= from <= to, every minute in from..to { covers(spans, minute) == is_covered }
  claim covered_count(spans, start, to)
    == covered_count(spans, start, from) + if is_covered { to - from } else { 0 }
  decreases to - from

  if from < to { count_run(spans, start, from, to - 1, is_covered) }
}
