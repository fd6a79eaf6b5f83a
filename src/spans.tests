fn span(start: Minute, end: Minute) -> Span { Span { start, end } }

expect merge([span(30, 50), span(0, 10), span(10, 20), span(35, 40)]) == [span(0, 20), span(30, 50)]
expect minutes_covered([span(20, 60), span(0, 40), span(0, 40)], span(10, 100)) == 50
expect minutes_covered([], span(0, 100)) == 0
expect span(0, 10).part_in(span(5, 20)) == span(5, 10)
expect span(0, 10).part_in(span(10, 20)) is none

test "minutes are counted as by looking at each one" (ends: List<(u8, u8)>) {
  spans = ends.map(((a, b)) => span(min(a, b), max(a, b)))
  var expected = 0
  for minute in 20..200 {
    if spans.any(each => each.start <= minute < each.end) { expected += 1 }
  }

  expect minutes_covered(spans, span(20, 200)) == expected
  expect merge(spans).filter_map(each => each.part_in(span(20, 200))).sum(part => part.minutes())
    == expected
}
