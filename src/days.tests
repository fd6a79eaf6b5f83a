fn span(start: Int, end: Int) -> Span { Span { start, end } }

// It tolerates 60 minutes from 06:00 to 23:00, and none after that.
fn day(outages: [Span], windows: [Span], is_closed: Bool = false) -> Day {
  periods = [
    Period { span: span(360, 1380), tolerated_minutes: 60 },
    Period { span: span(1380, 1440), tolerated_minutes: 0 },
  ]
  court = CourtDay { date: Date.from_day_number(0), span: span(0, 1440), is_closed, periods }
  Day(Frozen.of(court), 1, outages, windows, has_estimate: false, is_protected: false)
}

test "a day is disrupted by more than the tolerated minutes" {
  expect not day([span(600, 660)], []).is_disrupted
  expect day([span(600, 661)], []).is_disrupted
  expect day([span(600, 630)], [span(900, 931)]).is_disrupted
  expect day([], [span(1439, 1440)]).is_disrupted
}

test "minutes that overlap, or that no threshold covers, don't add up" {
  expect not day([span(600, 650)], [span(610, 660)]).is_disrupted
  expect not day([span(0, 420)], []).is_disrupted
}

test "a closed day isn't disrupted, and takes no filings" {
  closed = day([span(0, 1440)], [], is_closed: true)
  expect not closed.is_disrupted and not closed.takes_filings()
  expect not closed.is_disrupted_by([span(0, 1440)])
}

test "a window has a part in a threshold that it only crosses with others" {
  expect not day([span(600, 640)], []).is_disrupted_by([span(900, 920)])
  expect day([span(600, 640)], []).is_disrupted_by([span(900, 921)])
  expect day([], [span(600, 640)]).is_disrupted_by([span(900, 921)])
}

test "outages excuse a window, and other windows don't" {
  expect not day([span(600, 700)], []).is_disrupted_by([span(900, 1000)])
  expect day([], [span(600, 700)]).is_disrupted_by([span(900, 901)])
  expect not day([], [span(600, 700)]).is_disrupted_by([span(0, 360)])
}
