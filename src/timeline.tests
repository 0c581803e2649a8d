// The clock goes forward an hour at instant 10,000, and back at 20,000.
fn summer_time() -> Timeline {
  var timeline = Timeline.steady(Period { start: 0, end: 30_000, offset: 0 })
  expect timeline.change(10_000, 60) and timeline.change(20_000, 0)
  timeline
}

test "an offset is in force from the very minute of its change" {
  offsets = [-1, 0, 9_999, 10_000, 19_999, 20_000, 29_999, 30_000].map(
    instant => summer_time().offset_at(instant)
  )
  expect offsets == [none, 0, 0, 60, 60, 0, 0, none]
}

test "the skipped hour never shows, and the repeated one shows twice" {
  timeline = summer_time()
  expect timeline.instants_showing(9_999) == [9_999]
  expect timeline.instants_showing(each(10_000, 10_059)).is_empty()
  expect timeline.jump_over(10_059) == Jump { at: 10_000, before: 0, after: 60 }
  expect timeline.instants_showing(10_060) == [10_000]
  expect timeline.instants_showing(20_000) == [19_940, 20_000]
  expect timeline.instants_showing(20_060) == [20_060]
}

test "a change that's out of order or past the end is refused" {
  var timeline = summer_time()
  expect not timeline.change(each(15_000, 20_000, 30_000), 120)
}

expect offset_text(0) == "UTC+0" and offset_text(345) == "UTC+5:45"
expect offset_text(-30) == "UTC-0:30"
