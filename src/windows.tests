expect heaviest([1, 2, 7, 3, 0], 2) == Burst { start: 2, tenths: 10 }
expect heaviest([], 1) is none
expect heaviest([4, 4], 3) is none

test "a gap is neither skipped nor taken as dry" {
  expect heaviest([1, 1, 1, none, 90, none, 90], 2) == Burst { start: 0, tenths: 2 }
  expect heaviest([1, 1, 1, none, 90, none, 90], 3) == Burst { start: 0, tenths: 3 }
  expect heaviest([90, none, 90], 2) is none
}

test "a dry record has a burst of nothing, and the earliest wins a tie" {
  expect heaviest([none, 0, 0, 0], 2) == Burst { start: 1, tenths: 0 }
}

type NarrowWidth = Int where 1 <= it <= 5

test "agrees with adding up every window" (readings: List<Tenths?>, width: NarrowWidth) {
  var bursts = List<Burst>()
  for start in 0..readings.size {
    present = readings[start..].first_items(width).filter_map(reading => reading)
    if present.size == width { bursts.push(Burst { start, tenths: present.sum() }) }
  }

  bursts.sort_by(burst => (-burst.tenths, burst.start))
  expect heaviest(readings, width) == bursts.first()
}
