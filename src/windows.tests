expect heaviest([1, 2, 7, 3, 0], 5, 2) == Burst { start: 2, size: 2, tenths: 10 }
expect heaviest([], 0, 1) is none
expect heaviest([4, 4], 2, 3) is none

test "a gap is neither skipped nor taken as dry" {
  expect heaviest([1, 1, 1, none, 90, none, 90], 7, each(2, 3))
    == Burst { start: 4, size: 1, tenths: 90 }
  expect heaviest([90, none, 90], 3, 2) is none
}

test "a dry record has a burst of nothing, and the earliest wins a tie" {
  expect heaviest([none, 0, 0, 0], 4, 2) == Burst { start: 1, size: 2, tenths: 0 }
}

test "of two runs with equal rain, the longer wins even if it's later" {
  expect heaviest([5, none, 0, 5, none, 1, 1, 1], 8, 3) == Burst { start: 2, size: 2, tenths: 5 }
}

type NarrowWidth = Int where 1 <= it <= 5

test "agrees with adding up every window" (drawn: List<Tenths?>, width: NarrowWidth) {
  // Depths of 0 and 1 make many ties.
  readings: List<Tenths?> = if each(false, true) {
    drawn.map(reading => reading.map(tenths => Tenths(tenths % 2)))
  } else {
    drawn
  }

  starts = each(readings.size, readings.size / 2)

  var bursts = List<Burst>()
  for start in 0..starts {
    for size in 1..=width {
      present = readings[start..].first_items(size).filter_map(reading => reading)
      if present.size == size { bursts.push(Burst { start, size, tenths: present.sum() }) }
    }
  }

  bursts.sort_by(burst => (-burst.tenths, -burst.size, burst.start))
  expected = if bursts.any(burst => burst.size == width) { bursts.first() } else { none }
  expect heaviest(readings, starts, width) == expected
}

test "a window may end in the next year, but not start there" {
  readings: List<Tenths?> = [0, 0, 5, 7, 90]
  expect heaviest(readings, 3, 1) == Burst { start: 2, size: 1, tenths: 5 }
  expect heaviest(readings, 3, 2) == Burst { start: 2, size: 2, tenths: 12 }
  expect heaviest([0, 0, 5, none, 90, none], 4, 3) == Burst { start: 0, size: 3, tenths: 5 }
}

test "a year needs a whole window that starts in it" {
  expect heaviest([9, none, 1, 1, 1], 3, 3) == Burst { start: 0, size: 1, tenths: 9 }
  expect heaviest([9, none, 1, 1, 1], 2, 3) is none
}

test "wherever the gaps fall, a longer duration has no less rain" (
  year: List<Tenths?>,
  next_day: [Tenths?; 4],
) {
  // The dry spell gives each width a whole window.
  dry_spell: List<Tenths?> = [0, 0, 0, 0]
  readings = dry_spell + year + copy next_day[..]
  totals = List.filled_by(4, at => {
    heaviest(readings, readings.size - 4, at + 1)?.tenths else panic("it has a window")
  })

  expect totals.is_sorted()
}
