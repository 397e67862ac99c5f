const nine_years: List<TotalTenths> = [300, 100, 900, 500, 200, 700, 400, 800, 600]

expect return_period_at(1, 9) == 10
expect return_period_at(3, 9) == 3.33

test "a period that falls on a rank gives that year's depth" {
  expect estimate(nine_years, 2) == 500
  expect estimate(nine_years, 5) == 800
}

test "a period between two ranks is interpolated, and rounded up" {
  expect estimate(nine_years, 4) == 750  // rank 2.5
  expect estimate(nine_years, 9) == 889  // rank 1.11, which is 888.9
  expect estimate([10, 11], 2) == 11
  expect estimate([70, 70, 70], 3) == 70
}

test "a storm that's rarer than the record is long is refused" {
  expect estimate(nine_years, each(10, 100, Int.max_value())) is none
  expect estimate([500], 2) is none
  expect estimate([], 2) is none
}

test "a design storm wasn't exceeded more often than its period says" (maxima: List<TotalTenths>) {
  for period in 2..=maxima.size {
    depth = estimate(maxima, period) else panic("the record is long enough")
    expect maxima.count(seen => seen > depth) * period <= maxima.size + 1
    expect estimate(maxima.reversed(), period) == depth
  }
}
