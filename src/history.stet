// A gauge's record, year by year: how complete each year is, and its heaviest bursts.
import json { Json }
import time { Year }
import ./frequency
import ./units { Interval, ReturnPeriod, Tenths, TotalTenths, Width, minutes_per_day }
import ./windows { Burst }

const max_missing_percent = 10

pub fn readings_per_day(interval: Interval) -> Width { minutes_per_day / interval }

pub fn readings_per_year(year: Year, interval: Interval) -> Size {
  claim result * interval == (if time.is_leap_year(year) { 366 } else { 365 }) * 24 * 60

  days = if time.days_in_month(year, 2) == 29 { 366 } else { 365 }
  days * readings_per_day(interval)
}

// `bursts` has the heaviest run of one reading, then of at most two, and so on up to a day. It
// stops short if the year has no longer window without a gap.
pub data YearSummary { year: Year, readings: Size = 0, bursts: List<Burst> = [] }
  // A year's maximum never falls as the duration grows.
  where every at in 1..bursts.size { bursts[at - 1].tenths <= bursts[at].tenths }

pub fn YearSummary.burst(self, width: Width) -> Burst? { @bursts.get(width - 1) }

pub type History { pub readonly interval: Interval, pub readonly years: List<YearSummary> }
  // No year is skipped, or there twice.
  claim are_consecutive(@years)

spec fn are_consecutive(years: [YearSummary]) -> Bool {
  every at, summary in years { summary.year == years[0].year + at }
}

// True if `years` runs from the first stored year to the last, has each of them as it is, and has
// only empty years besides.
pub spec fn fills_in(years: [YearSummary], stored: [YearSummary]) -> Bool {
  years.first() == stored.first()
    and years.last() == stored.last()
    and every summary in stored { years.has(summary) }
    and every summary in years {
      stored.has(summary) or (summary.readings == 0 and summary.bursts.is_empty())
    }
}

// `stored` has the years with any readings, in order. This adds the empty years between them, so
// that those are listed as excluded too.
pub fn History.new(interval: Interval, take stored: List<YearSummary>) -> History {
  require every at in 1..stored.size { stored[at - 1].year < stored[at].year }

  claim result.interval == interval and fills_in(result.years, old stored)

  var years = List<YearSummary>()
  for at, summary in take stored {
    invariant are_consecutive(years) and fills_in(years, (old stored)[..at])

    spec before = years
    if years.last()?.year is some(previous) {
      for year in previous + 1..summary.year {
        invariant are_consecutive(years) and before.is_prefix_of(years)
        invariant years.size == before.size + year - previous - 1
        invariant every added in years[before.size..] {
          added.readings == 0 and added.bursts.is_empty()
        }

        years.push(YearSummary { year })
      }
    }

    years.push(summary)
  }

  History { interval, years }
}

pub data Coverage is Json { year: Year, expected_readings: Size, missing_readings: Int }

fn History.coverage(self, summary: YearSummary) -> Coverage {
  claim result.year == summary.year
    and result.expected_readings == readings_per_year(summary.year, @interval)
    and summary.readings + result.missing_readings == result.expected_readings

  expected_readings = readings_per_year(summary.year, @interval)
  Coverage {
    year: summary.year,
    expected_readings,
    missing_readings: expected_readings - summary.readings,
  }
}

fn History.is_usable(self, summary: YearSummary) -> Bool {
  // It takes nine readings out of ten.
  claim result == (10 * summary.readings >= 9 * readings_per_year(summary.year, @interval))

  coverage = @coverage(summary)
  coverage.missing_readings * 100 <= coverage.expected_readings * max_missing_percent
}

pub fn History.usable_coverages(self) -> List<Coverage> {
  claim result == @years.filter(summary => @is_usable(summary)).map(summary => @coverage(summary))

  @years.filter_map(summary => if @is_usable(summary) { @coverage(summary) } else { none })
}

pub fn History.excluded_coverages(self) -> List<Coverage> {
  claim result
    == @years.filter(summary => not @is_usable(summary)).map(summary => @coverage(summary))

  @years.filter_map(summary => if @is_usable(summary) { none } else { @coverage(summary) })
}

pub fn History.excluded_years(self) -> List<Year> {
  claim result == @years.filter(summary => not @is_usable(summary)).map(summary => summary.year)

  @excluded_coverages().map(coverage => coverage.year)
}

pub spec fn History.counts_every_usable_year(self, width: Width) -> Bool {
  every summary in @years {
    if @is_usable(summary) { @maxima(width).any(maximum => maximum.year == summary.year) }
  }
}

// Returns the usable years whose gaps are so frequent that every window of this width has one.
pub fn History.years_without_window(self, width: Width) -> List<Year> {
  claim result == @years
    .filter(summary => @is_usable(summary) and summary.bursts.size < width)
    .map(summary => summary.year)
  claim result.is_empty() == @counts_every_usable_year(width)

  @years.filter_map(summary => {
    if @is_usable(summary) and summary.burst(width) is none { summary.year } else { none }
  })
}

pub data Maximum { year: Year, burst: Burst }

// Returns the heaviest burst of each usable year that has a window of this width.
pub fn History.maxima(self, width: Width) -> List<Maximum> {
  claim every maximum in result {
    any summary in @years {
      @is_usable(summary) and summary.year == maximum.year and summary.burst(width) == maximum.burst
    }
  }

  claim result.size
    == @years.count(summary => @is_usable(summary) and summary.burst(width) is not none)

  // No such year is left out, and none counts twice.
  claim every summary in @years {
    if @is_usable(summary) and summary.burst(width) is some(burst) {
      result.has(Maximum { year: summary.year, burst })
    }
  }

  claim every later in 0..result.size {
    every earlier in 0..later { result[earlier].year < result[later].year }
  }

  @years.filter_map(summary => {
    if not @is_usable(summary) { return none }
    Maximum { year: summary.year, burst: try summary.burst(width) }
  })
}

// Returns the depth that recurs every `period` years, or none if the record can't support that.
pub fn History.design_depth(self, width: Width, period: ReturnPeriod) -> TotalTenths? {
  claim (result is none) == (period > @maxima(width).size)
  claim if result is some(depth) {
    frequency.recurs_every(@maxima(width).map(maximum => maximum.burst.tenths), period, depth)
  }

  // Excluded years never make a record seem long enough.
  claim if result is not none { period <= @years.count(summary => @is_usable(summary)) }

  frequency.estimate(@maxima(width).map(maximum => maximum.burst.tenths), period)
}

// For any duration, each year of the record is in just one of the three lists that a designer sees.
pub proof fn each_year_is_listed_once(record: History, width: Width, summary: YearSummary) {
  require record.years.has(summary)
  claim Int(record.maxima(width).any(maximum => maximum.year == summary.year))
      + Int(record.excluded_years().has(summary.year))
      + Int(record.years_without_window(width).has(summary.year))
    == 1
}

pub spec fn History.has_same_years(self, short: Width, long: Width) -> Bool {
  every summary in @years {
    if @is_usable(summary) {
      (summary.burst(short) is none) == (summary.burst(long) is none)
    }
  }
}

// A storm never gets lighter as its duration grows, so long as it rests on the same years.
pub proof fn longer_storm_is_no_lighter(
  record: History,
  short: Width,
  long: Width,
  period: ReturnPeriod,
) {
  require short <= long and record.has_same_years(short, long)
  claim if record.design_depth(long, period) is some(longer) {
    record.design_depth(short, period) is some(shorter) and shorter <= longer
  }

  maxima_never_fall(record, short, long)
  frequency.wetter_is_no_lighter(
    record.maxima(short).map(maximum => maximum.burst.tenths),
    record.maxima(long).map(maximum => maximum.burst.tenths),
    period,
  )
}

proof fn maxima_never_fall(record: History, short: Width, long: Width) {
  require short <= long and record.has_same_years(short, long)
  claim record.maxima(short).size == record.maxima(long).size
    and every at, maximum in record.maxima(short) {
      maximum.burst.tenths <= record.maxima(long)[at].burst.tenths
    }

  decreases record.years.size

  if record.years.last() is some(last) {
    earlier = History { ..record, years: record.years[..record.years.size - 1] }
    maxima_never_fall(earlier, short, long)
    if long <= last.bursts.size { bursts_never_fall(last, short - 1, long - 1) }
  }
}

proof fn bursts_never_fall(summary: YearSummary, from: Int, to: Int) {
  require 0 <= from <= to < summary.bursts.size
  claim summary.bursts[from].tenths <= summary.bursts[to].tenths

  if from < to { bursts_never_fall(summary, from, to - 1) }
}
