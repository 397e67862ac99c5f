// Finds the heaviest burst in a run of consecutive readings, in which none marks a gap.
import ./units { Tenths, TotalTenths, Width }

// `start` is the position of the window's first reading.
pub data Burst { start: Size, tenths: TotalTenths }

// True if there are `width` readings from `start` on, with none missing.
pub spec fn is_whole(readings: [Tenths?], start: Int, width: Int) -> Bool {
  0 <= start
    and start + width <= readings.size
    and every at in start..start + width { readings[at] is not none }
}

pub spec fn rain_in(readings: [Tenths?]) -> Int { readings.sum(reading => reading else 0) }

// Returns the wettest window of `width` readings that has no gap, or the earliest if they tie.
// Returns none if every window has a gap.
pub fn heaviest(readings: [Tenths?], width: Width) -> Burst? {
  // The burst bridges no gap, and its total is exact.
  claim if result is some(burst) {
    is_whole(readings, burst.start, width)
      and burst.tenths == rain_in(readings[burst.start..burst.start + width])
  }

  // No heavier burst is overlooked.
  claim every start in 0..readings.size {
    if is_whole(readings, start, width) {
      result is some(burst) and rain_in(readings[start..start + width]) <= burst.tenths
    }
  }

  // The window is readings[from..at]. It begins again after each gap, and slides once it's full.
  var best: Burst? = none, from = 0, tenths = 0
  for at, reading in readings {
    invariant from == 0 or from == at + 1 - width or readings[from - 1] is none
    invariant is_whole(readings, from, at - from) and tenths == rain_in(readings[from..at])

    invariant every start in 0..at + 1 - width {
      if is_whole(readings, start, width) {
        best is some(burst) and rain_in(readings[start..start + width]) <= burst.tenths
      }
    }

    rain = reading else {
      from = at + 1
      tenths = 0
      continue
    }

    tenths += rain
    if at + 1 - from < width { continue }

    if best is none or (best is some(burst) and tenths > burst.tenths) {
      best = Burst { start: from, tenths }
    }

    tenths -= readings[from] else panic("the window has no gap")
    from += 1
  }

  best
}
