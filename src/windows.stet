// Finds the heaviest burst in consecutive readings, in which none marks a gap.
import ./units { Tenths, TotalTenths, Width }

// A run of `size` readings with no gap. `start` is the position of the first.
pub data Burst { start: Size, size: Width, tenths: TotalTenths }

// True if there are `width` readings from `start` on, with none missing.
pub spec fn is_whole(readings: [Tenths?], start: Int, width: Int) -> Bool {
  0 <= start
    and start + width <= readings.size
    and every at in start..start + width { readings[at] is not none }
}

pub spec fn rain_in(readings: [Tenths?]) -> Int { readings.sum(reading => reading else 0) }

// True unless the run from `start` should be chosen over the burst, because it's heavier, or as
// heavy and longer, or the same in both and earlier.
pub spec fn holds_against(burst: Burst, start: Int, size: Int, tenths: Int) -> Bool {
  tenths < burst.tenths
    or (tenths == burst.tenths
      and (size < burst.size or (size == burst.size and burst.start <= start)))
}

// Returns the wettest run of at most `width` readings that has no gap, and begins at one of the
// first `starts`. Of equal runs it's the longest, and then the earliest. Returns none unless some
// run that begins there is a whole window, with all `width` readings.
pub fn heaviest(readings: [Tenths?], starts: Size, width: Width) -> Burst? {
  claim (result is not none) == any start in 0..starts { is_whole(readings, start, width) }

  // The burst bridges no gap, and its total is exact.
  claim if result is some(burst) {
    burst.start < starts
      and burst.size <= width
      and is_whole(readings, burst.start, burst.size)
      and burst.tenths == rain_in(readings[burst.start..burst.start + burst.size])
  }

  // No better run is overlooked, whatever gaps lie around it.
  claim every start in 0..starts {
    every size in 1..=width {
      if is_whole(readings, start, size) and result is some(burst) {
        holds_against(burst, start, size, rain_in(readings[start..start + size]))
      }
    }
  }

  // The window is readings[from..at]. It begins again after each gap, and slides once it's full.
  // No reading is negative, so it's the best of the runs that end where it does.
  var best: Burst? = none, from = 0, tenths = 0, has_whole_window = false
  for at, reading in readings {
    invariant from == 0 or from == at + 1 - width or readings[from - 1] is none
    invariant is_whole(readings, from, at - from) and tenths == rain_in(readings[from..at])
    invariant if best is some(burst) { burst.start <= from }
    invariant has_whole_window
      == any start in 0..starts { start + width <= at and is_whole(readings, start, width) }

    invariant every start in 0..starts {
      every size in 1..=width {
        if start + size <= at and is_whole(readings, start, size) {
          best is some(burst)
            and holds_against(burst, start, size, rain_in(readings[start..start + size]))
        }
      }
    }

    if from >= starts { break }
    rain = reading else {
      from = at + 1
      tenths = 0
      continue
    }

    tenths += rain
    size = at + 1 - from
    if best is none
        or (best is some(burst)
          and tenths >= burst.tenths
          and (tenths > burst.tenths or size > burst.size)) {
      best = Burst { start: from, size, tenths }
    }

    if size < width { continue }
    has_whole_window = true
    tenths -= readings[from] else panic("the window has no gap")
    from += 1
  }

  if has_whole_window { best } else { none }
}

// Readings that have a burst of some width have one of every narrower width, with no more rain.
pub proof fn longer_is_no_lighter(readings: [Tenths?], starts: Size, short: Width, long: Width) {
  require short <= long
  claim if heaviest(readings, starts, long) is some(longer) {
    heaviest(readings, starts, short) is some(shorter) and shorter.tenths <= longer.tenths
  }
}
