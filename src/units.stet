// The quantities that the service works with. None is a float, so its arithmetic is exact.

pub const minutes_per_day = 1440

// The minutes that each of a gauge's readings covers.
pub type Interval = Int
  where 1 <= it <= minutes_per_day and minutes_per_day % it == 0,
    "must divide a day's 1440 minutes evenly"

// The rain in one reading, in tenths of a millimeter. A reading covers a day at most, and the
// wettest day ever measured had 1825 mm.
pub type Tenths = Int where 0 <= it <= 20_000

// How long a window lasts, which is a day at most.
pub type Minutes = Int where 1 <= it <= minutes_per_day

// The number of readings in a window.
pub type Width = Int where 1 <= it <= minutes_per_day

// The rain in a window, in tenths of a millimeter.
pub type TotalTenths = Int where 0 <= it <= 20_000 * minutes_per_day

// The average number of years between storms of some size. Every year has a heaviest storm, so
// yearly maxima can only tell of periods that are longer than a year.
pub type ReturnPeriod = Int where it >= 2

// A depth of rain as callers write it.
pub type Millimeters = Decimal(1)
