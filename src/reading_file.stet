// Reads a technician's CSV file of gauge readings.
import csv
import error
import time { Date, Timestamp }
import ./units { Interval, Millimeters, Tenths }

// This limits one request's work. It's ten years of 5-minute readings, or two of 1-minute ones.
const max_span = 1_100_000

// Anything earlier is taken for a slip of the keyboard.
const first_year = 1700

type Depth = Millimeters where 0 <= it <= 2000

// An empty depth says that the reading is missing.
data Line is csv.Csv { starts_at: Timestamp, depth_mm: Depth? }

// `slot` is the reading's position in its day, which runs from midnight UTC.
pub data Reading { day: Date, slot: Size, tenths: Tenths? }

pub fn Reading.starts_at(self, interval: Interval) -> Moment {
  @day.start_of_day() + 1m * (@slot * interval)
}

// Returns the file's readings in order of time. One bad line fails the whole file.
pub fn parse(file: [u8], interval: Interval, now: Moment) -> List<Reading> {
  text = file.utf8() else fail error.bad_request("The file isn't UTF-8 text.")
  var readings = parse_lines(text, interval, now) catch failure {
    match failure {
      csv.ParseError(e) => fail e.error()
      csv.RecordError(e) => fail e.error()
      error.Error(e) => fail e
    }
  }

  error.check(not readings.is_empty(), "The file has no readings.")

  readings.sort_by_int(reading => reading.starts_at(interval).seconds())
  for at in 1..readings.size {
    starts_at = readings[at].starts_at(interval)
    if starts_at == readings[at - 1].starts_at(interval) {
      fail error.bad_request("The file has two readings for {starts_at}.")
    }
  }

  span = readings[readings.size - 1].starts_at(interval) - readings[0].starts_at(interval)
  if span >= 1m * (max_span * interval) {
    fail error.new(413, "A file may span {max_span} of the gauge's intervals. Split this one.")
  }

  readings
}

fn parse_lines(text: Str, interval: Interval, now: Moment) -> List<Reading> {
  var reader = csv.named_reader(text, ',', max_cells: 1000), readings = List<Reading>()
  while reader.next() {
    readings.push(reader.decode<Line>().reading(reader.line, interval, now))
  }

  readings
}

fn Line.reading(self, number: Size, interval: Interval, now: Moment) -> Reading {
  (seconds, nanoseconds) = @starts_at.to_parts()
  if nanoseconds != 0 or seconds % (interval * 60) != 0 {
    fail error.bad_request(
      "Line {number} doesn't start a multiple of {interval} minutes after midnight UTC."
    )
  }

  if @starts_at.moment() + 1m * interval > now {
    fail error.bad_request("Line {number} is for an interval that hasn't ended yet.")
  }

  day = time.date(@starts_at.moment())
  if day.year < first_year {
    fail error.bad_request("Line {number} is from before {first_year}.")
  }

  Reading {
    day,
    slot: seconds.floor_mod(86_400) / (interval * 60),
    tenths: if @depth_mm is some(depth) { depth.units } else { none },
  }
}
