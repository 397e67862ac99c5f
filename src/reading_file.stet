// Reads a technician's CSV file of gauge readings.
import csv
import error
import time { Date, Timestamp }
import ./units { Interval, Millimeters, Tenths }

// This limits one request's work. It's ten years of 5-minute readings, or two of 1-minute ones.
const max_span = 1_100_000

const max_columns = 1000

// Anything earlier is taken for a slip of the keyboard.
const first_year = 1700

type Depth = Millimeters where 0 <= it <= 2000

// An empty depth says that the reading is missing.
data Line is csv.Csv { starts_at: Timestamp, depth_mm: Depth? }

// `slot` is the reading's position in its day, which runs from midnight UTC.
pub data Reading { day: Date, slot: Size, tenths: Tenths? }

pub fn Reading.starts_at(self, interval: Interval) -> Moment {
  @day.start_of_day() + 1m * (@slot * interval)
}

// Returns the file's readings in order of time. One bad line fails the whole file.
pub fn parse(file: [u8], interval: Interval, now: Moment) -> List<Reading> {
  text = file.utf8() else fail error.bad_request("The file isn't UTF-8 text.")
  check_cells_end_on_their_lines(text)
  var readings = parse_lines(text, interval, now) catch failure {
    match failure {
      csv.ParseError(e) => fail e.error()
      csv.RecordError(e) => fail e.error()
      error.Error(e) => fail e
    }
  }

  error.check(not readings.is_empty(), "The file has no readings.")

  readings.sort_by_int(reading => reading.starts_at(interval).seconds())
  for at in 1..readings.size {
    starts_at = readings[at].starts_at(interval)
    if starts_at == readings[at - 1].starts_at(interval) {
      fail error.bad_request("The file has two readings for {starts_at}.")
    }
  }

  span = readings[readings.size - 1].starts_at(interval) - readings[0].starts_at(interval)
  if span >= 1m * (max_span * interval) {
    fail error.new(413, "A file may span {max_span} of the gauge's intervals. Split this one.")
  }

  readings
}

// CSV takes all that's between two ditto marks for one cell, readings included, and nobody can tell
// that from a note of two lines.
fn check_cells_end_on_their_lines(text: Str) {
  var number = 1
  for line in text.split('\n') {
    if ends_inside_cell(line.cut('\r').0) {
      fail error.bad_request(
        "Line {number} opens a quote and doesn't close it. A cell can't have a line break."
      )
    }

    number += 1
  }
}

// A line's other faults are left for `parse_lines`.
fn ends_inside_cell(line: Str) -> Bool {
  if line.count(`"`) % 2 == 0 { return false }

  _ = csv.reader(line, ',').read_all(max_columns) catch e { return e.kind is :unclosed_quote }
  false
}

fn parse_lines(text: Str, interval: Interval, now: Moment) -> List<Reading> {
  var reader = csv.named_reader(text, ',', max_cells: max_columns), readings = List<Reading>()
  while reader.next() {
    readings.push(reader.decode<Line>().reading(reader.line, interval, now))
  }

  readings
}

fn Line.reading(self, number: Size, interval: Interval, now: Moment) -> Reading {
  (seconds, nanoseconds) = @starts_at.to_parts()
  if nanoseconds != 0 or seconds % (interval * 60) != 0 {
    fail error.bad_request(
      "Line {number} doesn't start a multiple of {interval} minutes after midnight UTC."
    )
  }

  if @starts_at.moment() + 1m * interval > now {
    fail error.bad_request("Line {number} is for an interval that hasn't ended yet.")
  }

  day = time.date(@starts_at.moment())
  if day.year < first_year {
    fail error.bad_request("Line {number} is from before {first_year}.")
  }

  Reading {
    day,
    slot: seconds.floor_mod(86_400) / (interval * 60),
    tenths: if @depth_mm is some(depth) { depth.units } else { none },
  }
}
