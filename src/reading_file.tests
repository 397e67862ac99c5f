fn parse_hourly(lines: Str) -> List<Reading> {
  now = time.parse("2027-03-01T09:00:00Z") else panic("that's a time")
  parse("starts_at,depth_mm\n{lines}", 60, now)
}

fn described(lines: Str) -> List<Text> {
  parse_hourly(lines).map(reading => {
    depth = reading.tenths.map(tenths => "{tenths}") else "missing"
    "{reading.day} {reading.slot} {depth}"
  })
}

fn refusal(lines: Str) -> Text {
  _ = parse_hourly(lines) catch e { return "{e.status} {e.public_message()}" }
  "accepted"
}

test "readings are exact, in UTC and in order of time" {
  lines = "2020-06-01T05:00:00Z,0.3\r\n2020-06-01T01:00:00+02:00,12\r\n2020-06-01T04:00:00Z,\r\n"
  expect described(lines) == ["2020-05-31 23 120", "2020-06-01 4 missing", "2020-06-01 5 3"]
  expect described("1969-12-31T22:00:00Z,2000.00") == ["1969-12-31 22 20000"]
}

test "a depth is never rounded, negative or beyond belief" {
  message = refusal("2020-06-01T05:00:00Z,{each("0.25", "-0.1", "-9999", "2000.1", "T", "NaN")}")
  expect message.starts_with("400 depth_mm") and message.contains("line 2")
}

test "a reading starts on one of the gauge's intervals" {
  expect refusal("2020-06-01T05:{each("30:00Z", "00:01Z", "00:00.000000001Z", "00:00+05:30")},1")
    == "400 Line 2 doesn't start a multiple of 60 minutes after midnight UTC."
  expect refusal("2020-06-01T05:00:00,1").starts_with("400 starts_at")
}

test "a reading has ended, and isn't ancient" {
  expect refusal("2027-03-01T08:00:00Z,1") == "accepted"
  expect refusal("{each("2027-03-01T09", "9999-12-31T23")}:00:00Z,1")
    == "400 Line 2 is for an interval that hasn't ended yet."
  expect refusal("0202-06-01T05:00:00Z,1") == "400 Line 2 is from before 1700."
}

test "a file has each time once, however it's spelled" {
  expect refusal("2020-06-01T05:00:00Z,1\n2020-06-01T09:00:00Z,1\n2020-06-01T06:00:00+01:00,2")
    .starts_with("400 The file has two readings for 2020-06-01T05:00:00")
}

test "a file that's empty, malformed or too long is refused" {
  expect refusal("") == "400 The file has no readings."
  expect refusal("2020-06-01T05:00:00Z,1,5").starts_with("400")
  expect refusal("1850-01-01T00:00:00Z,1\n2020-01-01T00:00:00Z,1").starts_with("413")
  expect parse([0xff], 60, Moment.epoch()) fails error.Error { status: 400, .. }
}

test "a spreadsheet's export is read, with its mark, its quotes and its other columns" {
  file = "\u{feff}station,depth_mm,starts_at,note\r\n"
    + "\"Mill Creek, upper\",\"0.20\",2020-06-01T00:05:00-05:00,\r\n"
    + "\"Mill Creek, upper\",,2020-06-01T00:10:00-05:00,\"funnel blocked\"\r\n\r\n"
  day = Date { year: 2020, month: 6, day: 1 }
  expect parse(file, 5, day.start_of_day() + 24h)
    == [Reading { day, slot: 61, tenths: 2 }, Reading { day, slot: 62, tenths: none }]
}

// With ?replace=true, reading it as empty would withdraw every reading.
test "a file whose depths are under another name is refused" {
  file = "starts_at,{each("rain_mm", "Depth_mm", "")}\n1969-06-01T00:00:00Z,1"
  expect parse(file, 60, Moment.epoch()) fails error.Error { status: 400, .. }
}

type DaysSince1700 = Int where 0 <= it <= 119_000
type MinuteOfDay = Int where 0 <= it < 1440
type OffsetMinutes = Int where -720 <= it <= 840

test "a reading keeps its time and its depth, in any year and time zone" (
  days: DaysSince1700,
  minute: MinuteOfDay,
  offset: OffsetMinutes,
  tenths: Tenths,
) {
  interval: Interval = each(1, 5, 45, 1440)
  day = Date { year: 1700, month: 1, day: 1 }.plus_days(days) else panic("that's a date")
  slot = minute / interval
  local = day.start_of_day() + 1m * (slot * interval + offset)
  sign = if offset < 0 { "-" } else { "+" }
  zone = "{sign}{(offset.abs() / 60).zero_pad(2)}:{(offset.abs() % 60).zero_pad(2)}"
  line = "{local},{tenths / 10}.{tenths % 10}".replace("Z", zone)
  expect parse("starts_at,depth_mm\n{line}", interval, day.start_of_day() + 24h)
    == [Reading { day, slot, tenths }]
}

// ## Notes

test "a cell with a line break is named even if the file has another fault" {
  (first, last) = each(("-1", `"`), ("1", `",5`), ("1", `8" funnel`), ("1", "1"), (`8"`, `"`))
  lines = "2020-06-01T05:00:00Z,{first}\n\n2020-06-01T06:00:00Z,\"\n2020-06-01T07:00:00Z,{last}"
  expect refusal(lines)
    == "400 Line 4 opens a quote and doesn't close it. A cell can't have a line break."
}

test "a stray quote inside a cell isn't taken for a line break" {
  message = refusal("2020-06-01T05:00:00Z,8\"\n2020-06-01T06:00:00Z,8\"")
  expect message.starts_with("400") and not message.contains("line break")
}

table Mark | text: Str {
  quote    | "\""
  word     | "funnel"
  comma    | ","
  lf       | "\n"
  cr_lf    | "\r\n"
  cr       | "\r"
}

type Note = List<Mark> where it.size <= 3
type Notes = List<Note> where 2 <= it.size <= 5

fn spelled(note: Note) -> Text { note.map(mark => mark.text).join("") }

// The first cell names the notes' column, and each of the others goes beside a reading.
fn file_with(cells: [Text], is_first_column: Bool, ending: Str) -> Text {
  lines = List.filled_by(cells.size, at => {
    rest = if at == 0 { "starts_at,depth_mm" } else { "1969-06-01T0{at}:00:00Z,1" }
    if is_first_column { "{cells[at]},{rest}" } else { "{rest},{cells[at]}" }
  })

  lines.join(ending)
}

test "a file that's accepted gives a reading for each line, whatever its notes are" (notes: Notes) {
  file = file_with(notes.map(note => spelled(note)), each(false, true), each("\n", "\r\n", "\n\n"))
  readings = parse(file, 60, Moment.epoch()) catch error.Error { status: 400, .. } { return }
  lines = file.replace("\r", "\n").lines().count(line => not line.is_empty())
  expect readings.size == lines - 1
}

test "quoted notes are refused just if one has a line break, and the first is named" (
  notes: Notes,
) {
  cells = notes.map(note => "\"{spelled(note).replace(`"`, `""`)}\"")
  file = each("", "\u{feff}") + file_with(cells, each(false, true), each("\n", "\r\n"))
  broken = notes.find_where(note => note.any(mark => mark is :lf | :cr_lf | :cr))
  readings = parse(file, 60, Moment.epoch()) catch e {
    expect broken is some(at)
      and "{e.status} {e.public_message()}".starts_with("400 Line {at + 1} ")
    return
  }

  expect broken is none and readings.size == notes.size - 1
}
