fn parse_hourly(lines: Str) -> List<Reading> {
  now = time.parse("2027-03-01T09:00:00Z") else panic("that's a time")
  parse("starts_at,depth_mm\n{lines}", 60, now)
}

fn described(lines: Str) -> List<Text> {
  parse_hourly(lines).map(reading => {
    depth = reading.tenths.map(tenths => "{tenths}") else "missing"
    "{reading.day} {reading.slot} {depth}"
  })
}

fn refusal(lines: Str) -> Text {
  _ = parse_hourly(lines) catch e { return "{e.status} {e.public_message()}" }
  "accepted"
}

test "readings are exact, in UTC and in order of time" {
  lines = "2020-06-01T05:00:00Z,0.3\r\n2020-06-01T01:00:00+02:00,12\r\n2020-06-01T04:00:00Z,\r\n"
  expect described(lines) == ["2020-05-31 23 120", "2020-06-01 4 missing", "2020-06-01 5 3"]
  expect described("1969-12-31T22:00:00Z,2000.00") == ["1969-12-31 22 20000"]
}

test "a depth is never rounded, negative or beyond belief" {
  message = refusal("2020-06-01T05:00:00Z,{each("0.25", "-0.1", "-9999", "2000.1", "T", "NaN")}")
  expect message.starts_with("400 depth_mm") and message.contains("line 2")
}

test "a reading starts on one of the gauge's intervals" {
  expect refusal("2020-06-01T05:{each("30:00Z", "00:01Z", "00:00.000000001Z", "00:00+05:30")},1")
    == "400 Line 2 doesn't start a multiple of 60 minutes after midnight UTC."
  expect refusal("2020-06-01T05:00:00,1").starts_with("400 starts_at")
}

test "a reading has ended, and isn't ancient" {
  expect refusal("2027-03-01T08:00:00Z,1") == "accepted"
  expect refusal("{each("2027-03-01T09", "9999-12-31T23")}:00:00Z,1")
    == "400 Line 2 is for an interval that hasn't ended yet."
  expect refusal("0202-06-01T05:00:00Z,1") == "400 Line 2 is from before 1700."
}

test "a file has each time once, however it's spelled" {
  expect refusal("2020-06-01T05:00:00Z,1\n2020-06-01T09:00:00Z,1\n2020-06-01T06:00:00+01:00,2")
    .starts_with("400 The file has two readings for 2020-06-01T05:00:00")
}

test "a file that's empty, malformed or too long is refused" {
  expect refusal("") == "400 The file has no readings."
  expect refusal("2020-06-01T05:00:00Z,1,5").starts_with("400")
  expect refusal("1850-01-01T00:00:00Z,1\n2020-01-01T00:00:00Z,1").starts_with("413")
  expect parse([0xff], 60, Moment.epoch()) fails error.Error { status: 400, .. }
}
