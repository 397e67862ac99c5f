// Sends the server sequences of loads, corrections and withdrawals. After each, what it serves has
// to follow from a plain list of the readings. The model shares no code with the server.
import json
import keys
import time { Date, Year }
import server/scenarios { Reply, TestClient, kill, start }
import ./scene { test_keys, upload, with_server }

with scenarios
with Keys, keys.KeyChecks = test_keys()

// The gauge is read every two hours. A reading's position counts from the start of 2019.
const interval = 120
const per_day = 12

fn new_year(year: Year) -> Date { Date { year, month: 1, day: 1 } }
fn position_of(day: Date) -> Int { time.days_between(new_year(2019), day) * per_day }
fn time_of(position: Int) -> Moment { new_year(2019).start_of_day() + 1m * (position * interval) }

// ## Steps

// Every step is near one of these midnights, so steps often overlap.
table Midnight   | year: Year | month: time.Month {
  start_of_2021  | 2021       | 1
  start_of_2020  | 2020       | 1
  start_of_2022  | 2022       | 1
  after_leap_day | 2020       | 3
  far_in_2023    | 2023       | 6
}

fn Midnight.date(self) -> Date { Date { year: @year, month: @month, day: 1 } }

type Offset = Int where -13 <= it <= 12
type Length = Int where 1 <= it <= 4
type Rain = Int where 0 <= it <= 3  // So few depths make many ties.

// Some consecutive readings.
data Spell { near: Midnight, offset: Offset, length: Length }

fn Spell.positions(self) -> List<Int> {
  List.filled_by(@length, at => position_of(@near.date()) + @offset + at)
}

// A file has one or two spells, so it can have both new and conflicting readings, years apart.
data Showers { spell: Spell, tenths: Rain, other: (Spell, Rain)? = none }

type Step = correct(Showers) | load(Showers) | withdraw(Spell) | with_bad_line(Showers) | restart
type Steps = List<Step> where it.size <= 12

// A file's lines, by position. None is an empty depth.
fn lines_of(showers: Showers) -> Map<Int, Int?> {
  var lines = Map<Int, Int?>()
  for at in showers.spell.positions() { lines[at] = showers.tenths }
  if showers.other is some((spell, tenths)) {
    for at in spell.positions() { lines[at] = tenths }
  }

  lines
}

fn as_csv(lines: Map<Int, Int?>) -> Text {
  lines.map((at, tenths) => "{time_of(at)},{tenths.map(n => in_mm(n)) else ""}\n").join("")
}

fn in_mm(tenths: Int) -> Text { "{tenths / 10}.{tenths % 10}" }

// ## The model

data Model { readings: List<Int?> }
data Run { year: Year, start: Int, size: Int, tenths: Int }

// Sends the file to both the server and the model.
fn Model.send(edit self, tess: TestClient, lines: Map<Int, Int?>, replaces: Bool) {
  reply = upload(tess, 1, as_csv(lines), replaces)
  unchanged = lines.count((at, tenths) => @readings[at] == tenths)
  replaced = lines.count((at, tenths) => @readings[at] != tenths and @readings[at] is not none)
  if replaced > 0 and not replaces {
    expect reply.status() == 409
    return
  }

  added = lines.size - unchanged - replaced
  expect reply.body == "\{\"added\":{added},\"replaced\":{replaced},\"unchanged\":{unchanged}}"
  for at, tenths in lines { @readings[at] = tenths }
}

fn Model.of_year(self, year: Year) -> [Int?] {
  @readings[position_of(new_year(year))..position_of(new_year(year + 1))]
}

fn Model.missing(self, year: Year) -> Int { @of_year(year).count(reading => reading is none) }
fn Model.is_usable(self, year: Year) -> Bool { @missing(year) * 10 <= @of_year(year).size }

// From the first year with a reading to the last.
fn Model.years(self) -> List<Year> {
  all = List.filled_by(5, at => Year(2019 + at))
  read = all.filter(year => @missing(year) < @of_year(year).size)
  all.filter(year => read.any(other => other <= year) and read.any(other => other >= year))
}

// For each size that has a run with no gap, the earliest of the heaviest.
fn Model.heaviest_runs(self, year: Year) -> List<Run> {
  var runs = List<Run>()
  for start in position_of(new_year(year))..position_of(new_year(year + 1)) {
    var tenths = 0
    for size in 1..=per_day {
      tenths += @readings[start + size - 1] else break
      run = Run { year, start, size, tenths }
      if size > runs.size { runs.push(run) }
      if tenths > runs[size - 1].tenths { runs[size - 1] = run }
    }
  }

  runs
}

// ## Comparing them

// Returns these fields of each item of a list in the reply.
fn rows(reply: Reply, list: Str, fields: [Str]) -> List<Text> {
  List.filled_by(reply.int_at("{list}.size"), at => {
    fields.map(field => reply.json_at("{list}.{at}.{field}")).join(" ")
  })
}

fn Model.expect_readings(self, tess: TestClient, near: Midnight) {
  for days in -2..=1 {
    day = near.date().plus_days(days) else panic("that's a date")
    reply = tess.get("/gauges/1/readings/{day}")
    for slot in 0..per_day {
      expected = @readings[position_of(day) + slot].map(tenths => in_mm(tenths)) else "null"
      expect reply.json_at("{slot}.depth_mm") == expected
    }
  }
}

fn Model.expect_rainfall(self, tess: TestClient) {
  usable = @years().filter(year => @is_usable(year))
  excluded = @years().filter(year => not usable.has(year))
  listed = tess.get("/gauges/1/years")
  for (list, years) in [("usable", usable), ("excluded", excluded)] {
    expect rows(listed, list, ["year", "missing_readings"])
      == years.map(year => "{year} {@missing(year)}")
  }

  by_year = usable.map(year => @heaviest_runs(year))
  for width in [1, 2, 3, 7, 11, 12] {
    var maxima = List<Run>(), without_window = List<Year>()
    for at, runs in by_year {
      if runs.size < width {
        without_window.push(usable[at])
      } else {
        maxima.push(runs[..width].sorted_by(run => (-run.tenths, -run.size))[0])
      }
    }

    maxima.sort_by(run => (-run.tenths, run.year))
    reply = tess.get("/gauges/1/maxima?minutes={width * interval}")
    expect rows(reply, "maxima", ["year", "depth_mm", "starts_at", "covered_minutes"])
      == maxima.map(
        run => "{run.year} {in_mm(run.tenths)} \"{time_of(run.start)}\" {run.size * interval}"
      )
    expect reply.json_at("excluded_years") == json.encode(excluded)
    expect reply.json_at("years_without_window") == json.encode(without_window)

    // At most two years can count, and their 2-year storm is halfway between them, rounded up.
    storm = tess.get("/gauges/1/storm?minutes={width * interval}&return_period_years=2")
    if maxima is [wetter, drier] {
      expect storm.json_at("depth_mm") == in_mm((wetter.tenths + drier.tenths + 1) / 2)
    } else {
      expect_refusal(storm, with_window: maxima.size, usable: usable.size)
    }

    rarer = tess.get("/gauges/1/storm?minutes={width * interval}&return_period_years=3")
    expect_refusal(rarer, with_window: maxima.size, usable: usable.size)
  }
}

// What a refusal says of the gauge has to agree with its lists of years.
fn expect_refusal(storm: Reply, with_window: Int, usable: Int) {
  expect storm.text_at("code") == "record_too_short"
  message = storm.text_at("error")
  counts = message.cut_text("this gauge has").1.map(rest => {
    rest.words().filter_map(word => word.trim_suffix(".").to_int())
  })

  expected: List<Int> = if with_window < usable { [with_window, usable] } else { [usable] }
  expect counts == expected and message.contains("window") == (with_window < usable)
}

// Loads a dry 2020 and 2021. No day has its 06:00 reading, so a year has no window of a whole day
// until one is filled in. More are missing from March 1 on, so that three withdrawals exclude it.
fn Model.new(tess: TestClient) -> Model {
  var lines = Map<Int, Int?>()
  for year in 2020..=2021 {
    (first, end) = (position_of(new_year(year)), position_of(new_year(year + 1)))
    march = position_of(Date { year, month: 3, day: 1 })
    var to_skip = (end - first) / 10 - (end - first) / per_day - 2
    for at in first..end {
      if at % per_day == 3 { continue }
      if at >= march and to_skip > 0 { to_skip -= 1 } else { lines[at] = 0 }
    }
  }

  missing: Int? = none
  var model = Model { readings: List.filled(position_of(new_year(2025)), missing) }
  model.send(tess, lines, replaces: false)
  model
}

fn Model.play(edit self, tess: TestClient, step: Step) {
  match step {
    :load(showers) => @send(tess, lines_of(showers), replaces: false)
    :correct(showers) => @send(tess, lines_of(showers), replaces: true)
    :withdraw(spell) => @send(tess, Map.of(spell.positions(), at => (at, none)), replaces: true)
    :with_bad_line(showers) => {
      file = as_csv(lines_of(showers)) + "2021-07-01T00:00:00Z,-1"
      expect upload(tess, 1, file, replaces: true).status() == 400
    }
    :restart => {
      kill()
      start([])
    }
  }

  for near in Midnight.all { @expect_readings(tess, near) }
  @expect_rainfall(tess)
}

test "what's served follows the stored readings through any loads" (steps: Steps) {
  set_time_limit(5m)
  with_server(() => {
    tess = scene.set_up_gauge(interval)
    var model = Model(tess)
    for step in steps { model.play(tess, step) }
  })
}

test "a year's only window of a day comes and goes with a reading on the next New Year's Day" {
  with_server(() => {
    tess = scene.set_up_gauge(interval)
    var model = Model(tess)
    whole_day = "/gauges/1/maxima?minutes=1440"

    morning = Spell { near: :start_of_2022, offset: 0, length: 4 }
    model.play(tess, :load(Showers { spell: morning, tenths: 2 }))
    expect rows(tess.get(whole_day), "maxima", ["year", "depth_mm"]) == ["2021 0.8"]

    model.play(tess, :withdraw(Spell { near: :start_of_2022, offset: 3, length: 1 }))
    expect tess.get(whole_day).json_at("years_without_window") == "[2020,2021]"
  })
}

test "one withdrawal too many excludes a year, and one load brings it back" {
  with_server(() => {
    tess = scene.set_up_gauge(interval)
    var model = Model(tess)
    last = Spell { near: :start_of_2021, offset: -1, length: 1 }

    model.play(tess, :withdraw(Spell { near: :start_of_2021, offset: -3, length: 2 }))
    expect tess.get("/gauges/1/table").json_at("excluded_years") == "[]"
    model.play(tess, :withdraw(last))
    expect tess.get("/gauges/1/table").json_at("excluded_years") == "[2020]"
    model.play(tess, :load(Showers { spell: last, tenths: 0 }))
    expect tess.get("/gauges/1/table").json_at("excluded_years") == "[]"
  })
}
