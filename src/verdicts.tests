// Tests the verdict that `GET /culverts/:id/assessment` gives, for each kind of record.
import keys
import server/scenarios
import ./flow { Design }
import ./scene {
  Office, assess_new, listed, quick_pipe, set_up_office, six_years, slow_pipe, test_keys,
  with_server,
}

with scenarios
with Keys, keys.KeyChecks = test_keys()

const too_many_gaps: Str = `{"unassessed":"gaps_too_frequent"}`
const too_short: Str = `{"unassessed":"record_too_short"}`
const too_coarse: Str = `{"unassessed":"gauge_too_coarse"}`

// ## Years with no rain

test "a last year of empty depths is outside the record" {
  with_server(() => {
    office = set_up_office(60)
    (tess, dana) = (office.technician, office.designer)
    lines = scene.june_storms(2015, 60, [30, 60, 10, 50, 20])
      + scene.dry_years(2020, 2020, 60).map(line => line.replace(",0", ","))
    expect scene.upload(tess, 1, lines.join("\n")).body
      == `{"added":43824,"replaced":0,"unchanged":8784}`

    years = dana.get("/gauges/1/years")
    expect List.filled_by(years.int_at("usable.size"), at => years.int_at("usable.{at}.year"))
      == [2015, 2016, 2017, 2018, 2019]
    expect years.json_at("excluded") == "[]"

    reply = assess_new(dana, "km 4", scene.four_year_pipe)
    expect reply.json_at("undersized.storm.depth_mm") == "55.0"
    expect reply.json_at("undersized.excess_m3s") == "0.250"
    expect reply.int_at("undersized.percent_of_capacity") == 110
  })
}

test "a year of zeros counts, and can pass a culvert" {
  with_server(() => {
    dana = set_up_office(60, six_years() + scene.dry_years(2021, 2021, 60)).designer
    expect dana.get("/gauges/1/years").int_at("usable.size") == 7
    expect dana.get("/gauges/1/storm?minutes=60&return_period_years=7").json_at("depth_mm")
      == "58.6"

    reply = assess_new(dana, "km 4", scene.four_year_pipe)
    expect reply.json_at("adequate.storm.depth_mm") == "50.0"
    expect reply.json_at("adequate.flow_m3s") == "2.500"
    expect reply.int_at("adequate.percent_of_capacity") == 100
  })
}

// ## Storms that leave out usable years

// The gauge's wet years are 2020 and 2021, and they lack one hourly reading in every `gap_every`.
fn set_up_gaps(gap_every: Int) -> Office {
  wet_years = scene.with_gaps(scene.june_storms(2020, 60, [90, 90]), gap_every)
  set_up_office(60, scene.june_storms(2018, 60, [10, 10]) + wet_years)
}

const pipe = Design {
  capacity_m3s: 0.5,
  drainage_area_ha: 100,
  runoff_fraction: 0.5,
  concentration_minutes: 660,
  return_period_years: 2,
}

test "a culvert doesn't pass on a storm that leaves out its gauge's wet years" {
  with_server(() => {
    dana = set_up_gaps(11).designer
    expect dana.get("/gauges/1/years").int_at("usable.size") == 4
    expect dana.get("/gauges/1/storm?minutes=660&return_period_years=2").json_at("depth_mm")
      == "10.0"
    expect dana.get("/gauges/1/maxima?minutes=660").json_at("years_without_window") == "[2020,2021]"
    expect assess_new(dana, "km 4", pipe).body == too_many_gaps
  })
}

test "frequent gaps don't matter to a storm that fits between them" {
  with_server(() => {
    dana = set_up_gaps(11).designer
    quicker = Design { ..pipe, concentration_minutes: 659 }
    reply = assess_new(dana, "small", quicker)
    expect reply.int_at("undersized.storm.minutes") == 600
    expect reply.json_at("undersized.storm.depth_mm") == "50.0"
    expect reply.json_at("undersized.flow_m3s") == "0.695"
    expect reply.json_at("undersized.excess_m3s") == "0.195"

    large = assess_new(dana, "large", Design { ..quicker, capacity_m3s: 1 })
    expect large.json_at("adequate.flow_m3s") == "0.695"
  })
}

test "a culvert that overflows on the years that count is undersized, and a full one unassessed" {
  with_server(() => {
    dana = set_up_gaps(11).designer
    small = assess_new(dana, "small", Design { ..pipe, capacity_m3s: 0.126 })
    expect small.json_at("undersized.flow_m3s") == "0.127"

    full = assess_new(dana, "full", Design { ..pipe, capacity_m3s: 0.125, drainage_area_ha: 99 })
    expect full.body == too_many_gaps
    expect listed(dana.get("/undersized")) == ["Route 9: #1 small 0.001"]
  })
}

test "frequent gaps are the reason only if there's no other" {
  with_server(() => {
    dana = set_up_gaps(11).designer
    rare = assess_new(dana, "rare", Design { ..pipe, return_period_years: 3 })
    slow = assess_new(dana, "slow", Design { ..pipe, concentration_minutes: 1450 })
    expect rare.text_at("unassessed") == "record_too_short"
    expect slow.text_at("unassessed") == "longer_than_a_day"
  })
}

test "a culvert is assessed once every usable year has a whole window" {
  with_server(() => {
    office = set_up_gaps(11)
    (tess, dana) = (office.technician, office.designer)
    expect scene.upload(tess, 1, "2020-01-01T00:00:00Z,0").int_at("added") == 1
    expect dana.get("/gauges/1/maxima?minutes=660").json_at("years_without_window") == "[2021]"
    expect assess_new(dana, "km 4", pipe).body == too_many_gaps

    expect scene.upload(tess, 1, "2021-06-01T00:00:00Z,0").int_at("added") == 1
    reply = dana.get("/culverts/1/assessment")
    expect reply.json_at("undersized.storm.depth_mm") == "50.0"
    expect reply.json_at("undersized.flow_m3s") == "0.632"
    expect reply.json_at("undersized.excess_m3s") == "0.132"

    large = assess_new(dana, "large", Design { ..pipe, capacity_m3s: 1 })
    expect large.json_at("adequate.flow_m3s") == "0.632"
  })
}

test "excluded years don't stop a culvert from passing" {
  with_server(() => {
    dana = set_up_gaps(9).designer
    expect dana.get("/gauges/1/table").json_at("excluded_years") == "[2020,2021]"
    expect assess_new(dana, "km 4", pipe).json_at("adequate.flow_m3s") == "0.127"
  })
}

// ## Storms that are too rare for the record

test "a culvert that the record's rarest storm overflows is undersized by at least that much" {
  with_server(() => {
    dana = set_up_office(60, six_years()).designer
    scene.add_seven_pipes(dana)

    demand = `{"storm":{"minutes":60,"return_period_years":6,"depth_mm":58.4,`
      + `"intensity_mm_per_hour":58.4},"flow_m3s":2.920,"excess_m3s":0.420,`
      + `"percent_of_capacity":117`
    expect dana.get("/culverts/1/assessment").body
      == `{"undersized":` + demand + `,"at_least":true}}`
    expect dana.get("/culverts/7/assessment").body == `{"undersized":` + demand + "}}"
    expect dana.get("/gauges/1/storm?minutes=60&return_period_years=7").status() == 422

    expect dana.get("/culverts/2/assessment").body == too_short
    passed = dana.get("/culverts/5/assessment")
    expect passed.json_at("adequate.flow_m3s") == "2.335" and not passed.contains("at_least")
  })
}

test "a culvert can be known to fail on a part of the record" {
  with_server(() => {
    dana = set_up_office(60, scene.six_years_with_gaps()).designer
    reply = assess_new(dana, "small", slow_pipe)
    expect reply.int_at("undersized.storm.return_period_years") == 5
    expect reply.json_at("undersized.storm.depth_mm") == "58.0"
    expect reply.json_at("undersized.excess_m3s") == "0.400"
    expect reply.json_at("undersized.at_least") == "true"

    common = assess_new(dana, "common", Design { ..slow_pipe, return_period_years: 3 })
    expect common.body == too_many_gaps
    expect assess_new(dana, "large", Design { ..slow_pipe, capacity_m3s: 3 }).body == too_short
  })
}

// ## Culverts that are quicker than their gauge's readings

test "a quick culvert that one reading's storm overflows is undersized by at least that much" {
  with_server(() => {
    dana = set_up_office(60, six_years()).designer
    demand = `{"storm":{"minutes":60,"return_period_years":4,"depth_mm":52.5,`
      + `"intensity_mm_per_hour":52.5},"flow_m3s":2.625,"excess_m3s":0.125,`
      + `"percent_of_capacity":105`
    for minutes in [20, 1, 59] {
      reply = assess_new(dana, "{minutes}", Design { ..quick_pipe, concentration_minutes: minutes })
      expect reply.body == `{"undersized":` + demand + `,"at_least":true}}`
    }

    whole = assess_new(dana, "60", Design { ..quick_pipe, concentration_minutes: 60 })
    expect whole.body == `{"undersized":` + demand + "}}"
    expect dana.get("/gauges/1/storm?minutes=20&return_period_years=4").status() == 422
  })
}

test "a quick culvert that carries one reading's storm is still unassessed" {
  with_server(() => {
    dana = set_up_office(60, six_years()).designer
    expect assess_new(dana, "full", Design { ..quick_pipe, capacity_m3s: 2.625 }).body == too_coarse
    expect assess_new(dana, "common", Design { ..quick_pipe, return_period_years: 3 }).body
      == too_coarse

    over = assess_new(dana, "over", Design { ..quick_pipe, capacity_m3s: 2.624 })
    expect over.json_at("undersized.excess_m3s") == "0.001"
    expect over.int_at("undersized.percent_of_capacity") == 101
    expect over.json_at("undersized.at_least") == "true"
  })
}

test "a quick culvert with a rare storm is tried against the record's rarest" {
  with_server(() => {
    dana = set_up_office(60, six_years()).designer
    rare = Design { ..quick_pipe, return_period_years: 50 }
    reply = assess_new(dana, "small", rare)
    expect reply.int_at("undersized.storm.return_period_years") == 6
    expect reply.json_at("undersized.storm.depth_mm") == "58.4"
    expect reply.json_at("undersized.excess_m3s") == "0.420"
    expect reply.json_at("undersized.at_least") == "true"

    expect assess_new(dana, "full", Design { ..rare, capacity_m3s: 2.92 }).body == too_coarse
  })
}

test "one year doesn't show that a quick culvert fails" {
  with_server(() => {
    dana = set_up_office(60, six_years().filter(line => line.starts_with("2016"))).designer
    small = Design { ..quick_pipe, capacity_m3s: 1, return_period_years: 50 }
    expect assess_new(dana, "km 4", small).body == too_coarse
    expect dana.get("/culverts/1/rating").body == `{"unrated":"gauge_too_coarse"}`
  })
}

test "at a daily gauge, a quick culvert is tried against a whole day's storm" {
  with_server(() => {
    dana = set_up_office(1440, scene.june_storms(2015, 1440, [30, 60, 10, 50, 20, 40])).designer
    wide = Design { ..quick_pipe, concentration_minutes: 600, drainage_area_ha: 864 }
    expect assess_new(dana, "quick", wide).body
      == `{"undersized":{"storm":{"minutes":1440,"return_period_years":4,"depth_mm":52.5,`
        + `"intensity_mm_per_hour":2.2},"flow_m3s":2.625,"excess_m3s":0.125,`
        + `"percent_of_capacity":105,"at_least":true}}`
    slow = assess_new(dana, "slow", Design { ..wide, concentration_minutes: 1441 })
    expect slow.text_at("unassessed") == "longer_than_a_day"
  })
}
