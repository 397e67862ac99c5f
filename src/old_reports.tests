// Starts the server on databases from older builds, which gave some culverts other verdicts.
// summaries.tests covers the upgrade that works the summaries out again.
import keys
import sql
import server/db { Schema }
import server/scenarios { TestClient }
import server/test_db
import ./database
import ./main as service
import ./scene { approve, test_keys }

with scenarios
with Keys, keys.KeyChecks = test_keys()

const frequent_gaps: Sql = embed "old_reports/frequent_gaps.sql"
const six_years_base: Sql = embed "old_reports/six_years_base.sql"
const rare_storms: Sql = embed "old_reports/six_years_plus_rare_storms.sql"
const quick_culverts: Sql = embed "old_reports/six_years_plus_quick_culverts.sql"

// The base creates a view for `rows` to use. No real database has it, so this drops it again.
fn on_six_years(rows: Sql) -> List<Sql> { [six_years_base, rows, "drop view six_years_rainfall"] }

// The older builds had the migrations before create_findings_lock. The server runs the rest as it
// starts, as it would in a real upgrade.
const old_step_count = 12

// `inserts` give roads 1 and 2 a pending report each, and only road 1 has a culvert whose verdict
// has since changed. `look` is called before either is reviewed.
fn expect_only_first_report_outdated(inserts: [Sql], look: fn(TestClient)) {
  test_db.run(service.main, database.Migrations.steps[..old_step_count], inserts: inserts, () => {
    rex = scene.add_account("rex", :reviewer)
    look(rex)

    expect rex.get("/reports/1").json_at("is_current") == "false"
    expect approve(rex, 1).text_at("code") == "out_of_date"

    expect rex.get("/reports/2").json_at("is_current") == "true"
    expect approve(rex, 2).text_at("status") == "approved"
  })
}

test "an older build's report is out of date just if it passed a culvert on too few years" {
  expect_only_first_report_outdated([frequent_gaps], rex => {
    expect rex.get("/culverts/1/assessment").body == `{"unassessed":"gaps_too_frequent"}`
    list = rex.get("/undersized?road_id=1")
    expect list.text_at("roads.0.unassessed.0.reason") == "gaps_too_frequent"
    expect list.int_at("roads.0.adequate_count") == 0

    saved = rex.get("/reports/1")
    expect saved.int_at("findings.roads.0.adequate_count") == 1
    expect saved.json_at("findings.gauges") == list.json_at("gauges")
  })
}

test "an older build's report is out of date if it has a known failure, and otherwise current" {
  expect_only_first_report_outdated(on_six_years(rare_storms), rex => {
    assessment = rex.get("/culverts/1/assessment")
    expect assessment.json_at("undersized.excess_m3s") == "0.420"
    expect assessment.json_at("undersized.at_least") == "true"
    expect rex.get("/culverts/1/rating").int_at("rated.fails_at.storm.return_period_years") == 4

    saved = rex.get("/reports/1")
    expect saved.text_at("findings.roads.0.unassessed.0.reason") == "record_too_short"
  })
}

test "an older build's report is out of date just if one of its quick culverts is known to fail" {
  expect_only_first_report_outdated(on_six_years(quick_culverts), rex => {
    assessment = rex.get("/culverts/1/assessment")
    expect assessment.json_at("undersized.excess_m3s") == "0.125"
    expect assessment.json_at("undersized.at_least") == "true"

    saved = rex.get("/reports/1")
    expect saved.text_at("findings.roads.0.unassessed.0.reason") == "gauge_too_coarse"
  })
}
