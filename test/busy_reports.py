#!/usr/bin/env python3
"""Has the built server save and approve reports of 16,000 gauges while colleagues work."""
import os
import subprocess
import time
from concurrent.futures import ThreadPoolExecutor
from datetime import datetime, timedelta

from service import add_account, call, repeating, serving

GAUGES = 16_000
APPROVE = {"decision": "approve"}
DESIGN = {
    "capacity_m3s": 2.5,
    "drainage_area_ha": 36,
    "runoff_fraction": 0.5,
    "concentration_minutes": 60,
    "return_period_years": 4,
}


def run_sql(statements):
    subprocess.run(["psql", "-Xq", os.environ["DATABASE_URL"], "-c", statements], check=True)


def add_culvert(name, key=None):
    call(designer, "/culverts", {"road_id": 1, "gauge_id": 1, "name": name, "design": DESIGN}, 201, key=key)


def set_up():
    """Road 1 has an undersized culvert. The other gauges have no readings, and a culvert each."""
    storms = {datetime(2015 + at, 6, 1, 12): depth for at, depth in enumerate([30, 60, 10, 50, 20, 40])}
    hours = (datetime(2015, 1, 1) + timedelta(hours=at) for at in range(52_608))
    lines = "".join(f"{hour.isoformat()}Z,{storms.get(hour, 0)}\n" for hour in hours)
    call(technician, "/gauges", {"name": "Mill Creek", "interval_minutes": 60}, 201)
    call(technician, "/gauges/1/readings", f"starts_at,depth_mm\n{lines}".encode())
    call(designer, "/roads", {"name": "Route 9"}, 201)
    add_culvert("km 4")

    run_sql(f"""
        insert into gauge (name, interval_minutes) select n, 60 from generate_series(1, {GAUGES}) n;
        insert into road (name) select n from generate_series(1, {GAUGES // 20}) n;
        insert into culvert (road_id, gauge_id, name, {", ".join(DESIGN)})
          select 2 + n / 20, 2 + n, n, {", ".join(map(str, DESIGN.values()))}
          from generate_series(0, {GAUGES - 1}) n""")


def save(body, key=None):
    return call(designer, "/reports", body, 201, key=key)["id"]


def approve(report, key=None):
    assert call(reviewer, f"/reports/{report}/review", APPROVE, key=key)["status"] == "approved"


def seconds_for(request):
    began = time.monotonic()
    request()
    return time.monotonic() - began


def check_beside_small_reports():
    def sign_off(_):
        approve(save({"road_id": 1}))

    def redesign(turn):
        call(designer, "/culverts/1", {"design": {"capacity_m3s": (2400 - turn) / 1000}}, method="PATCH")
        sign_off(turn)

    # Other scripts share the machine, so this only rules out starting over again and again.
    most_seconds = 3 * seconds_for(lambda: save({})) + 5
    with repeating(redesign):
        assert seconds_for(lambda: save({})) < most_seconds
    report = save({})
    with repeating(sign_off):
        assert seconds_for(lambda: approve(report)) < most_seconds


def check_beside_keyed_writes():
    with repeating(lambda turn: add_culvert(f"keyed {turn}", key=f"culvert {turn}")):
        report = save({}, key="all roads")
    assert save({}, key="all roads") == report


def check_crowd_behind_approval():
    """More writes wait for an approval than the server has connections, and each is saved."""
    report = save({})
    with ThreadPoolExecutor(41) as pool:
        approval = pool.submit(call, reviewer, f"/reports/{report}/review", APPROVE, status=None)
        time.sleep(0.5)
        list(pool.map(add_culvert, [f"crowd {number}" for number in range(40)]))
        shown = call(designer, f"/reports/{report}")

    assert not shown["is_current"]
    if shown["report"]["status"] == "pending":
        assert approval.result().get("code") == "out_of_date"
    else:
        assert approval.result() == shown["report"]


def check_longest_report():
    """README.md says that a report can list about 100,000 culverts."""
    run_sql(f"""
        delete from culvert;
        insert into culvert (road_id, gauge_id, name, {", ".join(DESIGN)})
          select 1 + n % 500, 1, lpad(n::text, 30, 'x'), {", ".join(map(str, DESIGN.values()))}
          from generate_series(1, 100000) n""")
    approve(save({}))


with serving():
    technician, designer, reviewer = map(add_account, ["technician", "designer", "reviewer"])
    set_up()
    check_beside_small_reports()
    check_beside_keyed_writes()
    check_crowd_behind_approval()
    check_longest_report()
