#!/usr/bin/env python3
"""Runs the built server on the largest files and a large inventory, from loading to approval.

Its answers are compared with a plain model in exact fractions, which shares no code with it.
"""
import math
import os
import random
import time
from bisect import bisect_left
from collections import namedtuple
from concurrent.futures import ThreadPoolExecutor
from datetime import datetime, timedelta
from fractions import Fraction
from functools import cache
from itertools import accumulate

from service import add_account, call, repeating, serving

MAX_SPAN = 1_100_000
START = datetime(2010, 1, 1)
YEARS = range(2010, 2021)
CULVERTS = int(os.environ.get("CULVERTS", 1000))
ROADS = CULVERTS // 25

rng = random.Random(1)


def as_csv(readings, interval):
    lines = (
        f"{(START + timedelta(minutes=at * interval)).isoformat()}Z,{tenths // 10}.{tenths % 10}\n"
        for at, tenths in enumerate(readings)
        if tenths is not None
    )
    return ("starts_at,depth_mm\n" + "".join(lines)).encode()


def slots_of(year):
    return range(*((datetime(y, 1, 1) - START) // timedelta(minutes=5) for y in (year, year + 1)))


def make_record():
    """Returns 5-minute readings, with gaps in and around storms, all through 2017, for weeks of 2013,
    and on each day of 2014."""
    readings = [0] * MAX_SPAN
    for _ in range(1500):
        start, peak = rng.randrange(MAX_SPAN - 100), rng.randrange(2, 120)
        for at in range(start, start + rng.randrange(1, 100)):
            readings[at] = None if rng.random() < 0.02 else rng.randrange(peak)
    for at in slots_of(2013)[20_000:32_000]:
        readings[at] = None
    for at in slots_of(2014)[287::288]:
        readings[at] = None
    for at in slots_of(2017):
        if rng.random() < 0.02:
            readings[at] = None
    cloudburst = slots_of(2011)[50_000]
    readings[cloudburst : cloudburst + 5] = [None, 900, 900, 900, None]
    new_year = slots_of(2016).start
    readings[new_year - 6 : new_year + 6] = [200] * 12
    return readings


RECORD = make_record()
RAIN_BEFORE = [0, *accumulate(tenths or 0 for tenths in RECORD)]
PRESENT_BEFORE = [0, *accumulate(tenths is not None for tenths in RECORD)]
GAPS = [at for at, tenths in enumerate([*RECORD, None]) if tenths is None]

Run = namedtuple("Run", "tenths size start")


def is_usable(year):
    slots = slots_of(year)
    present = PRESENT_BEFORE[min(slots.stop, MAX_SPAN)] - PRESENT_BEFORE[slots.start]
    return Fraction(present, len(slots)) >= Fraction(9, 10)


def run_from(start, width):
    """Returns the run that lasts until the next gap, or for `width` readings."""
    end = min(start + width, GAPS[bisect_left(GAPS, start)])
    return Run(RAIN_BEFORE[end] - RAIN_BEFORE[start], end - start, start)


@cache
def model_runs(minutes):
    width, heaviest = minutes // 5, {}
    for year in filter(is_usable, YEARS):
        runs = [run_from(start, width) for start in slots_of(year)]
        if any(run.size == width for run in runs):
            heaviest[year] = max(runs, key=lambda run: (run.tenths, run.size, -run.start))
    return heaviest


def model_maxima(minutes):
    return {year: run.tenths for year, run in model_runs(minutes).items()}


def is_quick(design):
    return design["concentration_minutes"] < 5


def model_minutes(design):
    return 5 if is_quick(design) else design["concentration_minutes"] // 5 * 5


def model_storm(minutes, period):
    """Returns the depth in tenths of a millimeter."""
    ranked = sorted(model_maxima(minutes).values(), reverse=True)
    rank, part = divmod(Fraction(len(ranked) + 1, period), 1)
    return math.ceil(ranked[rank - 1] * (1 - part) + ranked[rank] * part)


def model_excess(design, tenths):
    """Returns the flow less the capacity in m³/s, if this much rain falls in the culvert's duration."""
    intensity = Fraction(tenths, 10) * 60 / model_minutes(design)
    flow = design["runoff_fraction"] * intensity * design["drainage_area_ha"] / 360
    return Fraction(math.ceil(flow * 1000), 1000) - design["capacity_m3s"]


def model_assessment(design):
    """Returns the verdict, with the excess or the reason that there's none."""
    minutes, period = model_minutes(design), design["return_period_years"]
    if design["concentration_minutes"] > 1440:
        return "unassessed", "longer_than_a_day"
    years = len(model_maxima(minutes))
    if is_quick(design):
        if years >= 2 and (least := model_excess(design, model_storm(5, min(period, years)))) > 0:
            return "undersized", least
        return "unassessed", "gauge_too_coarse"
    if period > years:
        if years >= 2 and (least := model_excess(design, model_storm(minutes, years))) > 0:
            return "undersized", least
        return "unassessed", "record_too_short"
    excess = model_excess(design, model_storm(minutes, period))
    if excess > 0:
        return "undersized", excess
    if set(model_maxima(minutes)) != set(filter(is_usable, YEARS)):
        return "unassessed", "gaps_too_frequent"
    return "adequate", excess


def model_rating(design):
    _, reason = model_assessment({**design, "return_period_years": math.inf})
    if reason in ("gauge_too_coarse", "longer_than_a_day"):
        return {"unrated": reason}
    minutes = model_minutes(design)
    maxima = model_maxima(minutes)
    if len(maxima) < 2:
        return {"unrated": "record_too_short"}
    demands = [model_demand(design, period) for period in range(2, len(maxima) + 1)]
    carried = [demand for demand in demands if demand["excess_m3s"] <= 0]
    failed = [demand for demand in demands if demand["excess_m3s"] > 0]
    if is_quick(design):
        carried, failed = [], [{**demand, "at_least": True} for demand in failed]
    left_out = [year for year in YEARS if is_usable(year) and year not in maxima]
    return {
        "rated": {
            "minutes": minutes,
            "years_of_record": len(maxima),
            "carries": carried[-1] if carried and not left_out else None,
            "fails_at": failed[0] if failed else None,
            "overflow_years": [year for year in sorted(maxima) if model_excess(design, maxima[year]) > 0],
            "excluded_years": [year for year in YEARS if not is_usable(year)],
            "years_without_window": left_out,
        }
    }


def model_demand(design, period):
    minutes, capacity = model_minutes(design), design["capacity_m3s"]
    tenths = model_storm(minutes, period)
    excess = model_excess(design, tenths)
    return {
        "storm": {
            "minutes": minutes,
            "return_period_years": period,
            "depth_mm": Fraction(tenths, 10),
            "intensity_mm_per_hour": round(Fraction(tenths, 10) * 60 / minutes, 1),
        },
        "flow_m3s": capacity + excess,
        "excess_m3s": excess,
        "percent_of_capacity": math.ceil((capacity + excess) / capacity * 100),
    }


def check_rainfall(technician):
    call(technician, "/gauges", {"name": "Mill Creek", "interval_minutes": 5}, 201)
    assert call(technician, "/gauges/1/readings", as_csv(RECORD, 5))["added"] == PRESENT_BEFORE[-1]
    for minutes in (5, 35, 60, 1440):
        shown = call(technician, f"/gauges/1/maxima?minutes={minutes}")
        assert {row["year"]: row["depth_mm"] * 10 for row in shown["maxima"]} == model_maxima(minutes)
        for row in shown["maxima"]:
            run = model_runs(minutes)[row["year"]]
            assert row["starts_at"] == f"{(START + timedelta(minutes=run.start * 5)).isoformat()}.000Z"
            assert row["covered_minutes"] == run.size * 5
        assert shown["excluded_years"] == [2013, 2020]
    call(technician, "/gauges/1/storm?minutes=60&return_period_years=10", status=422)


def check_costliest_file(technician):
    call(technician, "/gauges", {"name": "Deluge", "interval_minutes": 1}, 201)
    call(technician, "/gauges/2/readings", as_csv([20_000] * MAX_SPAN, 1))
    whole_day = call(technician, "/gauges/2/table")["rows"][-1]
    assert whole_day["storms"][0]["depth_mm"] == 2000 * 1440
    call(technician, "/gauges/2/readings", as_csv([0] + [None] * (MAX_SPAN - 1) + [0], 1), 413)


def check_load_beside_feed(technician):
    """A long file is saved while another gauge reports its readings one at a time."""
    archive = call(technician, "/gauges", {"name": "Archive", "interval_minutes": 1}, 201)["id"]
    live = call(technician, "/gauges", {"name": "Live", "interval_minutes": 5}, 201)["id"]
    long_file = as_csv([1] * MAX_SPAN, 1)

    def report_reading(turn):
        assert call(technician, f"/gauges/{live}/readings", as_csv([None] * turn + [1], 5))["added"] == 1

    with repeating(report_reading):
        assert call(technician, f"/gauges/{archive}/readings", long_file)["added"] == MAX_SPAN


def check_reads_during_load(technician):
    """One line has two years of 1-minute readings summarized again, and nobody else waits for that."""
    waits = []

    def seconds_for(path, body=None):
        began = time.monotonic()
        call(technician, path, body)
        return time.monotonic() - began

    with repeating(lambda _: waits.append(seconds_for("/gauges"))):
        load = seconds_for("/gauges/2/readings?replace=true", b"starts_at,depth_mm\n2011-01-01T00:00:00Z,0")
    assert max(waits) < load / 3, (max(waits), load)


def check_report(designer, reviewer):
    for road in range(ROADS):
        call(designer, "/roads", {"name": f"Route {road}"}, 201)
    inventory = [
        {
            "road_id": rng.randint(1, ROADS),
            "gauge_id": 1,
            "name": f"km {number}",
            "design": {
                "capacity_m3s": rng.randint(1, 20_000) / 1000,
                "drainage_area_ha": rng.randint(1, 20_000) / 100,
                "runoff_fraction": rng.randint(0, 1000) / 1000,
                "concentration_minutes": rng.choice([3, 5, 9, 37, 60, 64, 1439, 1440, 1441]),
                "return_period_years": rng.randint(2, 10),
            },
        }
        for number in range(CULVERTS)
    ]
    with ThreadPoolExecutor(4) as pool:
        culverts = list(pool.map(lambda new: call(designer, "/culverts", new, 201), inventory))

    # A whole day's storm leaves out 2014. Some culverts overflow in it, and some don't.
    whole_day = [model_assessment(c["design"]) for c in culverts if c["design"]["concentration_minutes"] == 1440]
    assert ("unassessed", "gaps_too_frequent") in whole_day
    assert any(verdict == "undersized" for verdict, _ in whole_day)

    # No storm is as rare as 10 years. Some such culverts are known to fail, and some aren't.
    too_rare = [model_assessment(c["design"]) for c in culverts if c["design"]["return_period_years"] == 10]
    assert ("unassessed", "record_too_short") in too_rare
    assert any(verdict == "undersized" for verdict, _ in too_rare)

    # Some culverts drain in under a reading. Some of those overflow in its storm, and some don't.
    quick = [model_assessment(c["design"]) for c in culverts if is_quick(c["design"])]
    assert ("unassessed", "gauge_too_coarse") in quick
    assert any(verdict == "undersized" for verdict, _ in quick)

    call(designer, "/reports", {}, 201)
    call(reviewer, "/reports/1/review", {"decision": "approve"})
    report = call(designer, "/reports/1")
    assert report["is_current"] and report["findings"] == call(designer, "/undersized")
    assert len(report["findings"]["roads"]) == ROADS

    for listed in report["findings"]["roads"]:
        road_id = listed["road"]["id"]
        model = {c["id"]: model_assessment(c["design"]) for c in culverts if c["road_id"] == road_id}
        unassessed = sorted((key, why) for key, (verdict, why) in model.items() if verdict == "unassessed")
        undersized = sorted(
            (-excess, key) for key, (verdict, excess) in model.items() if verdict == "undersized"
        )
        assert [(row["culvert"]["id"], row["reason"]) for row in listed["unassessed"]] == unassessed
        assert [
            (-row["demand"]["excess_m3s"], row["culvert"]["id"]) for row in listed["undersized"]
        ] == undersized
        assert listed["adequate_count"] == len(model) - len(unassessed) - len(undersized)
        for row in listed["undersized"]:
            design, demand = row["culvert"]["design"], row["demand"]
            period, years = design["return_period_years"], len(model_maxima(model_minutes(design)))
            shown = demand["storm"]["return_period_years"], demand.get("at_least", "absent")
            assert shown == (min(period, years), True if period > years or is_quick(design) else "absent")

    check_ranking(report["findings"]["roads"])
    check_ratings(reviewer, culverts)


def check_ratings(reader, culverts):
    page = call(reader, "/ratings")
    items = page["items"]
    while page.get("next"):
        page = call(reader, f"/ratings?after={page['next']}")
        items += page["items"]
    assert [item["culvert"] for item in items] == sorted(culverts, key=lambda culvert: culvert["id"])
    for item in items:
        assert item["rating"] == model_rating(item["culvert"]["design"]), item


def check_ranking(roads):
    def excesses(listed):
        return [row["demand"]["excess_m3s"] for row in listed["undersized"]]

    everywhere = [excess for listed in roads for excess in excesses(listed)]
    for listed in roads:
        ranks = [1 + sum(other > excess for other in everywhere) for excess in excesses(listed)]
        assert [row["rank"] for row in listed["undersized"]] == ranks

    order = [(-max(excesses(listed), default=0), listed["road"]["name"]) for listed in roads]
    assert order == sorted(order)


with serving():
    technician = add_account("technician")
    check_rainfall(technician)
    check_costliest_file(technician)
    check_load_beside_feed(technician)
    check_report(add_account("designer"), add_account("reviewer"))

with serving(STET_CORES="1"):
    check_reads_during_load(technician)
