#!/usr/bin/env python3
"""Condenses a busy operator's year with $PROGRAM, and expands the tables without its help."""
import csv
import os
import random
import subprocess
from collections import Counter, defaultdict
from datetime import date, datetime, timedelta

from helpers import condense

LANDINGS = [f"L{n}" for n in range(30)]
DROP_OFF_ONLY = {"L3", "L11"}
ON_REQUEST = {"L3", "L7", "L20"}
WEEKDAYS = "monday tuesday wednesday thursday friday saturday sunday".split()


def make_sailings():
    """Each is (date, route, calls), and a call is (landing, arrival, departure, picks up)."""
    rng = random.Random(1)
    for line in range(12):
        stops = rng.sample(LANDINGS, 8)
        for day in (date(2027, 1, 1) + timedelta(n) for n in range(365)):
            headway = 30 if day.weekday() == 6 else 15 if day.month in (6, 7, 8) else 20
            # The last boat is in by 02:00, so a change of the clocks affects none of them.
            for start in range(5 * 60 + line, 24 * 60 + 40, headway):
                boats = rng.choices([0, 1, 2], [3, 995, 2])[0]
                leg = 9 if 8 * 60 <= start < 10 * 60 else 7
                is_late = start >= 23 * 60
                calls = tuple(
                    (stop, start + at * leg - 1, start + at * leg,
                     stop not in DROP_OFF_ONLY and not (is_late and at > 4))
                    for at, stop in enumerate(stops))
                yield from [(day, f"Line {line}", calls)] * boats


def write_inputs(sailings):
    def clock(minute):
        return f"{minute // 60 % 24}:{minute % 60:02}"

    with open("landings.csv", "w") as out:
        out.write("landing,name,latitude,longitude,boarding,request\n")
        for stop in LANDINGS:
            word = "drop-off" if stop in DROP_OFF_ONLY else ""
            out.write(f"{stop},{stop},45.4,12.3,{word},{'yes' if stop in ON_REQUEST else ''}\n")
    with open("sailings.csv", "w") as out:
        out.write("date,route,sailing,landing,arrival,departure,boarding\n")
        for number, (day, route, calls) in enumerate(sailings):
            for stop, arrival, departure, picks_up in calls:
                word = "" if picks_up or stop in DROP_OFF_ONLY else "drop-off"
                out.write(f"{day},{route},{number},{stop},{clock(arrival)},{clock(departure)},{word}\n")


def table(name):
    with open(f"feed/{name}.txt", newline="") as file:
        return list(csv.DictReader(file))


def expand():
    def seconds(text):
        h, m, s = map(int, text.split(":"))
        return h * 3600 + m * 60 + s

    def read_date(text):
        return datetime.strptime(text, "%Y%m%d").date()

    days, stop_times, starts = defaultdict(set), defaultdict(list), defaultdict(list)
    for row in table("calendar"):
        first, last = read_date(row["start_date"]), read_date(row["end_date"])
        span = (first + timedelta(n) for n in range((last - first).days + 1))
        days[row["service_id"]] = {day for day in span if row[WEEKDAYS[day.weekday()]] == "1"}
    for row in table("calendar_dates"):
        change = {"1": set.add, "2": set.remove}[row["exception_type"]]
        change(days[row["service_id"]], read_date(row["date"]))
    for row in table("stop_times"):
        pickup, drop_off = ("2", "3") if row["stop_id"] in ON_REQUEST else ("0", "0")
        assert row["pickup_type"] in (pickup, "1") and row["drop_off_type"] == drop_off
        stop_times[row["trip_id"]].append(row)
    for row in table("frequencies"):
        assert row["exact_times"] == "1"
        starts[row["trip_id"]] += range(
            seconds(row["start_time"]), seconds(row["end_time"]), int(row["headway_secs"]))
    for trip in table("trips"):
        rows = sorted(stop_times[trip["trip_id"]], key=lambda row: int(row["stop_sequence"]))
        first = seconds(rows[0]["departure_time"])
        for start in starts[trip["trip_id"]] or [first]:
            calls = tuple(
                (row["stop_id"], (seconds(row["arrival_time"]) - first + start) / 60,
                 (seconds(row["departure_time"]) - first + start) / 60, row["pickup_type"] != "1")
                for row in rows)
            yield from ((day, trip["route_id"], calls) for day in days[trip["service_id"]])


sailings = list(make_sailings())
write_inputs(sailings)
condense("feed")
assert Counter(expand()) == Counter(sailings), "the tables hold other sailings"
assert len(table("trips")) < len(sailings) / 100, "the tables are barely condensed"

# The program's own expansion is a list that condenses to the same tables.
with open("expanded.csv", "w") as expanded:
    subprocess.run([os.environ["PROGRAM"], "expand", "feed"], stdout=expanded, check=True)
condense("again", "expanded.csv")
subprocess.run(["diff", "-rq", "feed", "again"], check=True)
