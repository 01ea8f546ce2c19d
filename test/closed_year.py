#!/usr/bin/env python3
"""Runs $PROGRAM on a year with 2,000 closures, and on the same year retyped without its help."""
import random
import resource
import subprocess
from collections import Counter, defaultdict
from datetime import date, datetime, time, timedelta

from helpers import condense

LANDINGS = [f"L{n}" for n in range(30)]
ROUTES = [f"Line {n}" for n in range(4)]
ALLOWS = {"both": {"on", "off"}, "pick-up": {"on"}, "drop-off": {"off"}, "neither": set()}
WORDS = {frozenset(allowed): word for word, allowed in ALLOWS.items()}
MINUTE = timedelta(minutes=1)
rng = random.Random(1)


def make_sailings():
    """Each is (date, route, calls), and a call is (landing, arrival, departure, what it allows)."""
    for line, route in enumerate(ROUTES):
        stops = rng.sample(LANDINGS, 8)
        for day in (date(2027, 1, 1) + timedelta(n) for n in range(365)):
            # The last boat is in by 02:00, so none calls while the clocks change.
            for start in range(6 * 60 + line, 24 * 60 + 20, 20):
                leaves = datetime.combine(day, time()) + start * MINUTE
                yield day, route, [
                    (stop, leaves + (7 * at - 2) * MINUTE, leaves + 7 * at * MINUTE, {"on", "off"})
                    for at, stop in enumerate(stops)]


def make_closures():
    """Each is (landing, route, from, until, boarding). The first two last for months."""
    closures = [("L1", "", datetime(2027, 2, 1), datetime(2027, 11, 15), "drop-off"),
                ("", "Line 2", datetime(2026, 12, 1), datetime(2027, 4, 1), "both")]
    while len(closures) < 2000:
        begins = datetime(2027, 1, 1) + rng.randrange(365 * 24 * 60) * MINUTE
        ends = begins + rng.randrange(2 * 60, 6 * 60) * MINUTE
        if not any(f"{at:%m-%d %H}" in ("03-28 02", "10-31 02") for at in (begins, ends)):
            closures.append((rng.choice(LANDINGS + [""] * 5), rng.choice(ROUTES + [""] * 12),
                             begins, ends, rng.choice(list(ALLOWS))))
    return closures


def write_list(name, sailings):
    with open(name, "w") as out:
        out.write("date,route,sailing,landing,arrival,departure,boarding\n")
        for number, (day, route, calls) in enumerate(sailings):
            for stop, arrival, departure, allowed in calls:
                times = f"{arrival.hour}:{arrival.minute:02},{departure.hour}:{departure.minute:02}"
                out.write(f"{day},{route},{number},{stop},{times},{WORDS[frozenset(allowed)]}\n")


def has_ride(calls):
    return any("on" in first[3] and "off" in later[3]
               for at, first in enumerate(calls) for later in calls[at + 1:])


def close(sailings, closures):
    """Edits the sailings, and returns the report's lines about that."""
    by_day, lines = defaultdict(list), []
    for sailing in sailings:
        by_day[sailing[0]].append(sailing)
    for line, (landing, only_route, begins, ends, word) in enumerate(closures, 2):
        covered = Counter()
        for n in range(-1, (ends.date() - begins.date()).days + 1):
            for _, route, calls in by_day[begins.date() + timedelta(n)]:
                is_covered = False
                for stop, arrival, departure, allowed in calls:
                    if landing in ("", stop) and only_route in ("", route):
                        for action, at in (("off", arrival), ("on", departure)):
                            if begins <= at < ends:
                                is_covered = True
                                allowed -= {action} - ALLOWS[word]
                if is_covered:
                    covered[route] += 1
        total = sum(covered.values())
        counts = ", ".join(f"{count:,} on {route}" for route, count in sorted(covered.items()))
        lines.append(f"Closure closures.csv:{line} covers {total:,} sailing{'s' * (total != 1)}"
                     + (f": {counts}." if total else "."))
    stranded = [2 + 8 * at for at, sailing in enumerate(sailings) if not has_ride(sailing[2])]
    return lines + [f"Check {len(stranded):,} sailings that closures leave with no ride, "
                    f"first at sailings.csv:{stranded[0]}."]


def timed_condense(out, listing, *more):
    """Returns the report's lines, and the seconds of processor time that the run took."""
    def used():
        return sum(resource.getrusage(resource.RUSAGE_CHILDREN)[:2])

    before = used()
    report = condense(out, listing, more=more)
    return report.splitlines(), used() - before


sailings, closures = list(make_sailings()), make_closures()
assert len(sailings) >= 80_000
with open("landings.csv", "w") as out:
    out.write("landing,name,latitude,longitude,boarding\n")
    out.writelines(f"{stop},{stop},45.4,12.3,\n" for stop in LANDINGS)
with open("closures.csv", "w") as out:
    out.write("landing,route,from,until,boarding\n")
    for landing, route, begins, ends, word in closures:
        out.write(f"{landing},{route},{begins:%F %R},{ends:%F %R},{word}\n")
write_list("sailings.csv", sailings)
closure_lines = close(sailings, closures)
write_list("retyped.csv", sailings)

opening_lines, _ = timed_condense("retyped", "retyped.csv")
plain_times, closed_times = [], []
for _ in range(5):
    plain_times.append(timed_condense("plain", "sailings.csv")[1])
    report, seconds = timed_condense("closed", "sailings.csv", "--closures", "closures.csv")
    closed_times.append(seconds)

subprocess.run(["diff", "-rq", "closed", "retyped"], check=True)
assert report == opening_lines + closure_lines, "the report has other lines"

# The best of several runs is compared, since the machine may be busy with other tests.
print(f"{min(plain_times):.2f} s with no closures, and {min(closed_times):.2f} s with them")
assert min(closed_times) <= 2 * min(plain_times), "closures take too long"
