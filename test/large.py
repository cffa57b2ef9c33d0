#!/usr/bin/env python3
"""Plans a national sales force with the built program, and checks the result independently."""
import random
from collections import Counter, defaultdict
from math import asin, cos, radians, sin, sqrt

from program import Run

ACCOUNTS, REPS = 20_000, 100
rng = random.Random(1)
cities = [(rng.uniform(30, 48), rng.uniform(-122, -72)) for _ in range(40)]


def place():
    lat, lon = rng.choice(cities)
    spread = rng.choice([0.3, 3])
    return {"lat": rng.gauss(lat, spread), "lon": rng.gauss(lon, spread)}


def km(a, b):
    north, east = radians(a["lat"] - b["lat"]), radians(a["lon"] - b["lon"])
    shrink = cos(radians(a["lat"])) * cos(radians(b["lat"]))
    return 2 * 6371.0088 * asin(sqrt(sin(north / 2) ** 2 + shrink * sin(east / 2) ** 2))


def plan(accounts, *options):
    run = Run(accounts, reps, "--band", 2, *options, save=True)
    return run.report, run.rows


reps = [{"id": f"R{i}", **place(), "capacity": rng.choice([2000, 4000])} for i in range(REPS)]
accounts = [
    {
        "id": f"A{i}",
        **place(),
        "workload": 1 + int(rng.lognormvariate(2, 1)),
        "customer": f"C{i // 50}" if i % 50 < 3 else "",
        "rep": f"R{rng.randrange(REPS + 5)}" if i % 25 else f"R{rng.randrange(REPS)}",
        "locked": "no" if i % 25 else "yes",
    }
    for i in range(ACCOUNTS)
]

report, rows = plan(accounts)
assert report.startswith("Balanced")
assert [row["id"] for row in rows] == [account["id"] for account in accounts]

loads, owners, moved = Counter(), {}, []
for account, row in zip(accounts, rows):
    loads[row["rep"]] += account["workload"]
    if account["customer"]:
        assert owners.setdefault(account["customer"], row["rep"]) == row["rep"]
    if row["rep"] != account["rep"]:
        assert account["locked"] == "no"
        moved.append(account["id"])

work, team = sum(loads.values()), sum(rep["capacity"] for rep in reps)
assert set(loads) == {rep["id"] for rep in reps}


def fits(rep, load):
    return abs(load * team - work * rep["capacity"]) * 50 <= work * rep["capacity"]


for rep in reps:
    assert fits(rep, loads[rep["id"]])

# A customer that could have stayed, with both sides in the band, saves 2% of the typical distance.
by_id, customers, optional = {rep["id"]: rep for rep in reps}, defaultdict(list), 0
margin = 0.02 * sum(min(km(rep, account) for rep in reps) for account in accounts) / ACCOUNTS
for account, row in zip(accounts, rows):
    customers[account["customer"] or account["id"], row["rep"]].append(account)
for (_, new), branches in customers.items():
    old, size = branches[0]["rep"], sum(branch["workload"] for branch in branches)
    if old == new or old not in by_id or any(branch["rep"] != old for branch in branches):
        continue
    if fits(by_id[old], loads[old] + size) and fits(by_id[new], loads[new] - size):
        optional += 1
        saved = sum(b["workload"] * (km(by_id[old], b) - km(by_id[new], b)) for b in branches)
        assert saved >= margin * size
assert optional > 100

listed = report.split("Accounts that change hands")[1].split("\n\n")[0].splitlines()[2:]
assert [line.split()[0] for line in listed] == moved

assert plan(accounts) == (report, rows), "the same input gave a different plan"

# Planning again, with the new plan as today's, leaves almost everything where it is.
planned = [{**account, "rep": row["rep"]} for account, row in zip(accounts, rows)]
report, rows = plan(planned)
assert report.startswith("Balanced")
assert sum(row["rep"] != row["previous_rep"] for row in rows) < ACCOUNTS / 100

# A cut-off that no account reaches changes nothing, and one of 0 leaves everything where it is.
assert plan(planned, "--protect", "1e12")[1] == rows
report, rows = plan(planned, "--protect", "0")
assert f"({ACCOUNTS // 25} locked, {ACCOUNTS - ACCOUNTS // 25} protected)" in report
assert all(row["rep"] == row["previous_rep"] for row in rows)

# Dormant accounts that are with their nearest bases stay there, whatever the handicaps.
dormant = [
    {"id": f"D{i}", **place(), "workload": 0, "customer": "", "locked": "no"} for i in range(2000)
]
for account in dormant:
    account["rep"] = min(reps, key=lambda rep: km(rep, account))["id"]
report, rows = plan(accounts + dormant)
assert report.startswith("Balanced")
assert [row["rep"] for row in rows[ACCOUNTS:]] == [account["rep"] for account in dormant]

# Two of those that are branches of one customer go to the nearer holder, within the margin, or to
# someone who saves it on both. Each branch spells the customer's name differently.
for at, account in enumerate(dormant):
    account["customer"] = f"Dormant\u00a0{at // 2}" if at % 2 else f"dormant  {at // 2}"
report, rows = plan(accounts + dormant)
nearest_km = [min(km(rep, account) for rep in reps) for account in accounts + dormant]
margin, strangers = 0.02 * sum(nearest_km) / len(nearest_km), 0
for at in range(0, len(dormant), 2):
    pair, new = dormant[at : at + 2], rows[ACCOUNTS + at]["rep"]
    assert rows[ACCOUNTS + at + 1]["rep"] == new
    holders = {branch["rep"] for branch in pair}
    away = {name: sum(km(by_id[name], branch) for branch in pair) / 2 for name in holders | {new}}
    saved = min(away[name] for name in holders) - away[new]
    assert saved > -margin if new in holders else saved >= margin
    strangers += new not in holders
assert strangers > 10
