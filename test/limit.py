#!/usr/bin/env python3
"""Replans a sales force a year on with half the usual moves, and checks the result independently.
After drift, it also replans with the key accounts protected.

To measure other sizes, pass the numbers of accounts, representatives and maps."""
import random
import sys
from collections import Counter
from statistics import median

from program import Run

ACCOUNTS, REPS, MAPS = map(int, sys.argv[1:]) if sys.argv[1:] else (2000, 25, 12)


class CheckedRun(Run):
    """A run whose plan keeps the rules and is balanced, with its moves and its travel."""

    def __init__(self, accounts, reps, *options):
        super().__init__(accounts, reps, *options, save=True)
        self.moves, self.travel, loads, owners = 0, 0, Counter(), {}
        for account, row in zip(accounts, self.rows):
            assert row["rep"] == account["rep"] or not account["locked"]
            assert owners.setdefault(account["customer"] or row["id"], row["rep"]) == row["rep"]
            self.moves += row["rep"] != account["rep"]
            self.travel += account["workload"] * float(row["km"])
            loads[row["rep"]] += account["workload"]

        work, team = sum(loads.values()), sum(rep["capacity"] for rep in reps)
        for rep in reps:
            share = work * rep["capacity"]
            assert abs(loads[rep["id"]] * team - share) * 20 <= share


def years(seed):
    """Yields the lists a year after a plan, for each kind of change. The maps are even or have
    cities, and the workloads are similar or uneven."""
    rng = random.Random(seed)
    cities = [(rng.uniform(30, 48), rng.uniform(-110, -80)) for _ in range(REPS // 2)]

    def place():
        if seed % 2:
            return {"lat": rng.uniform(35, 45), "lon": rng.uniform(-100, -85)}
        (lat, lon), spread = rng.choice(cities), rng.choice([0.4, 2])
        return {"lat": rng.gauss(lat, spread), "lon": rng.gauss(lon, spread)}

    def rep(name):
        return {"id": name, **place(), "capacity": rng.choice([8, 10, 12])}

    def workload():
        return rng.randint(0, 300) if seed % 4 < 2 else int(rng.lognormvariate(4.5, 0.9))

    reps = [rep(f"R{i}") for i in range(REPS)]
    accounts = [
        {
            "id": f"A{i}",
            **place(),
            "workload": workload(),
            "customer": f"C{i // 50}" if i % 50 < 3 else "",
            "rep": "",
            "locked": "",
        }
        for i in range(ACCOUNTS)
    ]
    for account, row in zip(accounts, CheckedRun(accounts, reps).rows):
        account["rep"] = row["rep"]
        account["locked"] = "yes" if row["rep"] != "R0" and rng.random() < 0.03 else ""

    # Each account drifts by about 30%, and each territory by about 5%.
    trends = {each["id"]: rng.gauss(0, 0.05) for each in reps}
    drifted = [
        {**each, "workload": round(each["workload"] * rng.lognormvariate(trends[each["rep"]], 0.3))}
        for each in accounts
    ]
    yield "drift", drifted, reps
    yield "leaver", accounts, reps[1:]
    yield "joiner", accounts, reps + [rep("New")]


def check_protection(accounts, reps, limit):
    """Protects the largest 5% of the accounts, with and without the limit."""
    cutoff = sorted(account["workload"] for account in accounts)[-ACCOUNTS // 20]
    keys = [at for at, account in enumerate(accounts) if account["workload"] >= cutoff]
    for options in [], ["--max-moves", limit]:
        protected = CheckedRun(accounts, reps, "--protect", cutoff, *options)
        assert all(protected.rows[at]["rep"] == accounts[at]["rep"] for at in keys)
        assert not options or protected.moves <= limit


results = {"drift": [], "leaver": [], "joiner": []}
for seed in range(MAPS):
    for change, accounts, reps in years(seed):
        usual = CheckedRun(accounts, reps)
        limited = CheckedRun(accounts, reps, "--max-moves", usual.moves // 2)
        assert limited.moves <= usual.moves // 2
        results[change].append((usual, limited))
        if change == "drift":
            check_protection(accounts, reps, usual.moves // 2)
    again = CheckedRun(accounts, reps, "--max-moves", usual.moves // 2)
    assert again.rows == limited.rows, "the same input gave a different plan"

for change, pairs in results.items():
    extra = [limited.travel / usual.travel - 1 for usual, limited in pairs]
    slower = median(limited.seconds / usual.seconds for usual, limited in pairs)
    print(
        f"{change}: usually {median(usual.moves for usual, _ in pairs):.0f} moves.",
        f"Half cost {median(extra):.1%} more travel, at worst {max(extra):.1%},",
        f"and took {slower:.1f} times as long.",
    )
    assert max(extra) <= 0.05

    # Unlike the time on the clock, this hardly depends on what else the machine is doing.
    assert median(limited.cpu_seconds / usual.cpu_seconds for usual, limited in pairs) <= 3
