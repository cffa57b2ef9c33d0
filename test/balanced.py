#!/usr/bin/env python3
"""Checks that the built program balances drawn lists of the kinds that trades between neighbors
can't mend. An account is (lat, lon, workload, rep, locked), and a representative (lat, lon,
capacity)."""
import os
import random
import subprocess


def is_balanced(reps, accounts, *options):
    for name, header, rows in [
        ("reps.csv", "id,lat,lon,capacity", reps),
        ("accounts.csv", "id,lat,lon,workload,rep,locked", accounts),
    ]:
        with open(name, "w") as file:
            print(header, file=file)
            for at, row in enumerate(rows):
                print(at, *row, sep=",", file=file)

    command = [os.environ["PROGRAM"], "accounts.csv", "reps.csv", *map(str, options)]
    code = subprocess.run(command, stdout=subprocess.DEVNULL).returncode
    assert code in (0, 1)
    return code == 0


def two_offices(seed):
    """Each office has more people than a territory has neighbors, and its accounts are at or near
    its door. The smaller one has a little more work than its team can hold."""
    rng = random.Random(seed)
    reps, accounts = [], []
    band, per_rep, spread = rng.choice([2, 3, 5]), rng.uniform(8, 15), rng.choice([0, 0, 0, 0.05])
    for lon, team, count in [
        (-90, rng.randint(21, 30), per_rep),
        (-80, rng.randint(13, 20), per_rep * (1 + band * rng.uniform(0.015, 0.04))),
    ]:
        reps += [(40, lon, 100)] * team
        for _ in range(int(team * count)):
            site = rng.gauss(40, spread), rng.gauss(lon, spread)
            accounts.append((*site, 1 + len(accounts) % 30, "", ""))
    return reps, accounts, "--band", band


missed = [seed for seed in range(100) if not is_balanced(*two_offices(seed))]
assert not missed, f"two offices weren't balanced for seeds {missed}"
