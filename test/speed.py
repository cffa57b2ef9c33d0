#!/usr/bin/env python3
"""Checks that the built program isn't far slower on an awkward list than on a plain one."""
import random

from program import Run

ACCOUNTS = 100_000

# Work that grows with the square of a territory's size takes up to 40 times as long.
SLOWEST = 15


def seconds(seed, reps, band, chained=0, heavy=0):
    """Returns the CPU time for a list in which chains have the part `chained` of the accounts, and
    one account has `heavy` of a share."""
    rng = random.Random(seed)

    def place():
        return {"lat": f"{rng.uniform(30, 48):.5f}", "lon": f"{rng.uniform(-122, -72):.5f}"}

    team = [{"id": f"R{i}", **place(), "capacity": 1} for i in range(reps)]
    heavy_workload = f"{heavy * 15.5 * ACCOUNTS / reps:.0f}"
    accounts = [{"id": "H", **place(), "workload": heavy_workload, "customer": ""}]
    for i in range(ACCOUNTS):
        customer = f"C{rng.randrange(reps - 1)}" if rng.random() < chained else ""
        site, workload = place(), f"{rng.uniform(1, 30):.2f}"
        accounts.append({"id": f"A{i}", **site, "workload": workload, "customer": customer})
    return Run(accounts, team, "--band", band).user_seconds


def check(**shape):
    ratio = seconds(**shape) / plain
    assert ratio <= SLOWEST, f"{shape} took {ratio:.0f} times as long as a plain list"


plain = seconds(seed=0, reps=4, band=5)

# Each of these has large territories, and a customer whose rounding leaves much to repair.
for seed in range(2):
    for reps in [2, 4]:
        check(seed=seed, reps=reps, band=5, chained=0.45)
        check(seed=seed, reps=reps, band=1, heavy=0.9)
