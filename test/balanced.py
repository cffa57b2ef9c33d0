#!/usr/bin/env python3
"""Checks that the built program balances drawn lists of the kinds that trades between neighbors
can't mend. An account is (lat, lon, workload, rep, locked), and a representative (lat, lon,
capacity)."""
import random

from program import Run


def named(columns, rows):
    return [dict(zip(columns.split(), (at, *row))) for at, row in enumerate(rows)]


def is_balanced(reps, accounts, *options):
    lists = named("id lat lon workload rep locked", accounts), named("id lat lon capacity", reps)
    return Run(*lists, *options, exit_codes=(0, 1)).exit_code == 0


def two_offices(seed):
    """Each office has more people than a territory has neighbors, and its accounts are at or near
    its door. The smaller one has a little more work than its team can hold."""
    rng = random.Random(seed)
    reps, accounts = [], []
    band, per_rep, spread = rng.choice([2, 3, 5]), rng.uniform(8, 15), rng.choice([0, 0, 0, 0.05])
    for lon, team, count in [
        (-90, rng.randint(21, 30), per_rep),
        (-80, rng.randint(13, 20), per_rep * (1 + band * rng.uniform(0.015, 0.04))),
    ]:
        reps += [(40, lon, 100)] * team
        for _ in range(int(team * count)):
            site = rng.gauss(40, spread), rng.gauss(lon, spread)
            accounts.append((*site, 1 + len(accounts) % 30, "", ""))
    return reps, accounts, "--band", band


def half_timers(seed, teams, sizes):
    """Each half-timer has one or two accounts that are too much for them. Exchanging those for the
    small ones of a full-timer balances everyone exactly, once any strays are returned. Also returns
    how many moves that is."""
    rng = random.Random(seed)
    team, largest = rng.choice(teams), rng.choice(sizes)
    halves = rng.randint(1, min(4, team // 2))
    reps = [
        (rng.uniform(38, 43), rng.uniform(-92, -82), 100 if at < halves else 200)
        for at in range(team)
    ]
    accounts, moves = [], 0

    def add(rep, workloads, locked=""):
        lat, lon, _ = reps[rep]
        for workload in workloads:
            accounts.append((rng.gauss(lat, 0.5), rng.gauss(lon, 0.5), workload, rep, locked))
        return len(workloads)

    def small(work):
        workloads = []
        while sum(workloads) < work:
            workloads.append(min(work - sum(workloads), rng.randint(1, largest)))
        return workloads

    for half in range(halves):
        big, full = rng.randint(108, 190), halves + half
        moves += add(half, rng.choice([[big], [big], [big // 2, big - big // 2]]))
        moves += add(full, small(100))
        add(full, small(200 - big), rng.choice(["", "yes"]))
    for rep in range(2 * halves, team):
        locked, large = rng.choice([(0, 0), (0, 70), (0, 190), (50, 140), (120, 0)])
        add(rep, [locked], "yes")
        add(rep, [large] + small(200 - locked - large))

    strays = rng.choice([0, 0, 0.1])
    for at, (*site, workload, _, locked) in enumerate(accounts):
        if workload <= 40 and not locked and rng.random() < strays:
            accounts[at] = (*site, workload, rng.randrange(team), "")
            moves += 1
    return (reps, accounts, "--band", rng.choice([2, 5, 5, 10, 15])), moves


missed = [seed for seed in range(100) if not is_balanced(*two_offices(seed))]
assert not missed, f"two offices weren't balanced for seeds {missed}"

missed = []
for seed in range(200):
    run, moves = half_timers(seed, teams=[2, 3, 4, 6, 10, 25], sizes=[1, 1, 3, 10, 20, 40])
    for limit in "100%", moves * 5 // 4 + 1, 2 * moves:
        if not is_balanced(*run, "--max-moves", limit):
            missed.append((seed, limit))
assert not missed, f"half-timers weren't balanced for these seeds and limits: {missed}"

# On a short list, the accounts that make up for a large one aren't small either.
runs = [half_timers(seed, teams=[2, 3, 4], sizes=[60, 100])[0] for seed in range(500)]
missed = [seed for seed, run in enumerate(runs) if not is_balanced(*run)]
assert not missed, f"short lists weren't balanced for seeds {missed}"
