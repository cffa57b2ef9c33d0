#!/usr/bin/env python3
"""Checks that the built program isn't far slower on an awkward list than on a plain one."""
import os
import random
import resource
import subprocess

ACCOUNTS = 100_000

# Work that grows with the square of a territory's size takes up to 40 times as long.
SLOWEST = 15


def seconds(seed, reps, band, chained=0, heavy=0):
    """Returns the CPU time for a list in which chains have the part `chained` of the accounts, and
    one account has `heavy` of a share."""
    rng = random.Random(seed)

    def place():
        return f"{rng.uniform(30, 48):.5f},{rng.uniform(-122, -72):.5f}"

    with open("reps.csv", "w") as file:
        file.write("id,lat,lon,capacity\n")
        file.writelines(f"R{i},{place()},1\n" for i in range(reps))
    with open("accounts.csv", "w") as file:
        file.write("id,lat,lon,workload,customer\n")
        file.write(f"H,{place()},{heavy * 15.5 * ACCOUNTS / reps:.0f},\n")
        for i in range(ACCOUNTS):
            customer = f"C{rng.randrange(reps - 1)}" if rng.random() < chained else ""
            file.write(f"A{i},{place()},{rng.uniform(1, 30):.2f},{customer}\n")

    command = [os.environ["PROGRAM"], "accounts.csv", "reps.csv", "--band", str(band)]
    before = resource.getrusage(resource.RUSAGE_CHILDREN).ru_utime
    subprocess.run(command, check=True, stdout=subprocess.DEVNULL)
    return resource.getrusage(resource.RUSAGE_CHILDREN).ru_utime - before


def check(**shape):
    ratio = seconds(**shape) / plain
    assert ratio <= SLOWEST, f"{shape} took {ratio:.0f} times as long as a plain list"


plain = seconds(seed=0, reps=4, band=5)

# Each of these has large territories, and a customer whose rounding leaves much to repair.
for seed in range(2):
    for reps in [2, 4]:
        check(seed=seed, reps=reps, band=5, chained=0.45)
        check(seed=seed, reps=reps, band=1, heavy=0.9)
