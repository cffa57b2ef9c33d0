"""Writes the two lists and runs the built program on them, for the scripts beside this file."""
import csv
import os
import resource
import subprocess
import time


def write(name, rows):
    """Each row is a dict from a column's name to its value."""
    with open(name, "w", encoding="utf-8", newline="") as file:
        writer = csv.DictWriter(file, rows[0].keys())
        writer.writeheader()
        writer.writerows(rows)


class Run:
    """A run that has to end with one of `exit_codes`. With `save`, `rows` is what --out saved."""

    def __init__(self, accounts, reps, *options, save=False, exit_codes=(0,)):
        write("accounts.csv", accounts)
        write("reps.csv", reps)
        command = [os.environ["PROGRAM"], "accounts.csv", "reps.csv", *map(str, options)]
        if save:
            command += ["--out", "plan.csv"]

        started, before = time.monotonic(), resource.getrusage(resource.RUSAGE_CHILDREN)
        ran = subprocess.run(command, stdout=subprocess.PIPE, encoding="utf-8")
        after = resource.getrusage(resource.RUSAGE_CHILDREN)
        self.seconds = time.monotonic() - started
        self.user_seconds = after.ru_utime - before.ru_utime
        self.cpu_seconds = self.user_seconds + after.ru_stime - before.ru_stime

        assert ran.returncode in exit_codes, f"{command} exited with {ran.returncode}"
        self.exit_code, self.report = ran.returncode, ran.stdout
        if save:
            with open("plan.csv", encoding="utf-8-sig", newline="") as file:
                self.rows = list(csv.DictReader(file))
