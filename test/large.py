#!/usr/bin/env python3
"""Runs the built program on ten years of a 1,000-cow herd, whose doses are all entered last."""
import datetime
import os
import subprocess

COWS, DAYS = 1000, 3650


def stamp(hour):
    moment = datetime.datetime(2017, 1, 1) + datetime.timedelta(hours=hour)
    return moment.strftime("%Y-%m-%dT%H:%M:%SZ")


def run(command, *options):
    args = [os.environ["PROGRAM"], command, "periods", "journal", *options]
    return subprocess.run(args, check=True, stdout=subprocess.PIPE, text=True).stdout.splitlines()


def named(lines):
    return [line.split()[1] for line in lines if line.startswith("collection ")]


# The herd is milked at 06:00 and 18:00, and the truck comes at 09:00. Every tenth day, 100 cows get
# a 24-hour dose at noon. That spoils two milkings, and both leave with the next day's truck.
dose_days = range(0, DAYS, 10)
herd = " ".join(f"cow{cow}" for cow in range(COWS))
with open("periods", "w") as periods:
    print("medicine pen 24h", file=periods)
with open("journal", "w") as journal:
    for day in range(DAYS):
        print(f"milking am{day} {stamp(day * 24 + 6)} {herd}", file=journal)
        print(f"collection c{day} {stamp(day * 24 + 9)}", file=journal)
        print(f"milking pm{day} {stamp(day * 24 + 18)} {herd}", file=journal)
    for day in dose_days:
        for n in range(100):
            cow = (day * 10 + n) % COWS
            print(f"dose d{day}-{n} {stamp(day * 24 + 12)} cow{cow} pen", file=journal)

trace = run("trace")
assert named(trace) == [f"c{day + 1}" for day in dose_days]
assert sum(line.startswith("  ") for line in trace) == len(dose_days) * 100 * 2
assert named(run("trace", "--entry", "d2000-7")) == ["c2001"]

status = run("status", "--at", stamp(2000 * 24 + 18))
assert {line.split(":")[0] for line in status if ": HELD" in line} == {f"cow{n}" for n in range(100)}
assert sum(": clear" in line for line in status) == COWS - 100
