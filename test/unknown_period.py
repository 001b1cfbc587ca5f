#!/usr/bin/env python3
"""Traces five years of a 100-cow herd, with no period for a medicine that each cow often gets."""
from helpers import run, stamps_from

COWS, DAYS = 100, 1825
stamp = stamps_from(2017)

# Every hundredth day, the whole herd is dosed before it's milked.
herd = sorted(f"cow{cow}" for cow in range(COWS))
open("periods", "w").close()
with open("journal", "w") as journal:
    for day in range(DAYS):
        if day % 100 == 0:
            for cow in herd:
                print(f"dose {cow}-{day} {stamp(day * 24 + 5)} {cow} pen", file=journal)
        print(f"milking m{day} {stamp(day * 24 + 6)}", *herd, file=journal)
        print(f"collection c{day} {stamp(day * 24 + 9)}", file=journal)

# Every truck and all the milk is named, but not again for each dose that the cow has ever had.
expected = [f"{DAYS:,} collections affected"]
for day in range(DAYS):
    expected.append(f"collection c{day} at {stamp(day * 24 + 9)}")
    milking = f"milking m{day} at {stamp(day * 24 + 6)}"
    for cow in herd:
        hold = f"dose {cow}-0 (pen) until its period is known"
        expected.append(f"  {cow} in {milking}, held by {hold}")

trace = run("trace")
assert len(trace) == len(expected), f"{len(trace)} lines, and not {len(expected)}"
assert trace == expected
