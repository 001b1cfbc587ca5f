#!/usr/bin/env python3
"""Checks that holds which spoil no milk don't slow a trace, whatever kind they are.

Each farm is small to read, but has so many holds and milkings that a trace has no time to compare
each with each, whether of one cow or of one stretch of days.
"""
import itertools
import random

from helpers import collections_named, run_status_and_quick_trace, stamps_from

# How a cow is dosed each day. The lasting doses are in the second quarter of the farm's history, and
# she's out of the milking for as long as they hold her.
BRIEF = ["feed", "dip", "feed vet 2h"]
LASTING = ["slow", "tube", "unknown"]

stamp = stamps_from(1880)  # The longest history has to end in the past, or it would get warnings.


def draw_journal(rng, cows, days, own_entries):
    habits = {f"cow{n}": (BRIEF + LASTING)[n % 6] for n in range(cows)}
    quarter = days // 4
    back = {"slow": 3 * quarter, "tube": 3 * quarter, "unknown": days}
    lines = [f"birth b-{cow} {stamp(3 * quarter * 24)} {cow}" for cow in habits]
    for day in range(days):
        milked = [cow for cow, habit in habits.items() if not quarter <= day < back.get(habit, 0)]
        for hour in [6, 18]:
            at = stamp(day * 24 + hour)
            for group in milked if own_entries else [" ".join(milked)]:
                lines.append(f"milking m{len(lines)} {at} {group}")
        lines.append(f"collection c{day} {stamp(day * 24 + 20)}")
        at = stamp(day * 24 + rng.randrange(7, 17))
        for cow, habit in habits.items():
            if habit in BRIEF or quarter <= day < 2 * quarter:
                lines.append(f"dose d{len(lines)} {at} {cow} {habit}")
    return lines


rng = random.Random(1)
sizes = [(6, 48_000), (300, 400)]
for (cows, days), own_entries, shuffled in itertools.product(sizes, [False, True], [False, True]):
    print(f"{cows} cows, {days} days, {own_entries=}, {shuffled=}", flush=True)
    lines = draw_journal(rng, cows, days, own_entries)

    # Just one dose spoils milk, and its hold spans many of her others.
    first = rng.randrange(days // 2)
    lines.append(f"dose late {stamp(first * 24)} cow{rng.randrange(3)} slow")
    if shuffled:
        rng.shuffle(lines)
    with open("journal", "w") as journal:
        print(*lines, sep="\n", file=journal)
    with open("periods", "w") as periods:
        print("birth 0", "medicine feed 0", "medicine dip 1h", sep="\n", file=periods)
        print(f"medicine slow {days // 4}d", "medicine tube 0 calving 0", sep="\n", file=periods)

    # The status can take just a fraction of a second here, which is too short to measure well.
    _, trace = run_status_and_quick_trace(spare_seconds=1)
    spoiled = range(first, first + days // 4)
    assert collections_named(trace) == [f"c{day}" for day in spoiled]
    assert len(trace) == 1 + 3 * len(spoiled)
