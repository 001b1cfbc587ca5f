#!/usr/bin/env python3
"""Runs the built program on ten years of a 1,000-cow herd, where each cow is tubed every year."""
from helpers import collections_named, run, stamps_from

COWS, YEARS = 1000, 10
DAYS = (YEARS + 1) * 365  # The last doses' holds run on into an eleventh year.
stamp = stamps_from(2015)

# The herd is milked at 06:00 and 18:00, and the truck comes at 09:00. Each cow is tubed at noon,
# and is back in the milking one day too soon. So two of her milkings leave with one truck.
herd = sorted(f"cow{n}" for n in range(COWS))
entries, holds = [], {}
dry = [set() for _ in range(2 * DAYS)]  # The cows who are left out of each milking.
spoiled = [[] for _ in range(DAYS)]  # The holds whose milk each truck takes.
for n, cow in enumerate(herd):
    for year in range(YEARS):
        day, tag = year * 365 + n % 365, f"{year}-{n}"

        # When she calves, how that's entered, any vet's period, and the day and reason of the end.
        calved, kind, vet, length, why = [
            (50, "birth", "", 58, ""),
            (70, "birth", "", 74, f", after birth k{tag}"),
            (60, "waiver", " vet 64d", 64, f", after waiver k{tag}"),
            (70, "birth", " vet 80d", 80, ", vet's period"),
        ][(n + year) % 4]
        start, end = stamp(day * 24 + 12), stamp((day + length) * 24 + 12)
        entries.append(f"dose d{tag} {start} {cow} cepravin{vet}")
        entries.append(f"{kind} k{tag} {stamp((day + calved) * 24 + 12)} {cow}")
        for milking in range(2 * day + 1, 2 * (day + length) - 1):
            dry[milking].add(cow)
        holds[cow] = (f"dose d{tag} (cepravin{why})", start, end)
        spoiled[day + length].append((cow, holds[cow]))

with open("periods", "w") as periods:
    print("birth 2d\nmedicine cepravin 58d calving 96h", file=periods)
with open("journal", "w") as journal:
    for day in range(DAYS):
        for half, name in enumerate(["am", "pm"]):
            milked = " ".join(cow for cow in herd if cow not in dry[2 * day + half])
            print(f"milking {name}{day} {stamp(day * 24 + 6 + 12 * half)} {milked}", file=journal)
        print(f"collection c{day} {stamp(day * 24 + 9)}", file=journal)
    print(*reversed(entries), sep="\n", file=journal)

days = [day for day in range(DAYS) if spoiled[day]]
expected = [f"{len(days):,} collections affected"]
for day in days:
    expected.append(f"collection c{day} at {stamp(day * 24 + 9)}")
    for milking, hour in [(f"pm{day - 1}", -6), (f"am{day}", 6)]:
        for cow, (dose, _, end) in spoiled[day]:
            milked = f"milking {milking} at {stamp(day * 24 + hour)}"
            expected.append(f"  {cow} in {milked}, held by {dose} until {end}")
assert run("trace") == expected

assert collections_named(run("trace", "--entry", "d5-0")) == [f"c{5 * 365 + 74}"]

expected = [f"{cow}: clear, after {dose} from {start} until {end}"
            for cow, (dose, start, end) in holds.items()]
assert run("status", "--at", stamp(DAYS * 24)) == expected
