#!/usr/bin/env python3
"""Traces ten years of a 1,000-cow herd, where every cow gets a feed additive each noon."""
import datetime

from helpers import run_status_and_quick_trace

COWS, DAYS = 1000, 3650

herd = [f"cow{n}" for n in range(COWS)]
with open("journal", "w") as journal:
    for n in range(DAYS):
        day = datetime.date(2017, 1, 1) + datetime.timedelta(n)
        print(f"milking am{n} {day}T06:00:00Z", *herd, file=journal)
        print(f"collection c{n} {day}T09:00:00Z", file=journal)
        print(f"milking pm{n} {day}T18:00:00Z", *herd, file=journal)
        noon = f"{day}T12:00:00Z"
        journal.writelines(f"dose d{n}-{cow} {noon} {cow} feed\n" for cow in herd)
    print("dose late 2026-12-01T12:00:00Z cow7 pen", file=journal)

hold = "held by dose late (pen) until 2026-12-02T12:00:00Z"
expected = [
    "1 collection affected",
    "collection c3622 at 2026-12-02T09:00:00Z",
    f"  cow7 in milking pm3621 at 2026-12-01T18:00:00Z, {hold}",
    f"  cow7 in milking am3622 at 2026-12-02T06:00:00Z, {hold}",
]

for period in ["0", "1h"]:
    with open("periods", "w") as periods:
        print(f"medicine feed {period}\nmedicine pen 24h", file=periods)
    status, trace = run_status_and_quick_trace()
    assert len(status) == COWS
    assert trace == expected
