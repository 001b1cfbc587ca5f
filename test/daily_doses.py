#!/usr/bin/env python3
"""Traces ten years of a 1,000-cow herd, where every cow gets a feed additive each noon."""
import datetime
import os
import resource
import subprocess

COWS, DAYS = 1000, 3650


def run(command, cpu_seconds):
    """Returns the lines printed and the processor time, which a busy machine hardly changes."""
    def limit():
        resource.setrlimit(resource.RLIMIT_CPU, (cpu_seconds, cpu_seconds))

    before = os.times()
    args = [os.environ["PROGRAM"], command, "periods", "journal"]
    done = subprocess.run(args, capture_output=True, text=True, preexec_fn=limit)
    used = sum(os.times()[2:4]) - sum(before[2:4])
    assert done.returncode >= 0, f"{command} was stopped after {used:.0f} s"
    assert (done.returncode, done.stderr) == (0, ""), done.stderr
    return done.stdout.splitlines(), used


herd = [f"cow{n}" for n in range(COWS)]
with open("journal", "w") as journal:
    for n in range(DAYS):
        day = datetime.date(2017, 1, 1) + datetime.timedelta(n)
        print(f"milking am{n} {day}T06:00:00Z", *herd, file=journal)
        print(f"collection c{n} {day}T09:00:00Z", file=journal)
        print(f"milking pm{n} {day}T18:00:00Z", *herd, file=journal)
        noon = f"{day}T12:00:00Z"
        journal.writelines(f"dose d{n}-{cow} {noon} {cow} feed\n" for cow in herd)
    print("dose late 2026-12-01T12:00:00Z cow7 pen", file=journal)

hold = "held by dose late (pen) until 2026-12-02T12:00:00Z"
expected = [
    "1 collection affected",
    "collection c3622 at 2026-12-02T09:00:00Z",
    f"  cow7 in milking pm3621 at 2026-12-01T18:00:00Z, {hold}",
    f"  cow7 in milking am3622 at 2026-12-02T06:00:00Z, {hold}",
]

for period in ["0", "1h"]:
    with open("periods", "w") as periods:
        print(f"medicine feed {period}\nmedicine pen 24h", file=periods)
    status, seconds = run("status", 120)
    assert len(status) == COWS
    assert run("trace", int(4 * seconds) + 1)[0] == expected
