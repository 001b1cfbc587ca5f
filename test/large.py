#!/usr/bin/env python3
"""Runs the built program on ten years of a 1,000-cow herd, whose doses are all entered last.

It checks the whole farm's trace, one dose's trace and the status. Then it adds to the files, to
check at this size too that:
- milking times only add the `back in` lines to the status
- a herd list that lacks cows gets a line for each of them, and no answer
- neither a full herd list nor the warning of a future date changes the trace
"""
from helpers import attempt, collections_named, run, stamps_from

COWS, DAYS = 1000, 3650
stamp = stamps_from(2017)

# The herd is milked at 06:00 and 18:00, and the truck comes at 09:00. Every tenth day, 100 cows get
# a 24-hour dose at noon. That spoils two milkings, and both leave with the next day's truck.
dose_days = range(0, DAYS, 10)
herd = " ".join(f"cow{cow}" for cow in range(COWS))
with open("periods", "w") as periods:
    print("medicine pen 24h", file=periods)
with open("journal", "w") as journal:
    for day in range(DAYS):
        print(f"milking am{day} {stamp(day * 24 + 6)} {herd}", file=journal)
        print(f"collection c{day} {stamp(day * 24 + 9)}", file=journal)
        print(f"milking pm{day} {stamp(day * 24 + 18)} {herd}", file=journal)
    for day in dose_days:
        for n in range(100):
            cow = (day * 10 + n) % COWS
            print(f"dose d{day}-{n} {stamp(day * 24 + 12)} cow{cow} pen", file=journal)

trace = run("trace")
assert collections_named(trace) == [f"c{day + 1}" for day in dose_days]

# Every cow is dosed in turn, so this checks every place on a milking's line.
expected = [f"{len(dose_days)} collections affected"]
for day in dose_days:
    expected.append(f"collection c{day + 1} at {stamp(day * 24 + 33)}")
    dosed = sorted((f"cow{(day * 10 + n) % COWS}", f"d{day}-{n}") for n in range(100))
    for milking, hour in [(f"pm{day}", 18), (f"am{day + 1}", 30)]:
        milked, end = stamp(day * 24 + hour), stamp(day * 24 + 36)
        for cow, dose in dosed:
            hold = f"dose {dose} (pen) until {end}"
            expected.append(f"  {cow} in milking {milking} at {milked}, held by {hold}")
assert trace == expected

assert collections_named(run("trace", "--entry", "d2000-7")) == ["c2001"]

status = run("status", "--at", stamp(2000 * 24 + 18))
assert {line.split(":")[0] for line in status if ": HELD" in line} == {f"cow{n}" for n in range(100)}
assert sum(": clear" in line for line in status) == COWS - 100

# With a milking at every minute of the day, the status gains a line for each held cow, and no more.
# Those holds end at noon in UTC. The traces below are with these times too.
minutes = [f"{minute // 60:02}:{minute % 60:02}" for minute in range(24 * 60)]
with open("periods", "a") as periods:
    print("milkings", *minutes, "+13:45", file=periods)
back_in = f"  back in at the 01:45 milking on {stamp(2002 * 24)[:10]}"
with_milkings = []
for line in status:
    with_milkings += [line, back_in] if line.startswith("  dose ") else [line]
assert run("status", "--at", stamp(2000 * 24 + 18)) == with_milkings

# With just one cow listed, each of the others gets a line.
with open("periods", "a") as periods:
    print("herd cow0", file=periods)
others = sorted(herd.split()[1:])
errors = [f"milk: {cow} isn't in the herd, but milking am0 names her" for cow in others]
assert attempt("trace") == (1, [], errors)

# Neither the whole list nor a warning, which is by the real clock, changes the trace.
with open("periods", "a") as periods:
    print("herd", *others, file=periods)
with open("journal", "a") as journal:
    print("collection slip 9026-01-01T09:00:00Z", file=journal)
warning = "milk: warning: collection slip is dated in the future, at 9026-01-01T09:00:00Z"
assert attempt("trace") == (0, expected, [warning])
