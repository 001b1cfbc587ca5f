#!/usr/bin/env python3
"""Checks that an answer that couldn't be written doesn't pass for one with no cow on hold."""
import os
import subprocess

from helpers import command_line

with open("periods", "w") as periods:
    print("birth 4d", file=periods)
with open("journal", "w") as journal:
    print("birth b1 2027-01-01T00:00:00Z daisy", file=journal)
    print("milking m1 2027-01-01T06:00:00Z daisy", file=journal)

for command in ["status", "trace"]:
    # This end of a pipe is only open for reading, so every write to it fails.
    reader, _ = os.pipe()
    done = subprocess.run(command_line(command), stdout=reader, stderr=subprocess.PIPE, text=True)
    assert done.returncode == 3, done
    assert done.stderr.startswith("milk: output was lost: "), done

# A warning that couldn't be written changes neither the answer nor the exit code.
with open("journal", "a") as journal:
    print("collection c1 9027-01-01T09:00:00Z", file=journal)
reader, writer = os.pipe()
os.close(reader)
done = subprocess.run(command_line("trace"), stdout=subprocess.PIPE, stderr=writer, text=True)
assert done.returncode == 0 and done.stdout.startswith("1 collection affected\n"), done
