#!/usr/bin/env python3
"""Weighs fifty copies for a two-hour film, with the built program.

Every spare copy is smaller than every needed one, so the needed ones are weighed the most often.
"""
import os
import subprocess

lines = ["rate 25", "pool 60MB", "drive usb 55MB/s seek 20ms", "drive laptop 900MB/s seek 0.1ms"]
for n in range(25):
    lines += [f"clip vows{n} 1MB on usb", f"shot vows{n} 0-6859"]
    lines += [f"shot vows{n} {first}-{first + 9}" for first in range(7000, 7400, 100)]

    # The drive can't keep up with the first of these, which makes the start of the second late too.
    lines += [f"clip aerial{n} 4MB on usb", f"shot aerial{n} 0-199"]
    lines += [f"clip market{n} 2MB on usb", f"shot market{n} 0-99"]

# The owner will wait for about 30s. This leaves room for a slow and busy machine.
done = subprocess.run(
    [os.environ["PROGRAM"]], input="\n".join(lines), capture_output=True, text=True, timeout=90
)
assert done.returncode == 1, (done.returncode, done.stderr)
assert "02:00:00:00 long" in done.stdout, done.stdout
assert done.stdout.endswith(
    "Copying 25 stretches (20GB) makes it smooth.\nAdd these lines to the timeline:\n"
    + "".join(f"  copy aerial{n} 0-199 to laptop\n" for n in range(25))
), done.stdout
