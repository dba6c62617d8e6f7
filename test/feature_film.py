#!/usr/bin/env python3
"""Plans a long film with the built program, follows its advice, and replays the printed plan.

The replay shares no code with the program, so it also covers the parser and the CSV writer.
"""
import argparse
import collections
import csv
import os
import random
import subprocess

SECOND = 10**9
MB = 10**6
PICTURES, SECONDS = 24000, 1001
POOL = 200 * MB

parser = argparse.ArgumentParser()
parser.add_argument("hours", type=int, nargs="?", default=1)
parser.add_argument("--unweighed", action="store_true", help="leave spare copies in the advice")
parser.add_argument("--edl", action="store_true", help="add black, and give the shots as an EDL")
parser.add_argument("--wait", action="store_true", help="cut the filling short after 500ms")
args = parser.parse_args()

rng = random.Random(1)
drives = {f"usb{n}": (60 + 10 * n, 40 + 40 * n) for n in range(4)}  # MB/s, and ms to seek
drives["raid"] = (900, 1)
clips = {f"c{n}": (rng.randint(1, 4), f"usb{n % 4}") for n in range(400)}  # MB a frame, and drive

lines = [f"rate {PICTURES}/{SECONDS}", f"pool {POOL}B"]
lines += [f"drive {name} {speed}MB/s seek {seek}ms" for name, (speed, seek) in drives.items()]
lines += [f"clip {name} {size}MB on {drive}" for name, (size, drive) in clips.items()]
if args.wait:
    lines.append("wait 500ms")
equipment = list(lines)

Shot = collections.namedtuple("Shot", "clip first length start overlap")  # The clip may be BL.
shots = []
showings = []  # the position, clip and number of every frame on the screen
end = unmixed = 0
while end < args.hours * 3600 * 24:
    is_rapid = rng.random() < 0.2
    scene = rng.sample(sorted(clips), 3)
    for _ in range(rng.randint(5, 80) if is_rapid else rng.randint(1, 8)):
        length = rng.randint(1, 8) if is_rapid else rng.randint(24, 288)
        overlap = min(unmixed, length, rng.randint(1, 48)) if rng.random() < 0.15 else 0
        clip, first = rng.choice(scene), rng.randint(0, 300)
        if overlap:
            lines.append(f"dissolve {overlap}")
        if args.edl and shots and rng.random() < 0.05:
            clip = "BL"
            lines.append(f"black {length}")
        else:
            lines.append(f"shot {clip} {first}-{first + length - 1}")
            showings += [(end - overlap + n, clip, first + n) for n in range(length)]
        shots.append(Shot(clip, first, length, end - overlap, overlap))
        unmixed = length - overlap
        end += unmixed


def timecode(frame):
    return f"{frame // 86400:02}:{frame // 1440 % 60:02}:{frame // 24 % 60:02}:{frame % 24:02}"


def frame_number(text):
    if ":" not in text:
        return int(text)
    hours, minutes, seconds, frames = map(int, text.split(":"))
    return ((hours * 60 + minutes) * 60 + seconds) * 24 + frames


def edl_line(event, shot, transition, start, stop):
    source, record = shot.first - shot.start, frame_number("09:59:58:00")
    times = (source + start, source + stop, record + start, record + stop)
    return f"{event % 1000:03} {shot.clip} V {transition} {' '.join(map(timecode, times))}\r\n"


def edl_lines():
    for event, shot in enumerate(shots):
        stop = shots[event + 1].start if event + 1 < len(shots) else end
        if shot.overlap:
            yield edl_line(event, shots[event - 1], "C", shot.start, shot.start)
            yield edl_line(event, shot, f"D {shot.overlap:03}", shot.start, stop)
        elif shot.clip != "BL" or stop == end:  # Other black is left as a gap.
            yield edl_line(event, shot, "C", shot.start, stop)


def run(timeline, expected_code, *options):
    command = [os.environ["PROGRAM"], *options]
    done = subprocess.run(command, input="\n".join(timeline), capture_output=True, text=True)
    assert done.returncode == expected_code, (done.returncode, done.stderr)
    return done.stdout


if args.edl:
    with open("cut.edl", "w", newline="") as cut:
        cut.writelines(edl_lines())
    report = run(equipment, 1, "--edl", "cut.edl")
else:
    # Copies aren't weighed in a film of over 500,000 frames, and black at the end needs no reads.
    report = run(lines + ["black 500000"] if args.unweighed else lines, 1)
assert "makes it smooth" in report, report
copies = [line for line in report.splitlines() if line.startswith("  copy ")]
lines += copies

files = {name: [(0, float("inf"), drive)] for name, (_, drive) in clips.items()}
for _, clip, frames, _, drive in map(str.split, copies):
    files[clip].append((*map(frame_number, frames.split("-")), drive))

plan = run(lines, 0, "--plan")
if args.edl:
    assert run(equipment + copies, 0, "--plan", "--edl", "cut.edl") == plan, "the EDL's plan differs"

rows = list(csv.reader(plan.splitlines()))[1:]
heads, changes, stays = {}, collections.Counter(), collections.defaultdict(list)
for drive, clip, *numbers in rows:
    frame, start, ready, _, discard = map(int, numbers)
    size, (speed, seek) = clips[clip][0] * MB, drives[drive]
    file = [file for file in files[clip] if file[0] <= frame <= file[1]][-1]
    assert file[2] == drive, "the frame is on another drive"

    free_at, place = heads.get(drive, (0, None))
    seek_time = 0 if place == (clip, file, frame - 1) else seek * 10**6
    assert start >= free_at, "the drive is still busy"
    assert (ready - start - seek_time) * speed * MB >= size * SECOND, "the read is too quick"
    heads[drive] = (ready, (clip, file, frame))
    changes[start] += size
    changes[discard] -= size
    stays[clip, frame].append((ready, discard))

held = 0
for time in sorted(changes):
    held += changes[time]
    assert held <= POOL, "the pool overflows"

opening = min(int(row[5]) for row in rows)
for position, clip, frame in showings:
    appears, ends = (opening + n * SECONDS * SECOND // PICTURES for n in (position, position + 1))
    is_there = any(ready <= appears and ends <= discard for ready, discard in stays[clip, frame])
    assert is_there, f"picture {position} lacks frame {frame} of {clip}"

assert len(rows) < len(showings), "no repeat was kept"

if args.wait:
    assert opening == SECOND // 2, "playback doesn't start when the wait is over"
    filled = sum(clips[row[1]][0] * MB for row in rows if int(row[4]) <= opening)
    wanted = f"Pool:   200MB, filled to {filled * 100 // POOL}% in 500ms before playback"
    assert run(lines, 0).splitlines()[2] == wanted, "the Pool line isn't true of the plan"
