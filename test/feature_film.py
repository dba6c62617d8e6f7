#!/usr/bin/env python3
"""Plans a long film with the built program, follows its advice, and replays the printed plan.

The replay shares no code with the program, so it also covers the parser and the CSV writer.
"""
import argparse
import collections
import csv
import os
import random
import subprocess

SECOND = 10**9
MB = 10**6
PICTURES, SECONDS = 24000, 1001
POOL = 200 * MB

Drive = collections.namedtuple("Drive", "speed seek")  # in MB/s and ms
Clip = collections.namedtuple("Clip", "size drive")  # A frame's size is in MB.
Shot = collections.namedtuple("Shot", "clip first length start overlap")  # The clip may be BL.
Film = collections.namedtuple("Film", "drives clips shots")
Read = collections.namedtuple("Read", "drive clip frame start ready shown discard")


# Drawing a film


def draw_film(hours, chance_of_black=0):
    rng = random.Random(1)
    drives = {f"usb{n}": Drive(60 + 10 * n, 40 + 40 * n) for n in range(4)}
    drives["raid"] = Drive(900, 1)
    clips = {f"c{n}": Clip(rng.randint(1, 4), f"usb{n % 4}") for n in range(400)}

    shots = []
    end = unmixed = 0
    while end < hours * 3600 * 24:
        is_rapid = rng.random() < 0.2
        scene = rng.sample(sorted(clips), 3)
        for _ in range(rng.randint(5, 80) if is_rapid else rng.randint(1, 8)):
            length = rng.randint(1, 8) if is_rapid else rng.randint(24, 288)
            overlap = min(unmixed, length, rng.randint(1, 48)) if rng.random() < 0.15 else 0
            clip, first = rng.choice(scene), rng.randint(0, 300)
            if chance_of_black and shots and rng.random() < chance_of_black:
                clip = "BL"
            shots.append(Shot(clip, first, length, end - overlap, overlap))
            unmixed = length - overlap
            end += unmixed
    return Film(drives, clips, shots)


# Writing it as a timeline or an EDL


def equipment_lines(film):
    lines = [f"rate {PICTURES}/{SECONDS}", f"pool {POOL}B"]
    for name, drive in film.drives.items():
        lines.append(f"drive {name} {drive.speed}MB/s seek {drive.seek}ms")
    for name, clip in film.clips.items():
        lines.append(f"clip {name} {clip.size}MB on {clip.drive}")
    return lines


def shot_lines(film):
    lines = []
    for shot in film.shots:
        if shot.overlap:
            lines.append(f"dissolve {shot.overlap}")
        if shot.clip == "BL":
            lines.append(f"black {shot.length}")
        else:
            lines.append(f"shot {shot.clip} {shot.first}-{shot.first + shot.length - 1}")
    return lines


def timecode(frame):
    return f"{frame // 86400:02}:{frame // 1440 % 60:02}:{frame // 24 % 60:02}:{frame % 24:02}"


def frame_number(text):
    if ":" not in text:
        return int(text)
    hours, minutes, seconds, frames = map(int, text.split(":"))
    return ((hours * 60 + minutes) * 60 + seconds) * 24 + frames


def edl_line(event, shot, transition, start, stop):
    source, record = shot.first - shot.start, frame_number("09:59:58:00")
    times = (source + start, source + stop, record + start, record + stop)
    return f"{event % 1000:03} {shot.clip} V {transition} {' '.join(map(timecode, times))}\r\n"


def edl_lines(film):
    shots = film.shots
    end = shots[-1].start + shots[-1].length
    for event, shot in enumerate(shots):
        stop = shots[event + 1].start if event + 1 < len(shots) else end
        if shot.overlap:
            yield edl_line(event, shots[event - 1], "C", shot.start, shot.start)
            yield edl_line(event, shot, f"D {shot.overlap:03}", shot.start, stop)
        elif shot.clip != "BL" or stop == end:  # Other black is left as a gap.
            yield edl_line(event, shot, "C", shot.start, stop)


# Running the program


def run(timeline, expected_code, *options):
    command = [os.environ["PROGRAM"], *options]
    done = subprocess.run(command, input="\n".join(timeline), capture_output=True, text=True)
    assert done.returncode == expected_code, (done.returncode, done.stderr)
    return done.stdout


def suggested_copies(timeline, *options):
    report = run(timeline, 1, *options)
    assert "makes it smooth" in report, report
    return [line for line in report.splitlines() if line.startswith("  copy ")]


def plan_from_edl(film, equipment):
    """Returns the copies that are suggested for the film as an EDL, and its plan with them."""
    with open("cut.edl", "w", newline="") as edl:
        edl.writelines(edl_lines(film))
    copies = suggested_copies(equipment, "--edl", "cut.edl")
    plan = run(equipment + copies, 0, "--plan", "--edl", "cut.edl")
    assert plan == run(equipment + shot_lines(film) + copies, 0, "--plan"), "the EDL's plan differs"
    return copies, plan


# Replaying a smooth plan


def replay(film, copies, plan):
    reads = parse_reads(plan)
    check_drives(film, copies, reads)
    check_pool(film, reads)
    check_pictures(film, reads)


def parse_reads(plan):
    rows = list(csv.reader(plan.splitlines()))[1:]
    return [Read(drive, clip, *map(int, numbers)) for drive, clip, *numbers in rows]


def bytes_of(film, read):
    return film.clips[read.clip].size * MB


def start_of_playback(reads):
    return min(read.shown for read in reads)  # A drawn film never opens on black.


def check_drives(film, copies, reads):
    files = {name: [(0, float("inf"), clip.drive)] for name, clip in film.clips.items()}
    for _, clip, frames, _, drive in map(str.split, copies):
        files[clip].append((*map(frame_number, frames.split("-")), drive))

    heads = {}
    for read in reads:
        file = [file for file in files[read.clip] if file[0] <= read.frame <= file[1]][-1]
        assert file[2] == read.drive, "the frame is on another drive"

        drive = film.drives[read.drive]
        free_at, place = heads.get(read.drive, (0, None))
        seek_time = 0 if place == (read.clip, file, read.frame - 1) else drive.seek * 10**6
        transfer_time = read.ready - read.start - seek_time
        assert read.start >= free_at, "the drive is still busy"
        size = bytes_of(film, read)
        assert transfer_time * drive.speed * MB >= size * SECOND, "the read is too quick"
        heads[read.drive] = (read.ready, (read.clip, file, read.frame))


def check_pool(film, reads):
    changes = collections.Counter()
    for read in reads:
        changes[read.start] += bytes_of(film, read)
        changes[read.discard] -= bytes_of(film, read)

    held = 0
    for time in sorted(changes):
        held += changes[time]
        assert held <= POOL, "the pool overflows"


def check_pictures(film, reads):
    stays = collections.defaultdict(list)
    for read in reads:
        stays[read.clip, read.frame].append(read)

    shots = [shot for shot in film.shots if shot.clip != "BL"]
    showings = [(s.start + n, s.clip, s.first + n) for s in shots for n in range(s.length)]
    opening = start_of_playback(reads)
    for position, clip, frame in showings:
        appears, ends = (opening + n * SECONDS * SECOND // PICTURES for n in (position, position + 1))
        is_there = any(read.ready <= appears and ends <= read.discard for read in stays[clip, frame])
        assert is_there, f"picture {position} lacks frame {frame} of {clip}"

    assert len(reads) < len(showings), "no repeat was kept"


# The cases


def typed(hours):
    """The shots are typed in the timeline."""
    film = draw_film(hours)
    timeline = equipment_lines(film) + shot_lines(film)
    copies = suggested_copies(timeline)
    replay(film, copies, run(timeline + copies, 0, "--plan"))


def unweighed(hours):
    """The shots are typed, and spare copies are left in the advice, which is much quicker."""
    film = draw_film(hours)
    timeline = equipment_lines(film) + shot_lines(film)

    # Copies aren't weighed in a film of over 500,000 frames, and black at the end needs no reads.
    copies = suggested_copies(timeline + ["black 500000"])
    replay(film, copies, run(timeline + copies, 0, "--plan"))


def from_edl(hours):
    """The shots come from an EDL, and some are black."""
    film = draw_film(hours, chance_of_black=0.05)
    copies, plan = plan_from_edl(film, equipment_lines(film))
    replay(film, copies, plan)


def short_wait(hours):
    """The shots come from that EDL, and a wait cuts the filling short."""
    film = draw_film(hours, chance_of_black=0.05)
    equipment = equipment_lines(film) + ["wait 500ms"]
    copies, plan = plan_from_edl(film, equipment)
    replay(film, copies, plan)

    reads = parse_reads(plan)
    opening = start_of_playback(reads)
    assert opening == SECOND // 2, "playback doesn't start when the wait is over"
    filled = sum(bytes_of(film, read) for read in reads if read.ready <= opening)
    wanted = f"Pool:   200MB, filled to {filled * 100 // POOL}% in 500ms before playback"
    report = run(equipment + shot_lines(film) + copies, 0)
    assert report.splitlines()[2] == wanted, "the Pool line isn't true of the plan"


def main():
    cases = {case.__name__: case for case in (typed, unweighed, from_edl, short_wait)}
    parser = argparse.ArgumentParser(description=__doc__)
    parser.add_argument("case", choices=cases, nargs="?", default="typed")
    parser.add_argument("--hours", type=int, default=1)
    args = parser.parse_args()
    cases[args.case](args.hours)


if __name__ == "__main__":
    main()
