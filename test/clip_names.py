#!/usr/bin/env python3
"""Puts every character in a reel and in an AX name, and lists the clips as the refusal spells them."""
import os
import subprocess

LINE_BREAKS = "\n\r\v\f\x85\u2028\u2029"
EQUIPMENT = "rate 25\npool 1GB\ndrive ssd 1GB/s seek 0ms\n"


def run(lines, *args):
    timeline = (EQUIPMENT + lines).encode()
    return subprocess.run([os.environ["PROGRAM"], *args], input=timeline, capture_output=True)


def check(characters, uses_ax):
    names = [f"{at}-{characters[at:at + 1000]}.mov" for at in range(0, len(characters), 1000)]
    with open("cut.edl", "w", encoding="utf-8") as cut:
        for event, name in enumerate(names):
            record = " ".join(f"01:{at // 60:02}:{at % 60:02}:00" for at in (event, event + 1))
            cut.write(f"{event} {'AX' if uses_ax else name} V C 00:00:00:00 00:00:01:00 {record}\n")
            cut.write(f"* FROM CLIP NAME: {name}\n")

    opening, _, listed = run("", "--edl", "cut.edl").stderr.decode().partition("shows: ")
    assert opening == f"prefetch: the timeline lacks {len(names):,} clips that the EDL ", opening
    clips = listed.removesuffix("\n").split(", ")
    supplied = run("".join(f"clip {clip} 1MB on ssd\n" for clip in clips), "--edl", "cut.edl")
    assert supplied.returncode == 0, supplied.stderr[:200]

    # A character changes only if a timeline's name can't have it, and then it becomes one _.
    for name, clip in zip(names, clips):
        assert len(clip) == len(name), ascii(clip)
        for written, spelled in zip(name, clip):
            if spelled != written:
                typed = run(f"clip x{written}y 1MB on ssd\nshot x{written}y 0-0\n")
                assert spelled == "_" and typed.returncode == 2, ascii(written)


codes = [*range(0xD800), *range(0xE000, 0x110000)]
everything = "".join(chr(code) for code in codes if chr(code) not in LINE_BREAKS)
check(everything, uses_ax=True)
check(everything.replace(" ", "").replace("\t", ""), uses_ax=False)
