# Reviews

## 2027-01-07, at e8f2241
I tried these on the built program, and found only the two bugs below.
- 12,000 drawn films with waits, dissolves, black, copies and up to four drives. I replayed each CSV
  with code of my own, and compared the `Pool:` line, the stall count and time, the seeks and the exit
  code with it. I pasted any advice, and gave the same shots as an EDL. All agreed.
- 4,000 more films, each with 30 or 36 pairs of pool and wait, to see whether more of either does harm.
- Waits at their edges, odd clip names, EDLs that were cut short, doubled or damaged, a folder and an
  endless file as input, a full disk as output, and the program piped into itself.
- Two-hour films of loops, freezes, reversed frames and long dissolves, with pools up to 128GB (at most
  about 2s each), ordinary two-hour cuts that need copies (at most 18s), and 25 million frames (5s).

### Bug 1: a picture line can be dropped without a word, and the film called smooth
This happens if its reel has a space and the second word begins with `A`, as in `CAM A` or
`Day1 Abuja`. Run `prefetch --edl cut.edl drives.timeline` with

    001  A001   V  C  00:00:00:00 00:00:04:00 01:00:00:00 01:00:04:00
    002  CAM A  V  C  00:00:00:00 00:00:04:00 01:00:04:00 01:00:08:00
    003  A001   V  C  00:00:10:00 00:00:14:00 01:00:08:00 01:00:12:00

and

    rate 25
    pool 20MB
    drive usb 100MB/s seek 10ms
    drive old 20MB/s seek 10ms
    clip A001 2MB on usb
    clip CAM_A 2MB on old

- **Right answer:** exit 2, naming EDL line 2. README.md says that a malformed picture line is refused,
  and this one is with `CAM B` as its reel. It's no sound line, since `V C` isn't a transition. Spelled
  `CAM_A`, the film has 87 stalls, of 5.160s in all.
- **What it did:** exit 0, "Smooth: the film plays without a stall.", with 300 pictures but only 200
  frames read. Event 002 is planned as black, and the CSV has no row for it. Without event 003, the
  film is reported as one shot of four seconds. That breaks rules 5 and 8 in NOTES.md.

### Bug 2 (slight): a panic if a dissolve runs past the last frame number
No real EDL is likely to have this timecode, which is frame 2,000,000,000. The timeline has `rate 25`,
`pool 20MB`, `drive usb 100MB/s seek 10ms`, `clip a 1MB on usb` and `clip b 1MB on usb`.

    001 a V C     22222:13:20:00 22222:13:20:00 01:00:00:00 01:00:00:00
    001 b V D 025 00:00:00:00 00:00:01:00 01:00:00:00 01:00:01:00

- **Right answer:** exit 2. NOTES.md says that a frame number over two billion is refused, and clip `a`
  runs on past it beneath the dissolve.
- **What it did:** exit 101, with the panic "the planner made an unsafe plan".

### For the owner to decide
1. **Should a picture line that doesn't begin with a digit be skipped?** Put a no-break space (as from an
   email) or a byte order mark (as from joining two files) before `002` in bug 1's EDL, spelled `CAM_A`.
   The line looks the same, but it's planned as black and the film is "Smooth". The EDL ticket said to
   skip "lines not named here", so I haven't counted it as a bug.
2. **Is it all right that a far larger pool can stall, with a wait?** NOTES.md warns only of a "slightly
   larger" one. This film is smooth with `pool 200MB`. With `pool 8GB` it has 3 stalls, of 7ms in all, and
   the advice is a new SSD, though the first plan would fit. I saw this with 6 of 4,000 films, which lost
   at most 21ms. One other film was smooth with a short wait, and lost 16ms with a longer one or none.

       rate 25
       wait 1s
       drive d0 60MB/s seek 40ms
       clip c0 2MB on d0
       clip c1 2MB on d0
       shot c0 745-788
       dissolve 32
       shot c1 1360-1391
       shot c0 180-268

3. **Should the report say when it hasn't left out spare copies?** Over 100 lines or 500,000 frames, it
   doesn't, as README.md says. A two-hour cut was told to copy 33 stretches (42.4GB). With `black 500000`
   at its end, which needs no reads, it was told to copy 82 (66GB), in the same words.
