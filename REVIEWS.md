# Reviews

Both bugs below have since been fixed, and the owner has settled all six questions. README.md and
NOTES.md give today's rules.

## 2027-01-07, at e8f2241
I tried these on the built program, and found only the two bugs below.
- 12,000 drawn films with waits, dissolves, black, copies and up to four drives. I replayed each CSV
  with code of my own, and compared the `Pool:` line, the stall count and time, the seeks and the exit
  code with it. I pasted any advice, and gave the same shots as an EDL. All agreed.
- 4,000 more films, each with 30 or 36 pairs of pool and wait, to see whether more of either does harm.
- Waits at their edges, odd clip names, EDLs that were cut short, doubled or damaged, a folder and an
  endless file as input, a full disk as output, and the program piped into itself.
- Two-hour films of loops, freezes, reversed frames and long dissolves, with pools up to 128GB (at most
  about 2s each), ordinary two-hour cuts that need copies (at most 18s), and 25 million frames (5s).

### Bug 1: a picture line can be dropped without a word, and the film called smooth
This happens if its reel has a space and the second word begins with `A`, as in `CAM A` or
`Day1 Abuja`. Run `prefetch --edl cut.edl drives.timeline` with

    001  A001   V  C  00:00:00:00 00:00:04:00 01:00:00:00 01:00:04:00
    002  CAM A  V  C  00:00:00:00 00:00:04:00 01:00:04:00 01:00:08:00
    003  A001   V  C  00:00:10:00 00:00:14:00 01:00:08:00 01:00:12:00

and

    rate 25
    pool 20MB
    drive usb 100MB/s seek 10ms
    drive old 20MB/s seek 10ms
    clip A001 2MB on usb
    clip CAM_A 2MB on old

- **Right answer:** exit 2, naming EDL line 2. README.md says that a malformed picture line is refused,
  and this one is with `CAM B` as its reel. It's no sound line, since `V C` isn't a transition. Spelled
  `CAM_A`, the film has 87 stalls, of 5.160s in all.
- **What it did:** exit 0, "Smooth: the film plays without a stall.", with 300 pictures but only 200
  frames read. Event 002 is planned as black, and the CSV has no row for it. Without event 003, the
  film is reported as one shot of four seconds. That breaks rules 5 and 8 in NOTES.md.

### Bug 2 (slight): a panic if a dissolve runs past the last frame number
No real EDL is likely to have this timecode, which is frame 2,000,000,000. The timeline has `rate 25`,
`pool 20MB`, `drive usb 100MB/s seek 10ms`, `clip a 1MB on usb` and `clip b 1MB on usb`.

    001 a V C     22222:13:20:00 22222:13:20:00 01:00:00:00 01:00:00:00
    001 b V D 025 00:00:00:00 00:00:01:00 01:00:00:00 01:00:01:00

- **Right answer:** exit 2. NOTES.md says that a frame number over two billion is refused, and clip `a`
  runs on past it beneath the dissolve.
- **What it did:** exit 101, with the panic "the planner made an unsafe plan".

### For the owner to decide
1. **Should a picture line that doesn't begin with a digit be skipped?** Put a no-break space (as from an
   email) or a byte order mark (as from joining two files) before `002` in bug 1's EDL, spelled `CAM_A`.
   The line looks the same, but it's planned as black and the film is "Smooth". The EDL ticket said to
   skip "lines not named here", so I haven't counted it as a bug.
2. **Is it all right that a far larger pool can stall, with a wait?** NOTES.md warns only of a "slightly
   larger" one. This film is smooth with `pool 200MB`. With `pool 8GB` it has 3 stalls, of 7ms in all, and
   the advice is a new SSD, though the first plan would fit. I saw this with 6 of 4,000 films, which lost
   at most 21ms. One other film was smooth with a short wait, and lost 16ms with a longer one or none.

       rate 25
       wait 1s
       drive d0 60MB/s seek 40ms
       clip c0 2MB on d0
       clip c1 2MB on d0
       shot c0 745-788
       dissolve 32
       shot c1 1360-1391
       shot c0 180-268

3. **Should the report say when it hasn't left out spare copies?** Over 100 lines or 500,000 frames, it
   doesn't, as README.md says. A two-hour cut was told to copy 33 stretches (42.4GB). With `black 500000`
   at its end, which needs no reads, it was told to copy 82 (66GB), in the same words.

## 2027-01-07, again, at bfb1b8a
I looked where the review above didn't, and **found no new bug.** The code hasn't changed since, so its two
bugs stand. I tried these on the built program.
- The report's tables, for 6,000 drawn films at seven rates, half of them EDLs with `AX` names, wipes and
  sound. I worked out each row of rapid cuts and of stalls from the CSV, and the size of the copies. All agreed.
- Whether "Not smooth" misses an easy plan. Of 20,000 drawn films, 4,726 stalled. None of those was smooth
  with a simple planner of my own, a quarter of the pool or slower drives. A search for the worst case of
  question 2 above ended at films that lose only 45ms and 65ms with the larger pool.
- The pool before rapid cuts, in those that were smooth, with no wait and drives 30% faster than their
  clips. Four were under 85%. The lowest two (27% and 67%) follow a dissolve that the drive can't keep up with.
- Repeats in a pool that holds the whole film, with and without a wait. No frame was read twice.
- 40,000 timelines with extreme rates, sizes, speeds, seeks, waits and frame numbers. None panicked.
- Two-hour films with a wait and 25 to 96 copies to weigh, some with many repeats (at most about 30s).
  Also 180,000 stills, a time-lapse, four cameras intercut, 1,000 drives and 10,000 `copy` lines (under 2s each).
- Split edits, invisible characters in an EDL's clip names, and swapped, repeated or missing arguments.

### For the owner to decide
4. **Should two clips whose names become the same be refused?** `take 1.mov` and `take_1.mov` are taken for
   one clip, without a word, as are two files of one name in different folders. The EDL ticket's rule for
   names asks for this, but it can call a film smooth that isn't. With `rate 25`, `pool 200MB`,
   `drive usb 20MB/s seek 10ms` and `clip take_1.mov 2MB on usb`, this reads 100 frames and is "Smooth".
   With its second clip renamed, it reads 200 and has 35 stalls, of 2.090s in all.

       001  AX  V  C  00:00:00:00 00:00:04:00 01:00:00:00 01:00:04:00
       * FROM CLIP NAME: take 1.mov
       002  AX  V  C  00:00:00:00 00:00:04:00 01:00:04:00 01:00:08:00
       * FROM CLIP NAME: take_1.mov

5. **Is it all right to be told to copy 14 times what's needed?** README.md says only that "a different set
   may be smaller". For this one-hour take, on a drive that's 2% too slow, the advice is
   `copy a 3750-89999 to laptop` (211.3GB). That's one line, so none is spare. But 24 copies of 250 frames,
   one every 3,750 from frame 3500, make it smooth with 14.7GB.

       rate 25
       pool 200MB
       drive usb 60MB/s seek 15ms
       drive laptop 900MB/s seek 0.1ms
       clip a 2.45MB on usb
       shot a 0-89999

6. **Should a clip's name be allowed a direction mark,** such as the invisible U+200E? If an EDL's name has
   one, the program says that the timeline lacks `x\xe2\x80\x8ey.mov`. Listing that spelling gets the same
   message, and listing the real name gets "a name can't have a control character". So the EDL has to be
   edited, and neither message says so.
