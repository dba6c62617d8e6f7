# Notes

## Open questions about the spec
SPEC.md is a short brief. These are the choices that matter most, for the owner to confirm.
- **What does a read cost?** A frame takes its size over the drive's speed, and one seek as well
  unless the drive's previous read was the frame just before it in the same file. A drive that pauses
  keeps its place. Each drive reads one frame at a time, and drives don't slow each other down.
- **May playback wait to start?** Yes. It starts once the pool has been filled, and that wait isn't a stall.
- **How full is "full" before rapid cuts?** As full as the planner finds that the drives can make it,
  and an idle drive starts early to fill it. Smooth playback comes first, so a busy drive may leave it
  part full. The report gives the figure for each run, which is also low if little of the film is left.
- **What does a stall do?** The screen keeps its last picture, outside the pool, until the late one
  is ready. No picture is dropped, so all that follows is shown later.
- **Is the pool one block of memory?** It's counted in bytes, as if it were paged. The plan gives no addresses.
- **Do a clip's frames differ in size?** No. For a codec whose frames vary, give the largest.
- **How soon is "soon" for a repeat?** When all that comes between fits in the pool. So a 100MB loop is
  read once with a 100MB pool, and on every lap with 99MB. It could keep part of the loop instead.
- **Must "Not smooth" mean that no plan is smooth?** It doesn't. In rare cases a film that's smooth with
  one pool stalls with a slightly larger one. A wider search would miss less, and take longer.
- **Must the copies be as few as possible?** They aren't. Often one could be left out, and sometimes
  most could. Trying that would mean planning the film again for each.
- **Is a new drive worth any gain?** If nothing makes the film smooth, it's offered however little it
  saves over the listed drives. A least gain could be required.
- **Should it suggest copies to a drive that's no faster?** It doesn't, as the spec says "faster". But
  moving one side of a dissolve to an idle drive can be enough, where the report offers a new SSD.
- **How long may a film be?** 25 million frames, or 115 hours at 60 a second, so that a mistyped range is
  refused before it uses up the machine's memory. A lower limit would catch more slips.

## Rules that must always hold
1. The plan never holds more bytes than my pool has.
2. No frame is shown before it has been read, or discarded before its showing is over.
3. Both pictures of a dissolve are in the pool together.
4. No drive is asked to do more than its stated timings allow.
5. If it says that my sequence is smooth, it plays without a stall.
6. If it says that some copies make my sequence smooth, they do.

## Other rules
- A run of rapid cuts is three or more shots in a row that each last under a second.
- Two dissolves can't overlap, so a picture has at most two frames.
- Times are whole nanoseconds. A read's time is rounded up, and a picture's due time down. A fraction
  of a byte makes a frame larger, and a pool or a speed smaller.
- A line, and any comment on it, ends at LF, CR LF, CR or any other of Unicode's line breaks.
- Timecode starts at zero and is non-drop. Shots are numbered from 1.
- Each copy is a file of its own, so moving to it takes a seek. Where copies overlap, the later line wins.
- Suggested copies are whole shots, or ten-second pieces of long ones, joined where they touch. They
  go to the listed drive that reads them fastest, which is assumed to have space. If that isn't
  enough, it tries the one that's fastest with a seek for every frame, and then describes an SSD
  that would be enough. If nothing makes the film smooth, it gives the copies that help most.
  A listed drive wins a tie with a new one.
- Suggested lines go below any `copy` lines that are already there, and the report then says so.
- A timeline is refused if its shots have over 25 million frames in all, or if its numbers are too
  large to add up: a frame number over two billion, a million terabytes, or a worst case of 30 years.
