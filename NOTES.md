# Notes

## Rules that must always hold
1. The plan never holds more bytes than my pool has, whatever is kept.
2. No frame is shown before it has been read, or discarded before its showing is over.
3. Both pictures of a dissolve are in the pool together.
4. No drive is asked to do more than its stated timings allow.
5. If it says that my sequence is smooth, it plays without a stall.
6. If it says that some copies make my sequence smooth, they do, with the same EDL if I gave one.
7. Leaving out any one suggested copy loses me more time, within the limit that README.md gives.
8. At each record timecode, the plan shows exactly the frames that my EDL shows there.
9. An EDL gets the same plan as its shots typed by hand.
10. The report's `Pool:` line is true of the plan that `--plan` prints.
11. Every picture line of my EDL is planned, or the EDL is refused, within the limit that README.md
    gives for a line that's too damaged to recognize.
12. Clips whose names my EDL writes differently never share a frame.
13. If I'm told that the timeline lacks a clip, listing it as spelled there supplies it.

## Other rules
- A read takes the frame's size over the drive's speed, and one seek as well unless the drive's
  previous read was the frame just before it in the same file. A drive that pauses keeps its place.
  Each drive reads one frame at a time, and drives don't slow each other down.
- Playback starts once the pool has been filled or my `wait` is over, and the time until then isn't a
  stall. That holds for a film that opens on black too, so a frame that's late after the black is a stall.
- If my wait ends before the first picture is read, playback starts when it's ready. That's no stall and
  gets no copies. The owner has accepted this.
- The pool has been filled when all the reads that had room at time 0 are done, on every drive.
- If the planned order would leave the first picture unread when my wait is over, its frames are read
  first, provided that playback then starts sooner. That's so even if it costs seeks or stalls.
- Before rapid cuts, the pool is as full as the planner finds that the drives can make it, and an idle
  drive starts early to fill it. Smooth playback comes first, so a busy drive may leave it part full.
  The report gives the figure for each run, which is also low if little of the film is left.
- In a stall, the screen keeps its last picture, outside the pool, until the late one is ready. No
  picture is dropped, so all that follows is shown later.
- The pool is counted in bytes, as if it were paged. The plan gives no addresses.
- A clip's frames all have one size. For a codec whose frames vary, give the largest.
- A frame is kept for a repeat if all that comes between fits in the pool. If the film would stall,
  part of a passage that doesn't fit is kept too, by the rule in README.md, but only if that loses less
  time. It never changes the plan of a film that's smooth without it, or that repeats no frame.
- "Not smooth" may miss a smooth plan. In rare cases even a far larger pool, or a longer wait, stalls
  where a smaller one didn't. The owner has accepted this.
- A run of rapid cuts is three or more shots in a row that each last under a second. Black counts.
- Two dissolves can't overlap, so a picture has at most two frames.
- Times are whole nanoseconds. A read's time and a wait are rounded up, and a picture's due time down.
  A fraction of a byte makes a frame larger, and a pool or a speed smaller.
- A line, and any comment on it, ends at LF, CR LF, CR or any other of Unicode's line breaks.
- Timecode is non-drop. Without an EDL, it starts at zero and shots are numbered from 1.
- A timecode of 24 hours or more is accepted and doesn't wrap, so a line whose out is before its in is
  refused.
- Each copy is a file of its own, so moving to it takes a seek. Where copies overlap, the later line wins.
- Suggested copies are whole shots, or ten-second pieces of long ones, joined where they touch. They
  go to the listed drive that reads them fastest, which is assumed to have space. If that isn't
  enough, it tries the one that's fastest with a seek for every frame, and then describes an SSD
  that would be enough. If nothing makes the film smooth, it gives the copies that help most.
  A listed drive wins a tie with a new one.
- A suggested `copy` line is spare if the film loses no more time with just the others. Spare lines are
  left out one at a time, the one with the most bytes first, or the later on a tie, and all are then
  weighed again. The rest keep their ranges, drives and order, and the editor's own are never touched.
  The "Copying" sentence is about the lines that stay, and a new drive goes if none of them uses it.
- The report doesn't say when spare copies may have stayed, and a long shot on a slightly slow drive may
  be told to copy many times what's needed. The owner has accepted both.
- Copies go only to a faster drive, even where moving one side of a dissolve to an idle one would do.
- A new drive is offered for any gain over the listed ones, however small.
- Suggested lines go below any `copy` lines that are already there, and the report then says so.
- Pasted lines count toward the timeline's 100MB, so one within a few lines of the limit needs something
  taken out first. An EDL has 100MB of its own. Both must be UTF-8.
- A film is refused if its shots, black included, have over 25 million frames in all, or if its numbers
  are too large to add up: a frame number over two billion, a million terabytes, or a worst case of 30
  years.
- Black is never blamed for a stall. Black that dissolves to black is two shots, and `black 0` is refused.
- An event is a run of lines with one number, and the comments below them. If it has several FROM or TO
  names, a line takes the first below it, or else the last above.
- Only spaces and tabs are dropped from around an `AX` name. A no-break space is part of a name, wherever
  it stands, since a timeline's name can have one.
- A numbered line whose track is neither picture nor sound is refused. A sound track is `NONE`, or
  begins with `A` and has no `V`.
- In a line that begins with neither a digit nor `*`, any four numbers joined by `:` or `;` count as a
  timecode, even if they touch other text, such as a comma or a quotation mark.
- An `M2` line is refused if its event has any picture line, whatever its reel and speed.
- A line of no length that nothing dissolves from shows no picture. So it doesn't start or end the film,
  and its clip needn't be listed.
- With an EDL, a timeline is refused for any `shot`, `black` or `dissolve` line.
- The 60 characters that a refusal repeats are Unicode code points, counted before any escaping. So two
  long spellings of one clip may look alike in their refusal.
