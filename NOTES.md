# Notes

## Open questions about the spec
SPEC.md is a short brief. These are the choices that matter most, for the owner to confirm.
- **What does a read cost?** A frame takes its size over the drive's speed, and one seek as well
  unless the drive's previous read was the frame just before it in the same file. A drive that pauses
  keeps its place. Each drive reads one frame at a time, and drives don't slow each other down.
- **May playback wait to start?** Yes. It starts once the pool has been filled, and that wait isn't a stall.
- **What does a stall do?** The screen keeps its last picture, outside the pool, until the late one
  is ready. No picture is dropped, so all that follows is shown later.
- **Is the pool one block of memory?** It's counted in bytes, as if it were paged. The plan gives no addresses.
- **Do a clip's frames differ in size?** No. For a codec whose frames vary, give the largest.

## Rules that must always hold
1. The plan never holds more bytes than my pool has.
2. No frame is shown before it has been read, or discarded before its showing is over.
3. Both pictures of a dissolve are in the pool together.
4. No drive is asked to do more than its stated timings allow.
5. If it says that my sequence is smooth, it plays without a stall.
6. If it says that some copies make my sequence smooth, they do.
