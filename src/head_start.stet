// Gives slow drives a head start, so that the pool is full when a run of rapid cuts begins.
//
// Reads get their room in the planned order. So a quick drive can fill the pool with a long shot
// while a slow one is idle, and when that shot ends, the slow one can't replace it fast enough.
//
// This changes only how the drives take turns. Each keeps its own order, so no seek is added, and
// each read still gets its room in time for its picture, so no time is lost.
import ./film { Film }
import ./plan { Plan }
import ./rapid_cuts

// Returns the indexes of the plan's reads in a new order, or none if every run is already full.
pub fn reorder(film: Film, plan: Plan) -> List<u32>? {
  runs = rapid_cuts.find(film, plan).map(run => plan.showings[run.start].time)
  if runs.is_empty() { return none }

  // A read is wanted by the first run that has room for it, unless it's shown before that.
  room = Room(film, plan)
  room_by_run = runs.map(time => room.by(time - 1))
  shown = plan.first_shown()
  var wanted = copy shown, total = 0, run = 0, is_any_late = false
  for index, read in plan.reads {
    total += film.frame_bytes(read.file)
    while run < runs.size and total > room_by_run[run] { run += 1 }
    if run < runs.size { wanted[index] = min(wanted[index], runs[run]) }
    is_any_late = is_any_late or read.ready > wanted[index]
  }

  if not is_any_late { return none }
  wished_order = by_time(latest_starts(film, plan, wanted))
  nearest_safe_order(film, plan, room, wished_order, latest_starts(film, plan, shown))
}

// The last moment at which each read could start, if every read is to be ready by its deadline.
fn latest_starts(film: Film, plan: Plan, deadlines: [Int]) -> List<Int> {
  var starts = List.filled(plan.reads.size, 0)
  var next_start = List.filled(film.drives.size, Int.max_value())
  for index, read in reverse plan.reads {
    drive = film.files[read.file].drive
    starts[index] = min(deadlines[index], next_start[drive]) - (read.ready - read.start)
    next_start[drive] = starts[index]
  }

  starts
}

fn by_time(times: [Int]) -> List<u32> {
  var order = List.filled_by(times.size, index => u32(index))
  order.sort_by_int(index => times[index])
  order
}

// Follows the wished order, except where a read would then have no room by its time in `limits`.
//
// Working backward, it keeps two sets of reads: those that must have started by now, and as many of
// the first in the wished order as fit beside them. A read is placed when it's in neither.
fn nearest_safe_order(
  film: Film,
  plan: Plan,
  take room: Room,
  wished: [u32],
  limits: [Int],
) -> List<u32> {
  var total = plan.reads.sum(read => film.frame_bytes(read.file))
  var has_left_one = List.filled(plan.reads.size, false), order = List<u32>()
  var wishes = wished.size
  var needed = by_time(limits)
  while order.size < plan.reads.size {
    var index = u32(0)
    if needed.last() is some(next) and total <= room.rewind_to(limits[next]) {
      index = next
      needed.pop()
    } else {
      wishes -= 1
      index = wished[wishes]
    }

    if replace(edit has_left_one[index], true) {
      order.push(index)
      total -= film.frame_bytes(plan.reads[index].file)
    }
  }

  order.reverse()
  order
}

type Room { pool: Int, discards: List<Discard> }

data Discard { time: Int, bytes_so_far: Int }

fn Room.new(film: Film, plan: Plan) -> Room {
  var discards = plan.reads.map(read => Discard {
    time: read.discard,
    bytes_so_far: film.frame_bytes(read.file),
  })

  discards.sort_by_int(discard => discard.time)
  for index in 1..discards.size {
    discards[index].bytes_so_far += discards[index - 1].bytes_so_far
  }

  Room { pool: film.pool, discards }
}

// The bytes that reads can have taken in all by this time: the pool, and all that has left it.
fn Room.by(self, time: Int) -> Int {
  count = @discards.partition_point(discard => discard.time <= time)
  @pool + (@discards[..count].last()?.bytes_so_far else 0)
}

// Returns `by(time)` with no search, and forgets what happens later. So the times must never rise.
fn Room.rewind_to(edit self, time: Int) -> Int {
  while @discards.last() is some(discard) and discard.time > time { @discards.pop() }
  @pool + (@discards.last()?.bytes_so_far else 0)
}
