// Orders the reads, by working backward from each frame's display time.
//
// It runs the film in reverse. Seen that way, a frame enters the pool at its last showing, and its
// drive may take it out again once its first showing has passed. A drive that does so promptly is,
// in forward time, reading as late as it can, which uses the least room. Where it can't keep up, as
// in rapid cuts, a backlog builds, and that is the prefetch which comes before them.
//
// A drive that has taken a frame goes on to the one before it in the file if it can, so the groups
// grow with the backlog. If the pool fills, the film waits for the drives. So the order is always
// one that playback can follow to the end, though perhaps with stalls.
import ./film { Film }
import ./footage { Cost, Footage, FrameId }
import ./loads { Loads }

pub data Tuning {
  // While the pool holds up to this many bytes, a drive may save a seek by waiting for a neighbor.
  patience: Int,

  // While it holds more than this many, a drive takes its largest group next, and not its oldest.
  crowded: Int,

  // Seeks are taken to last this many times as long, so that more of the rapid cuts are read early.
  caution: Caution = 1,
}

pub type Caution = Int where 1 <= it <= 8

type Phase = waiting | transferring | seeking | finished

data Drive {
  queue: List<u32> = [],  // its loads by first picture, among them some that it has taken up
  backlog: Heap<Group> = Heap(),  // the groups that it could take up, and some that it has
  load: u32 = 0,  // the one that it's waiting for or working on
  phase: Phase = :finished,
}

// A load whose picture has passed, and the bytes of it and its passed neighbors above.
data Group { load: u32, bytes: Int }

fn is_larger(a: Group, b: Group) -> Bool { (a.bytes, a.load) > (b.bytes, b.load) }

// The end of a transfer or a seek.
data Event { time: Int, drive: Size }

fn is_sooner(a: Event, b: Event) -> Bool { a.time < b.time }

type Rewinder {
  footage: read Footage,
  loads: read Loads,
  tuning: Tuning,
  entered: List<Int>,        // by position: the bytes of the loads that are shown there or later
  unplaced: List<u32?>,      // by frame: its latest load that no drive has taken up yet
  earlier: List<u32?> = [],  // by load: the previous load of the same frame
  group_bytes: List<Int>,    // by load: its Group's bytes, or 0
  drives: List<Drive>,
  events: Heap<Event> = Heap(),
  now: Int = 0,
  passed: Int,            // the pictures from this one on have been rewound
  freed: Int = 0,         // the bytes that have left the pool
  order: List<u32> = [],  // last read first
}

// Returns every load, in the order that the reads should start.
pub fn order_reads(film: Film, footage: Footage, loads: Loads, tuning: Tuning) -> List<u32> {
  require tuning.patience <= film.pool

  var rewinder = Rewinder(film, footage, loads, tuning)
  for position, picture in reverse footage.pictures {
    while rewinder.entered[position] - rewinder.freed > film.pool { rewinder.run_next_event() }
    rewinder.run_until(rewinder.now + picture.duration)
    rewinder.pass(position)
  }

  while not rewinder.events.is_empty() { rewinder.run_next_event() }
  rewinder.order.reverse()
  take rewinder.order
}

fn Rewinder.new(film: Film, footage: Footage, loads: Loads, tuning: Tuning) -> Rewinder {
  var rewinder = Rewinder {
    footage,
    loads,
    tuning,
    group_bytes: List.filled(loads.all.size, 0),
    entered: List.filled(footage.pictures.size, 0),
    unplaced: List<u32?>.filled(footage.frames.size, none),
    drives: List.filled(film.drives.size, Drive {}),
    passed: footage.pictures.size,
  }

  for index, load in loads.all {
    cost = footage.cost(load.frame)
    rewinder.entered[load.last] += cost.bytes
    rewinder.earlier.push(replace(edit rewinder.unplaced[load.frame], u32(index)))
    rewinder.drives[cost.drive].queue.push(u32(index))
  }

  for position in reverse 1..footage.pictures.size {
    rewinder.entered[position - 1] += rewinder.entered[position]
  }

  for drive in 0..film.drives.size { rewinder.begin_group(drive) }
  rewinder
}

fn Rewinder.cost(self, load: u32) -> Cost { @footage.cost(@loads.all[load].frame) }

// Rewinds past a picture, and offers its frames to their drives.
fn Rewinder.pass(edit self, position: Int) {
  @passed = position
  suppliers = @loads.by_picture[position] else return
  for load in suppliers[..@footage.pictures[position].frame_count()] {
    drive = @cost(load).drive
    if @drives[drive].phase is :waiting { @start_if_passed(drive) }
    if @loads.all[load].first == position and not @is_taken(load) { @add_to_backlog(drive, load) }
  }
}

fn Rewinder.add_to_backlog(edit self, drive: Size, load: u32) {
  var bytes = @cost(load).bytes
  if @frame_above(load) is some(frame) and @unplaced[frame] is some(above) {
    bytes += @group_bytes[above]
  }

  @group_bytes[load] = bytes
  @drives[drive].backlog.push(Group { load, bytes }, is_larger)
}

fn Rewinder.largest_group(edit self, drive: Size) -> u32? {
  loop {
    group = try @drives[drive].backlog.peek()
    if not @is_taken(group.load) { return @unplaced[@loads.all[group.load].frame] }
    @drives[drive].backlog.pop(is_larger)
  }
}

fn Rewinder.run_until(edit self, time: Int) {
  while @events.peek() is some(event) and event.time <= time { @run_next_event() }
  @now = time
}

fn Rewinder.run_next_event(edit self) {
  event = @events.pop(is_sooner) else panic("a full pool has a frame that a drive is working on")
  @now = event.time
  drive = event.drive
  load = @drives[drive].load
  if @drives[drive].phase is :seeking {
    @place(load)
    @begin_group(drive)
  } else if @neighbor_below(drive, load) is some(neighbor) {
    @place(load)
    @take_up(drive, neighbor)
  } else {
    @drives[drive].phase = :seeking
    @events.push(Event { time: @now + @cost(load).seek * @tuning.caution, drive }, is_sooner)
  }
}

// In forward time, this is where the read starts.
fn Rewinder.place(edit self, load: u32) {
  @order.push(load)
  @freed += @cost(load).bytes
}

// The oldest group wastes the fewest seeks, but the largest frees the most room for its seek. In
// forward time, that choice reads the scraps of rapid cuts early, between top-ups of the long shot
// before them, so that they have the pool to themselves when they come.
fn Rewinder.begin_group(edit self, drive: Size) {
  @drives[drive].phase = :finished
  var load = @drives[drive].queue.last() else return
  if @loads.all[load].first < @passed {
    @drives[drive].backlog.clear()
  } else if @entered[@passed] - @freed > @tuning.crowded {
    load = @largest_group(drive) else panic("a passed load is in the backlog")
  }

  // The drive works down the group, so it starts at the top.
  while @neighbor_above(drive, load) is some(neighbor) { load = neighbor }
  @take_up(drive, load)
}

fn Rewinder.take_up(edit self, drive: Size, load: u32) {
  @unplaced[@loads.all[load].frame] = @earlier[load]
  while @drives[drive].queue.last() is some(next) and @is_taken(next) { @drives[drive].queue.pop() }
  @drives[drive].load = load
  @drives[drive].phase = :waiting
  @start_if_passed(drive)
}

fn Rewinder.is_taken(self, load: u32) -> Bool {
  not (@unplaced[@loads.all[load].frame] is some(latest) and load <= latest)
}

fn Rewinder.start_if_passed(edit self, drive: Size) {
  load = @drives[drive].load
  if @loads.all[load].first < @passed { return }
  @drives[drive].phase = :transferring
  @events.push(Event { time: @now + @cost(load).transfer, drive }, is_sooner)
}

fn Rewinder.neighbor_below(self, drive: Size, load: u32) -> u32? {
  frame = @loads.all[load].frame
  if frame == 0 or not @footage.frames[frame].follows(@footage.frames[frame - 1]) { return none }
  @load_worth_waiting_for(drive, frame - 1)
}

fn Rewinder.neighbor_above(self, drive: Size, load: u32) -> u32? {
  @load_worth_waiting_for(drive, try @frame_above(load))
}

fn Rewinder.frame_above(self, load: u32) -> FrameId? {
  frame = @loads.all[load].frame
  above = try @footage.frames.get(Int(frame) + 1)
  if above.follows(@footage.frames[frame]) { frame + 1 } else { none }
}

// A wait costs nothing if the drive has no other work sooner. Otherwise the frame has to arrive
// within the patience, which also means that the pool can't fill up while the drive waits.
fn Rewinder.load_worth_waiting_for(self, drive: Size, frame: FrameId) -> u32? {
  load = try @unplaced[frame]
  first = @loads.all[load].first
  longest_waiting = @drives[drive].queue.last() else panic("an unplaced load is in its queue")
  is_free = first >= @passed or first >= @loads.all[longest_waiting].first
  if is_free or @entered[first] - @freed <= @tuning.patience { load } else { none }
}
