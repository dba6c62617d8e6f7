import ./model
import ./samples { ClipName, Montage, Sketch, Small, Tiny, on_one_drive }
import ./timeline

const ms = 1_000_000

test "a small plan, worked by hand" {
  // A frame takes 20ms to transfer and 40ms to show. The pool holds two.
  made = make(on_one_drive("2MB", "50MB/s seek 50ms", "shot a 0-2\nshot b 7-8"))
  expect made.reads.map(read => (read.start / ms, read.ready / ms, read.discard / ms))
    == [(0, 70, 130), (70, 90, 170), (130, 150, 210), (170, 240, 280), (240, 260, 320)]
  expect made.showings.map(showing => showing.time / ms) == [90, 130, 170, 240, 280]
  expect made.seeks == 2 and made.stall_time == 30 * ms
}

test "a frame that's ready just as it's due isn't a stall" {
  shots = "shot a 0-2\nshot b 7-8"
  expect make(on_one_drive("2MB", "50MB/s seek 20ms", shots)).stall_time == 0
  expect make(on_one_drive("2MB", "50MB/s seek 20.000001ms", shots)).stall_time == 1
}

test "the pool has to hold both frames of a dissolve" {
  shots = "shot a 0-2\ndissolve 1\nshot b 7-8"
  expect make(on_one_drive("1999999B", "50MB/s seek 10ms", shots)) fails PoolTooSmall {
    position: 2,
    bytes: 2_000_000,
  }

  expect make(on_one_drive("2MB", "50MB/s seek 10ms", shots)).showings.size == 4
}

test "a film is refused only if a picture is larger than the pool" (sketch: Sketch) {
  film = sketch.film()
  bytes = model.largest_picture(film)
  expect make(Film { ..film, pool: bytes }) succeeds

  sizes = List.filled_by(film.length(), position => model.bytes_at(film, position))
  position = sizes.find(bytes) else panic("some picture is the largest")
  expect make(Film { ..film, pool: bytes - 1 }) fails PoolTooSmall { position, bytes }
}

test "the drives read ahead during black, which takes no room" {
  shots = "shot a 0-9\nblack 25\nshot b 0-9"
  made = make(on_one_drive("10MB", "10MB/s seek 0ms", shots))
  expect made.reads.size == 20 and made.showings.size == 45 and made.stall_time == 0
  expect make(on_one_drive("10MB", "10MB/s seek 0ms", shots.replace("25", "1"))).stall_time > 0
}

test "a frame is kept through any length of black" {
  made = make(on_one_drive("1MB", "1MB/s seek 1s", "shot a 0-0\nblack 500\nshot a 0-0"))
  expect made.reads.size == 1 and made.stall_time == 0
}

test "a loop that fits in the pool is read once" {
  made = make(on_one_drive("10MB", "1MB/s seek 1s", "shot a 0-9\n".repeat(20)))
  expect made.reads.size == 10 and made.seeks == 1 and made.stall_time == 0
}

test "large groups give way when prefetching needs their room" {
  shots = "shot c 20-34\nshot b 10-26\ndissolve 14\nshot a 0-20\nshot a 10-23"
  film = on_one_drive("9MB", "40MB/s seek 0ms", shots)
  expect draft_for_strategy(film, footage.expand(film), :large_groups).plan.stall_time > 0
  expect make(film).stall_time == 0
}

test "kept frames give way when prefetching needs their room" {
  shots = "shot c 0-12\ndissolve 8\nshot c 0-17\nshot a 10-24\nshot c 20-37"
  film = on_one_drive("9MB", "100MB/s seek 70ms", shots)
  expect draft_for_strategy(film, footage.expand(film), :small_groups).plan.stall_time > 0
  expect make(film).stall_time == 0
}

// Reading the clip straight through saves a seek, but reaches the first picture after 1.02s.
test "the first picture isn't left behind other reads when the wait is over" {
  (wait, start) = each(("1.02s", 1020), ("1.019s", 1019), ("500ms", 500), ("0s", 20))
  shots = "wait {wait}\nshot a 100-199\nshot a 0-99"
  made = make(on_one_drive("1GB", "100MB/s seek 10ms", shots))
  expect made.showings[0].time == start * ms and made.stall_time == 0
}

test "playback starts by the end of the wait, if the drives can read one picture in it" (
  sketch: Sketch,
  strategy: Strategy,
) {
  var film = sketch.film()
  var busy = List.filled(film.drives.size, 0)
  for (clip, number) in Set.of(model.frames_at(film, 0)) {
    index = film.files[model.file_of(film, clip, number)].drive
    drive = film.drives[index]
    busy[index] += drive.seek + drive.transfer_time(film.clips[clip].frame_bytes)
  }

  wait = film.wait else 0
  film.wait = wait
  limit = max(wait, busy.max() else panic("a film has a drive"))
  expect draft_for_strategy(film, footage.expand(film), strategy).plan.showings[0].time <= limit
  expect make(film).showings[0].time <= limit
}

fn expect_same_plan_with_wait(film: Film, spare_time: Int) {
  before = make(Film { ..film, wait: none })
  expect make(Film { ..film, wait: before.showings[0].time + spare_time }) == before
}

test "a wait that the filling fits in changes nothing" (montage: Montage, spare: Small) {
  expect_same_plan_with_wait(montage.film(), spare * ms)
}

test "a wait that the filling fits in changes nothing, though it would cut a draft short" {
  text = """
    rate 25
    pool 12MB
    drive fast 100MB/s seek 80ms
    drive slow 15MB/s seek 80ms
    clip a 2MB on fast
    clip b 3MB on slow
    shot b 34-48
    shot a 17-18
    shot b 54-69
    dissolve 16
    shot b 31-48
    dissolve 2
    shot a 34-84
    """
  expect_same_plan_with_wait(timeline.parse(text), 0)
}

// A passage of up to three shots that's a little larger than the pool. It's shown several times,
// perhaps with a shot after each showing that's seen just once.
data Refrain {
  clips: [ClipName; 3],
  cuts: [Small; 2],
  extra_pool: Small,
  excess: Small,
  extra_laps: Tiny,
  interludes: [Tiny; 6],
}

fn Refrain.film(self) -> Film {
  pool = 100 + 5 * @extra_pool
  lengths = [4 * @cuts[0], 4 * @cuts[1], pool + 1 + @excess - 4 * @cuts.sum()]
  var shots = ""
  for lap, interlude in @interludes[..3 + @extra_laps] {
    for index, length in lengths {
      shots.add(shot_line(@clips[index].name, 200 * index, length))
    }

    shots.add(shot_line("c", 1000 + 10 * lap, interlude))
  }

  on_one_drive("{pool}MB", "12.5MB/s seek 10ms", shots)
}

fn shot_line(clip: Str, first: Int, length: Int) -> Text {
  if length == 0 { "" } else { "shot {clip} {first}-{first + length - 1}\n" }
}

// The drive reads half of what's shown. So it's enough to keep 60% of the passage, and the rest of
// the pool is room enough to read ahead.
test "a repeated passage that nearly fits is smooth on a drive of half its speed" (
  refrain: Refrain,
) {
  expect make(refrain.film()).stall_time == 0
}

data PlainRead { position: Int, file: Int, number: Int, bytes: Int, drive: Int, ready: Int }

// A plain player, which reads in display order as far ahead as fits. Returns when each picture
// appears.
fn plain_times(film: Film) -> List<Int> {
  var wanted = List<PlainRead>()
  for position in 0..film.length() {
    for (clip, number) in Set.of(model.frames_at(film, position)) {
      bytes = film.clips[clip].frame_bytes
      file = model.file_of(film, clip, number)
      drive = film.files[file].drive
      wanted.push(PlainRead { position, file, number, bytes, drive, ready: 0 })
    }
  }

  var started = List<PlainRead>(), times = List<Int>(), now = 0
  for position in 0..film.length() {
    for next in wanted[started.size..] {
      held = started.sum(read => if read.position >= position { read.bytes } else { 0 })
      if held + next.bytes > film.pool { break }
      drive = film.drives[next.drive]
      before = started.last_where(read => read.drive == next.drive)
      is_next = before?.file == next.file and before?.number == next.number - 1
      seek = if is_next { 0 } else { drive.seek }
      transfer = (next.bytes * 1_000_000_000).ceil_div(drive.bytes_per_second)
      ready = max(now, before?.ready else 0) + seek + transfer
      started.push(PlainRead { ..next, ready })
    }

    for read in started {
      if position == 0 { now = max(now, min(read.ready, film.wait else read.ready)) }
      if read.position == position { now = max(now, read.ready) }
    }

    times.push(now)
    now += film.rate.due(position + 1) - film.rate.due(position)
  }

  times
}

test "playback matches a plain player, and the plan never loses more time" (sketch: Sketch) {
  film = sketch.film()
  plain = plain_times(film)
  unplanned = draft_for_strategy(film, footage.expand(film), :display_order).plan
  expect unplanned.showings.map(showing => showing.time) == plain
  expect make(film).stall_time <= plain[plain.size - 1] - plain[0] - film.rate.due(plain.size - 1)
}

test "every strategy gives a safe plan" (sketch: Sketch, strategy: Strategy) {
  film = sketch.film()
  expect rules.check(film, draft_for_strategy(film, footage.expand(film), strategy).plan)
}

test "every share of kept frames gives a safe plan" (
  sketch: Sketch,
  strategy: Strategy,
  twelfths: Small,
) {
  film = sketch.film()
  expanded = footage.expand(film)
  draft = draft_for_strategy(film, expanded, strategy)
  rereads = keeping.costly_rereads(film, expanded, draft.loads, draft.order, draft.plan)
  chosen = keeping.keep(expanded, draft.loads, rereads, film.pool * twelfths / 12)
  expect rules.check(film, draft_for_loads(film, expanded, strategy, chosen).plan)
}

test "keeping more changes a plan only if the film repeats a frame and loses less time" (
  sketch: Sketch,
) {
  film = sketch.film()
  expanded = footage.expand(film)
  drafts = Strategy.all.map(strategy => draft_for_strategy(film, expanded, strategy))
  best = drafts.min_by(draft => draft.plan.stall_time) else panic("there's a strategy")
  before = with_head_start_if_better(film, expanded, best)
  after = search(film, expanded)
  has_repeats = expanded.frames.size < film.shots.sum(shot => shot.length)
  expect after == before or (has_repeats and after.stall_time < before.stall_time)
}

test "a head start loses no time, and keeps each drive's order" (
  montage: Montage,
  strategy: Strategy,
) {
  film = montage.film()
  expanded = footage.expand(film)
  before = draft_for_strategy(film, expanded, strategy)
  after = with_head_start(film, expanded, before) else return
  expect rules.check(film, after)
  for position, showing in after.showings {
    expect showing.time - after.showings[0].time
      <= before.plan.showings[position].time - before.plan.showings[0].time
  }

  for drive in 0..film.drives.size {
    expect frames_from(film, after, drive) == frames_from(film, before.plan, drive)
  }
}

fn frames_from(film: Film, plan: Plan, drive: Int) -> List<(u32, u32)> {
  plan.reads
    .filter(read => film.files[read.file].drive == drive)
    .map(read => (read.file, read.number))
}

test "a head start never leaves the runs with less in all, unless it saves time" (
  montage: Montage,
) {
  film = montage.film()
  expanded = footage.expand(film)
  drafts = Strategy.all.map(strategy => draft_for_strategy(film, expanded, strategy).plan)
  before = drafts.min_by(plan => plan.stall_time) else panic("there's a strategy")
  after = search(film, expanded)
  expect after.stall_time < before.stall_time
    or rapid_cuts.find(film, after).sum(run => run.buffered)
      >= rapid_cuts.find(film, before).sum(run => run.buffered)
}
