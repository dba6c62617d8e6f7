// Suggests stretches to copy to a faster drive, and plans the film again to see that they help.
import parallel
import ./film { ByteCount, Drive, File, Film, second }
import ./footage
import ./plan { Plan }
import ./planner
import ./rules
import ./shortfall
import ./stalls { Stall }

pub data Advice {
  new_drive: Drive?,  // one to get, if the listed drives aren't enough
  copies: List<File>,
  stall_time: Int,  // what's left with these copies
}

// The film as it is once the advice has been followed.
pub fn Advice.applied_to(self, film: Film) -> Film { extended(film, @new_drive, @copies) }

// The film as it is with all the advice but one of its copies.
fn Advice.applied_without(self, film: Film, index: Size) -> Film {
  extended(film, @new_drive, @copies_without(index))
}

fn Advice.copies_without(self, index: Size) -> List<File> {
  @copies[..index] + @copies[index + 1..]
}

// The film gets a safe plan that loses just this much time. If that's none, it never stalls.
pub spec fn loses(film: Film, stall_time: Int) -> Bool {
  planner.make(film) returns plan
    and rules.is_safe(film, plan)
    and plan.stall_time == stall_time
    and (stall_time == 0) == rules.keeps_time(film, plan.showings)
}

// Following the advice loses just the time that it says, and that's less than before.
spec fn is_true(film: Film, plan: Plan, found: Advice?) -> Bool {
  advice = found else return true
  loses(advice.applied_to(film), advice.stall_time) and advice.stall_time < plan.stall_time
}

// The film gets a plan that loses more than this much time.
spec fn loses_more(film: Film, stall_time: Int) -> Bool {
  planner.make(film) returns plan and plan.stall_time > stall_time
}

// Leaving out any one copy loses more time, up to the limits that README.md gives.
pub spec fn has_none_to_spare(film: Film, found: Advice?) -> Bool {
  advice = found else return true
  if advice.copies.size > 100 or film.shots.sum(shot => shot.length) > 500_000 { return true }
  every index in 0..advice.copies.size {
    loses_more(advice.applied_without(film, index), advice.stall_time)
  }
}

// A long shot is copied in pieces of this length, so that a stall at its end doesn't copy it all.
const piece_seconds = 10

// The first rounds copy only what was late. Later ones copy all that's near a stall, ever farther.
const narrow_rounds = 3

// Each copy that's weighed means planning the film again, so beyond these, spare ones stay.
const max_weighed_copies = 100
const max_weighed_frames = 500_000

// Each takes a core and its own memory, and those after a spare copy are wasted.
const plans_at_once = 4

// The pictures from `start` to just before `end` of a shot, and the copy that would speed them up.
data Piece { shot: Size, start: Int, end: Int, faster: File, is_chosen: Bool = false }

// How drives are compared. One with a high speed and a long seek reads a whole piece soonest, but
// may be too slow where a small pool makes it seek again and again.
type Ranking = seek_per_piece | seek_per_frame

// Where playback stalled, and the index of the shot whose frame it waited for.
data LatePicture { position: Size, shot: Size }

// Returns none if no copy was found that shortens the stalls.
pub fn find(film: Film, plan: Plan) -> Advice? {
  claim is_true(film, plan, result)
  claim has_none_to_spare(film, result)

  without_spares(film, try search_listed_then_new_drive(film, plan))
}

// Leaves out spare copies one at a time. That can make another needed, or spare, so all that are
// left are weighed again.
fn without_spares(film: Film, take advice: Advice) -> Advice {
  proved require loses(advice.applied_to(film), advice.stall_time)
  claim loses(result.applied_to(film), result.stall_time)
  claim result.stall_time <= (old advice).stall_time
  claim has_none_to_spare(film, result)

  frames = film.shots.sum(shot => shot.length)
  if advice.copies.size > max_weighed_copies or frames > max_weighed_frames { return advice }
  while largest_spare(film, advice) is some((index, stall_time)) {
    advice = Advice { ..advice, copies: advice.copies_without(index), stall_time }
    if advice.new_drive is not none and advice.copies.all(file => file.drive < film.drives.size) {
      advice.new_drive = none
      if replan(advice.applied_to(film)).stall_time != stall_time {
        panic("a drive with no copies doesn't change the plan")
      }
    }
  }

  advice
}

// The index of the spare copy that goes next, and the time that the film loses without it.
fn largest_spare(film: Film, advice: Advice) -> (Size, Int)? {
  claim if result is some((index, stall_time)) {
    index < advice.copies.size
      and loses(advice.applied_without(film, index), stall_time)
      and stall_time <= advice.stall_time
  }

  claim if result is none {
    every index in 0..advice.copies.size {
      loses_more(advice.applied_without(film, index), advice.stall_time)
    }
  }

  order = weighing_order(film, advice)
  var weighed = 0
  while weighed < order.size {
    invariant 0 <= weighed <= order.size
    invariant every index in order[..weighed] {
      loses_more(advice.applied_without(film, index), advice.stall_time)
    }

    batch = order[weighed..].first_items(plans_at_once)
    times = parallel.map(batch, index => replan(advice.applied_without(film, index)).stall_time)
    if times.find_where(time => time <= advice.stall_time) is some(at) {
      return (batch[at], times[at])
    }

    weighed += batch.size
  }

  none
}

// The copy with the most bytes comes first, or the later one on a tie. But those that are plainly
// needed come last, so they're only weighed when no other is spare.
fn weighing_order(film: Film, advice: Advice) -> List<Size> {
  claim every index in 0..advice.copies.size { result.has(index) }
  claim every index in result { index < advice.copies.size }

  var order = List.filled_by(advice.copies.size, index => Size(index))
  is_needed = parallel.map(order, index => {
    shortfall.least_stall_time(advice.applied_without(film, index)) > advice.stall_time
  })

  order.sort_by(index => (is_needed[index], -film.bytes_in(advice.copies[index]), -index))
  order
}

// Plans a film that differs only in its drives and copies from one that already has a plan.
fn replan(film: Film) -> Plan {
  planner.make(film) catch _ { panic("copies don't change what the pool must hold") }
}

// Offers a new drive only if the listed ones leave stalls, and it leaves less.
fn search_listed_then_new_drive(film: Film, plan: Plan) -> Advice? {
  claim is_true(film, plan, result)

  with_listed = search_by_each_ranking(film, plan, none)
  if with_listed?.stall_time == 0 { return with_listed }
  drive = drive_to_get(film) else return with_listed
  better(with_listed, search_by_each_ranking(film, plan, drive))
}

// The advice that leaves less time in stalls, or the first if they tie.
fn better(take first: Advice?, take other: Advice?) -> Advice? {
  if first is some(a) and other is some(b) and b.stall_time < a.stall_time { return other }
  first else other
}

fn extended(film: Film, new_drive: Drive?, copies: [File]) -> Film {
  var result = Film { ..film, files: film.files + copies }
  if new_drive is some(drive) { result.drives.push(drive) }
  result
}

// Tries the drives that read a piece soonest, and then those that do with a seek for every frame.
fn search_by_each_ranking(film: Film, plan: Plan, new_drive: Drive?) -> Advice? {
  claim is_true(film, plan, result)

  equipped = extended(film, new_drive, [])
  pieces = pieces_to_speed_up(equipped, plan, :seek_per_piece)
  first = copy_ever_more_pieces(film, plan, new_drive, pieces)
  if first?.stall_time == 0 { return first }

  other_pieces = pieces_to_speed_up(equipped, plan, :seek_per_frame)
  if other_pieces == pieces { return first }
  better(first, copy_ever_more_pieces(film, plan, new_drive, other_pieces))
}

// Copies more of the pieces in each round, until the film is smooth or all have been tried. Returns
// the round that lost the least time.
fn copy_ever_more_pieces(
  film: Film,
  plan: Plan,
  new_drive: Drive?,
  take pieces: List<Piece>,
) -> Advice? {
  claim is_true(film, plan, result)

  var late = late_pictures(film, plan), best: Advice? = none, round = 0, margin = 0
  while not late.is_empty() {
    invariant is_true(film, plan, best)

    if choose(edit pieces, late, margin) {
      copies = merge(pieces.filter(piece => piece.is_chosen).map(piece => piece.faster))
      trial = replan(extended(film, new_drive, copies))
      late = late_pictures(film, trial)
      if trial.stall_time < (best?.stall_time else plan.stall_time) {
        best = Advice { new_drive, copies, stall_time: trial.stall_time }
      }
    }

    if margin >= film.length() { break }
    round += 1
    if round >= narrow_rounds { margin = max(margin * 4, film.rate.nominal()) }
  }

  best
}

fn late_pictures(film: Film, plan: Plan) -> List<LatePicture> {
  stalls.find(film, plan)
    .map(stall => LatePicture { position: stall.position, shot: stall.shot(film, plan) })
}

// Chooses the pieces that were late, or else are within the margin of a stall. Returns whether any
// of them is new.
fn choose(edit pieces: [Piece], late: [LatePicture], margin: Int) -> Bool {
  var has_new = false
  for edit piece in pieces {
    if piece.is_chosen { continue }
    from = late.partition_point(picture => picture.position < piece.start - margin)
    to = late.partition_point(picture => picture.position < piece.end + margin)
    piece.is_chosen = late[from..to].any(picture => margin > 0 or picture.shot == piece.shot)
    has_new = has_new or piece.is_chosen
  }

  has_new
}

// The pieces that some drive would read faster than the drives that have them now.
fn pieces_to_speed_up(film: Film, plan: Plan, ranking: Ranking) -> List<Piece> {
  var pieces = List<Piece>()
  piece_length = piece_seconds * film.rate.nominal()
  for index, shot in film.shots {
    clip = shot.clip else continue
    for start in shot.start..shot.end() by piece_length {
      end = min(start + piece_length, shot.end())
      bytes = film.clips[clip].frame_bytes
      frames_per_seek = if ranking is :seek_per_piece { end - start } else { 1 }
      times = film.drives.map(drive => drive.seek + drive.transfer_time(bytes) * frames_per_seek)
      fastest = times.find_min_by(time => time) else panic("a film has a drive")

      var is_slower = false
      for position in start..end {
        is_incoming = index > 0 and position < film.shots[index - 1].end()
        reads = plan.showings[position].reads else panic("a shot's frames are read")
        read = plan.reads[reads[Int(is_incoming)]]
        is_slower = is_slower or times[film.files[read.file].drive] > times[fastest]
      }

      if not is_slower { continue }
      first = shot.first + start - shot.start
      faster = File { clip, drive: fastest, first, last: first + end - start - 1 }
      pieces.push(Piece { shot: index, start, end, faster })
    }
  }

  pieces
}

// Joins the copies that overlap or touch.
fn merge(take copies: List<File>) -> List<File> {
  copies.sort_by(file => (file.clip, file.drive, file.first))
  var merged = List<File>()
  for file in copies {
    if edit merged.last() is some(open)
        and (open.clip, open.drive) == (file.clip, file.drive)
        and file.first <= open.last + 1 {
      open.last = max(open.last, file.last)
    } else {
      merged.push(file)
    }
  }

  merged
}

// An ordinary SSD, or a better one if it takes that to read the largest picture twice as fast as it
// plays. Returns none if a timeline couldn't list such a drive.
fn drive_to_get(film: Film) -> Drive? {
  step = 500_000_000
  (_, bytes) = footage.expand(film).largest_picture()
  needed = try bytes.mul_div(2 * film.rate.pictures, film.rate.seconds * step, :ceiling)
  bytes_per_second = try ByteCount.of(try needed.checked_mul(step))

  var name = "ssd", number = 1
  while film.drives.any(drive => drive.name == name) {
    number += 1
    name = "ssd{number}"
  }

  drive = Drive { name, bytes_per_second, seek: second / 10_000 }
  if extended(film, drive, []).fits_the_clock() { drive } else { none }
}
