// Finds copies that shorten a film's stalls. Some of them may turn out to be spare.
part of advice

// A long shot is copied in pieces of this length, so that a stall at its end doesn't copy it all.
const piece_seconds = 10

// The first rounds copy only what was late. Later ones copy all that's near a stall, ever farther.
const narrow_rounds = 3

// The pictures from `start` to just before `end` of a shot, and the copy that would speed them up.
data Piece { shot: Size, start: Int, end: Int, faster: File, is_chosen: Bool = false }

// How drives are compared. One with a high speed and a long seek reads a whole piece soonest, but
// may be too slow where a small pool makes it seek again and again.
type Ranking = seek_per_piece | seek_per_frame

// Where playback stalled, and the index of the shot whose frame it waited for.
data LatePicture { position: Size, shot: Size }

// Offers a new drive only if the listed ones leave stalls, and it leaves less.
fn search_listed_then_new_drive(film: Film, plan: Plan) -> Advice? {
  claim is_true(film, plan, result)

  with_listed = search_by_each_ranking(film, plan, none)
  if with_listed?.stall_time == 0 { return with_listed }
  drive = drive_to_get(film) else return with_listed
  better(with_listed, search_by_each_ranking(film, plan, drive))
}

// The advice that leaves less time in stalls, or the first if they tie.
fn better(take first: Advice?, take other: Advice?) -> Advice? {
  if first is some(a) and other is some(b) and b.stall_time < a.stall_time { return other }
  first else other
}

// Tries the drives that read a piece soonest, and then those that do with a seek for every frame.
fn search_by_each_ranking(film: Film, plan: Plan, new_drive: Drive?) -> Advice? {
  claim is_true(film, plan, result)

  equipped = extended(film, new_drive, [])
  pieces = pieces_to_speed_up(equipped, plan, :seek_per_piece)
  first = copy_ever_more_pieces(film, plan, new_drive, pieces)
  if first?.stall_time == 0 { return first }

  other_pieces = pieces_to_speed_up(equipped, plan, :seek_per_frame)
  if other_pieces == pieces { return first }
  better(first, copy_ever_more_pieces(film, plan, new_drive, other_pieces))
}

// Copies more of the pieces in each round, until the film is smooth or all have been tried. Returns
// the round that lost the least time.
fn copy_ever_more_pieces(
  film: Film,
  plan: Plan,
  new_drive: Drive?,
  take pieces: List<Piece>,
) -> Advice? {
  claim is_true(film, plan, result)

  var late = late_pictures(film, plan), best: Advice? = none, round = 0, margin = 0
  while not late.is_empty() {
    invariant is_true(film, plan, best)

    if choose(edit pieces, late, margin) {
      copies = merge(pieces.filter(piece => piece.is_chosen).map(piece => piece.faster))
      trial = replan(extended(film, new_drive, copies))
      late = late_pictures(film, trial)
      if trial.stall_time < (best?.stall_time else plan.stall_time) {
        best = Advice { new_drive, copies, stall_time: trial.stall_time }
      }
    }

    if margin >= film.length() { break }
    round += 1
    if round >= narrow_rounds { margin = max(margin * 4, film.rate.nominal()) }
  }

  best
}

fn late_pictures(film: Film, plan: Plan) -> List<LatePicture> {
  stalls.find(film, plan)
    .map(stall => LatePicture { position: stall.position, shot: stall.shot(film, plan) })
}

// Chooses the pieces that were late, or else are within the margin of a stall. Returns whether any
// of them is new.
fn choose(edit pieces: [Piece], late: [LatePicture], margin: Int) -> Bool {
  var has_new = false
  for edit piece in pieces {
    if piece.is_chosen { continue }
    from = late.partition_point(picture => picture.position < piece.start - margin)
    to = late.partition_point(picture => picture.position < piece.end + margin)
    piece.is_chosen = late[from..to].any(picture => margin > 0 or picture.shot == piece.shot)
    has_new = has_new or piece.is_chosen
  }

  has_new
}

// The pieces that some drive would read faster than the drives that have them now.
fn pieces_to_speed_up(film: Film, plan: Plan, ranking: Ranking) -> List<Piece> {
  var pieces = List<Piece>()
  piece_length = piece_seconds * film.rate.nominal()
  for index, shot in film.shots {
    clip = shot.clip else continue
    for start in shot.start..shot.end() by piece_length {
      end = min(start + piece_length, shot.end())
      bytes = film.clips[clip].frame_bytes
      frames_per_seek = if ranking is :seek_per_piece { end - start } else { 1 }
      times = film.drives.map(drive => drive.seek + drive.transfer_time(bytes) * frames_per_seek)
      fastest = times.find_min_by(time => time) else panic("a film has a drive")

      var is_slower = false
      for position in start..end {
        is_incoming = index > 0 and position < film.shots[index - 1].end()
        reads = plan.showings[position].reads else panic("a shot's frames are read")
        read = plan.reads[reads[Int(is_incoming)]]
        is_slower = is_slower or times[film.files[read.file].drive] > times[fastest]
      }

      if not is_slower { continue }
      first = shot.first + start - shot.start
      faster = File { clip, drive: fastest, first, last: first + end - start - 1 }
      pieces.push(Piece { shot: index, start, end, faster })
    }
  }

  pieces
}

// Joins the copies that overlap or touch.
fn merge(take copies: List<File>) -> List<File> {
  copies.sort_by(file => (file.clip, file.drive, file.first))
  var merged = List<File>()
  for file in copies {
    if edit merged.last() is some(open)
        and (open.clip, open.drive) == (file.clip, file.drive)
        and file.first <= open.last + 1 {
      open.last = max(open.last, file.last)
    } else {
      merged.push(file)
    }
  }

  merged
}

// An ordinary SSD, or a better one if it takes that to read the largest picture twice as fast as it
// plays. Returns none if a timeline couldn't list such a drive.
fn drive_to_get(film: Film) -> Drive? {
  step = 500_000_000
  (_, bytes) = footage.expand(film).largest_picture()
  needed = try bytes.mul_div(2 * film.rate.pictures, film.rate.seconds * step, :ceiling)
  bytes_per_second = try ByteCount.of(try needed.checked_mul(step))

  var name = "ssd", number = 1
  while film.drives.any(drive => drive.name == name) {
    number += 1
    name = "ssd{number}"
  }

  drive = Drive { name, bytes_per_second, seek: second / 10_000 }
  if extended(film, drive, []).fits_the_clock() { drive } else { none }
}
