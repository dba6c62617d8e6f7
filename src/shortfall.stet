// Works out quickly, without a plan, some time that a film is sure to lose.
import ./film { Film, second }
import ./footage

// The pictures from `start` on, over which a drive hasn't caught up with the screen. It would be
// done with their different frames at `done_at`, if it began when the first of them was due.
data Stretch { start: Int = 0, done_at: Int = 0 }

// No plan loses less than this. Over any stretch, a drive has to transfer each of its frames that's
// shown, except for those that were in the pool at the start. Seeks can only add to that.
pub fn least_stall_time(film: Film) -> i128 {
  expanded = footage.expand(film)
  var stretches = List.filled(film.drives.size, Stretch {})
  var worst_lags = List.filled(film.drives.size, 0)
  var last_shown = List.filled(expanded.frames.size, -1), next_due = 0
  for position, picture in expanded.pictures {
    due = next_due
    next_due += picture.duration
    frames = picture.frames else continue
    for frame in frames {
      cost = expanded.cost(frame)
      edit stretch = stretches[cost.drive]
      if stretch.done_at < due { stretch = Stretch { start: position, done_at: due } }
      if replace(edit last_shown[frame], position) < stretch.start {
        stretch.done_at += cost.transfer - 1  // It was rounded up.
      }

      worst_lags[cost.drive] = max(worst_lags[cost.drive], stretch.done_at - due)
    }
  }

  var least = i128(0)
  for index, drive in film.drives {
    pool_time = i128(film.pool) * second / drive.bytes_per_second + 1
    least = max(least, worst_lags[index] - pool_time)
  }

  least
}
