// Finds how far the filling of the pool has got when playback starts.
import ./film { Film }
import ./plan { Plan }
import ./rules

// There's no percentage if no read is under way when the first picture appears. Otherwise it's the
// share of the pool that's been read by then, rounded down.
pub spec fn is_true(film: Film, plan: Plan, reached: i128?) -> Bool {
  start = plan.showings.first()?.time else return false
  has_ended = every read in plan.reads { read.ready <= start or read.start > start }
  percent = reached else return has_ended
  bytes = plan.reads.sum(read => if read.ready <= start { rules.size_of(film, read) } else { 0 })
  not has_ended and percent * film.pool <= 100 * bytes < (percent + 1) * film.pool
}

// The share of the pool that's ready, rounded down, or none if the filling has ended. No drive
// pauses until it has done its part, so the filling has ended if no read is under way.
pub fn percent_reached(film: Film, plan: Plan) -> i128? {
  claim is_true(film, plan, result)

  // The editor is never told that the filling was cut short, unless their own wait was over.
  claim if rules.is_safe(film, plan) and result is not none {
    film.wait is some(wait) and wait <= plan.showings[0].time
  }

  start = plan.showings[0].time
  if not plan.reads.any(read => read.start <= start < read.ready) { return none }
  bytes = plan.reads.sum(read => if read.ready <= start { film.frame_bytes(read.file) } else { 0 })
  i128(bytes) * 100 / film.pool
}
