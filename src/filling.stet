// Finds how far the filling of the pool has got when playback starts.
import ./film { Film }
import ./plan { Plan }

// The share of the pool that's ready, rounded down, or none if the filling has ended. No drive
// pauses until it has done its part, so the filling has ended if no read is under way.
pub fn percent_reached(film: Film, plan: Plan) -> i128? {
  start = plan.showings[0].time
  if not plan.reads.any(read => read.start <= start < read.ready) { return none }
  bytes = plan.reads.sum(read => if read.ready <= start { film.frame_bytes(read.file) } else { 0 })
  i128(bytes) * 100 / film.pool
}
