// Makes the plan for a film.
import ./backward
import ./film { Film }
import ./footage { Footage }
import ./loads
import ./plan { Plan }
import ./playback
import ./rules

// The film's largest picture, which doesn't fit in the pool.
pub data PoolTooSmall { position: Int, bytes: Int }

pub fn make(film: Film) -> Plan {
  claim if succeeds { rules.is_safe(film, result) }

  expanded = footage.expand(film)
  require_room(film, expanded)
  chosen = loads.choose(expanded, film.pool)
  order = backward.order_reads(film, expanded, chosen, film.pool / 2)
  made = playback.simulate(film, expanded, chosen, order)
  if not rules.check(film, made) { panic("the planner made an unsafe plan") }
  made
}

fn require_room(film: Film, expanded: Footage) {
  var largest = PoolTooSmall { position: 0, bytes: 0 }
  for position, picture in expanded.pictures {
    bytes = picture.frames[..picture.frame_count()].sum(frame => expanded.cost(frame).bytes)
    if bytes > largest.bytes { largest = PoolTooSmall { position, bytes } }
  }

  if largest.bytes > film.pool { fail largest }
}
