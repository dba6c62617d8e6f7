// Makes the plan for a film.
import ./backward { Tuning }
import ./film { Film }
import ./footage { Footage }
import ./loads
import ./plan { Plan }
import ./playback
import ./rules

// The film's largest picture, which doesn't fit in the pool.
pub data PoolTooSmall { position: Int, bytes: Int }

// Kept frames and large groups save work, but take room that prefetching may need. Reading rapid
// cuts early costs seeks that an overworked drive can't spare. So the later strategies give these
// up, and the last is what a player with no planner would do. The numbers are a backward.Tuning, in
// eighths of the pool.
table Strategy  | keeps_repeats: Bool | eighths: (Int, Int)? {
  large_groups  | true                | (4, 4)
  small_groups  | true                | (1, 4)
  fewer_top_ups | true                | (1, 7)
  no_top_ups    | true                | (0, 8)
  no_repeats    | false               | (0, 4)
  display_order | false               | none
}

// Returns the first smooth plan that a strategy gives, or else the one that loses the least time.
pub fn make(film: Film) -> Plan {
  claim if succeeds { rules.is_safe(film, result) }

  expanded = footage.expand(film)
  require_room(film, expanded)
  var best = attempt(film, expanded, Strategy.all[0])
  for strategy in Strategy.all[1..] {
    if best.stall_time == 0 { break }
    other = attempt(film, expanded, strategy)
    if other.stall_time < best.stall_time { best = other }
  }

  if not rules.check(film, best) { panic("the planner made an unsafe plan") }
  best
}

fn attempt(film: Film, expanded: Footage, strategy: Strategy) -> Plan {
  chosen = loads.choose(expanded, if strategy.keeps_repeats { film.pool } else { 0 })
  order = match strategy.eighths {
    some((patience, crowded)) => {
      tuning = Tuning { patience: film.pool * patience / 8, crowded: film.pool * crowded / 8 }
      backward.order_reads(film, expanded, chosen, tuning)
    }
    none => chosen.in_display_order()
  }

  playback.simulate(film, expanded, chosen, order)
}

fn require_room(film: Film, expanded: Footage) {
  var largest = PoolTooSmall { position: 0, bytes: 0 }
  for position, picture in expanded.pictures {
    bytes = picture.frames[..picture.frame_count()].sum(frame => expanded.cost(frame).bytes)
    if bytes > largest.bytes { largest = PoolTooSmall { position, bytes } }
  }

  if largest.bytes > film.pool { fail largest }
}
