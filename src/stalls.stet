// Finds where a plan's playback stalls.
import ./film { Film }
import ./plan { Plan }
import ./rules

// The screen waited for `delay` before it could show the picture at `position`.
pub data Stall { position: Size, delay: Int }

// How much later this picture appears than the one before it ends.
spec fn wait_before(film: Film, plan: Plan, position: Int) -> Int {
  rules.lateness(film, plan.showings, position) - rules.lateness(film, plan.showings, position - 1)
}

// These are all the waits before the picture at `end`, each listed once and in order.
spec fn lists_waits(film: Film, plan: Plan, found: [Stall], end: Int) -> Bool {
  found.map(stall => Int(stall.position))
      == range_list(1, end).filter(position => wait_before(film, plan, position) != 0)
    and every stall in found { stall.delay == wait_before(film, plan, stall.position) }
}

pub fn find(film: Film, plan: Plan) -> List<Stall> {
  claim result.is_empty() == rules.keeps_time(film, plan.showings)
  claim lists_waits(film, plan, result, plan.showings.size)

  // The editor never loses time that isn't listed, and is never told of a stall that costs none.
  claim if rules.is_safe(film, plan) {
    result.sum(stall => stall.delay) == plan.stall_time
      and every stall in result { stall.delay > 0 }
  }

  var found = List<Stall>()
  for position in 1..plan.showings.size {
    invariant if position <= plan.showings.size {
      found.is_empty() == rules.keeps_time(film, plan.showings[..position])
    }

    invariant lists_waits(film, plan, found, position)
    invariant found.sum(stall => stall.delay) == rules.lateness(film, plan.showings, position - 1)
    invariant if rules.is_safe(film, plan) {
      every stall in found { stall.delay > 0 }
    }

    duration = film.rate.due(position) - film.rate.due(position - 1)
    delay = plan.showings[position].time - plan.showings[position - 1].time - duration
    if delay != 0 { found.push(Stall { position, delay }) }
  }

  found
}

// The index of the shot whose frame the screen waited for. In a dissolve, it's the one that came
// last, and in a fade, the one that isn't black.
pub fn Stall.shot(self, film: Film, plan: Plan) -> Size {
  [outgoing, incoming] = plan.showings[@position].reads else panic("black is never late")
  first = film.shots.partition_point(shot => shot.end() <= @position)
  is_incoming =
    film.shots[first].clip is none or plan.reads[incoming].ready > plan.reads[outgoing].ready
  first + Int(is_incoming)
}
