// Finds where a plan's playback stalls.
import ./film { Film }
import ./plan { Plan }
import ./rules

// The screen waited for `delay` before it could show the picture at `position`.
pub data Stall { position: Size, delay: Int }

pub fn find(film: Film, plan: Plan) -> List<Stall> {
  claim result.is_empty() == rules.keeps_time(film, plan.showings)

  var found = List<Stall>()
  for position in 1..plan.showings.size {
    invariant if position <= plan.showings.size {
      found.is_empty() == rules.keeps_time(film, plan.showings[..position])
    }

    duration = film.rate.due(position) - film.rate.due(position - 1)
    delay = plan.showings[position].time - plan.showings[position - 1].time - duration
    if delay != 0 { found.push(Stall { position, delay }) }
  }

  found
}

// The index of the shot whose frame the screen waited for. In a dissolve, it's the one that came
// last.
pub fn Stall.shot(self, film: Film, plan: Plan) -> Size {
  [outgoing, incoming] = plan.showings[@position].reads
  is_incoming = plan.reads[incoming].ready > plan.reads[outgoing].ready
  film.shots.partition_point(shot => shot.end() <= @position) + Int(is_incoming)
}
