// Finds the runs of rapid cuts, and how full the pool is as each begins.
import ./film { Film, Shot, second }
import ./plan { Plan }

const min_shots = 3

// `buffered` is the bytes that are read and not yet discarded when the run's first picture appears.
pub data Run { start: Size, shots: Size, buffered: Int }

fn is_brief(film: Film, shot: Shot) -> Bool { film.rate.due(shot.length) < second }

pub fn find(film: Film, plan: Plan) -> List<Run> {
  var runs = List<Run>()
  for shots in film.shots.split_where(shot => not is_brief(film, shot)) {
    if shots.size >= min_shots {
      runs.push(Run { start: shots[0].start, shots: shots.size, buffered: 0 })
    }
  }

  times = runs.map(run => plan.showings[run.start].time)
  var gains = List.filled(runs.size + 1, 0)  // since the run before
  for read in plan.reads {
    bytes = film.frame_bytes(read.file)
    gains[times.partition_point(time => time < read.ready)] += bytes
    gains[times.partition_point(time => time < read.discard)] -= bytes
  }

  var buffered = 0
  for index, edit run in runs {
    buffered += gains[index]
    run.buffered = buffered
  }

  runs
}
