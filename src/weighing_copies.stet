// Weighs the copies that were found, and leaves out those that the film does as well without.
part of advice

// Each copy that's weighed means planning the film again, so beyond these, spare ones stay.
const max_weighed_copies = 100
const max_weighed_frames = 500_000

// Each takes a core and its own memory, and those after a spare copy are wasted.
const plans_at_once = 4

// Leaves out spare copies one at a time. That can make another needed, or spare, so all that are
// left are weighed again.
fn without_spares(film: Film, take advice: Advice) -> Advice {
  proved require loses(advice.applied_to(film), advice.stall_time)
  claim loses(result.applied_to(film), result.stall_time)
  claim result.stall_time <= (old advice).stall_time
  claim has_none_to_spare(film, result)

  frames = film.shots.sum(shot => shot.length)
  if advice.copies.size > max_weighed_copies or frames > max_weighed_frames { return advice }
  while largest_spare(film, advice) is some((index, stall_time)) {
    advice = Advice { ..advice, copies: advice.copies_without(index), stall_time }
    if advice.new_drive is not none and advice.copies.all(file => file.drive < film.drives.size) {
      advice.new_drive = none
      if replan(advice.applied_to(film)).stall_time != stall_time {
        panic("a drive with no copies doesn't change the plan")
      }
    }
  }

  advice
}

// The index of the spare copy that goes next, and the time that the film loses without it.
fn largest_spare(film: Film, advice: Advice) -> (Size, Int)? {
  claim if result is some((index, stall_time)) {
    index < advice.copies.size
      and loses(advice.applied_without(film, index), stall_time)
      and stall_time <= advice.stall_time
  }

  claim if result is none {
    every index in 0..advice.copies.size {
      loses_more(advice.applied_without(film, index), advice.stall_time)
    }
  }

  order = weighing_order(film, advice)
  var weighed = 0
  while weighed < order.size {
    invariant 0 <= weighed <= order.size
    invariant every index in order[..weighed] {
      loses_more(advice.applied_without(film, index), advice.stall_time)
    }

    batch = order[weighed..].first_items(plans_at_once)
    times = parallel.map(batch, index => replan(advice.applied_without(film, index)).stall_time)
    if times.find_where(time => time <= advice.stall_time) is some(at) {
      return (batch[at], times[at])
    }

    weighed += batch.size
  }

  none
}

// The copy with the most bytes comes first, or the later one on a tie. But those that are plainly
// needed come last, so they're only weighed when no other is spare.
fn weighing_order(film: Film, advice: Advice) -> List<Size> {
  claim every index in 0..advice.copies.size { result.has(index) }
  claim every index in result { index < advice.copies.size }

  var order = List.filled_by(advice.copies.size, index => Size(index))
  is_needed = parallel.map(order, index => {
    shortfall.least_stall_time(advice.applied_without(film, index)) > advice.stall_time
  })

  order.sort_by(index => (is_needed[index], -film.bytes_in(advice.copies[index]), -index))
  order
}
