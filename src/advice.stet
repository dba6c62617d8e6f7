// Suggests stretches to copy to a faster drive, and plans the film again to see that they help.
part finding_copies, weighing_copies

import parallel
import ./film { ByteCount, Drive, File, Film, second }
import ./footage
import ./plan { Plan }
import ./planner
import ./rules
import ./shortfall
import ./stalls { Stall }

pub data Advice {
  new_drive: Drive?,  // one to get, if the listed drives aren't enough
  copies: List<File>,
  stall_time: Int,  // what's left with these copies
}

// The film as it is once the advice has been followed.
pub fn Advice.applied_to(self, film: Film) -> Film { extended(film, @new_drive, @copies) }

// The film as it is with all the advice but one of its copies.
fn Advice.applied_without(self, film: Film, index: Size) -> Film {
  extended(film, @new_drive, @copies_without(index))
}

fn Advice.copies_without(self, index: Size) -> List<File> {
  @copies[..index] + @copies[index + 1..]
}

// The film gets a safe plan that loses just this much time. If that's none, it never stalls.
pub spec fn loses(film: Film, stall_time: Int) -> Bool {
  planner.make(film) returns plan
    and rules.is_safe(film, plan)
    and plan.stall_time == stall_time
    and (stall_time == 0) == rules.keeps_time(film, plan.showings)
}

// Following the advice loses just the time that it says, and that's less than before.
spec fn is_true(film: Film, plan: Plan, found: Advice?) -> Bool {
  advice = found else return true
  loses(advice.applied_to(film), advice.stall_time) and advice.stall_time < plan.stall_time
}

// The film gets a plan that loses more than this much time.
spec fn loses_more(film: Film, stall_time: Int) -> Bool {
  planner.make(film) returns plan and plan.stall_time > stall_time
}

// Leaving out any one copy loses more time, up to the limits that README.md gives.
pub spec fn has_none_to_spare(film: Film, found: Advice?) -> Bool {
  advice = found else return true
  if advice.copies.size > 100 or film.shots.sum(shot => shot.length) > 500_000 { return true }
  every index in 0..advice.copies.size {
    loses_more(advice.applied_without(film, index), advice.stall_time)
  }
}

// Returns none if no copy was found that shortens the stalls.
pub fn find(film: Film, plan: Plan) -> Advice? {
  claim is_true(film, plan, result)
  claim has_none_to_spare(film, result)

  without_spares(film, try search_listed_then_new_drive(film, plan))
}

// Plans a film that differs only in its drives and copies from one that already has a plan.
fn replan(film: Film) -> Plan {
  planner.make(film) catch _ { panic("copies don't change what the pool must hold") }
}

fn extended(film: Film, new_drive: Drive?, copies: [File]) -> Film {
  var result = Film { ..film, files: film.files + copies }
  if new_drive is some(drive) { result.drives.push(drive) }
  result
}
