// Checks that the suggested lines, once they're pasted, give the film that the advice was tried on.
import ./advice { Advice }
import ./film { Film }
import ./plan { Plan }
import ./report
import ./timeline

fn pasted(text: Str, film: Film, found: Advice) -> Text {
  "{text}\n{report.lines_to_add(film, found)}"
}

// With the suggested lines at its end, and the same EDL, the timeline is accepted and loses just
// the promised time. It's still the editor's own film, with the same pool and wait, and none of the
// listed drives has changed.
pub spec fn keeps_promise(text: Str, edl_text: Str?, film: Film, found: Advice?) -> Bool {
  promised = found else return true
  timeline.parse(pasted(text, film, promised), edl_text) returns after
    and advice.loses(after, promised.stall_time)
    and after.shots == film.shots
    and after.record == film.record
    and after.clips == film.clips
    and after.rate == film.rate
    and after.pool == film.pool
    and after.wait == film.wait
    and film.drives.is_prefix_of(after.drives)
}

// `film` is what the timeline in `text` describes, with the EDL in `edl_text` if there is one.
pub fn checked_advice(text: Str, edl_text: Str?, film: Film, plan: Plan) -> Advice? {
  claim keeps_promise(text, edl_text, film, result)
  claim advice.has_none_to_spare(film, result)
  claim if result is some(promised) { promised.stall_time < plan.stall_time }

  found = try advice.find(film, plan)
  after = timeline.parse(pasted(text, film, found), edl_text) catch _ {
    panic("the suggested lines can't be read")
  }

  if after != found.applied_to(film) { panic("the suggested lines don't match the advice") }
  found
}
