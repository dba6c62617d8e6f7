import ./model
import ./report
import ./samples { Sketch }
import ./timeline

fn advised(film: Film) -> Advice? { find(film, planner.make(film)) }

test "pasting the suggested lines does just what the report says" (sketch: Sketch) {
  film = sketch.film()
  plan = planner.make(film)
  if plan.stall_time == 0 { return }
  found = find(film, plan)

  // With room for two of the largest pictures, a fast enough drive always keeps up.
  if film.pool >= 2 * model.largest_picture(film) { expect found?.stall_time == 0 }

  if found is some(advice) {
    expect advice.stall_time < plan.stall_time
    expect advice.copies.any(file => file.drive == film.drives.size)
      == (advice.new_drive is not none)
  }

  lines = report.suggestion(film, found).lines().filter(line => line.starts_with("  "))
  pasted = timeline.parse(sketch.text() + lines.join("\n"))
  expect planner.make(pasted).stall_time == (found?.stall_time else plan.stall_time)
}

test "the most extreme numbers are refused or planned, and never overflow" {
  rate = each("1000000000", "24", "1/10000000")
  (pool, frame) = each(("2B", "1B"), ("100000TB", "50000TB"), ("1000000TB", "50000TB"))
  speed = each("1B/s", "5GB/s", "1000000TB/s")
  seek = each("0s", "40000000s")
  equipment = "rate {rate}\npool {pool}\ndrive d {speed} seek {seek}\nclip a {frame} on d"
  shots = "shot a 1999999991-2000000000\ndissolve 5\nshot a 0-7\nshot a 20-20\nshot a 30-30"
  film = timeline.parse("{equipment}\n{shots}") catch timeline.Invalid(e) {
    expect e.message.contains("30 years")
    return
  }

  plan = planner.make(film)
  expect report.summary(film, plan).starts_with("Film:   15 pictures")
  expect (find(film, plan)?.stall_time else 0) <= plan.stall_time
}
