import ./planner
import ./samples { Sketch }

test "the table of stalls has a row for each late shot, with its own stalls" (sketch: Sketch) {
  film = sketch.film()
  plan = planner.make(film)
  found = stalls.find(film, plan)
  if found.is_empty() { return }

  var wanted = List<Text>()
  for index, shot in film.shots {
    own = found.filter(stall => stall.shot(film, plan) == index)
    if own.is_empty() { continue }
    from = timecode(film.rate, own[0].position)
    to = timecode(film.rate, own[own.size - 1].position)
    lost = time_text(own.sum(stall => stall.delay))
    clip = shot.clip else panic("black was blamed")
    wanted.push("{from} {to} {index + 1} {film.clips[clip].name} {own.size} {lost}")
  }

  lines = verdict(film, plan, found).lines().map(line => line.words().list().join(" "))
  expect lines[0]
    == "Not smooth: {found.size.with_noun("stall")}, {time_text(plan.stall_time)} in all."
  expect lines[2..].sorted() == wanted.sorted()
}
