import ./planner
import ./sample_edls { DrawnEdl }
import ./samples { Sketch }

// The claim allows a check that always panics, and this is the text that's likeliest to trip it.
test "the lines can be pasted however the timeline ends, and whatever its names are" {
  (clip, drive) = each(("a", "usb"), ("Ìbàdàn,\"night\"", "ssd"), ("to", "copy"))
  ending = each("", "\n", "\r", " # no line break")
  equipment = "\u{feff}rate 25\npool 2MB\ndrive {drive} 10MB/s seek 0ms"
  text = "{equipment}\nclip {clip} 1MB on {drive}\nshot {clip} 1999999991-2000000000{ending}"
  film = timeline.parse(text)
  expect checked_advice(text, none, film, planner.make(film))?.stall_time == 0
}

test "the lines for a drawn film pass the check" (sketch: Sketch) {
  film = sketch.film()
  plan = planner.make(film)
  expect checked_advice(sketch.text(), none, film, plan) == advice.find(film, plan)
}

test "the lines for a drawn EDL pass the check" (drawn: DrawnEdl) {
  if not drawn.has_footage() { return }
  film = timeline.parse(drawn.equipment(), drawn.text())
  plan = planner.make(film) catch _ { return }  // The pool was drawn for other shots.
  expect checked_advice(drawn.equipment(), drawn.text(), film, plan) == advice.find(film, plan)
}
