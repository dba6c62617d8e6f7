import ./model
import ./samples { Sketch, Small }

test "a repeat is kept only if what comes between fits too" {
  shots = "shot a 0-0\nshot b 0-1\nshot b 0-1\nshot a 0-0"
  expanded = footage.expand(samples.on_one_drive("1GB", "50MB/s seek 10ms", shots))
  (reach, stays) = each(
    (3_000_000, "[(0, 5), (1, 3), (2, 4)]"),
    (2_999_999, "[(0, 0), (1, 3), (2, 4), (5, 5)]"),
    (0, "[(0, 0), (1, 1), (2, 2), (3, 3), (4, 4), (5, 5)]"),
  )

  expect "{choose(expanded, reach).all.map(load => (load.first, load.last))}" == stays
}

test "the kept frames match a plain search of the timeline" (sketch: Sketch, megabytes: Small) {
  film = sketch.film()
  reach = megabytes * 2_000_000
  chosen = choose(footage.expand(film), reach)
  shown = List.filled_by(film.length(), position => model.frames_at(film, position))
  for position, frames in shown {
    for layer, frame in frames {
      var is_kept = false
      if shown[..position].find_last_where(earlier => earlier.has(frame)) is some(before) {
        between = Set.of(shown[before..position].flat_map(others => others)).keys()
        is_kept = between.sum(((clip, _)) => film.clips[clip].frame_bytes) <= reach
      }

      suppliers = chosen.by_picture[position] else panic("a picture has no loads")
      expect (chosen.all[suppliers[layer]].first < position) == is_kept
    }
  }
}
