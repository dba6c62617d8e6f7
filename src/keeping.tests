import ./playback
import ./samples { Sketch, Small, on_one_drive }
import ./timeline

// Every load's next one of the same frame, whether or not it's costly.
fn all_rereads(chosen: Loads) -> List<u32?> {
  List.filled_by(chosen.all.size, index => {
    gap = try chosen.all[index + 1..].find_where(load => load.frame == chosen.all[index].frame)
    u32(index + 1 + gap)
  })
}

fn bytes_held(expanded: Footage, chosen: Loads, position: Int) -> Int {
  present = chosen.all.filter(load => load.first <= position <= load.last)
  present.sum(load => expanded.cost(load.frame).bytes)
}

test "the frame that's needed last is given up, so a loop comes before the titles around it" {
  shots = "shot b 0-0\nshot a 0-3\nshot a 0-3\nshot b 0-0"
  expanded = footage.expand(on_one_drive("3MB", "10MB/s seek 0ms", shots))
  chosen = loads.choose(expanded, 3_000_000)
  kept = keep(expanded, chosen, all_rereads(chosen), 3_000_000)
  expect kept.all.filter(load => load.first < load.last).map(load => (load.first, load.last))
    == [(1, 5), (2, 6), (4, 8)]
}

test "kept frames never take more than their share, and supply every picture" (
  sketch: Sketch,
  reach: Small,
  share: Small,
) {
  expanded = footage.expand(sketch.film())
  chosen = loads.choose(expanded, reach * 1_000_000)
  kept = keep(expanded, chosen, all_rereads(chosen), share * 2_000_000)
  for position, picture in expanded.pictures {
    expect bytes_held(expanded, kept, position)
      <= max(share * 2_000_000, bytes_held(expanded, chosen, position))
    frames = picture.frames else continue
    suppliers = kept.by_picture[position] else panic("a picture has lost its loads")
    for layer, frame in frames {
      load = kept.all[suppliers[layer]]
      expect load.frame == frame and load.first <= position <= load.last
    }
  }

  expect keep(expanded, chosen, all_rereads(chosen), 1 << 40).all.size == expanded.frames.size
}

test "only the rereads of a late drive, since it last paused, are costly" {
  equipment = "rate 25\npool 5MB\ndrive slow 10MB/s seek 0ms\ndrive fast 1GB/s seek 0ms"
  clips = "clip a 1MB on slow\nclip b 1MB on fast"
  calm = "shot a 100-101\nshot b 0-49\n"
  film = timeline.parse("{equipment}\n{clips}\n{calm}{calm}shot a 0-9\nshot a 0-9\nshot b 0-49")
  expanded = footage.expand(film)
  chosen = loads.choose(expanded, film.pool)
  order = chosen.in_display_order()
  plan = playback.simulate(film, expanded, chosen, order)
  rereads = costly_rereads(film, expanded, chosen, order, plan).filter_map(reread => reread)
  expect rereads == List.filled_by(10, frame => u32(114 + frame))
}
