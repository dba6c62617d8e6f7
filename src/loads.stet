// Decides which reads a film needs, by choosing the frames to keep for their next showing.
import ./footage { Footage, FrameId }

// A frame that's read once, and stays in the pool from picture `first` to picture `last`.
pub data Load { frame: FrameId, first: u32, last: u32 }

pub data Loads {
  all: List<Load>,              // in order of their first pictures
  by_picture: List<[u32; 2]?>,  // the loads that supply each picture's frames, if it has any
}

// Keeps a frame for its next showing if all the frames from its last showing until then fit in
// `reach` bytes. That's what a least-recently-used cache of that size would keep. So if `reach` is
// no more than the pool, the kept frames always fit in the pool beside the picture on the screen.
pub fn choose(footage: Footage, reach: Int) -> Loads {
  var loads = Loads { all: [], by_picture: [] }
  var latest = List<u32?>.filled(footage.frames.size, none)  // each frame's latest load

  // The frames of the pictures from `oldest` on take up `recent_bytes`.
  var oldest = 0, recent_bytes = 0
  for position, picture in footage.pictures {
    frames = picture.frames else {
      loads.by_picture.push(none)
      continue
    }

    var suppliers = [u32(0); 2]
    for layer, frame in frames {
      if latest[frame] is some(load) and loads.all[load].last >= oldest {
        loads.all[load].last = u32(position)
        suppliers[layer] = load
      } else {
        suppliers[layer] = u32(loads.all.size)
        latest[frame] = suppliers[layer]
        loads.all.push(Load { frame, first: u32(position), last: u32(position) })
        recent_bytes += footage.cost(frame).bytes
      }
    }

    loads.by_picture.push(suppliers)
    while recent_bytes > reach {
      loads.each_ending_at(
        oldest,
        load => recent_bytes -= footage.cost(loads.all[load].frame).bytes,
      )
      oldest += 1
    }
  }

  loads
}

// Calls `visit` once for each load that's shown for the last time at this position.
pub inline fn Loads.each_ending_at(self, position: Int, visit: fn(u32)) {
  [outgoing, incoming] = @by_picture[position] else return
  if @all[outgoing].last == position { visit(outgoing) }
  if incoming != outgoing and @all[incoming].last == position { visit(incoming) }
}

pub fn Loads.in_display_order(self) -> List<u32> { List.filled_by(@all.size, index => u32(index)) }

// Moves the first picture's loads to the front, or returns none if they're there. They had room at
// the start, along with all that they pass, so playback can still follow the order to its end.
pub fn Loads.with_opening_first(self, order: [u32]) -> List<u32>? {
  count = @all.partition_point(load => load.first == 0)
  if order[..count].all(load => load < count) { return none }
  order.filter(load => load < count) + order.filter(load => load >= count)
}
