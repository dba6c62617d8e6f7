// Decides which reads a film needs.
import ./footage { Footage, FrameId }

// A frame that's read once, and stays in the pool from picture `first` to picture `last`.
pub data Load { frame: FrameId, first: u32, last: u32 }

pub data Loads {
  all: List<Load>,             // in order of their first pictures
  by_picture: List<[u32; 2]>,  // the loads that supply each picture's frames
}

pub fn choose(footage: Footage) -> Loads {
  var loads = Loads { all: [], by_picture: [] }
  for position, picture in footage.pictures {
    first = loads.all.size
    for frame in picture.frames[..picture.frame_count()] {
      loads.all.push(Load { frame, first: u32(position), last: u32(position) })
    }

    loads.by_picture.push([u32(first), u32(loads.all.size - 1)])
  }

  loads
}

// Calls `visit` once for each load that's shown for the last time at this position.
pub inline fn Loads.each_ending_at(self, position: Int, visit: fn(u32)) {
  [outgoing, incoming] = @by_picture[position]
  if @all[outgoing].last == position { visit(outgoing) }
  if incoming != outgoing and @all[incoming].last == position { visit(incoming) }
}

pub fn Loads.in_display_order(self) -> List<u32> { List.filled_by(@all.size, index => u32(index)) }
