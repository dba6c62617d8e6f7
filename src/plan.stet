// A finished plan. Its times count from the start of the first read.

// One frame's stay in the pool. It takes up its bytes from `start`, when the drive begins to seek
// or to transfer it, until just before `discard`. It can be shown from `ready` on.
pub data Read { file: u32, number: u32, start: Int, ready: Int, discard: Int }

// When a picture appears, and the indexes of the reads that supply its outgoing and incoming
// frames. Black has none.
pub data Showing { time: Int, reads: [u32; 2]? }

pub data Plan {
  reads: List<Read>,        // each drive takes its own in this order
  showings: List<Showing>,  // by position in the timeline
  seeks: Int,
  stall_time: Int,
}

// When each read's frame first appears.
pub fn Plan.first_shown(self) -> List<Int> {
  var times = List.filled(@reads.size, 0)
  for showing in reverse @showings {
    reads = showing.reads else continue
    for index in reads { times[index] = showing.time }
  }

  times
}
