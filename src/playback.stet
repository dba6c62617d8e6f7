// Simulates playback forward in time, which turns an order of reads into a plan.
//
// Reads are given their room in the pool in that order, as soon as there is any, and each starts
// when its drive is free. So the drives run as far ahead of the screen as the pool lets them.
import ./film { Film }
import ./footage { Footage, Frame }
import ./loads { Loads }
import ./plan { Plan, Read, Showing }

data Head { free_at: Int = 0, last_read: Frame? = none }

type Player {
  footage: read Footage,
  loads: read Loads,
  order: [u32],
  room: Int,          // the bytes that haven't been promised to a read
  heads: List<Head>,  // by drive
  reads: List<Read> = [],
  seeks: Int = 0,
}

// `order` lists every load, and must never fill the pool while the screen waits for a later one.
pub fn simulate(film: Film, footage: Footage, loads: Loads, order: [u32]) -> Plan {
  var read_of = List.filled(order.size, u32(0))
  for index, load in order { read_of[load] = u32(index) }

  heads = List.filled(film.drives.size, Head {})
  var player = Player { footage, loads, order, room: film.pool, heads }
  player.reads.reserve(order.size)
  player.start_reads(0)

  // The first picture is due when the pool has been filled, or the wait is over.
  filled = player.heads.map(head => head.free_at).max() else panic("a film has a drive")
  var now = min(filled, film.wait else filled)
  var showings = List<Showing>(), stall_time = 0
  showings.reserve(footage.pictures.size)
  for position, picture in footage.pictures {
    var time = now
    if loads.by_picture[position] is some([outgoing, incoming]) {
      reads = [read_of[outgoing], read_of[incoming]]
      time = max(now, max(player.reads[reads[0]].ready, player.reads[reads[1]].ready))
      showings.push(Showing { time, reads })
    } else {
      showings.push(Showing { time, reads: none })
    }

    // Playback begins with the first picture, so that one can't stall it.
    if position > 0 { stall_time += time - now }
    now = time + picture.duration

    loads.each_ending_at(position, load => {
      player.reads[read_of[load]].discard = now
      player.room += footage.cost(loads.all[load].frame).bytes
    })

    player.start_reads(now)
  }

  Plan { reads: take player.reads, showings, seeks: player.seeks, stall_time }
}

fn Player.start_reads(edit self, now: Int) {
  while @order.get(@reads.size) is some(load) {
    frame = @footage.frames[@loads.all[load].frame]
    cost = @footage.costs[frame.file]
    if cost.bytes > @room { return }
    @room -= cost.bytes

    edit head = @heads[cost.drive]
    must_seek = not (head.last_read is some(previous) and frame.follows(previous))
    start = max(now, head.free_at)
    ready = start + cost.transfer + if must_seek { cost.seek } else { 0 }
    head = Head { free_at: ready, last_read: frame }
    @seeks += Int(must_seek)

    // `discard` is set when the frame has been shown.
    @reads.push(Read { file: frame.file, number: frame.number, start, ready, discard: ready })
  }
}
