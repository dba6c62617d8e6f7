// Keeps part of a repeated passage that doesn't fit in the pool, to spare a drive that's late.
import ./film { Film }
import ./footage { Footage }
import ./loads { Load, Loads }
import ./plan { Plan }

// For each load, the next one of the same frame, if that read led up to a stall. `plan` reads the
// loads in this order.
pub fn costly_rereads(
  film: Film,
  footage: Footage,
  loads: Loads,
  order: [u32],
  plan: Plan,
) -> List<u32?> {
  var is_costly = List.filled(loads.all.size, false)
  for position in 1..plan.showings.size {
    due = plan.showings[position - 1].time + footage.pictures[position - 1].duration
    reads = plan.showings[position].reads else continue
    for read in reads {
      if plan.reads[read].ready > due { is_costly[order[read]] = true }
    }
  }

  // A late read was held up by all that its drive had done since it last paused.
  var costly_from = List<Int?>.filled(film.drives.size, none)
  for index, read in reverse plan.reads {
    drive = film.files[read.file].drive
    if is_costly[order[index]] or costly_from[drive] == read.ready {
      is_costly[order[index]] = true
      costly_from[drive] = read.start
    }
  }

  var rereads = List<u32?>.filled(loads.all.size, none)
  var latest = List<u32?>.filled(footage.frames.size, none)  // each frame's latest load
  for index, load in loads.all {
    earlier = replace(edit latest[load.frame], u32(index)) else continue
    if is_costly[index] { rereads[earlier] = u32(index) }
  }

  rereads
}

fn is_later(a: u32, b: u32) -> Bool { a > b }

// Saves some of these rereads, by keeping their frames. Whenever that would put more than `share`
// bytes in the pool, counting all that `loads` holds, it gives up the frame that's needed last. So
// if `share` is no more than the pool, the result fits in the pool as `loads` does.
pub fn keep(footage: Footage, loads: Loads, rereads: [u32?], share: Int) -> Loads {
  var is_saved = List.filled(loads.all.size, false)
  var awaited = Heap<u32>()  // the saved loads, among them some that have begun
  var begun = 0, held = 0
  for position in 0..footage.pictures.size {
    while loads.all.get(begun) is some(load) and load.first == position {
      if not is_saved[begun] { held += footage.cost(load.frame).bytes }
      begun += 1
    }

    while held > share and awaited.pop(is_later) is some(load) {
      if load < begun { continue }
      is_saved[load] = false
      held -= footage.cost(loads.all[load].frame).bytes
    }

    loads.each_ending_at(position, load => {
      if rereads[load] is some(reread) {
        is_saved[reread] = true
        awaited.push(reread, is_later)
      } else {
        held -= footage.cost(loads.all[load].frame).bytes
      }
    })
  }

  joined(footage, loads, is_saved)
}

// Makes each saved load part of the previous one of its frame.
fn joined(footage: Footage, loads: Loads, is_saved: [Bool]) -> Loads {
  var all = List<Load>(), renumbered = List<u32>()
  var latest = List.filled(footage.frames.size, u32(0))
  for index, load in loads.all {
    if is_saved[index] {
      all[latest[load.frame]].last = load.last
    } else {
      latest[load.frame] = u32(all.size)
      all.push(load)
    }

    renumbered.push(latest[load.frame])
  }

  by_picture = loads.by_picture.map(suppliers => {
    suppliers.map(pair => [renumbered[pair[0]], renumbered[pair[1]]])
  })

  Loads { all, by_picture }
}
