// Makes the plan for a film.
import ./backward { Caution, Tuning }
import ./film { Film }
import ./footage { Footage }
import ./head_start
import ./keeping
import ./loads { Loads }
import ./plan { Plan }
import ./playback
import ./rapid_cuts
import ./rules

// The film's largest picture, which doesn't fit in the pool.
pub data PoolTooSmall { position: Int, bytes: Int }

type Eighths = Int where 0 <= it <= 8

fn share_of(pool: Int, eighths: Eighths) -> Int { pool * eighths / 8 }

// A Tuning for a pool of any size, with shares of the pool where that has bytes.
data Shares { patience: Eighths, crowded: Eighths, caution: Caution = 1 }

fn Shares.tuning(self, pool: Int) -> Tuning {
  Tuning {
    patience: share_of(pool, @patience),
    crowded: share_of(pool, @crowded),
    caution: @caution,
  }
}

// Kept frames and large groups save work, but take room that prefetching may need. Reading rapid
// cuts early fills the pool, but costs seeks that an overworked drive can't spare. So the later
// strategies give these up, and the last is what a player with no planner would do.
table Strategy  | keeps_repeats: Bool | shares: Shares? {
  cautious      | true                | Shares { patience: 4, crowded: 0, caution: 8 }
  large_groups  | true                | Shares { patience: 4, crowded: 0 }
  small_groups  | true                | Shares { patience: 1, crowded: 4 }
  fewer_top_ups | true                | Shares { patience: 1, crowded: 7 }
  no_top_ups    | true                | Shares { patience: 0, crowded: 8 }
  no_repeats    | false               | Shares { patience: 0, crowded: 4 }
  display_order | false               | none
}

// A plan, with what it takes to play it again in another order.
data Draft { strategy: Strategy, loads: Loads, order: List<u32>, plan: Plan }

pub fn make(film: Film) -> Plan {
  claim if succeeds { rules.is_safe(film, result) }
  claim if succeeds {
    (result.stall_time == 0) == rules.keeps_time(film, result.showings)
  }

  expanded = footage.expand(film)
  (position, bytes) = expanded.largest_picture()
  if bytes > film.pool { fail PoolTooSmall { position, bytes } }

  best = search_within_wait(film, expanded)
  if not rules.check(film, best) { panic("the planner made an unsafe plan") }
  proof rules.no_stall_time_means_smooth(film, best)
  best
}

// A wait changes the plan only if the film would start too late without it. So the first search has
// no wait, which could cut short the drafts that are compared on the way, and so end at another
// plan.
fn search_within_wait(film: Film, expanded: Footage) -> Plan {
  if film.wait is not none {
    unhurried = search(Film { ..film, wait: none }, expanded)
    if not starts_too_late(film, unhurried) { return unhurried }
  }

  search(film, expanded)
}

fn starts_too_late(film: Film, plan: Plan) -> Bool {
  film.wait is some(wait) and plan.showings[0].time > wait
}

// Working backward takes it that all of the pool is read before the first picture is needed. If
// that starts playback too late, this reads the first picture first, provided that it then starts
// sooner.
fn hurry_opening(film: Film, expanded: Footage, take draft: Draft) -> Draft {
  if not starts_too_late(film, draft.plan) { return draft }
  order = draft.loads.with_opening_first(draft.order) else return draft
  plan = playback.simulate(film, expanded, draft.loads, order)
  if plan.showings[0].time < draft.plan.showings[0].time {
    Draft { ..draft, order, plan }
  } else {
    draft
  }
}

// Takes the first smooth plan that a strategy gives, or else the one that loses the least time. If
// that stalls even with a head start, it keeps more repeats, provided that it then loses less.
fn search(film: Film, expanded: Footage) -> Plan {
  var best = draft_for_strategy(film, expanded, Strategy.all[0])
  for strategy in Strategy.all[1..] {
    if best.plan.stall_time == 0 { break }
    other = draft_for_strategy(film, expanded, strategy)
    if other.plan.stall_time < best.plan.stall_time { best = other }
  }

  plan = with_head_start_if_better(film, expanded, best)
  if plan.stall_time == 0 { return plan }
  thrifty = keeping_more(film, expanded, best) else return plan
  other = with_head_start_if_better(film, expanded, thrifty)
  if other.stall_time < plan.stall_time { other } else { plan }
}

// Gives the draft's slow drives a head start, if that helps.
fn with_head_start_if_better(film: Film, expanded: Footage, draft: Draft) -> Plan {
  reordered = with_head_start(film, expanded, draft) else return draft.plan
  if merit(film, reordered) > merit(film, draft.plan) { reordered } else { draft.plan }
}

// Kept frames save reads, but leave less room to read ahead. So their share of the pool grows until
// the film is smooth, or gets worse. Returns none unless it then loses less time than the draft.
fn keeping_more(film: Film, expanded: Footage, draft: Draft) -> Draft? {
  if draft.loads.all.size == expanded.frames.size { return none }  // No frame is read twice.

  rereads = keeping.costly_rereads(film, expanded, draft.loads, draft.order, draft.plan)
  var best: Draft? = none
  for eighths in 1..=8 {
    chosen = keeping.keep(expanded, draft.loads, rereads, share_of(film.pool, eighths))
    if chosen.all.size >= (best?.loads.all.size else draft.loads.all.size) { continue }
    other = draft_for_loads(film, expanded, draft.strategy, chosen)
    if best is some(smaller) and other.plan.stall_time > smaller.plan.stall_time { break }
    best = other
    if best?.plan.stall_time == 0 { break }
  }

  found = try best
  if found.plan.stall_time < draft.plan.stall_time { found } else { none }
}

// Chooses which repeats to keep, as the strategy says, and then drafts a plan for those loads.
fn draft_for_strategy(film: Film, expanded: Footage, strategy: Strategy) -> Draft {
  chosen = loads.choose(expanded, if strategy.keeps_repeats { film.pool } else { 0 })
  draft_for_loads(film, expanded, strategy, chosen)
}

// Orders these loads as the strategy says, and plays them.
fn draft_for_loads(film: Film, expanded: Footage, strategy: Strategy, take chosen: Loads) -> Draft {
  order = match strategy.shares {
    some(shares) => backward.order_reads(film, expanded, chosen, shares.tuning(film.pool))
    none => chosen.in_display_order()
  }

  plan = playback.simulate(film, expanded, chosen, order)
  hurry_opening(film, expanded, Draft { strategy, loads: chosen, order, plan })
}

fn with_head_start(film: Film, expanded: Footage, draft: Draft) -> Plan? {
  reads = try head_start.reorder(film, draft.plan)
  playback.simulate(film, expanded, draft.loads, reads.map(read => draft.order[read]))
}

// Less time in stalls comes first, and then more in the pool before rapid cuts. A head start can
// leave less there, if a drive that can't finish anyway takes room that a quicker one would fill.
fn merit(film: Film, plan: Plan) -> (Int, i128) {
  (-plan.stall_time, rapid_cuts.find(film, plan).sum(run => i128(run.buffered)))
}
