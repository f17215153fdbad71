// Holds a beam to a sidelobe limit, by widening its main lobe as little as it can.
import ./antenna { Antenna, Direction, Limit, Offsets, Percent, SidelobeLevel, widened }
import ./attenuator
import ./fitting { Fitted }
import ./taper
import ./weighting { Weighting }

// How often a request is tried, if fitting the range keeps taking it over its limit.
const max_tries = 3

// All that a limit and a direction bring to the problem, so those with the same goal share a
// search. `widest` is the most widening that's allowed and of any use, and `outside` is the view at
// that width.
pub data Goal { level_db: SidelobeLevel, widest: Percent, outside: Offsets }

pub fn Goal.new(antenna: Antenna, direction: Direction, limit: Limit) -> Goal {
  claim identical(result.level_db, limit.level_db) and result.widest <= limit.widest

  (edge, visible) = (antenna.main_lobe_edge(), antenna.last_offset(direction))

  // A grating lobe shows the pattern from this offset on, so widening past it is no help.
  gap = antenna.gap_to_grating_lobe(direction)

  var widest: Percent = 0
  while widest < limit.widest
      and widened(edge, widest) < gap
      and widened(edge, widest + 1) < visible {
    widest += 1
  }

  Goal { level_db: limit.level_db, widest, outside: antenna.view(direction, widest) }
}

pub fn Goal.bits(self) -> (u64, Int, u64, u64) {
  (@level_db.bits(), @widest, @outside.low.bits(), @outside.high.bits())
}

// What's outside the main lobe at this width. It starts at the horizon or the gap if that's nearer.
pub fn Goal.view(self, antenna: Antenna, percent: Int) -> Offsets {
  Offsets { ..@outside, low: min(widened(antenna.main_lobe_edge(), percent), @outside.low) }
}

// A measured peak may be this many dB under the real one.
const measuring_error_db = 0.001

// Neither the real peak nor its rounding in a reply may be over the limit.
pub fn is_under(peak_sidelobe_db: F64?, limit_db: F64) -> Bool {
  peak = peak_sidelobe_db else return true
  peak + measuring_error_db <= limit_db and peak.round_to(2) <= limit_db
}

// Weights that are ready to serve under a limit, and how much their main lobe is widened.
pub data Held { percent: Percent, fitted: Fitted }

// The end of a search for a goal. `held` is none if the limit can't be met. `has_stalled` means
// that a better taper may have been missed.
pub type Widening {
  pub readonly antenna: Antenna,
  pub readonly goal: Goal,
  pub readonly failed: Set<Int>,
  pub readonly held: Held?,
  pub readonly has_stalled: Bool,
}
  claim if @held is some(held) {
    held.fitted.antenna == @antenna
      and held.fitted.excluded.has_all(@failed)
      and held.percent <= @goal.widest
      and attenuator.can_set(held.fitted.weights, @antenna.range_db)
  }

  // All that counts is predicted, and is under the limit.
  claim if @held is some(held) {
    identical(held.fitted.view, @goal.view(@antenna, held.percent))
      and is_under(held.fitted.peak_sidelobe_db, @goal.level_db)
  }

// Weights that meet a limit, but may not once they're fitted to the range.
data Candidate { percent: Percent, weighting: Weighting }

// Returns none if these weights are over the limit anywhere that counts.
fn Goal.check(self, solved: Weighting, percent: Percent) -> Candidate? {
  counted = solved.seen_in(@view(solved.antenna, percent))
  if is_under(counted.peak_sidelobe_db, @level_db) {
    Candidate { percent, weighting: counted }
  } else {
    none
  }
}

// One try at a goal, before its weights are fitted to the range.
data Try { candidate: Candidate?, has_stalled: Bool }

fn Goal.search(self, plain: Weighting, steps: Size) -> Try {
  claim if result.candidate is some(met) {
    identical(met.weighting.antenna, plain.antenna)
      and identical(met.weighting.excluded, plain.excluded)
      and met.percent <= @widest
      and identical(met.weighting.view, @view(plain.antenna, met.percent))
      and is_under(met.weighting.peak_sidelobe_db, @level_db)
  }

  // The plain weights are kept if they meet the limit.
  claim if @check(plain, 0) returns some(met) { identical(result.candidate, some(met)) }

  // There's at most one search, and a stall in it or in the plain beam's is passed on.
  claim weighting.first_under_limit.calls.size <= 1
  claim if succeeds {
    result.has_stalled
      == (plain.has_stalled
        or any weighting.first_under_limit returned choice { choice.has_stalled })
  }

  unwidened = Try { candidate: @check(plain, 0), has_stalled: plain.has_stalled }
  if unwidened.candidate is not none { return unwidened }

  // No taper can lower a grating lobe's peak. And if the main lobe fills the view, the plain
  // weights are equal, so a search for gain would only find them again.
  if not (0.0 < @outside.low < @outside.high) { return unwidened }

  views = List.filled_by(@widest + 1, percent => @view(plain.antenna, percent))
  choice = weighting.first_under_limit(plain.antenna, views, plain.excluded, @level_db, steps)
  candidate = match choice.found {
    some((percent, found)) => @check(found, percent)
    none => none
  }

  Try { candidate, has_stalled: plain.has_stalled or choice.has_stalled }
}

// `plain` is the weighting of the same beam with no limit, before it's fitted to the range.
pub fn solve(plain: Weighting, goal: Goal, steps: Size) -> Widening {
  claim identical(result.antenna, plain.antenna) and identical(result.goal, goal)
  claim identical(result.failed, plain.excluded)

  // The plain weights are served just as they are, with no search, if they meet the limit and none
  // is too weak.
  claim if goal.check(plain, 0) returns some(met) {
    if fitting.changed_weights(met.weighting) returns changed {
      if changed is none {
        result.held is some(held)
          and held.percent == 0
          and identical(held.fitted.weights, plain.weights)
      }
    }
  }

  // There are at most three tries, with a search for each and a new plain beam for the last two.
  claim weighting.first_under_limit.calls.size <= 3
  claim never uses taper.solve except [weighting.solve_plain]
  claim weighting.solve_plain.calls.size <= 2
  claim before weighting.first_under_limit(_, _, _, _, _) {
    weighting.first_under_limit.calls.size <= weighting.solve_plain.calls.size
  }

  // Another try is only made if fitting the range took the last one over the limit.
  claim before weighting.solve_plain(array, view, _, _, _) {
    identical(array, plain.antenna)
      and identical(view, plain.view)
      and last Fitted.new returned fitted
      and not is_under(fitted.peak_sidelobe_db, goal.level_db)
  }

  // A stall in any try is passed on.
  claim if succeeds {
    result.has_stalled
      == (plain.has_stalled
        or any weighting.solve returned found { found.has_stalled }
        or any weighting.first_under_limit returned choice { choice.has_stalled })
  }

  (antenna, failed) = (plain.antenna, plain.excluded)
  var start = plain, has_stalled = false
  for tries in 1..=max_tries {
    invariant start.antenna == antenna and start.excluded.has_all(failed)
    invariant if tries == 1 {
      identical(start, plain)
    } else if goal.check(plain, 0) returns some(first) {
      if fitting.changed_weights(first.weighting) returns changed { changed is not none }
    }

    found = goal.search(start, steps)
    has_stalled = has_stalled or found.has_stalled
    met = found.candidate else break
    fitted = Fitted.new(met.weighting)
    if is_under(fitted.peak_sidelobe_db, goal.level_db) {
      held = Held { percent: met.percent, fitted }
      return Widening { antenna, goal, failed, held, has_stalled }
    }

    if tries == max_tries { break }
    range_db = antenna.range_db else panic("only a range changes the weights")
    weak = attenuator.weak_elements(met.weighting.weights, range_db)
    start = weighting.solve_plain(antenna, plain.view, weak.union(start.excluded), steps).weighting
  }

  Widening { antenna, goal, failed, held: none, has_stalled }
}
