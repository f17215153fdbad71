// The known failures, and the beams, weightings and widenings that have been solved against them.
import lru
import ./antenna { Aim, Antenna, Offsets }
import ./beam { Beam, Known, Solution }
import ./fitting { Fitted }
import ./weighting { Weighting }
import ./widening { Goal, Widening }

// Roughly the memory that the cache may use. Past that, it drops the least recently used.
const cache_bytes = 64 << 20

pub type Health = failed | repaired

// It takes effect for all of its elements at once.
pub data Report { health: Health, elements: List<Int> }

// The failures that a beam should be solved against, and any work that it can start from.
pub data Basis { failed: Set<Int>, known: Known }

pub type Lookup = ready(Frozen<Beam>) | unsolved(Basis) | no_live_elements

// Beams and the work that they share are in one cache, so that they share its limit.
type CacheKey =
  | aim(u64, (u64, Int)?)
  | view((u64, u64)?)
  | fitted((u64, u64))
  | goal((u64, Int, u64, u64))

type Cached =
  | beam(Frozen<Beam>)
  | weighting(Frozen<Weighting>)
  | fitted(Frozen<Fitted>)
  | widening(Frozen<Widening>)

fn key_of(aim: Aim) -> CacheKey {
  :aim(aim.direction.bits(), aim.limit.map(limit => (limit.level_db.bits(), Int(limit.widest))))
}

pub type State {
  pub readonly antenna: Antenna,
  pub readonly failed: Set<Int>,
  cache: lru.Lru<CacheKey, Cached>,
}
  claim lru.is_well_formed(@cache)

  // The cache is never stale.
  claim every entry in @cache.entries {
    match entry.value {
      :beam(found) =>
        found.antenna == @antenna and found.failed == @failed and entry.key == key_of(found.aim())
      :weighting(found) => found.antenna == @antenna
        and found.failed == @failed
        and entry.key == :view(weighting.problem_key(found.view))
      :fitted(found) => found.antenna == @antenna
        and found.failed == @failed
        and entry.key == :fitted(found.view.bits())
      :widening(found) => found.antenna == @antenna
        and found.failed == @failed
        and entry.key == :goal(found.goal.bits())
    }
  }

pub fn State.new(antenna: Antenna) -> State {
  claim result.antenna == antenna and result.failed.is_empty()

  State { antenna, failed: Set(), cache: lru.Lru.new(Int.max_value(), cache_bytes) }
}

pub fn State.apply(edit self, report: Report) {
  // The elements that it names get its health, and the others keep theirs.
  claim every element: Int {
    @failed.has(element)
      == if report.elements.has(element) {
        report.health is :failed
      } else {
        (old @failed).has(element)
      }
  }

  var failed = copy @failed
  match report.health {
    :failed => failed.extend(report.elements)
    :repaired => failed.retain(element => not report.elements.has(element))
  }

  // Every element shapes every beam, so any change makes the whole cache stale.
  if failed != @failed {
    @cache.clear()
    @failed = failed
  }
}

fn State.weighting_for(edit self, view: Offsets) -> Frozen<Weighting>? {
  claim @failed == old @failed
  claim if result is some(found) {
    found.antenna == @antenna and found.failed == @failed and found.is_solved_for(view)
  }

  some(:weighting(found)) = @cache.get(:view(weighting.problem_key(view))) else return none
  found
}

// The most work that's been done toward this beam.
fn State.known_for(edit self, aim: Aim) -> Known {
  claim @failed == old @failed
  claim beam.can_start_from(result, @antenna, aim, @failed)

  if aim.limit is some(limit) {
    goal = Goal.new(@antenna, aim.direction, limit)
    if @cache.get(:goal(goal.bits())) is some(:widening(found)) { return :widening(found) }
  }

  // This is looked up even if it's been fitted, so that it stays in the cache for other requests.
  whole_view = @antenna.view(aim.direction)
  start = @weighting_for(whole_view)
    else @weighting_for(@antenna.sidelobes_in(@antenna.view(aim.direction)))
  if aim.limit is none and @cache.get(:fitted(whole_view.bits())) is some(:fitted(ready)) {
    return :fitted(ready)
  }

  if start is some(found) { :weighting(found) } else { :nothing }
}

pub fn State.look_up(edit self, aim: Aim) -> Lookup {
  claim @failed == old @failed
  claim if result is :ready(found) {
    found.antenna == @antenna and found.failed == @failed and identical(found.aim(), aim)
  }

  claim if result is :unsolved(basis) { basis.failed == @failed }
  claim if result is :unsolved(basis) { beam.can_start_from(basis.known, @antenna, aim, @failed) }

  claim (result is :no_live_elements)
    == every element in 0..@antenna.elements { @failed.has(element) }

  if not beam.has_live_element(@antenna, @failed) { return :no_live_elements }
  if @cache.get(key_of(aim)) is some(:beam(found)) { return :ready(found) }

  known = @known_for(aim)
  :unsolved(Basis { failed: @failed, known })
}

// Estimates the memory of an entry that holds this many numbers and failures.
fn entry_bytes(numbers: Int, failures: Size) -> Int { 384 + 8 * numbers + 32 * failures }

// Caches a solution and returns true, unless the failures have changed since it was looked up.
pub fn State.accept(edit self, solution: Solution) -> Bool {
  require solution.antenna == @antenna

  claim @failed == old @failed
  claim result == (solution.failed == @failed)

  if solution.failed != @failed { return false }
  for made in solution.weightings {
    bytes = entry_bytes(made.weights.size, made.failed.size)
    _ = @cache.put(:view(weighting.problem_key(made.view)), :weighting(made), weight: bytes)
  }

  if solution.fitted is some(made) {
    bytes = entry_bytes(made.weights.size, made.failed.size)
    _ = @cache.put(:fitted(made.view.bits()), :fitted(made), weight: bytes)
  }

  if solution.widening is some(made) {
    // A refusal has just its failures. Otherwise it has weights too, with a set of their own.
    bytes = entry_bytes(0, made.failed.size) + match made.held {
      some(held) => entry_bytes(held.fitted.weights.size, held.fitted.failed.size)
      none => 0
    }

    _ = @cache.put(:goal(made.goal.bits()), :widening(made), weight: bytes)
  }

  if solution.beam is some(solved) {
    bytes = entry_bytes(solved.weights.size + solved.phases.size, solved.failed.size)
    _ = @cache.put(key_of(solution.aim), :beam(solved), weight: bytes)
  }

  true
}
