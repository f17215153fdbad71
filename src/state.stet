// The known failures, and the beams and the shared work that have been solved against them.
import lru
import ./antenna { Aim, Antenna, Offsets }
import ./beam { Beam, Solution, Work }
import ./weighting
import ./widening { Goal }

// Roughly the memory that the cache may use. Past that, it drops the least recently used.
const cache_bytes = 64 << 20

pub type Health = failed | repaired

// It takes effect for all of its elements at once.
pub data Report { health: Health, elements: List<Int> }

// The failures that a beam should be solved against, and any work that it can start from.
pub data Basis { failed: Set<Int>, shared: Work? }

pub type Lookup = ready(Frozen<Beam>) | unsolved(Basis) | no_live_elements

// Beams and the work that they share are in one cache, so that they share its limit.
type CacheKey =
  | beam(u64, (u64, Int)?)
  | weighting((u64, u64)?)
  | fitted((u64, u64))
  | widening((u64, Int, u64, u64))

type Cached = beam(Frozen<Beam>) | work(Work)

fn beam_key(aim: Aim) -> CacheKey {
  :beam(aim.direction.bits(), aim.limit.map(limit => (limit.level_db.bits(), Int(limit.widest))))
}

fn work_key(work: Work) -> CacheKey {
  match work {
    :weighting(done) => :weighting(weighting.problem_key(done.view))
    :fitted(done) => :fitted(done.view.bits())
    :widening(done) => :widening(done.goal.bits())
  }
}

pub type State {
  pub readonly antenna: Antenna,
  pub readonly failed: Set<Int>,
  cache: lru.Lru<CacheKey, Cached>,
}
  claim lru.is_well_formed(@cache)

  // The cache is never stale.
  claim every entry in @cache.entries {
    match entry.value {
      :beam(found) =>
        found.antenna == @antenna and found.failed == @failed and entry.key == beam_key(found.aim())
      :work(found) => found.is_for(@antenna, @failed) and entry.key == work_key(found)
    }
  }

pub fn State.new(antenna: Antenna) -> State {
  claim result.antenna == antenna and result.failed.is_empty()

  State { antenna, failed: Set(), cache: lru.Lru.new(Int.max_value(), cache_bytes) }
}

pub fn State.apply(edit self, report: Report) {
  // The elements that it names get its health, and the others keep theirs.
  claim every element: Int {
    @failed.has(element)
      == if report.elements.has(element) {
        report.health is :failed
      } else {
        (old @failed).has(element)
      }
  }

  var failed = copy @failed
  match report.health {
    :failed => failed.extend(report.elements)
    :repaired => failed.retain(element => not report.elements.has(element))
  }

  // Every element shapes every beam, so any change makes the whole cache stale.
  if failed != @failed {
    @cache.clear()
    @failed = failed
  }
}

fn State.work_at(edit self, key: CacheKey) -> Work? {
  claim @failed == old @failed
  claim if result is some(found) { found.is_for(@antenna, @failed) and work_key(found) == key }

  some(:work(found)) = @cache.get(key) else return none
  found
}

// The most work that's been done toward this beam.
fn State.work_toward(edit self, aim: Aim) -> Work? {
  claim @failed == old @failed
  claim beam.can_start_from(result, @antenna, aim, @failed)

  if aim.limit is some(limit) {
    goal = Goal.new(@antenna, aim.direction, limit)
    if @work_at(:widening(goal.bits())) is some(ended) { return ended }
  }

  // This is looked up even if it's been fitted, so that it stays in the cache for other requests.
  view = @antenna.view(aim.direction)
  start = @work_at(:weighting(weighting.problem_key(view)))
    else @work_at(:weighting(weighting.problem_key(@antenna.sidelobes_in(view))))
  if aim.limit is none { @work_at(:fitted(view.bits())) else start } else { start }
}

pub fn State.look_up(edit self, aim: Aim) -> Lookup {
  claim @failed == old @failed
  claim if result is :ready(found) {
    found.antenna == @antenna and found.failed == @failed and identical(found.aim(), aim)
  }

  claim if result is :unsolved(basis) { basis.failed == @failed }
  claim if result is :unsolved(basis) { beam.can_start_from(basis.shared, @antenna, aim, @failed) }

  claim (result is :no_live_elements)
    == every element in 0..@antenna.elements { @failed.has(element) }

  if not beam.has_live_element(@antenna, @failed) { return :no_live_elements }
  if @cache.get(beam_key(aim)) is some(:beam(found)) { return :ready(found) }

  shared = @work_toward(aim)
  :unsolved(Basis { failed: @failed, shared })
}

// Estimates the memory of an entry that holds this many numbers and failures.
fn entry_bytes(numbers: Int, failures: Size) -> Int { 384 + 8 * numbers + 32 * failures }

fn work_bytes(work: Work) -> Int {
  match work {
    :weighting(done) => entry_bytes(done.weights.size, done.excluded.size)
    :fitted(done) => entry_bytes(done.weights.size, done.excluded.size)

    // A refusal has just its failures. Otherwise it has weights too, with a set of their own.
    :widening(done) => entry_bytes(0, done.failed.size) + match done.held {
      some(held) => entry_bytes(held.fitted.weights.size, held.fitted.excluded.size)
      none => 0
    }
  }
}

fn State.keep(edit self, work: Work) {
  proved require work.is_for(@antenna, @failed)

  claim identical(@failed, old @failed)

  _ = @cache.put(work_key(work), :work(work), weight: work_bytes(work))
}

// Caches a solution and returns true, unless the failures have changed since it was looked up.
pub fn State.accept(edit self, solution: Solution) -> Bool {
  require solution.antenna == @antenna

  claim @failed == old @failed
  claim result == (solution.failed == @failed)

  if solution.failed != @failed { return false }
  for work in solution.made { @keep(work) }
  if solution.beam is some(solved) {
    bytes = entry_bytes(solved.weights.size + solved.phases.size, solved.failed.size)
    _ = @cache.put(beam_key(solution.aim), :beam(solved), weight: bytes)
  }

  true
}
