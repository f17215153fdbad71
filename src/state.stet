// The known failures, and the beams that have been solved against them.
import lru
import ./antenna { Antenna, Direction }
import ./beam { Beam }

// Roughly the memory that the cache may use. Past that, it drops the least recently used.
const cache_bytes = 64 << 20

pub type Health = failed | repaired

// It takes effect for all of its elements at once.
pub data Report { health: Health, elements: List<Int> }

// `unsolved` holds the failures that the beam should be solved against.
pub type Lookup = ready(Frozen<Beam>) | unsolved(Set<Int>) | no_live_elements

// The cache's key is the direction's bits.
pub type State {
  pub readonly antenna: Antenna,
  pub readonly failed: Set<Int>,
  cache: lru.Lru<u64, Frozen<Beam>>,
}
  claim lru.is_well_formed(@cache)

  // The cache is never stale.
  claim every entry in @cache.entries {
    entry.value.antenna == @antenna
      and entry.value.failed == @failed
      and entry.value.direction.bits() == entry.key
  }

pub fn State.new(antenna: Antenna) -> State {
  claim result.antenna == antenna and result.failed.is_empty()

  State { antenna, failed: Set(), cache: lru.Lru.new(Int.max_value(), cache_bytes) }
}

pub fn State.apply(edit self, report: Report) {
  // The elements that it names get its health, and the others keep theirs.
  claim every element: Int {
    @failed.has(element)
      == if report.elements.has(element) {
        report.health is :failed
      } else {
        (old @failed).has(element)
      }
  }

  var failed = copy @failed
  match report.health {
    :failed => failed.extend(report.elements)
    :repaired => failed.retain(element => not report.elements.has(element))
  }

  // Every element shapes every beam, so any change makes the whole cache stale.
  if failed != @failed {
    @cache.clear()
    @failed = failed
  }
}

pub fn State.look_up(edit self, direction: Direction) -> Lookup {
  claim @failed == old @failed
  claim if result is :ready(found) {
    found.antenna == @antenna
      and found.failed == @failed
      and found.direction.bits() == direction.bits()
  }

  claim if result is :unsolved(failed) { failed == @failed }
  claim (result is :no_live_elements)
    == every element in 0..@antenna.elements { @failed.has(element) }

  if not beam.has_live_element(@antenna, @failed) { return :no_live_elements }
  if @cache.get(direction.bits()) is some(found) { :ready(found) } else { :unsolved(@failed) }
}

// Caches a beam and returns true, unless the failures have changed since it was looked up.
pub fn State.accept(edit self, solved: Frozen<Beam>) -> Bool {
  require solved.antenna == @antenna

  claim @failed == old @failed
  claim result == (solved.failed == @failed)

  if solved.failed != @failed { return false }
  bytes = 256 + 16 * solved.weights.size + 32 * solved.failed.size
  _ = @cache.put(solved.direction.bits(), solved, weight: bytes)
  true
}
