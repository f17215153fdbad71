const array = Antenna { elements: 3, spacing: 0.5, sidelobe_db: -20.0 }

fn solved(direction: Direction, failed: [Int]) -> Frozen<Beam> {
  Frozen.of(beam.solve(array, direction, Set.of(failed)))
}

test "a beam is cached for its own direction, until the failures change" {
  var state = State.new(array)
  state.apply(Report { health: :failed, elements: [1] })
  expect state.accept(solved(10.0, [1]))
  expect state.look_up(10.0) is :ready(found) and found.direction == 10.0
  expect state.look_up(-10.0) is :unsolved(_)

  // Neither of these is news.
  state.apply(Report { health: :failed, elements: [1, 1] })
  state.apply(Report { health: :repaired, elements: [0] })
  expect state.look_up(10.0) is :ready(_)

  state.apply(Report { health: :repaired, elements: [1] })
  expect state.look_up(10.0) is :unsolved(failed) and failed.is_empty()
}

test "a beam that a report overtook is neither accepted nor cached" {
  var state = State.new(array)
  state.apply(Report { health: :failed, elements: [2] })
  expect not state.accept(solved(0.0, []))
  expect state.look_up(0.0) is :unsolved(failed) and failed == Set.of([2])
}

test "a beam is still good if a failure was repaired while it was solved" {
  var state = State.new(array)
  state.apply(Report { health: :failed, elements: [2] })
  state.apply(Report { health: :repaired, elements: [2] })
  expect state.accept(solved(0.0, []))
}

test "there's no beam while every element is dead" {
  var state = State.new(array)
  state.apply(Report { health: :failed, elements: [2, 0, 1] })
  expect state.look_up(0.0) is :no_live_elements
  state.apply(Report { health: :repaired, elements: [0] })
  expect state.look_up(0.0) is :unsolved(failed) and failed == Set.of([1, 2])
}

// An array this short has no sidelobes in view, so even a beam of many elements is quick to solve.
fn short_array(elements: antenna.ElementCount) -> Antenna {
  Antenna { elements, spacing: 1e-9, sidelobe_db: -30.0 }
}

fn nth_direction(n: Int) -> Direction { F64(n) / 10_000.0 }

fn State.add_beams(edit self, from: Int, to: Int) {
  for n in from..to {
    expect @accept(Frozen.of(beam.solve(@antenna, nth_direction(n), @failed)))
  }
}

fn State.has_beam(edit self, n: Int) -> Bool { @look_up(nth_direction(n)) is :ready(_) }

test "past 64 MB, the cache drops the least recently used beam" {
  // The weights and phases of each beam take 1 MB.
  var state = State.new(short_array(65_535))
  state.add_beams(0, 60)
  expect state.has_beam(0)

  state.add_beams(60, 70)
  expect 60 <= state.cache.size() <= 64
  expect state.has_beam(0) and not state.has_beam(1) and state.has_beam(69)
}

test "a beam's set of failures counts toward the cache's limit" {
  // A set needs at least 16 bytes for each element, so these beams take over 2 MB each.
  var state = State.new(short_array(65_535))
  state.apply(Report { health: :failed, elements: List.filled_by(65_534, element => element) })
  state.add_beams(0, 33)
  expect 16 <= state.cache.size() <= 32
}

test "tiny beams count for more than their weights and phases" {
  // Each really takes about 300 bytes, of which those are 32.
  var state = State.new(short_array(2))
  state.add_beams(0, 300_001)
  expect 150_000 <= state.cache.size() <= 300_000
}
