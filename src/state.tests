import ./antenna { Direction, Limit }

const array = Antenna { elements: 3, spacing: 0.5, sidelobe_db: -20.0 }

fn solved(direction: Direction, failed: [Int]) -> Solution {
  beam.solve(array, Aim { direction }, Set.of(failed))
}

test "a beam is cached for its own direction, until the failures change" {
  var state = State.new(array)
  state.apply(Report { health: :failed, elements: [1] })
  expect state.accept(solved(10.0, [1]))
  expect state.look_up(Aim { direction: 10.0 }) is :ready(found) and found.direction == 10.0
  expect state.look_up(Aim { direction: -10.0 }) is :unsolved(_)

  // Neither of these is news.
  state.apply(Report { health: :failed, elements: [1, 1] })
  state.apply(Report { health: :repaired, elements: [0] })
  expect state.look_up(Aim { direction: 10.0 }) is :ready(_)

  state.apply(Report { health: :repaired, elements: [1] })
  expect state.look_up(Aim { direction: 10.0 }) is :unsolved(basis) and basis.failed.is_empty()
}

test "a beam that a report overtook is neither accepted nor cached" {
  var state = State.new(array)
  state.apply(Report { health: :failed, elements: [2] })
  expect not state.accept(solved(0.0, []))
  expect state.look_up(Aim { direction: 0.0 }) is :unsolved(basis) and basis.failed == Set.of([2])
}

test "a beam is still good if a failure was repaired while it was solved" {
  var state = State.new(array)
  state.apply(Report { health: :failed, elements: [2] })
  state.apply(Report { health: :repaired, elements: [2] })
  expect state.accept(solved(0.0, []))
}

test "there's no beam while every element is dead" {
  var state = State.new(array)
  state.apply(Report { health: :failed, elements: [2, 0, 1] })
  expect state.look_up(Aim { direction: 0.0 }) is :no_live_elements
  state.apply(Report { health: :repaired, elements: [0] })
  expect state.look_up(Aim { direction: 0.0 }) is :unsolved(basis)
    and basis.failed == Set.of([1, 2])
}

// Serves a beam as a lone job does, and returns it with how many pieces of work it made.
fn State.serve(edit self, direction: Direction, limit: Limit? = none) -> (Frozen<Beam>?, Size) {
  match @look_up(Aim { direction, limit }) {
    :ready(found) => (found, 0)
    :unsolved(basis) => {
      solution = beam.solve(@antenna, Aim { direction, limit }, basis.failed, basis.shared)
      expect @accept(solution)
      (solution.beam, solution.made.size)
    }
    :no_live_elements => panic("an element is live")
  }
}

test "directions that pose the same problem share their work, until the failures change" {
  // At half a wavelength, a grating lobe's edge is in view at 60 degrees, and its peak at 90.
  (spacing, scan) = each(
    (0.5, [(0.0, 1), (10.0, 0), (-55.0, 0), (60.0, 1), (-60.0, 0), (65.0, 1)]),
    (0.5, [(60.0, 2), (65.0, 1), (0.0, 0), (90.0, 1), (-90.0, 0), (-65.0, 0)]),
    (0.35, [(0.0, 1), (10.0, 1), (-10.0, 0), (30.0, 1), (50.0, 0), (-90.0, 0)]),
    (2.0, [(0.0, 2), (10.0, 0), (-10.0, 0), (30.0, 0), (50.0, 0), (-90.0, 0)]),
  )

  var state = State.new(Antenna { elements: 16, spacing, sidelobe_db: -30.0 })
  for element in [1, 7] {
    state.apply(Report { health: :failed, elements: [element] })
    for (direction, work) in scan {
      expect state.look_up(Aim { direction }) is :unsolved(_)
      expect state.serve(direction).1 == work
    }
  }
}

test "directions share a search under one limit, even one that fails, until the failures change" {
  // The first limit is met by the plain weights, the second by widening, and the third isn't.
  (level_db, is_met) = each((-15.0, true), (-32.0, true), (-80.0, false))
  limit = Limit { level_db, widest: 100 }
  var state = State.new(Antenna { elements: 32, spacing: 0.5, sidelobe_db: -30.0 })
  for element in [1, 3] {
    state.apply(Report { health: :failed, elements: [element] })

    // At 57 degrees, the widest lobe would have a grating lobe's edge in view.
    for (direction, work) in [(0.0, 2), (45.0, 0), (-20.0, 0), (57.0, 1), (-57.0, 0)] {
      expect state.look_up(Aim { direction, limit }) is :unsolved(_)
      (served, done) = state.serve(direction, limit)
      expect done == work and (served is not none) == is_met
    }

    // The plain beam and other limits share just the plain weighting.
    expect state.look_up(Aim { direction: 0.0 }) is :unsolved(_) and state.serve(0.0).1 == 0
    expect state.serve(0.0, Limit { level_db, widest: 99 }).1 == 1
    expect state.serve(0.0, Limit { ..limit, level_db: level_db + 1.0 }).1 == 1
  }
}

test "directions share their fitted weights, and no search starts from those" {
  ranged = Antenna { elements: 16, spacing: 0.5, sidelobe_db: -30.0, range_db: 5.0 }
  var state = State.new(ranged)
  state.apply(Report { health: :failed, elements: [1] })

  // At 60 degrees, the taper gives way to a grating lobe's edge.
  (loose, strict) = (Limit { level_db: -10.0, widest: 100 }, Limit { level_db: -30.0, widest: 100 })
  for (direction, limit, work) in [
    (0.0, none, 2),
    (10.0, none, 0),
    (60.0, none, 2),
    (-60.0, none, 0),
    (0.0, some(loose), 1),
    (10.0, some(loose), 0),
    (0.0, some(strict), 1),
    (10.0, some(strict), 0),
  ] {
    (served, done) = state.serve(direction, limit)
    expect done == work
    expect served == beam.solve(ranged, Aim { direction, limit }, Set.of([1])).beam
  }
}

test "directions share all of a request's tries, and other beams may use what those left out" {
  ranged = Antenna { elements: 16, spacing: 0.5, sidelobe_db: -30.0, range_db: 31.5 }
  var state = State.new(ranged)
  state.apply(Report { health: :failed, elements: [4] })

  limit = Limit { level_db: -30.0, widest: 100 }
  for (direction, work) in [(20.0, 2), (-20.0, 0), (5.0, 0)] {
    (served, done) = state.serve(direction, limit)
    expect done == work and served is some(retried) and retried.weights[..3] == [0.0, 0.0, 0.0]
    state.expect_as_if_first(direction, limit)
  }

  expect state.serve(20.0).0 is some(plain) and plain.weights[2] > 0.0
  state.expect_as_if_first(20.0, none)
}

type Element = Int where 0 <= it < 4
type Fifteens = Int where -6 <= it <= 6
type Twentieths = Int where 1 <= it <= 16

type Step =
  | break_down(Element)
  | mend(Element)
  | steer(Fifteens, Strictness)
  | steer_both_ways(Fifteens, Strictness)

// There are few of these, so that requests often share one.
table Strictness | limit: Limit? {
  plain          | none
  loose          | Limit { level_db: -8.0, widest: 100 }
  narrow         | Limit { level_db: -22.0, widest: 20 }
  wide           | Limit { level_db: -22.0, widest: 300 }
}

type Decibels = Int where 1 <= it <= 12
type Steps = List<Step> where it.size <= 24

test "a beam or an unmet limit is the same whatever was asked before it" (
  spacing: Twentieths,
  steps: Steps,
  range: Decibels,
) {
  six = Antenna { elements: 6, spacing: F64(spacing) / 20.0, sidelobe_db: -20.0 }
  expect_order_not_to_show(six, steps)
  expect_order_not_to_show(Antenna { ..six, range_db: F64(range) }, steps)
}

fn expect_order_not_to_show(six: Antenna, steps: [Step]) {
  var state = State.new(six)
  for step in steps {
    match step {
      :break_down(element) => state.apply(Report { health: :failed, elements: [element] })
      :mend(element) => state.apply(Report { health: :repaired, elements: [element] })
      :steer(fifteens, strictness) => state.expect_as_if_first(F64(15 * fifteens), strictness.limit)
      :steer_both_ways(fifteens, strictness) => for sign in [1, -1] {
        state.expect_as_if_first(F64(15 * sign * fifteens), strictness.limit)
      }
    }
  }
}

fn State.expect_as_if_first(edit self, direction: Direction, limit: Limit?) {
  (served, _) = @serve(direction, limit)
  expect served
    == beam.solve(@antenna, Aim { direction, limit }, Set.of(@failed.keys().sorted())).beam
}

// An array this short has no sidelobes in view, so even a beam of many elements is quick to solve.
fn short_array(elements: antenna.ElementCount) -> Antenna {
  Antenna { elements, spacing: 1e-9, sidelobe_db: -30.0 }
}

fn nth_direction(n: Int) -> Direction { F64(n) / 10_000.0 }

fn State.add_beams(edit self, from: Int, to: Int) {
  for n in from..to { _ = @serve(nth_direction(n)) }
}

fn State.has_beam(edit self, n: Int) -> Bool {
  @look_up(Aim { direction: nth_direction(n) }) is :ready(_)
}

test "past 64 MB, the cache drops the least recently used beam" {
  // The weights and phases of each beam take 1 MB.
  var state = State.new(short_array(65_535))
  state.add_beams(0, 60)
  expect state.has_beam(0)

  state.add_beams(60, 70)
  expect 60 <= state.cache.size() <= 64
  expect state.has_beam(0) and not state.has_beam(1) and state.has_beam(69)
}

test "a beam's set of failures counts toward the cache's limit" {
  // A set needs at least 16 bytes for each element, so these beams take over 2 MB each.
  var state = State.new(short_array(65_535))
  state.apply(Report { health: :failed, elements: List.filled_by(65_534, element => element) })
  state.add_beams(0, 33)
  expect 16 <= state.cache.size() <= 32
}

test "a shared weighting counts toward the cache's limit" {
  // The first beam's weighting takes 8 bytes for each element, and the second beam shares it.
  var state = State.new(short_array(65_535))
  costs = [0, 1].map(n => {
    free = state.cache.free_weight
    state.add_beams(n, n + 1)
    free - state.cache.free_weight
  })

  expect costs[0] - costs[1] >= 8 * 65_535
}

test "a shared search for a width counts toward the cache's limit" {
  // The first limited beam's search keeps 8 bytes for each element, and the second shares it.
  var state = State.new(short_array(4096))
  state.add_beams(0, 1)
  costs = [1, -1].map(n => {
    free = state.cache.free_weight
    _ = state.serve(nth_direction(n), Limit { level_db: -30.0, widest: 100 })
    free - state.cache.free_weight
  })

  expect costs[0] - costs[1] >= 8 * 4096
}

test "tiny beams count for more than their weights and phases" {
  // Each really takes about 400 bytes, of which those are 32.
  var state = State.new(short_array(2))
  state.add_beams(0, 300_001)
  expect 150_000 <= state.cache.size() <= 300_000
}
