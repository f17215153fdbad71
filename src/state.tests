const array = Antenna { elements: 3, spacing: 0.5, sidelobe_db: -20.0 }

fn solved(direction: Direction, failed: [Int]) -> Frozen<Beam> {
  Frozen.of(beam.solve(array, direction, Set.of(failed)))
}

test "a beam is cached for its own direction, until the failures change" {
  var state = State.new(array)
  state.apply(Report { health: :failed, elements: [1] })
  expect state.accept(solved(10.0, [1]))
  expect state.look_up(10.0) is :ready(found) and found.direction == 10.0
  expect state.look_up(-10.0) is :unsolved(_)

  // Neither of these is news.
  state.apply(Report { health: :failed, elements: [1, 1] })
  state.apply(Report { health: :repaired, elements: [0] })
  expect state.look_up(10.0) is :ready(_)

  state.apply(Report { health: :repaired, elements: [1] })
  expect state.look_up(10.0) is :unsolved(failed) and failed.is_empty()
}

test "a beam that a report overtook is neither accepted nor cached" {
  var state = State.new(array)
  state.apply(Report { health: :failed, elements: [2] })
  expect not state.accept(solved(0.0, []))
  expect state.look_up(0.0) is :unsolved(failed) and failed == Set.of([2])
}

test "a beam is still good if a failure was repaired while it was solved" {
  var state = State.new(array)
  state.apply(Report { health: :failed, elements: [2] })
  state.apply(Report { health: :repaired, elements: [2] })
  expect state.accept(solved(0.0, []))
}

test "there's no beam while every element is dead" {
  var state = State.new(array)
  state.apply(Report { health: :failed, elements: [2, 0, 1] })
  expect state.look_up(0.0) is :no_live_elements
  state.apply(Report { health: :repaired, elements: [0] })
  expect state.look_up(0.0) is :unsolved(failed) and failed == Set.of([1, 2])
}
