fn half_wave(elements: antenna.ElementCount, sidelobe_db: antenna.SidelobeLevel) -> Antenna {
  Antenna { elements, spacing: 0.5, sidelobe_db }
}

fn level(array: Antenna, weights: [F64]) -> F64 {
  pattern.peak_level_db(weights, array.sidelobe_offsets(0.0) else panic("sidelobes are in view"))
}

fn solved_weights(array: Antenna, dead: [Int]) -> List<F64> {
  var live = List<Size>()
  for element in 0..array.elements {
    if not dead.has(element) { live.push(element) }
  }

  var weights = List.filled(array.elements, 0.0)
  for i, amplitude in solve(array, 0.0, live) { weights[live[i]] = amplitude }
  weights
}

fn solved_level(array: Antenna, dead: [Int]) -> F64 { level(array, solved_weights(array, dead)) }

test "a healthy array gets the published Dolph-Chebyshev taper" {
  // Ten elements with sidelobes at a twentieth of the beam, from the edge to the center.
  weights = solved_weights(half_wave(10, -26.0206), [])
  for i, published in [0.360, 0.489, 0.710, 0.895, 1.0] {
    expect (weights[i] / weights[4]).is_near(published, 0.002)
    expect weights[9 - i].is_near(weights[i], 1e-6)
  }
}

test "a healthy array reaches its design level" {
  array = half_wave(each(2, 3, 8, 33), each(-1.0, -13.0, -30.0, -60.0, -80.0))
  expect solved_level(array, []).is_near(array.sidelobe_db, 0.01)
}

test "solving again beats switching the dead elements off" {
  array = half_wave(32, -30.0)
  var switched_off = solved_weights(array, [])
  switched_off[3] = 0.0
  switched_off[4] = 0.0
  expect solved_level(array, [3, 4]) < level(array, switched_off) - 2.0
}

test "no taper that a search by brute force finds is better" {
  array = half_wave(5, -20.0)
  dead = each(0..5)
  var best = 0.0
  for choice in 1..10_000 {
    var weights = [1, 10, 100, 1000].map(place => F64(choice / place % 10))
    weights.insert(dead, 0.0)
    best = min(best, level(array, weights))
  }

  expect solved_level(array, [dead]) <= best + 0.06
}

type Element = Int where 0 <= it < 15

test "one more failure never lowers the sidelobes" (dead: List<Element>, another: Element) {
  array = half_wave(16, -30.0)
  expect solved_level(array, dead) <= solved_level(array, dead + [another]) + 0.06
}

test "with little in view, it stops once it's under the design level" {
  array = Antenna { elements: 24, spacing: 0.15, sidelobe_db: -30.0 }
  expect -40.0 < solved_level(array, []) <= -30.0
}
