fn spaced(spacing: Spacing) -> Antenna { Antenna { elements: 16, spacing, sidelobe_db: -30.0 } }

test "two elements have the pattern cos(offset / 2), which is at half its peak at the edge" {
  pair = Antenna { elements: 2, spacing: 0.5, sidelobe_db: 20.0 * F64(0.5).log10() }
  expect pair.main_lobe_edge().is_near(tau / 3.0, 1e-12)
}

test "steering brings more offsets into view" {
  array = spaced(0.25)
  expect array.sidelobes_in(array.view(0.0)).high.is_near(pi / 2.0, 1e-12)
  expect array.sidelobes_in(array.view(-90.0)).high.is_near(pi, 1e-12)
}

test "a grating lobe is outside the main lobe, but isn't the taper's job" {
  wide = spaced(0.7)
  expect wide.sidelobes_in(wide.view(60.0)) == Offsets { low: wide.main_lobe_edge(), high: pi }
  expect wide.view(60.0) == Offsets { low: 0.0, high: pi }
  expect wide.view(0.0) == wide.sidelobes_in(wide.view(0.0))
}

test "a very short array has no sidelobes in view" {
  short = spaced(0.01)
  view = short.view(0.0)
  expect view.is_empty() and view.high.is_near(tau / 100.0, 1e-12)
  expect short.sidelobes_in(view) == view
}

test "each element lags the one before it, toward a positive direction" {
  phases = spaced(0.5).steering_phases(30.0)
  expect phases[0] == 0.0 and phases[1].is_near(-90.0, 1e-9) and phases[3].is_near(90.0, 1e-9)
}
