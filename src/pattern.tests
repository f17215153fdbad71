test "a long uniform array's first sidelobe is at -13.26 dB" {
  past_first_null = Offsets { low: math.tau / 100.0, high: math.pi }
  expect peak_level_db(List.filled(100, 1.0), past_first_null).is_near(-13.26, 0.005)
}

test "offsets that include the beam peak at 0 dB" {
  expect peak_level_db([1.0, 0.0, 3.0], Offsets { low: 0.0, high: 1.0 }).is_near(0.0, 1e-9)
}

test "fields and moments agree with their definitions" (samples: [u8; 5]) {
  weights = samples.map(sample => F64(sample))
  grid = Grid.new(Offsets { low: 0.3, high: 3.0 }, 5, 2)
  field = grid.field(weights)
  offsets = grid.turns.real.map(cosine => cosine.acos())
  expect offsets[0].is_near(0.3, 1e-12) and offsets[8].is_near(3.0, 1e-12)

  for point, offset in offsets {
    var real = 0.0, imaginary = 0.0
    for n, weight in weights {
      real += weight * (F64(n) * offset).cos()
      imaginary += weight * (F64(n) * offset).sin()
    }

    expect field.real[point].is_near(real, 1e-9) and field.imaginary[point].is_near(imaginary, 1e-9)
  }

  for n, moment in grid.moments(field, 9) {
    var expected = 0.0
    for point, offset in offsets {
      angle = F64(n) * offset
      expected += field.real[point] * angle.cos() - field.imaginary[point] * angle.sin()
    }

    expect moment.is_near(expected, 1e-8)
  }
}

test "a long uniform array is at half power 2.783 / n from its peak" {
  elements = each(1000, 65_535)
  expect half_power_offset(List.filled(elements, 1.0)) is some(offset)
    and (offset * F64(elements)).is_near(2.7831, 1e-4)
}

test "the first half-power point counts, even if the pattern only grazes it" {
  // With the outer weights at w, the field is 1 - 2 w + 2 w cos(2 offset).
  grazing = (1.0 - F64(0.5).sqrt()) / 4.0
  (deeper, shallower) = (grazing + 1e-9, grazing - 1e-9)
  expect half_power_offset([deeper, 0.0, 1.0 - 2.0 * deeper, 0.0, deeper]) is some(offset)
    and offset.is_near(math.pi / 2.0, 1e-3)
  expect half_power_offset([shallower, 0.0, 1.0 - 2.0 * shallower, 0.0, shallower]) is none
}

test "a lone element never falls to half power" {
  expect half_power_offset([0.0, 0.0, 1.0]) is none
}

test "a uniform array first rises just past its first null" {
  elements = each(3, 100, 2048)
  (weights, null) = (List.filled(elements, 1.0), math.tau / F64(elements))
  expect first_rise(weights, null * each(0.5, 1.0)) is none
  expect first_rise(weights, null * each(1.000_001, 1.4)) is some(offset)
    and 1.0 < offset / null < 1.001
}

test "a shallow dip counts, and a shoulder doesn't" {
  // The field is 3 + 2 cos(offset) + 2 w cos(3 offset), which is level at pi / 2 if w is a third.
  for (outer, has_dip) in [(0.3334, true), (0.3333, false)] {
    rise = first_rise([outer, 0.0, 1.0, 3.0, 1.0, 0.0, outer], 2.0)
    expect (rise is not none) == has_dip
    if rise is some(offset) { expect offset.is_near(math.pi / 2.0, 0.01) }
  }
}

test "a lone element's pattern never rises" {
  var weights = List.filled(each(2, 65_535), 0.0)
  weights[weights.size - 1] = 1.0
  expect first_rise(weights, each(1e-9, 1e-4, 3.0)) is none
}

type Hundredths = Int where 1 <= it <= 314

test "skipping ahead finds the same rise as trying every point" (
  samples: [u8; 9],
  hundredths: Hundredths,
) {
  weights = samples.map(sample => F64(sample).powi(3))
  end = F64(hundredths) / 100.0
  offsets = List.filled_by(4097, point => end * (F64(point) / 4096.0))
  least_slope = 9e-12 * math.sum(weights).powi(2)
  expect first_rise(weights, end)
    == offsets.first_where(offset => half_slope(weights, offset) > least_slope)
}

test "a short span of a large array's pattern is measured as well as on a full grid" (
  samples: [u8; 9],
  hundredths: Hundredths,
) {
  weights = List.filled_by(180, element => 1.0 + F64(samples[element / 20]).powi(2))
  span = Offsets { low: F64(hundredths) / 2000.0, high: 0.177 }
  full = Grid.new(span, 180, measuring_density).field(weights).peak_power()
  expect peak_level_db(weights, span)
    .is_near(10.0 * (full / math.sum(weights).powi(2)).log10(), 0.001)
}
