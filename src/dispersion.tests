import ./samples { measured }

fn titania() -> Dispersion { measured([(400.0, 2.5), (500.0, 2.25), (700.0, 2.0)]) }

expect Dispersion.constant(1.38).index_at(10_600.0, reach_nm: 0.0) == 1.38

test "measured points are kept exactly, and joined by straight lines" {
  expect titania().is_valid()
  expect titania().index_at(400.0, reach_nm: 0.0) == 2.5
  expect titania().index_at(425.0, reach_nm: 0.0) == 2.4375
  expect titania().index_at(500.0, reach_nm: 0.0) == 2.25
  expect titania().index_at(600.0, reach_nm: 0.0) == 2.125
  expect titania().index_at(700.0, reach_nm: 0.0) == 2.0
}

test "with no reach, nothing is guessed outside the measured range" {
  expect titania().index_at(each(399.999, 700.001, F64.nan()), reach_nm: 0.0) is none
}

test "one point covers one laser line" {
  line = measured([(632.8, 1.457)])
  expect line.is_valid()
  expect line.index_at(632.8, reach_nm: 0.0) == 1.457
  expect line.index_at(633.0, reach_nm: 0.0) is none
}

test "each end continues the line through its own two points, as far as the reach" {
  zigzag = measured([(400.0, 2.0), (500.0, 2.5), (600.0, 1.5), (800.0, 1.75)])
  expect zigzag.index_at(350.0, reach_nm: 100.0) == 1.75
  expect zigzag.index_at(300.0, reach_nm: 100.0) == 1.5
  expect zigzag.index_at(900.0, reach_nm: 100.0) == 1.875

  (shortest, longest) = (300.0 - 1e-9, 900.0 + 1e-9)
  expect zigzag.index_at(each(shortest, longest), reach_nm: 100.0) is not none

  too_far = each(shortest.nextafter(0.0), longest.nextafter(1e3), F64.nan())
  expect zigzag.index_at(too_far, reach_nm: 100.0) is none
}

test "a line isn't continued to an index under 0.1 or over 100" {
  steep = measured([(400.0, 2.0), (401.0, 3.0)])
  expect steep.index_at(398.125, reach_nm: 200.0) == 0.125
  expect steep.index_at(498.0, reach_nm: 200.0) == 100.0
  expect steep.index_at(each(398.0625, 398.0, 396.5, 498.001), reach_nm: 200.0) is none
}

test "a reach has no upper limit" {
  flat = each(measured([(400.0, 1.5)]), measured([(400.0, 1.5), (700.0, 1.5)]))
  expect flat.index_at(each(1e-300, F64.max_value()), reach_nm: F64.max_value()) == 1.5
}

test "indexes and wavelengths are positive and finite" {
  bad = each(0.0, -1.5, F64.nan(), F64.infinity())
  expect not Dispersion.constant(bad).is_valid()
  expect not measured([(500.0, bad)]).is_valid()
  expect not measured([(bad, 1.5)]).is_valid()
}

test "an index is from 0.1 to 100" {
  (index, is_valid) =
    each((0.099, false), (0.1, true), (100.0, true), (100.1, false), (1e200, false))
  expect Dispersion.constant(index).is_valid() == is_valid
  expect measured([(400.0, 1.5), (500.0, index)]).is_valid() == is_valid
}

test "empty, unsorted or repeated points aren't valid" {
  expect not measured([]).is_valid()
  expect not measured([(400.0, 1.5), (500.0, 1.5), (each(450.0, 500.0), 1.4)]).is_valid()
}
