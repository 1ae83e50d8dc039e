part of dispersion

// **Right at a limit is within it.** A reach ends where the shop's own numbers say, however they
// round.
pub proof fn reach_ends_as_typed(
  points: List<IndexPoint>,
  first: Billionths,
  last: Billionths,
  reach: Billionths,
  wavelength: Billionths,
) {
  require index_makes_sense(:measured(points))
  require points.first()?.wavelength_nm == typed(first), points.last()?.wavelength_nm == typed(last)

  spec index = Dispersion.measured(points).index_at(typed(wavelength), typed(reach))
  claim if first - reach <= wavelength <= last + reach {
    index is not none or not could_be_index(continued_index(points, typed(wavelength)))
  }

  // Nor does it go more than 1e-9 nm further.
  claim if not first - reach - 1 <= wavelength <= last + reach + 1 { index is none }

  prove if wavelength < first - reach - 1 {
    typed(wavelength) < typed(first) - typed(reach) - 1e-9 and typed(wavelength) < typed(first)
  }

  prove if wavelength > last + reach + 1 {
    typed(wavelength) > typed(last) + typed(reach) + 1e-9 and typed(wavelength) > typed(last)
  }
}
