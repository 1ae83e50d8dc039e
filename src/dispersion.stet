// How a transparent material's refractive index depends on the wavelength.

part proofs/dispersion

import ./design { rounding_nm }
import ./sense {
  Billionths, continued_index, could_be_index, index_makes_sense, is_given_at, is_known_at, typed,
}

// No coating has an index under this. Far outside the range, the formulas would lose their digits.
export const min_index = 0.1

// Nor does any have an index over this.
export const max_index = 100.0

pub data IndexPoint { wavelength_nm: F64, index: F64 }

pub type Dispersion =
  // The same index at every wavelength.
  | constant(F64)
  // Points in order of rising wavelength, which are joined by straight lines.
  | measured(List<IndexPoint>)

pub fn is_positive(x: F64) -> Bool { x > 0.0 and x.is_finite() }

fn is_index(x: F64) -> Bool { min_index <= x <= max_index }

pub fn Dispersion.is_valid(self) -> Bool {
  claim result == index_makes_sense(self)

  match self {
    :constant(index) => is_index(index)
    :measured(points) => not points.is_empty()
      and points.all(point => is_positive(point.wavelength_nm) and is_index(point.index))
      and every i in 1..points.size { points[i - 1].wavelength_nm < points[i].wavelength_nm }
  }
}

// Returns none beyond the reach, and where an index would be continued to one that no material has.
pub fn Dispersion.index_at(self, wavelength_nm: F64, reach_nm: F64) -> F64? {
  claim if index_makes_sense(self) {
    (result is not none) == is_known_at(self, wavelength_nm, reach_nm)
  }

  // An index is a measured one, or is on the line between the two measurements beside it.
  claim if self is :constant(index) { identical(result, index) }
  claim if index_makes_sense(self) and self is :measured(points) {
    every point in points {
      if point.wavelength_nm == wavelength_nm { result == point.index }
    }
  }

  claim if index_makes_sense(self) and self is :measured(points) {
    every at in 1..points.size {
      if points[at - 1].wavelength_nm < wavelength_nm < points[at].wavelength_nm {
        identical(result, index_on_line(points[at - 1], points[at], wavelength_nm))
      }
    }
  }

  // Beyond the measurements it's continued from the nearer end, and is one that could be measured.
  claim if index_makes_sense(self) and not is_given_at(self, wavelength_nm) {
    if self is :measured(points) and result is some(index) {
      identical(index, continued_index(points, wavelength_nm)) and 0.1 <= index <= 100.0
    }
  }

  // With no reach, nothing is continued.
  claim if index_makes_sense(self) and reach_nm == 0.0 {
    (result is not none) == is_given_at(self, wavelength_nm)
  }

  match self {
    :constant(index) => index
    :measured(points) =>
      interpolate(points, wavelength_nm) else extrapolate(points, wavelength_nm, reach_nm)
  }
}

fn interpolate(points: [IndexPoint], wavelength_nm: F64) -> F64? {
  next = points.partition_point(point => point.wavelength_nm < wavelength_nm)
  above = try points.get(next)
  if above.wavelength_nm == wavelength_nm { return above.index }

  index_on_line(try points.get(next - 1), above, wavelength_nm)
}

fn extrapolate(points: [IndexPoint], wavelength_nm: F64, reach_nm: F64) -> F64? {
  if reach_nm == 0.0 { return none }

  first = try points.first()
  last = try points.last()
  shortest_nm = first.wavelength_nm - reach_nm - rounding_nm
  longest_nm = last.wavelength_nm + reach_nm + rounding_nm
  if not shortest_nm <= wavelength_nm <= longest_nm { return none }

  index = if points.size == 1 {
    first.index
  } else if wavelength_nm < first.wavelength_nm {
    index_on_line(first, points[1], wavelength_nm)
  } else {
    index_on_line(points[points.size - 2], last, wavelength_nm)
  }

  // A sloping line leaves the range of indexes in the end, and may even go negative.
  if is_index(index) { index } else { none }
}

fn index_on_line(below: IndexPoint, above: IndexPoint, wavelength_nm: F64) -> F64 {
  along = (wavelength_nm - below.wavelength_nm) / (above.wavelength_nm - below.wavelength_nm)
  below.index + along * (above.index - below.index)
}
