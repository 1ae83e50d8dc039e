// What several of these files ask of the library. Their designs and light are in src/samples.tests.

import ../coating { spectrum }
import ../src/design { Design }
import ../src/problem { MissingIndex, Problem }
import ../src/samples { head_on }

// Whether the design reflects this percentage, to four decimal places.
pub fn reflects(design: Design, wavelength_nm: F64, percent: F64) -> Bool {
  (100.0 * spectrum(design, head_on([wavelength_nm]))[0].reflectance).is_near(percent, 5e-5)
}

pub fn no_index(material: Int, wavelength_nm: F64) -> Problem {
  :missing_index(MissingIndex { material, wavelength_nm })
}
