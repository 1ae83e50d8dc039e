// The light that a caller asks about, and what a design does to it.

import ./design { Design }
import ./dispersion { is_positive }
import ./optics { Film, Plane, Split, Wave }
import ./problem { Imprecision, Problem }

// Reflectance and transmittance always add up to 1 within this much.
export const tolerance = 1e-9

// Unpolarized light is half s and half p.
pub type Polarization = unpolarized | s | p

fn Polarization.planes(self) -> List<Plane> {
  match self {
    :unpolarized => [:s, :p]
    :s => [:s]
    :p => [:p]
  }
}

// Each of these wavelengths at each of these angles.
pub data Light {
  // As measured in a vacuum.
  wavelengths_nm: List<F64>,
  // From the normal, in the incident medium. Each is at least 0 and under 90.
  angles_deg: List<F64>,
  polarization: Polarization,
}

pub data Ray { wavelength_nm: F64, angle_deg: F64, polarization: Polarization }

// Returns all the wavelengths at the first angle, then all at the second, and so on.
pub fn Light.rays(self) -> List<Ray> fails Problem {
  for wavelength_nm in @wavelengths_nm {
    if not is_positive(wavelength_nm) { fail :bad_wavelength(wavelength_nm) }
  }

  var rays = List<Ray>()
  for angle_deg in @angles_deg {
    if not 0.0 <= angle_deg < 90.0 { fail :bad_angle(angle_deg) }
    for wavelength_nm in @wavelengths_nm {
      rays.push(Ray { wavelength_nm, angle_deg, polarization: @polarization })
    }
  }

  rays
}

pub fn Ray.split(self, design: Design, thicknesses_nm: [F64]) -> Split fails Problem {
  incident = design.index_of(design.incident_medium, @wavelength_nm)
  substrate = design.index_of(design.substrate, @wavelength_nm)
  films = List.filled_by(design.layers.size, at => Film {
    index: design.index_of(design.layers[at].material, @wavelength_nm),
    thickness_nm: thicknesses_nm[at],
  })

  split = mean(@polarization.planes().map(plane => {
    Wave(plane, @wavelength_nm, @angle_deg, incident, substrate).split(films)
  }))

  // This also keeps every NaN out of the results.
  if not (split.reflectance + split.transmittance).is_near(1.0, tolerance) {
    fail :imprecise(Imprecision { wavelength_nm: @wavelength_nm, angle_deg: @angle_deg })
  }

  split
}

fn mean(splits: [Split]) -> Split {
  Split {
    reflectance: splits.sum(split => split.reflectance) / F64(splits.size),
    transmittance: splits.sum(split => split.transmittance) / F64(splits.size),
  }
}
