// The light that a caller asks about, and what a design does to it.

import ./design { Design }
import ./dispersion { is_positive }
import ./optics { Change, Film, Passage, Plane, Split, Wave }
import ./problem { Overflow, Problem }

// Reflectance and transmittance always add up to 1 within this much.
export const tolerance = 1e-9

// Unpolarized light is half s and half p.
pub type Polarization = unpolarized | s | p

fn Polarization.planes(self) -> List<Plane> {
  match self {
    :unpolarized => [:s, :p]
    :s => [:s]
    :p => [:p]
  }
}

// Each of these wavelengths at each of these angles.
pub data Light {
  // As measured in a vacuum.
  wavelengths_nm: List<F64>,
  // From the normal, in the incident medium. Each is at least 0 and under 90.
  angles_deg: List<F64>,
  polarization: Polarization,
}

pub fn Light.is_empty(self) -> Bool { @wavelengths_nm.is_empty() or @angles_deg.is_empty() }

pub data Ray { wavelength_nm: F64, angle_deg: F64, polarization: Polarization }

pub fn Light.ray(self, wavelength_nm: F64, angle_deg: F64) -> Ray {
  Ray { wavelength_nm, angle_deg, polarization: @polarization }
}

pub spec fn Light.has(self, ray: Ray) -> Bool {
  @wavelengths_nm.has(ray.wavelength_nm)
    and @angles_deg.has(ray.angle_deg)
    and ray.polarization == @polarization
}

// Returns all the wavelengths at the first angle, then all at the second, and so on.
pub fn Light.rays(self) -> List<Ray> fails Problem {
  claim if succeeds { result.size == @wavelengths_nm.size * @angles_deg.size }
  claim if succeeds {
    every ray in result { @has(ray) }
  }

  claim if succeeds {
    every angle in @angles_deg {
      every wavelength in @wavelengths_nm {
        any ray in result { identical(ray, @ray(wavelength, angle)) }
      }
    }
  }

  for wavelength_nm in @wavelengths_nm {
    if not is_positive(wavelength_nm) { fail :bad_wavelength(wavelength_nm) }
  }

  var rays = List<Ray>()
  for angle_deg in @angles_deg {
    if not 0.0 <= angle_deg < 90.0 { fail :bad_angle(angle_deg) }
    for wavelength_nm in @wavelengths_nm { rays.push(@ray(wavelength_nm, angle_deg)) }
  }

  rays
}

// A design with one ray shining on it, which has a passage for each of the ray's planes.
pub type LitDesign { ray: Ray, pub readonly layer_count: Size, passages: List<Passage> }
  claim every passage in @passages { passage.films.size == @layer_count }

pub fn LitDesign.new(design: Design, ray: Ray) -> LitDesign fails Problem {
  proved require design.has_its_materials()
  claim if succeeds { result.layer_count == design.layers.size }

  incident = design.index_of(design.incident_medium, ray.wavelength_nm)
  substrate = design.index_of(design.substrate, ray.wavelength_nm)
  films = design.layers.map(layer => Film {
    index: design.index_of(layer.material, ray.wavelength_nm),
    thickness_nm: layer.thickness_nm,
  })

  passages = ray.polarization.planes().map(plane => {
    Passage(Wave(plane, ray.wavelength_nm, ray.angle_deg, incident, substrate), films)
  })

  LitDesign { ray, layer_count: films.size, passages }
}

pub fn LitDesign.split(self, change: Change) -> Split fails Problem {
  proved require change.end() <= @layer_count
  claim if succeeds { adds_up(result) }

  var mean = Split { reflectance: 0.0, transmittance: 0.0 }
  for passage in @passages {
    split = passage.split(change)
    mean.reflectance += split.reflectance / F64(@passages.size)
    mean.transmittance += split.transmittance / F64(@passages.size)
  }

  // Absurd input, such as an index of 1e200, overflows and gives a NaN.
  if not adds_up(mean) {
    fail :overflow(Overflow { wavelength_nm: @ray.wavelength_nm, angle_deg: @ray.angle_deg })
  }

  mean
}

fn adds_up(split: Split) -> Bool {
  0.0 <= split.reflectance <= 1.0
    and (split.reflectance + split.transmittance).is_near(1.0, tolerance)
}
