// The light that a caller asks about, and what a design does to it.

import ./design { Design }
import ./dispersion { is_positive }
import ./model { films_of, split_of_films, wave_of }
import ./optics { Change, Film, Passage, Plane, Split, Wave }
import ./problem { Overflow, Problem }
import ./sense {
  design_makes_sense, has_indexes_at, is_fault_at, is_fault_of_light, light_makes_sense,
}
import ./variation { Baseline, Variation }

// Reflectance and transmittance always add up to 1 within this much.
export const tolerance = 1e-9

// Unpolarized light is half s and half p.
pub type Polarization = unpolarized | s | p

fn Polarization.planes(self) -> List<Plane> {
  match self {
    :unpolarized => [:s, :p]
    :s => [:s]
    :p => [:p]
  }
}

// Each of these wavelengths at each of these angles.
pub data Light {
  // As measured in a vacuum.
  wavelengths_nm: List<F64>,
  // From the normal, in the incident medium. Each is at least 0 and under 90.
  angles_deg: List<F64>,
  polarization: Polarization,
}

pub fn Light.is_empty(self) -> Bool { @wavelengths_nm.is_empty() or @angles_deg.is_empty() }

pub data Ray { wavelength_nm: F64, angle_deg: F64, polarization: Polarization }

pub fn Light.ray(self, wavelength_nm: F64, angle_deg: F64) -> Ray {
  Ray { wavelength_nm, angle_deg, polarization: @polarization }
}

pub spec fn Light.has(self, ray: Ray) -> Bool {
  @wavelengths_nm.any(nm => identical(nm, ray.wavelength_nm))
    and @angles_deg.any(degrees => identical(degrees, ray.angle_deg))
    and ray.polarization == @polarization
}

// All the wavelengths at the first angle, then all at the second, and so on.
pub spec fn Light.grid(self) -> [Ray] {
  @angles_deg.flat_map(angle_deg => {
    @wavelengths_nm.map(wavelength_nm => Ray {
      wavelength_nm,
      angle_deg,
      polarization: @polarization,
    })
  })
}

pub fn Light.rays(self) -> List<Ray> fails Problem {
  claim succeeds == light_makes_sense(self)
  claim if fails problem { is_fault_of_light(problem, self) }
  claim if succeeds { identical(result[..], @grid()) }
  claim if succeeds { result.size == @wavelengths_nm.size * @angles_deg.size }
  claim if succeeds {
    every ray in result { @has(ray) }
  }

  claim if succeeds {
    every angle in @angles_deg {
      every wavelength in @wavelengths_nm {
        any ray in result { identical(ray, @ray(wavelength, angle)) }
      }
    }
  }

  for wavelength_nm in @wavelengths_nm {
    if not is_positive(wavelength_nm) { fail :bad_wavelength(wavelength_nm) }
  }

  var rays = List<Ray>()
  for angle_deg in @angles_deg {
    if not 0.0 <= angle_deg < 90.0 { fail :bad_angle(angle_deg) }
    for wavelength_nm in @wavelengths_nm { rays.push(@ray(wavelength_nm, angle_deg)) }
  }

  rays
}

// A design or a batch with one ray shining on it, which has a passage for each of the ray's planes.
pub type LitDesign {
  pub readonly design: ProofOnly<Design>,
  pub readonly baseline: ProofOnly<Variation>,
  pub readonly ray: Ray,
  passages: List<Passage>,
}
  claim every passage in @passages {
    identical(passage.films[..], films_of(@design, @baseline, @ray))
  }
  claim @passages.size == @ray.polarization.planes().size
    and every at, plane in @ray.polarization.planes() {
      identical(@passages[at].wave, wave_of(@design, plane, @ray))
    }

pub fn LitDesign.new(design: Design, baseline: Baseline, ray: Ray) -> LitDesign fails Problem {
  proved require design_makes_sense(design), baseline.is_of(design)
  claim if succeeds { has_indexes_at(design, ray.wavelength_nm) }
  claim if fails problem { is_fault_at(problem, design, baseline.variation, ray) }
  claim if succeeds {
    identical(result.design, design)
      and identical(result.baseline, baseline.variation)
      and identical(result.ray, ray)
  }

  incident = design.index_of(design.incident_medium, ray.wavelength_nm)
  substrate = design.index_of(design.substrate, ray.wavelength_nm)
  films = List.filled_by(design.layers.size, at => Film {
    index: design.index_of(design.layers[at].material, ray.wavelength_nm),
    thickness_nm: baseline.thicknesses_nm[at],
  })

  prove identical(films[..], films_of(design, baseline.variation, ray))
  passages = ray.polarization.planes().map(plane => {
    Passage(Wave(plane, ray.wavelength_nm, ray.angle_deg, incident, substrate), films)
  })

  LitDesign { design: proof_only(design), baseline: proof_only(baseline.variation), ray, passages }
}

pub fn LitDesign.split(self, change: Change) -> Split fails Problem {
  proved require change.end() <= @design.layers.size
  spec films = change.applied_to(films_of(@design, @baseline, @ray))
  spec plain = split_of_films(@design, films, change.end(), @ray)
  claim if succeeds { identical(result, plain) and adds_up(result) }
  claim if fails problem {
    not adds_up(plain) and identical(problem, :overflow(Overflow {
      wavelength_nm: @ray.wavelength_nm,
      angle_deg: @ray.angle_deg,
    }))
  }

  var mean = @passages[0].split(change)
  if @passages.get(1) is some(second) {
    split = second.split(change)
    mean.reflectance = mean.reflectance / 2.0 + split.reflectance / 2.0
    mean.transmittance = mean.transmittance / 2.0 + split.transmittance / 2.0
  }

  // The formulas give NaN for an absurd size, such as a layer of 1e300 nm, and can at the center of
  // a very sharp resonance.
  if not adds_up(mean) {
    fail :overflow(Overflow { wavelength_nm: @ray.wavelength_nm, angle_deg: @ray.angle_deg })
  }

  mean
}

fn adds_up(split: Split) -> Bool {
  0.0 <= split.reflectance <= 1.0
    and (split.reflectance + split.transmittance).is_near(1.0, tolerance)
}
