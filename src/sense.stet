// What the claims mean by input that makes sense, and by a true reason for refusing it. None of
// this calls the code's own checks, so that a slip in one of those can't change both.

import ./batch { Batch }
import ./design { Design, Layer, ThicknessError }
import ./dispersion { Dispersion, IndexPoint }
import ./light { Light, Ray }
import ./model { split_of }
import ./problem { MissingIndex, Problem }
import ./requirement { Requirement }
import ./scope { Scope }
import ./variation { Variation }

spec fn is_over_zero(x: F64) -> Bool { 0.0 < x < F64.infinity() }
spec fn is_zero_or_over(x: F64) -> Bool { 0.0 <= x < F64.infinity() }
pub spec fn could_be_index(x: F64) -> Bool { 0.1 <= x <= 100.0 }

// A number as a shop types it, up to 100,000 and with up to nine decimal places. It's counted in
// billionths, so that a claim's arithmetic on it is exact.
pub type Billionths = Int where 0 <= it <= 100_000 * 1_000_000_000

// The float that the library is given for such a number, which is the nearest one.
pub spec fn typed(number: Billionths) -> F64 { F64(number) / 1e9 }

// An error as a shop types it, with a fraction of up to 1.
pub data TypedError { nm: Billionths, fraction: Billionths } where fraction <= 1_000_000_000

pub spec fn TypedError.is_given_as(self, error: ThicknessError) -> Bool {
  error.nm == typed(@nm) and error.fraction == typed(@fraction)
}

// Its exact size in a layer of this thickness, in billionths of a billionth of a nanometer.
pub spec fn TypedError.size_at(self, thickness: Billionths) -> Int {
  @nm * 1_000_000_000 + @fraction * thickness
}

pub spec fn index_makes_sense(index: Dispersion) -> Bool {
  opaque
  match index {
    :constant(value) => could_be_index(value)
    :measured(points) => points.size > 0 and every at, point in points {
      is_over_zero(point.wavelength_nm)
        and could_be_index(point.index)
        and every earlier in 0..at { points[earlier].wavelength_nm < point.wavelength_nm }
    }
  }
}

// Whether the index is constant, or the wavelength is from its first measured point to its last.
pub spec fn is_given_at(index: Dispersion, wavelength_nm: F64) -> Bool {
  match index {
    :constant(_) => true
    :measured(points) => points.size > 0
      and points[0].wavelength_nm <= wavelength_nm <= points[points.size - 1].wavelength_nm
  }
}

// The index at a wavelength that's below the first point or above the last.
pub spec fn continued_index(points: [IndexPoint], wavelength_nm: F64) -> F64 {
  first = points.first() else return F64.nan()
  if points.size == 1 { return first.index }

  at = if wavelength_nm < first.wavelength_nm { 0 } else { points.size - 2 }
  (left, right) = (points[at], points[at + 1])
  along = (wavelength_nm - left.wavelength_nm) / (right.wavelength_nm - left.wavelength_nm)
  left.index + along * (right.index - left.index)
}

pub spec fn is_known_at(index: Dispersion, wavelength_nm: F64, reach_nm: F64) -> Bool {
  if is_given_at(index, wavelength_nm) { return true }

  index is :measured(points)
    and points.size > 0
    and reach_nm != 0.0
    and wavelength_nm >= points[0].wavelength_nm - reach_nm - 1e-9
    and wavelength_nm <= points[points.size - 1].wavelength_nm + reach_nm + 1e-9
    and could_be_index(continued_index(points, wavelength_nm))
}

spec fn error_makes_sense(error: ThicknessError) -> Bool {
  is_zero_or_over(error.nm) and is_zero_or_over(error.fraction)
}

pub spec fn errors_fit(design: Design, layer: Layer) -> Bool {
  material = design.materials.get(layer.material) else return true
  (own, shared, nm) = (layer.error, material.shared_error, layer.thickness_nm)
  own.nm + own.fraction * nm <= nm + 1e-9 and shared.nm + shared.fraction * nm <= nm + 1e-9
}

pub spec fn design_makes_sense(design: Design) -> Bool {
  opaque

  claim if result { design.has_its_materials() }

  materials_do = every material in design.materials {
    index_makes_sense(material.index)
      and error_makes_sense(material.shared_error)
      and is_zero_or_over(material.reach_nm)
  }

  layers_do = every layer in design.layers {
    0 <= layer.material < design.materials.size
      and is_zero_or_over(layer.thickness_nm)
      and error_makes_sense(layer.error)
      and errors_fit(design, layer)
  }

  materials_do
    and layers_do
    and 0 <= design.incident_medium < design.materials.size
    and 0 <= design.substrate < design.materials.size
}

pub spec fn is_fault_of_design(problem: Problem, design: Design) -> Bool {
  opaque
  (materials, layers) = (design.materials, design.layers)
  match problem {
    :bad_index(at) => materials.get(at) is some(material) and not index_makes_sense(material.index)
    :bad_shared_error(at) =>
      materials.get(at) is some(material) and not error_makes_sense(material.shared_error)
    :bad_reach(at) => materials.get(at) is some(material) and not is_zero_or_over(material.reach_nm)
    :unknown_incident_medium => materials.get(design.incident_medium) is none
    :unknown_substrate => materials.get(design.substrate) is none
    :unknown_layer_material(at) =>
      layers.get(at) is some(layer) and materials.get(layer.material) is none
    :bad_thickness(at) => layers.get(at) is some(layer) and not is_zero_or_over(layer.thickness_nm)
    :bad_layer_error(at) => layers.get(at) is some(layer) and not error_makes_sense(layer.error)
    :error_exceeds_thickness(at) => layers.get(at) is some(layer) and not errors_fit(design, layer)
    else => false
  }
}

pub spec fn errors_fit_together(design: Design, layer: Layer) -> Bool {
  material = design.materials.get(layer.material) else return true
  (own, shared, nm) = (layer.error, material.shared_error, layer.thickness_nm)
  (own.nm + own.fraction * nm) + (shared.nm + shared.fraction * nm) <= nm + 1e-9
}

pub spec fn can_combine_errors(design: Design) -> Bool {
  every layer in design.layers { errors_fit_together(design, layer) }
}

pub spec fn is_fault_of_combining(problem: Problem, design: Design) -> Bool {
  problem is :combined_errors_exceed_thickness(at)
    and design.layers.get(at) is some(layer)
    and not errors_fit_together(design, layer)
}

spec fn is_in_use(design: Design, material: Int) -> Bool {
  material == design.incident_medium
    or material == design.substrate
    or any layer in design.layers { layer.material == material }
}

pub spec fn has_index(design: Design, at: Int, wavelength_nm: F64) -> Bool {
  opaque
  design.materials.get(at) is some(material)
    and is_known_at(material.index, wavelength_nm, material.reach_nm)
}

pub spec fn has_indexes_at(design: Design, wavelength_nm: F64) -> Bool {
  opaque
  every material in 0..design.materials.size {
    if is_in_use(design, material) { has_index(design, material, wavelength_nm) }
  }
}

spec fn lacks_index(design: Design, missing: MissingIndex) -> Bool {
  opaque

  claim if result { not has_indexes_at(design, missing.wavelength_nm) }

  0 <= missing.material < design.materials.size
    and is_in_use(design, missing.material)
    and not has_index(design, missing.material, missing.wavelength_nm)
}

pub spec fn light_makes_sense(light: Light) -> Bool {
  light.wavelengths_nm.all(nm => is_over_zero(nm))
    and light.angles_deg.all(degrees => 0.0 <= degrees < 90.0)
}

pub spec fn is_fault_of_light(problem: Problem, light: Light) -> Bool {
  match problem {
    :bad_wavelength(bad) =>
      not is_over_zero(bad) and light.wavelengths_nm.any(nm => identical(nm, bad))
    :bad_angle(bad) =>
      not 0.0 <= bad < 90.0 and light.angles_deg.any(degrees => identical(degrees, bad))
    else => false
  }
}

// With no angles, no index is ever needed.
pub spec fn can_shine_on(design: Design, light: Light) -> Bool {
  opaque
  light_makes_sense(light)
    and (light.angles_deg.is_empty()
      or every nm in light.wavelengths_nm { has_indexes_at(design, nm) })
}

// Whether the problem names this ray, at which an index is missing or the light doesn't add up.
pub spec fn is_fault_at(problem: Problem, design: Design, variation: Variation, ray: Ray) -> Bool {
  opaque

  claim if result {
    problem is :overflow(_) or not has_indexes_at(design, ray.wavelength_nm)
  }

  split = split_of(design, variation, ray)
  total = split.reflectance + split.transmittance
  match problem {
    :missing_index(at) => identical(at.wavelength_nm, ray.wavelength_nm) and lacks_index(design, at)
    :overflow(at) => identical((at.wavelength_nm, at.angle_deg), (ray.wavelength_nm, ray.angle_deg))
      and not (0.0 <= split.reflectance <= 1.0 and total.is_near(1.0, 1e-9))
    else => false
  }
}

pub spec fn is_fault_of_sample(
  problem: Problem,
  design: Design,
  variation: Variation,
  light: Light,
) -> Bool {
  claim if result { problem is :overflow(_) or not can_shine_on(design, light) }

  any ray: Ray {
    light.has(ray) and is_fault_at(problem, design, variation, ray)
  }
}

// Limits of 0 to 1 are none at all.
pub spec fn limits_make_sense(requirement: Requirement) -> Bool {
  (low, high) = (requirement.min_reflectance, requirement.max_reflectance)
  0.0 <= low <= high <= 1.0 and (low > 0.0 or high < 1.0)
}

pub spec fn has_samples(light: Light) -> Bool {
  light.wavelengths_nm.size > 0 and light.angles_deg.size > 0
}

pub spec fn is_fault_of_requirement(
  problem: Problem,
  position: Int,
  requirement: Requirement,
) -> Bool {
  match problem {
    :bad_limits(at) => at == position and not limits_make_sense(requirement)
    :no_samples(at) => at == position and not has_samples(requirement.light)
    else => false
  }
}

pub spec fn is_fault_of_testing(
  problem: Problem,
  design: Design,
  scope: Scope,
  light: Light,
) -> Bool {
  opaque

  claim if result { problem is :overflow(_) or not can_shine_on(design, light) }

  is_fault_of_light(problem, light) or any variation: Variation {
    scope.has(design, variation) and is_fault_of_sample(problem, design, variation, light)
  }
}

pub spec fn job_makes_sense(design: Design, requirements: [Requirement]) -> Bool {
  design_makes_sense(design) and requirements.size > 0 and every requirement in requirements {
    limits_make_sense(requirement)
      and has_samples(requirement.light)
      and can_shine_on(design, requirement.light)
  }
}

pub spec fn is_fault_of_job(problem: Problem, design: Design, requirements: [Requirement]) -> Bool {
  is_fault_of_design(problem, design)
    or (problem is :no_requirements and requirements.size == 0)
    or any at, requirement in requirements {
      is_fault_of_requirement(problem, at, requirement)
        or is_fault_of_testing(problem, design, :report, requirement.light)
    }
}

// Whether the formulas give no answer at a sample of this batch, or of one of its reruns.
pub spec fn is_fault_of_batch(
  problem: Problem,
  design: Design,
  requirements: [Requirement],
  batch: Batch,
) -> Bool {
  problem is :overflow(_) and any requirement in requirements {
    is_fault_of_testing(problem, design, :batch(batch), requirement.light)
  }
}
