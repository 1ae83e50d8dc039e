// What the claims mean by input that makes sense, and by a true reason for refusing it. None of
// this calls the code's own checks, so that a slip in one of those can't change both.

import ./design { Design, Layer, ThicknessError }
import ./dispersion { Dispersion }
import ./problem { Problem }

spec fn is_over_zero(x: F64) -> Bool { 0.0 < x < F64.infinity() }
spec fn is_zero_or_over(x: F64) -> Bool { 0.0 <= x < F64.infinity() }

pub spec fn index_makes_sense(index: Dispersion) -> Bool {
  opaque
  match index {
    :constant(value) => is_over_zero(value)
    :measured(points) => points.size > 0 and every at, point in points {
      is_over_zero(point.wavelength_nm)
        and is_over_zero(point.index)
        and every earlier in 0..at { points[earlier].wavelength_nm < point.wavelength_nm }
    }
  }
}

pub spec fn is_known_at(index: Dispersion, wavelength_nm: F64) -> Bool {
  match index {
    :constant(_) => true
    :measured(points) => points.size > 0
      and points[0].wavelength_nm <= wavelength_nm <= points[points.size - 1].wavelength_nm
  }
}

spec fn error_makes_sense(error: ThicknessError) -> Bool {
  is_zero_or_over(error.nm) and is_zero_or_over(error.fraction)
}

spec fn errors_fit(design: Design, layer: Layer) -> Bool {
  material = design.materials.get(layer.material) else return true
  (own, shared, nm) = (layer.error, material.shared_error, layer.thickness_nm)
  own.nm + own.fraction * nm <= nm and shared.nm + shared.fraction * nm <= nm
}

pub spec fn design_makes_sense(design: Design) -> Bool {
  opaque

  claim if result { design.has_its_materials() }

  materials_do = every material in design.materials {
    index_makes_sense(material.index) and error_makes_sense(material.shared_error)
  }

  layers_do = every layer in design.layers {
    0 <= layer.material < design.materials.size
      and is_zero_or_over(layer.thickness_nm)
      and error_makes_sense(layer.error)
      and errors_fit(design, layer)
  }

  materials_do
    and layers_do
    and 0 <= design.incident_medium < design.materials.size
    and 0 <= design.substrate < design.materials.size
}

pub spec fn is_fault_of_design(problem: Problem, design: Design) -> Bool {
  opaque
  (materials, layers) = (design.materials, design.layers)
  match problem {
    :bad_index(at) => materials.get(at) is some(material) and not index_makes_sense(material.index)
    :bad_shared_error(at) =>
      materials.get(at) is some(material) and not error_makes_sense(material.shared_error)
    :unknown_incident_medium => materials.get(design.incident_medium) is none
    :unknown_substrate => materials.get(design.substrate) is none
    :unknown_layer_material(at) =>
      layers.get(at) is some(layer) and materials.get(layer.material) is none
    :bad_thickness(at) => layers.get(at) is some(layer) and not is_zero_or_over(layer.thickness_nm)
    :bad_layer_error(at) => layers.get(at) is some(layer) and not error_makes_sense(layer.error)
    :error_exceeds_thickness(at) => layers.get(at) is some(layer) and not errors_fit(design, layer)
    else => false
  }
}
