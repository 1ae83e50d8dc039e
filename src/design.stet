// A coating as the caller describes it.

part proofs/design

import ./dispersion { Dispersion }
import ./problem { MissingIndex, Problem }
import ./sense {
  Billionths, TypedError, can_combine_errors, design_makes_sense, errors_fit, errors_fit_together,
  has_index, is_fault_of_combining, is_fault_of_design, typed,
}

// A length may be this far past its limit, since decimals that add up exactly may not as floats.
pub const rounding_nm = 1e-9

// A layer may be too thin or too thick by `nm`, plus `fraction` of its designed thickness.
pub data ThicknessError { nm: F64 = 0.0, fraction: F64 = 0.0 }

pub fn ThicknessError.nm_at(self, thickness_nm: F64) -> F64 { @nm + @fraction * thickness_nm }

fn ThicknessError.is_valid(self) -> Bool { is_amount(@nm) and is_amount(@fraction) }

fn ThicknessError.fits(self, layer: Layer) -> Bool { layer.can_lose(@nm_at(layer.thickness_nm)) }

pub data Material {
  index: Dispersion,
  // Moves all of this material's layers the same way at once, as a miscalibrated monitor does.
  shared_error: ThicknessError = ThicknessError {},
  // How far beyond its first and last measured wavelengths the material may be used. A constant
  // index ignores it. Out there, the index is on the line through the two nearest points, or is
  // that of the only point.
  reach_nm: F64 = 0.0,
}

pub data Layer {
  // A position in the design's materials.
  material: Int,
  // The physical thickness, and not the optical one.
  thickness_nm: F64,
  // Moves this layer alone.
  error: ThicknessError = ThicknessError {},
}

// An error may take the whole layer away. It may be `rounding_nm` larger still, so that one which
// fits as typed isn't refused, and then it leaves a thickness of 0.
fn Layer.can_lose(self, error_nm: F64) -> Bool { error_nm <= @thickness_nm + rounding_nm }

pub data Design {
  materials: List<Material>,
  // The material that the light comes from, usually air.
  incident_medium: Int,
  // The material behind the last layer. Its far side isn't modeled.
  substrate: Int,
  // In the order that the light meets them, so the last is on the substrate.
  layers: List<Layer>,
}

fn is_amount(x: F64) -> Bool { x >= 0.0 and x.is_finite() }

fn Design.has_material(self, material: Int) -> Bool { 0 <= material < @materials.size }

pub spec fn Design.has_its_materials(self) -> Bool {
  @has_material(@incident_medium)
    and @has_material(@substrate)
    and every layer in @layers { @has_material(layer.material) }
}

// These rules aren't in the types, since C++ that broke a type's rule would be aborted.
pub fn Design.validate(self) fails Problem {
  claim succeeds == design_makes_sense(self)
  claim if fails problem { is_fault_of_design(problem, self) }

  for at, material in @materials {
    if not material.index.is_valid() { fail :bad_index(at) }
    if not material.shared_error.is_valid() { fail :bad_shared_error(at) }
    if not is_amount(material.reach_nm) { fail :bad_reach(at) }
  }

  if not @has_material(@incident_medium) { fail :unknown_incident_medium }
  if not @has_material(@substrate) { fail :unknown_substrate }

  for at, layer in @layers {
    if not @has_material(layer.material) { fail :unknown_layer_material(at) }
    if not is_amount(layer.thickness_nm) { fail :bad_thickness(at) }
    if not layer.error.is_valid() { fail :bad_layer_error(at) }
    if not (layer.error.fits(layer) and @materials[layer.material].shared_error.fits(layer)) {
      fail :error_exceeds_thickness(at)
    }
  }
}

// A batch has both of a layer's errors at once, so together they have to fit too.
pub fn Design.validate_combined_errors(self) fails Problem {
  proved require design_makes_sense(self)
  claim succeeds == can_combine_errors(self)
  claim if fails problem { is_fault_of_combining(problem, self) }

  for at, layer in @layers {
    own_nm = layer.error.nm_at(layer.thickness_nm)
    shared_nm = @materials[layer.material].shared_error.nm_at(layer.thickness_nm)
    if not layer.can_lose(own_nm + shared_nm) { fail :combined_errors_exceed_thickness(at) }
  }
}

pub fn Design.index_of(self, material: Int, wavelength_nm: F64) -> F64 fails Problem {
  proved require design_makes_sense(self), @has_material(material)
  claim succeeds == has_index(self, material, wavelength_nm)
  claim if fails problem {
    identical(problem, :missing_index(MissingIndex { material, wavelength_nm }))
  }

  @materials[material].index.index_at(wavelength_nm, @materials[material].reach_nm)
    else fail :missing_index(MissingIndex { material, wavelength_nm })
}
