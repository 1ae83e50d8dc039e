// Designs, light and requirements that several modules' tests use.

import ./batch { Plan }
import ./design { Design, Layer, Material, ThicknessError }
import ./dispersion { Dispersion, IndexPoint }
import ./light { Light }
import ./requirement { Requirement }

pub const air = 0
pub const glass = 1
pub const fluoride = 2
pub const titania = 3

// Each point is a wavelength and its index.
pub fn measured(points: [(F64, F64)]) -> Dispersion {
  :measured(points.map(((wavelength_nm, index)) => IndexPoint { wavelength_nm, index }))
}

pub fn layer(material: Int, thickness_nm: F64) -> Layer { Layer { material, thickness_nm } }

pub fn on_glass(take layers: List<Layer>) -> Design {
  materials: List<Material> = [
    Material { index: :constant(1.0) },
    Material { index: :constant(1.5) },
    Material { index: :constant(1.38) },
    Material { index: measured([(400.0, 2.5), (700.0, 2.25)]) },
  ]

  Design { materials, incident_medium: air, substrate: glass, layers }
}

pub fn bare(take substrate: Material) -> Design {
  var design = on_glass([])
  design.materials[glass] = substrate
  design
}

// One layer of fluoride, with an error of its own and a shared one. At 552 nm, 100 nm of it
// reflects 1.41%. That's 1.48% at 10 nm more or less, and 1.66% at 20.
pub fn single_layer(
  thickness_nm: F64,
  own_nm: F64,
  shared: ThicknessError = ThicknessError {},
) -> Design {
  var design = on_glass([layer(fluoride, thickness_nm)])
  design.layers[0].error.nm = own_nm
  design.materials[fluoride].shared_error = shared
  design
}

pub fn head_on(take wavelengths_nm: List<F64>) -> Light {
  Light { wavelengths_nm, angles_deg: [0.0], polarization: :unpolarized }
}

pub fn at_most(max_reflectance: F64, take wavelengths_nm: List<F64> = [552.0]) -> Requirement {
  Requirement { light: head_on(wavelengths_nm), max_reflectance }
}

pub fn even(batches: Int) -> Plan { Plan { batches, seed: 7, spread: :even } }
