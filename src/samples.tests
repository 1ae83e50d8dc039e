// Designs and light that several modules' tests use.

import ./design { Design, Layer, Material }
import ./dispersion { IndexPoint }
import ./light { Light }

pub const air = 0
pub const glass = 1
pub const fluoride = 2
pub const titania = 3

pub fn layer(material: Int, thickness_nm: F64) -> Layer { Layer { material, thickness_nm } }

pub fn on_glass(take layers: List<Layer>) -> Design {
  blue = IndexPoint { wavelength_nm: 400.0, index: 2.5 }
  red = IndexPoint { wavelength_nm: 700.0, index: 2.25 }
  materials: List<Material> = [
    Material { index: :constant(1.0) },
    Material { index: :constant(1.5) },
    Material { index: :constant(1.38) },
    Material { index: :measured([blue, red]) },
  ]

  Design { materials, incident_medium: air, substrate: glass, layers }
}

pub fn head_on(take wavelengths_nm: List<F64>) -> Light {
  Light { wavelengths_nm, angles_deg: [0.0], polarization: :unpolarized }
}
