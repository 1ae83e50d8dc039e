// What the claims mean by a variation's reflectance. It works out one sample from scratch, and has
// its own rule for the thicknesses. It shares the optical formulas, the lookup of an index and the
// draw of a setting with the code, so the claims say nothing of whether those are right.

import ./design { Design }
import ./light { Ray }
import ./optics { Film, Plane, Split, Wave }
import ./variation { Source, Variation }

pub spec fn reflectance_of(design: Design, variation: Variation, ray: Ray) -> F64 {
  split_of(design, variation, ray).reflectance
}

pub spec fn split_of(design: Design, variation: Variation, ray: Ray) -> Split {
  opaque
  split_of_films(design, films_of(design, variation, ray), seam_of(design, variation), ray)
}

// A layer's error moves that layer alone, and a shared one moves every layer of its material.
pub spec fn thickness_of(design: Design, variation: Variation, at: Int) -> F64 {
  opaque

  claim if design.layers.get(at) is some(same) and result == same.thickness_nm {
    identical(result, same.thickness_nm)
  }

  // A thickness of 0 has the same sign in every variation.
  claim if design.layers.get(at) is some(same) and result == 0.0 {
    identical(result, if same.thickness_nm == 0.0 { same.thickness_nm } else { 0.0 })
  }

  layer = design.layers.get(at) else return F64.nan()
  material = design.materials.get(layer.material) else return F64.nan()
  own = layer.error.nm + layer.error.fraction * layer.thickness_nm
  shared = material.shared_error.nm + material.shared_error.fraction * layer.thickness_nm

  shift = match variation {
    :thinner(:layer(moved)) if moved == at => -own
    :thicker(:layer(moved)) if moved == at => own
    :thinner(:material(moved)) if moved == layer.material => -shared
    :thicker(:material(moved)) if moved == layer.material => shared
    :batch(batch) =>
      own * batch.setting(:layer(at)) + shared * batch.setting(:material(layer.material))
    :rerun(rerun) => {
      (own_error, shared_error) = (Source.layer(at), Source.material(layer.material))
      own * (if rerun.without == own_error { 0.0 } else { rerun.batch.setting(own_error) })
        + shared
          * (if rerun.without == shared_error { 0.0 } else { rerun.batch.setting(shared_error) })
    }
    else => 0.0
  }

  // A thickness that would be below 0 is 0.
  stays = shift == 0.0 or (layer.thickness_nm == 0.0 and shift < 0.0)
  if stays { layer.thickness_nm } else { max(layer.thickness_nm + shift, 0.0) }
}

// Whether it's a rerun that has the design's thicknesses, as one without the only error does.
pub spec fn is_design_again(design: Design, variation: Variation) -> Bool {
  variation is :rerun(_) and every at, layer in design.layers {
    thickness_of(design, variation, at) == layer.thickness_nm
  }
}

// Where the products from the two ends meet, which only affects the rounding. It's 0 for the design
// and for a batch, as it is in a spectrum.
pub spec fn seam_of(design: Design, variation: Variation) -> Int {
  claim 0 <= result <= design.layers.size

  if is_design_again(design, variation) { return 0 }
  end_of_moved(design, variation, design.layers.size)
}

// The position just after the last layer that moves from its baseline, of the first `count`.
spec fn end_of_moved(design: Design, variation: Variation, count: Int) -> Int {
  require 0 <= count <= design.layers.size
  claim 0 <= result <= count
  claim result == 0 or is_moved(design, variation, result - 1)
  claim every at in result..count { not is_moved(design, variation, at) }

  if count == 0 or is_moved(design, variation, count - 1) { return count }
  end_of_moved(design, variation, count - 1)
}

spec fn is_moved(design: Design, variation: Variation, at: Int) -> Bool {
  thickness_of(design, variation.baseline(), at) != thickness_of(design, variation, at)
}

pub spec fn films_of(design: Design, variation: Variation, ray: Ray) -> [Film] {
  range_list(0, design.layers.size).map(at => Film {
    index: index_of(design, design.layers[at].material, ray),
    thickness_nm: thickness_of(design, variation, at),
  })
}

pub spec fn split_of_films(design: Design, films: [Film], seam: Int, ray: Ray) -> Split {
  opaque

  require 0 <= seam <= films.size

  s = wave_of(design, :s, ray).split_through(films, seam)
  p = wave_of(design, :p, ray).split_through(films, seam)
  Split {
    reflectance: mix(ray, s.reflectance, p.reflectance),
    transmittance: mix(ray, s.transmittance, p.transmittance),
  }
}

spec fn mix(ray: Ray, s: F64, p: F64) -> F64 {
  match ray.polarization {
    :s => s
    :p => p
    :unpolarized => s / 2.0 + p / 2.0
  }
}

pub spec fn wave_of(design: Design, plane: Plane, ray: Ray) -> Wave {
  incident = index_of(design, design.incident_medium, ray)
  Wave(plane, ray.wavelength_nm, ray.angle_deg, incident, index_of(design, design.substrate, ray))
}

spec fn index_of(design: Design, at: Int, ray: Ray) -> F64 {
  material = design.materials.get(at) else return F64.nan()
  material.index.index_at(ray.wavelength_nm, material.reach_nm) else F64.nan()
}
