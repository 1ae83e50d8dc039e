// The thickness variations that a design is tested with.

import ./design { Design }
import ./optics { Change }

// One process error: a layer's own, or the one that a material's layers share.
pub type Source = layer(Int) | material(Int)

// The design as it's meant to be, or with one error at an end of its range.
pub type Variation = as_designed | thinner(Source) | thicker(Source)

// Returns each layer, and then each material that a layer is made of.
pub fn sources(design: Design) -> List<Source> {
  proved require design.has_its_materials()

  // **Nothing is left out.**
  claim every at, layer in design.layers {
    result.has(:layer(at)) and result.has(:material(layer.material))
  }

  var found = List.filled_by(design.layers.size, at => Source.layer(at))
  for material in 0..design.materials.size {
    invariant every at, layer in design.layers {
      found.has(:layer(at)) and (layer.material >= material or found.has(:material(layer.material)))
    }

    if design.layers.any(layer => layer.material == material) { found.push(:material(material)) }
  }

  found
}

// Returns how far this error can move one layer.
fn Source.error_nm(self, design: Design, at: Int) -> F64 {
  proved require design.has_its_materials(), 0 <= at < design.layers.size

  layer = design.layers[at]
  if self == :layer(at) {
    layer.error.nm_at(layer.thickness_nm)
  } else if self == :material(layer.material) {
    design.materials[layer.material].shared_error.nm_at(layer.thickness_nm)
  } else {
    0.0
  }
}

pub fn Variation.thicknesses_nm(self, design: Design) -> List<F64> {
  proved require design.has_its_materials()

  List.filled_by(design.layers.size, at => {
    designed = design.layers[at].thickness_nm
    match self {
      :as_designed => designed
      :thinner(source) => designed - source.error_nm(design, at)
      :thicker(source) => designed + source.error_nm(design, at)
    }
  })
}

// A variation with the change that it makes, which is the same for every ray.
pub data Trial { variation: Variation, change: Change }

pub fn Trial.new(design: Design, variation: Variation) -> Trial {
  proved require design.has_its_materials()
  claim result.variation == variation and result.change.end() <= design.layers.size

  designed = design.layers.map(layer => layer.thickness_nm)
  Trial { variation, change: Change.between(designed, variation.thicknesses_nm(design)) }
}

pub spec fn can_try(design: Design, trials: [Trial]) -> Bool {
  design.has_its_materials() and every trial in trials { trial.change.end() <= design.layers.size }
}
