// The thickness variations that a design is tested with.

part proofs/variation

import ./batch { Batch }
import ./design { Design }
import ./light { Ray }
import ./model { end_of_moved, films_of, split_of, split_of_films, thickness_of }
import ./optics { Change }
import ./sense { can_combine_errors, design_makes_sense }

// One process error: a layer's own, or the one that a material's layers share.
pub type Source = layer(Int) | material(Int)

pub type Variation =
  | as_designed
  // One error is at the thin end of its range.
  | thinner(Source)
  // One error is at the thick end of its range.
  | thicker(Source)
  // Every error is at its setting in this batch. A report never has this.
  | batch(Batch)

pub spec fn Source.is_in(self, design: Design) -> Bool {
  match self {
    :layer(at) => 0 <= at < design.layers.size
    :material(material) => any layer in design.layers { layer.material == material }
  }
}

// Whether a report tests it.
pub spec fn Variation.is_tested(self, design: Design) -> Bool {
  match self {
    :as_designed => true
    :thinner(source) | :thicker(source) => source.is_in(design)
    :batch(_) => false
  }
}

// Whether these are all of the design's errors, and each is here just once.
pub spec fn has_each_error_once(errors: [Source], design: Design) -> Bool {
  every source: Source {
    errors.count_of(source) == if source.is_in(design) { 1 } else { 0 }
  }
}

// Returns each layer, and then each material that a layer is made of.
pub fn sources(design: Design) -> List<Source> {
  proved require design.has_its_materials()

  // **Nothing is left out.**
  claim every source: Source {
    if source.is_in(design) { result.has(source) }
  }

  claim every source in result { source.is_in(design) }
  claim has_each_error_once(result, design)

  var found = List.filled_by(design.layers.size, at => Source.layer(at))
  for material in 0..design.materials.size {
    invariant every at, layer in design.layers {
      found.has(:layer(at)) and (layer.material >= material or found.has(:material(layer.material)))
    }

    invariant every source in found {
      if source is :material(earlier) { earlier < material }
    }

    invariant found.all_distinct(source => source)

    if design.layers.any(layer => layer.material == material) { found.push(:material(material)) }
  }

  prove every at in 0..design.layers.size { found.has(:layer(at)) }
  found
}

// Returns how far this error can move one layer.
fn Source.error_nm(self, design: Design, at: Int) -> F64 {
  proved require design.has_its_materials(), 0 <= at < design.layers.size

  layer = design.layers[at]
  if self == :layer(at) {
    layer.error.nm_at(layer.thickness_nm)
  } else if self == :material(layer.material) {
    design.materials[layer.material].shared_error.nm_at(layer.thickness_nm)
  } else {
    0.0
  }
}

fn Variation.thickness_nm(self, design: Design, at: Int) -> F64 {
  proved require design.has_its_materials(), 0 <= at < design.layers.size
  claim identical(result, thickness_of(design, self, at))

  // No layer is tested at a negative thickness, or is moved the wrong way.
  claim if design_makes_sense(design) {
    match self {
      :as_designed => result == design.layers[at].thickness_nm
      :thinner(_) => 0.0 <= result <= design.layers[at].thickness_nm
      :thicker(_) => result >= design.layers[at].thickness_nm
      :batch(_) => result >= 0.0 or not can_combine_errors(design)
    }
  }

  (own, shared) = (Source.layer(at), Source.material(design.layers[at].material))
  shift = match self {
    :as_designed => 0.0
    :thinner(source) => -source.error_nm(design, at)
    :thicker(source) => source.error_nm(design, at)
    :batch(batch) => own.error_nm(design, at) * batch.setting(own)
      + shared.error_nm(design, at) * batch.setting(shared)
  }

  // A layer that doesn't move keeps every bit of its thickness, even if that's -0.
  designed = design.layers[at].thickness_nm
  if shift == 0.0 { designed } else { designed + shift }
}

pub fn Variation.thicknesses_nm(self, design: Design) -> List<F64> {
  proved require design.has_its_materials()
  claim result.size == design.layers.size
  claim every at, nm in result { identical(nm, thickness_of(design, self, at)) }

  List.filled_by(design.layers.size, at => @thickness_nm(design, at))
}

// Whether the change gives every layer its thickness in this variation.
pub spec fn Variation.is_made_by(self, design: Design, change: Change) -> Bool {
  opaque

  claim if result { change.end() <= design.layers.size }

  change.end() == end_of_moved(design, self, design.layers.size)
    and every at, layer in design.layers {
      identical(change.thickness_at(at, layer.thickness_nm), thickness_of(design, self, at))
    }
}

// A variation with the change that it makes, which is the same for every ray.
pub data Trial { variation: Variation, change: Change }

pub fn Trial.new(design: Design, variation: Variation) -> Trial {
  proved require design.has_its_materials()
  claim result.variation == variation and variation.is_made_by(design, result.change)

  designed = design.layers.map(layer => layer.thickness_nm)
  Trial { variation, change: Change.between(designed, variation.thicknesses_nm(design)) }
}

pub spec fn can_try(design: Design, trials: [Trial]) -> Bool {
  design_makes_sense(design) and every trial in trials {
    trial.variation.is_tested(design) and trial.variation.is_made_by(design, trial.change)
  }
}
