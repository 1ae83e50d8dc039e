// The thickness variations that a design is tested with.

part proofs/variation

import ./batch { Batch, Rerun }
import ./design { Design }
import ./light { Ray }
import ./model { films_of, is_design_again, seam_of, split_of, split_of_films, thickness_of }
import ./optics { Change }
import ./scope { Scope }
import ./sense { design_makes_sense }

// One process error: a layer's own, or the one that a material's layers share.
pub type Source = layer(Int) | material(Int)

pub type Variation =
  | as_designed
  // One error is at the thin end of its range.
  | thinner(Source)
  // One error is at the thick end of its range.
  | thicker(Source)
  // Every error is at its setting in this batch. A report never has this.
  | batch(Batch)
  // All but one of them are. A report never has this either.
  | rerun(Rerun)

pub spec fn Source.is_in(self, design: Design) -> Bool {
  match self {
    :layer(at) => 0 <= at < design.layers.size
    :material(material) => any layer in design.layers { layer.material == material }
  }
}

// The design or the batch that it's one error away from, at most.
pub spec fn Variation.baseline(self) -> Variation {
  match self {
    :as_designed | :thinner(_) | :thicker(_) => :as_designed
    :batch(batch) => :batch(batch)
    :rerun(rerun) => :batch(rerun.batch)
  }
}

// Returns the error in which it differs from its baseline.
fn Variation.changed_error(self) -> Source? {
  match self {
    :as_designed | :batch(_) => none
    :thinner(source) | :thicker(source) => source
    :rerun(rerun) => rerun.without
  }
}

// Whether these are all of the design's errors, and each is here just once.
pub spec fn has_each_error_once(errors: [Source], design: Design) -> Bool {
  every source: Source {
    errors.count_of(source) == if source.is_in(design) { 1 } else { 0 }
  }
}

// Returns each layer, and then each material that a layer is made of.
pub fn sources(design: Design) -> List<Source> {
  proved require design.has_its_materials()

  // **Nothing is left out.**
  claim every source: Source {
    if source.is_in(design) { result.has(source) }
  }

  claim every source in result { source.is_in(design) }
  claim has_each_error_once(result, design)

  var found = List.filled_by(design.layers.size, at => Source.layer(at))
  for material in 0..design.materials.size {
    invariant every at, layer in design.layers {
      found.has(:layer(at)) and (layer.material >= material or found.has(:material(layer.material)))
    }

    invariant every source in found {
      if source is :material(earlier) { earlier < material }
    }

    invariant found.all_distinct(source => source)

    if design.layers.any(layer => layer.material == material) { found.push(:material(material)) }
  }

  prove every at in 0..design.layers.size { found.has(:layer(at)) }
  found
}

// Returns how far this error can move one layer.
fn Source.error_nm(self, design: Design, at: Int) -> F64 {
  proved require design.has_its_materials(), 0 <= at < design.layers.size

  layer = design.layers[at]
  if self == :layer(at) {
    layer.error.nm_at(layer.thickness_nm)
  } else if self == :material(layer.material) {
    design.materials[layer.material].shared_error.nm_at(layer.thickness_nm)
  } else {
    0.0
  }
}

fn Variation.thickness_nm(self, design: Design, at: Int) -> F64 {
  proved require design.has_its_materials(), 0 <= at < design.layers.size
  claim identical(result, thickness_of(design, self, at))

  // No layer is tested at a negative thickness, or is moved the wrong way.
  claim if design_makes_sense(design) {
    match self {
      :as_designed => result == design.layers[at].thickness_nm
      :thinner(_) => 0.0 <= result <= design.layers[at].thickness_nm
      :thicker(_) => result >= design.layers[at].thickness_nm
      :batch(_) | :rerun(_) => result >= 0.0
    }
  }

  proof no_batch_has_negative_thickness(design, self, at)
  (own, shared) = (Source.layer(at), Source.material(design.layers[at].material))
  shift = match self {
    :as_designed => 0.0
    :thinner(source) => -source.error_nm(design, at)
    :thicker(source) => source.error_nm(design, at)
    :batch(batch) => own.error_nm(design, at) * batch.setting(own)
      + shared.error_nm(design, at) * batch.setting(shared)
    :rerun(rerun) => own.error_nm(design, at) * rerun.setting(own)
      + shared.error_nm(design, at) * rerun.setting(shared)
  }

  // A trial finds the layers that moved with `==`, which can't tell -0 from 0. So a layer that
  // doesn't move keeps even that sign, or a trial wouldn't have this thickness to the last bit.
  designed = design.layers[at].thickness_nm
  if shift == 0.0 or (designed == 0.0 and shift < 0.0) { return designed }

  // Errors may exceed their layer by `rounding_nm`, and then they just take all of it away.
  max(designed + shift, 0.0)
}

pub fn Variation.thicknesses_nm(self, design: Design) -> List<F64> {
  proved require design.has_its_materials()
  claim result.size == design.layers.size
  claim every at, nm in result { identical(nm, thickness_of(design, self, at)) }

  List.filled_by(design.layers.size, at => @thickness_nm(design, at))
}

// The design or a batch, which trials are worked out from. Its thicknesses are the same for every
// ray.
pub data Baseline { variation: Variation, thicknesses_nm: List<F64> }

pub spec fn Baseline.is_of(self, design: Design) -> Bool {
  @variation.baseline() == @variation
    and @thicknesses_nm.size == design.layers.size
    and every at, nm in @thicknesses_nm { identical(nm, thickness_of(design, @variation, at)) }
}

// The variations that are worked out from it.
pub spec fn Baseline.scope(self) -> Scope {
  if @variation is :batch(batch) { :batch(batch) } else { :report }
}

pub fn Baseline.new(design: Design, variation: Variation) -> Baseline {
  proved require design.has_its_materials(), variation.baseline() == variation
  claim result.variation == variation and result.is_of(design)

  Baseline { variation, thicknesses_nm: variation.thicknesses_nm(design) }
}

// Only the layers that move are worked out again, or each rerun would draw all of its settings.
pub fn Baseline.thicknesses_in(self, design: Design, variation: Variation) -> List<F64> {
  proved require design.has_its_materials(), @is_of(design), variation.baseline() == @variation
  claim result.size == design.layers.size
  claim every at, nm in result { identical(nm, thickness_of(design, variation, at)) }

  var after = copy @thicknesses_nm
  source = variation.changed_error() else return after
  for at, layer in design.layers {
    if source == :layer(at) or source == :material(layer.material) {
      after[at] = variation.thickness_nm(design, at)
    }
  }

  after
}

// Whether this change to its baseline gives every layer its thickness in this variation.
pub spec fn Variation.is_made_by(self, design: Design, change: Change) -> Bool {
  opaque

  claim if result { change.end() <= design.layers.size }

  change.end() == seam_of(design, self) and every at in 0..design.layers.size {
    identical(
      change.thickness_at(at, thickness_of(design, @baseline(), at)),
      thickness_of(design, self, at),
    )
  }
}

// A variation with the change that it makes to its baseline, which is the same for every ray.
pub data Trial { variation: Variation, change: Change }

// The thicknesses are the variation's. lineup.stet says why the design again gets no trial.
pub fn Trial.new(
  design: Design,
  baseline: Baseline,
  variation: Variation,
  thicknesses_nm: [F64],
) -> Trial {
  proved require design.has_its_materials(), baseline.is_of(design)
  proved require variation.baseline() == baseline.variation, not is_design_again(design, variation)
  proved require thicknesses_nm.size == design.layers.size
  proved require every at, nm in thicknesses_nm {
    identical(nm, thickness_of(design, variation, at))
  }

  claim result.variation == variation and variation.is_made_by(design, result.change)

  Trial { variation, change: Change.between(baseline.thicknesses_nm, thicknesses_nm) }
}

pub spec fn can_try(design: Design, baseline: Baseline, trials: [Trial]) -> Bool {
  design_makes_sense(design) and baseline.is_of(design) and every trial in trials {
    baseline.scope().has(design, trial.variation)
      and trial.variation.is_made_by(design, trial.change)
  }
}
