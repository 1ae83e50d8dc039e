part of requirement

pub proof fn margin_means_met(
  requirement: Requirement,
  design: Design,
  variation: Variation,
  margin: F64,
) {
  require requirement.is_valid()
  claim if margin >= 0.0 and requirement.always_leaves(design, variation, margin) {
    requirement.is_met(design, variation)
  }
}

pub proof fn leaves_less(requirement: Requirement, design: Design, sample: Sample, less: F64) {
  require requirement.always_leaves(design, sample.variation, sample.margin), less <= sample.margin
  claim requirement.always_leaves(design, sample.variation, less)
}
