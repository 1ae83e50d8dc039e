part of requirement

pub proof fn margin_means_met(
  requirement: Requirement,
  design: Design,
  variation: Variation,
  margin: F64,
) {
  require requirement.is_valid()
  claim if margin >= 0.0 and requirement.always_leaves(design, variation, margin) {
    requirement.is_met(design, variation)
  }
}

pub proof fn leaves_less(requirement: Requirement, design: Design, sample: Sample, less: F64) {
  require requirement.always_leaves(design, sample.variation, sample.margin), less <= sample.margin
  claim requirement.always_leaves(design, sample.variation, less)
}

pub proof fn worst_sample_decides(requirement: Requirement, design: Design, sample: Sample) {
  require requirement.is_valid(), requirement.is_worst_sample(design, sample.variation, sample)
  claim requirement.is_met(design, sample.variation) == (sample.margin >= 0.0)
  claim requirement.always_leaves(design, sample.variation, 1e-9) == (sample.margin >= 1e-9)

  margin_means_met(requirement, design, sample.variation, sample.margin)
}
