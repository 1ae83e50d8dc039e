part of verdict

proof fn no_variation_is_worse(
  design: Design,
  requirement: Requirement,
  samples: [Sample],
  least: F64,
) {
  require has_worst_of_each(samples, design, requirement)
  require every sample in samples { least <= sample.margin }
  claim every variation: Variation {
    if variation.is_tested(design) { requirement.always_leaves(design, variation, least) }
  }

  prove every sample in samples { requirement.always_leaves(design, sample.variation, least) } by {
    leaves_less(requirement, design, sample, least)
  }
}

proof fn status_is_deserved(verdict: Verdict, design: Design, requirement: Requirement) {
  require requirement.is_valid(), verdict.names_the_worst(design, requirement)
  require verdict.status == status_of(verdict.as_designed, verdict.worst)
  claim verdict.status == deserved_status(design, requirement)
  claim if verdict.status == :enough_margin { stays_within_limits(design, requirement) }

  prove every variation: Variation {
    if variation.is_tested(design) and verdict.worst.margin >= 0.0 {
      requirement.is_met(design, variation)
    }
  } by {
    margin_means_met(requirement, design, variation, verdict.worst.margin)
  }
}
