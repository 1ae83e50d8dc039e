part of verdict

proof fn no_variation_is_worse(
  design: Design,
  requirement: Requirement,
  samples: [Sample],
  least: F64,
) {
  require has_worst_of_each(samples, design, requirement)
  require every sample in samples { least <= sample.margin }
  claim every variation: Variation {
    if Scope.report.has(design, variation) { requirement.always_leaves(design, variation, least) }
  }

  prove every sample in samples { requirement.always_leaves(design, sample.variation, least) } by {
    leaves_less(requirement, design, sample, least)
  }
}

pub proof fn status_is_deserved(
  as_designed: Sample,
  worst: Sample,
  design: Design,
  requirement: Requirement,
  scope: Scope,
) {
  require requirement.is_valid(), requirement.is_worst_sample(design, :as_designed, as_designed)
  require is_worst_in(worst, design, requirement, scope)

  spec status = status_of(as_designed, worst)
  claim status == deserved_status(design, requirement, scope)
  claim if status == :enough_margin { stays_within_limits(design, requirement, scope) }

  prove every variation: Variation {
    if scope.has(design, variation) and worst.margin >= 0.0 {
      requirement.is_met(design, variation)
    }
  } by {
    margin_means_met(requirement, design, variation, worst.margin)
  }
}
