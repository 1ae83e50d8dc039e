part of estimate

proof fn tally_stays_true(
  tally: Tally,
  finding: Finding,
  design: Design,
  requirement: Requirement,
  plan: Plan,
  number: Int,
) {
  require 0 <= number < max_batches, tally.is_of_first(number, design, requirement, plan)
  require finding.is_true(design, requirement, plan.batch(number))
  claim tally.after(finding).is_of_first(number + 1, design, requirement, plan)

  spec worst = tally.after(finding).worst
  prove every variation: Variation {
    is_tried(variation, design, plan, number + 1)
      == (is_tried(variation, design, plan, number)
        or variation.is_tested_with(design, :batch(plan.batch(number))))
  }

  prove every variation: Variation {
    if is_tried(variation, design, plan, number + 1) {
      requirement.always_leaves(design, variation, worst.margin)
    }
  }
}

proof fn status_is_deserved(
  reported: Verdict,
  worst: Sample,
  design: Design,
  requirement: Requirement,
  plan: Plan,
) {
  require requirement.is_valid(), reported.names_the_worst(design, requirement)
  require is_worst_tried(worst, design, requirement, plan, plan.batches)

  spec status = status_of(reported.as_designed, worst)
  claim status == deserved_yield_status(design, requirement, plan)
  claim if status == :enough_margin { no_trial_fails(design, requirement, plan) }

  prove every variation: Variation {
    if is_tried(variation, design, plan, plan.batches) and worst.margin >= 0.0 {
      requirement.is_met(design, variation)
    }
  } by {
    margin_means_met(requirement, design, variation, worst.margin)
  }
}
