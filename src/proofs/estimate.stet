part of estimate

proof fn tally_stays_true(
  tally: Tally,
  finding: Finding,
  design: Design,
  requirement: Requirement,
  plan: Plan,
  number: Int,
) {
  require 0 <= number < max_batches, tally.is_of_first(number, design, requirement, plan)
  require finding.is_true(design, requirement, plan.batch(number))
  claim tally.after(finding).is_of_first(number + 1, design, requirement, plan)

  prove every variation: Variation {
    first_batches(plan, number + 1).has(design, variation)
      == (first_batches(plan, number).has(design, variation)
        or Scope.batch(plan.batch(number)).has(design, variation))
  }
}
