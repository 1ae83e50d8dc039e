// Counts how many trial batches are good, and which error costs the most of them.

part proofs/estimate

import ./batch { Batch, Plan, Rerun, max_batches }
import ./design { Design }
import ./outcome { Finding, are_reported, meets, meets_all, try_batch }
import ./problem { Problem }
import ./requirement { Requirement, Sample }
import ./scope { Scope }
import ./sense { is_fault_of_batch }
import ./variation { Source, Variation, has_each_error_once, sources }
import ./verdict {
  Status, Verdict, deserved_status, is_worst_in, status_is_deserved, status_of, stays_within_limits,
}

// How one requirement does over the report's variations, every batch and every rerun.
pub data YieldVerdict {
  status: Status,
  // The batches with a sample that's less than the tolerance inside the limits. Reruns don't count.
  failed_batches: Int,
  // The sample with the least margin, of all those variations.
  worst: Sample,
}

// What removing one error would do.
pub data Saving {
  source: Source,
  // The good reruns without it, less the good batches. It's negative if the error helps.
  saved_batches: Int,
}

pub data Estimate {
  // Whether every verdict is enough_margin.
  has_enough_margin: Bool,
  // The batches that meet every requirement.
  good_batches: Int,
  // Those as a fraction of all the batches.
  yield: F64,
  // The lower end of that fraction's Wilson score interval, with z = 1.96.
  cautious_yield: F64,
  // One for each layer and each material that a layer is made of, by most batches saved.
  savings: List<Saving>,
  // One for each requirement, in the same order.
  verdicts: List<YieldVerdict>,
}

pub spec fn count_good(design: Design, requirements: [Requirement], plan: Plan, count: Int) -> Int {
  require 0 <= count <= 1_000_000

  range_list(0, count).count(number => meets_all(design, :batch(plan.batch(number)), requirements))
}

spec fn count_good_reruns(
  design: Design,
  requirements: [Requirement],
  plan: Plan,
  count: Int,
  without: Source,
) -> Int {
  require 0 <= count <= 1_000_000

  range_list(0, count).count(number => {
    meets_all(design, :rerun(Rerun { batch: plan.batch(number), without }), requirements)
  })
}

pub spec fn count_failed(design: Design, requirement: Requirement, plan: Plan, count: Int) -> Int {
  require 0 <= count <= 1_000_000

  range_list(0, count).count(number => not meets(design, :batch(plan.batch(number)), requirement))
}

// Whether each error is here once, with the batches that removing it would save.
pub spec fn are_true_savings(
  savings: [Saving],
  design: Design,
  requirements: [Requirement],
  plan: Plan,
) -> Bool {
  require 0 <= plan.batches <= 1_000_000

  has_each_error_once(savings.map(saving => saving.source), design) and every saving in savings {
    saving.saved_batches
      == count_good_reruns(design, requirements, plan, plan.batches, saving.source)
        - count_good(design, requirements, plan, plan.batches)
  }
}

pub spec fn has_most_saved_first(savings: [Saving]) -> Bool {
  every at, later in savings {
    every earlier in 0..at { savings[earlier].saved_batches >= later.saved_batches }
  }
}

pub spec fn YieldVerdict.is_true(
  self,
  design: Design,
  requirement: Requirement,
  plan: Plan,
) -> Bool {
  require 0 <= plan.batches <= 1_000_000

  @failed_batches == count_failed(design, requirement, plan, plan.batches)
    and is_worst_in(@worst, design, requirement, :estimate(plan))
    and @status == deserved_status(design, requirement, :estimate(plan))
    and (@status != :enough_margin or stays_within_limits(design, requirement, :estimate(plan)))
}

// The scope of an estimate that has only got this far.
spec fn first_batches(plan: Plan, count: Int) -> Scope {
  require 0 <= count <= 1_000_000

  :estimate(Plan { ..plan, batches: count })
}

// What the batches so far have shown of one requirement.
data Tally { failed_batches: Int, worst: Sample }

spec fn Tally.is_of_first(
  self,
  count: Int,
  design: Design,
  requirement: Requirement,
  plan: Plan,
) -> Bool {
  opaque

  claim if result { 0 <= @failed_batches <= count }

  0 <= count <= 1_000_000
    and @failed_batches == count_failed(design, requirement, plan, count)
    and is_worst_in(@worst, design, requirement, first_batches(plan, count))
}

// A tie keeps the earlier sample.
fn Tally.after(self, finding: Finding) -> Tally {
  proved require @failed_batches < max_batches

  Tally {
    failed_batches: @failed_batches + Int(not finding.is_met),
    worst: if finding.worst.margin < @worst.margin { finding.worst } else { @worst },
  }
}

pub fn try_batches(
  design: Design,
  requirements: [Requirement],
  reported: [Verdict],
  plan: Plan,
) -> Estimate fails Problem {
  proved require are_reported(reported, design, requirements), 1 <= plan.batches <= max_batches
  claim if fails problem {
    any number in 0..plan.batches {
      is_fault_of_batch(problem, design, requirements, plan.batch(number))
    }
  }

  claim if succeeds {
    result.good_batches == count_good(design, requirements, plan, plan.batches)
      and identical(result.yield, F64(result.good_batches) / F64(plan.batches))
  }

  claim if succeeds {
    are_true_savings(result.savings, design, requirements, plan)
      and has_most_saved_first(result.savings)
  }

  claim if succeeds {
    result.verdicts.size == requirements.size
      and every at, verdict in result.verdicts { verdict.is_true(design, requirements[at], plan) }
  }

  claim if succeeds {
    result.has_enough_margin == result.verdicts.all(verdict => verdict.status == :enough_margin)
  }

  errors = sources(design)
  var good = 0, good_without = List.filled(errors.size, 0)
  var tallies = reported.map(verdict => Tally { failed_batches: 0, worst: verdict.worst })
  for number in 0..plan.batches {
    invariant good == count_good(design, requirements, plan, number)
    invariant good_without.size == errors.size and tallies.size == requirements.size
    invariant every at, count in good_without {
      0 <= count <= number
        and count == count_good_reruns(design, requirements, plan, number, errors[at])
    }

    invariant every at, tally in tallies {
      tally.is_of_first(number, design, requirements[at], plan)
    }

    outcome = try_batch(design, requirements, reported, errors, plan.batch(number))
    good += Int(outcome.is_good)
    good_without =
      List.filled_by(errors.size, at => good_without[at] + Int(outcome.is_good_without[at]))
    tallies = List.filled_by(tallies.size, at => {
      proof tally_stays_true(
        tallies[at],
        outcome.findings[at],
        design,
        requirements[at],
        plan,
        number,
      )
      tallies[at].after(outcome.findings[at])
    })
  }

  verdicts = List.filled_by(tallies.size, at => {
    Tally { failed_batches, worst } = tallies[at]
    as_designed = reported[at].as_designed
    proof status_is_deserved(as_designed, worst, design, requirements[at], :estimate(plan))
    YieldVerdict { status: status_of(as_designed, worst), failed_batches, worst }
  })

  Estimate {
    has_enough_margin: verdicts.all(verdict => verdict.status == :enough_margin),
    good_batches: good,
    yield: F64(good) / F64(plan.batches),
    cautious_yield: cautious_yield(F64(good), F64(plan.batches)),
    savings: rank_savings(errors, good, good_without),
    verdicts,
  }
}

// The sort is stable, so errors that tie keep their order.
fn rank_savings(errors: [Source], good: Int, good_without: [Int]) -> List<Saving> {
  proved require good_without.size == errors.size,
    good >= 0,
    every count in good_without { count >= 0 }
  claim has_most_saved_first(result)
  claim is_permutation(result.map(saving => saving.source), errors)
  claim every saving in result {
    any at, source in errors {
      saving.source == source and saving.saved_batches == good_without[at] - good
    }
  }

  savings = List.filled_by(errors.size, at => Saving {
    source: errors[at],
    saved_batches: good_without[at] - good,
  })

  prove savings.map(saving => saving.source) == errors
  savings.sorted_by(saving => -saving.saved_batches)
}

// The usual form of Wilson's bound subtracts, and with no good batches it can round to under 0.
fn cautious_yield(good: F64, batches: F64) -> F64 {
  z = 1.96
  radius = z * (good * (batches - good) / batches + z * z / 4.0).sqrt()
  good * good / batches / (good + z * z / 2.0 + radius)
}
