// Counts how many trial batches are good, and which error costs the most of them.

import ./batch { Plan }
import ./design { Design }
import ./outcome { Finding, meets, meets_all, try_batch }
import ./problem { Problem }
import ./requirement { Requirement, Sample }
import ./variation { Source, Variation, sources }
import ./verdict { Status, Verdict, status_of }

// How one requirement does over the report's variations, every batch and every rerun.
pub data YieldVerdict {
  status: Status,
  // The batches with a sample that's less than the tolerance inside the limits. Reruns don't count.
  failed_batches: Int,
  // The sample with the least margin, of all those variations.
  worst: Sample,
}

// What removing one error would do.
pub data Saving {
  source: Source,
  // The good reruns without it, less the good batches. It's negative if the error helps.
  saved_batches: Int,
}

pub data Estimate {
  // Whether every verdict is enough_margin.
  has_enough_margin: Bool,
  // The batches that meet every requirement.
  good_batches: Int,
  // Those as a fraction of all the batches.
  yield: F64,
  // The lower end of that fraction's Wilson score interval, with z = 1.96.
  cautious_yield: F64,
  // One for each layer and each material that a layer is made of, by most batches saved.
  savings: List<Saving>,
  // One for each requirement, in the same order.
  verdicts: List<YieldVerdict>,
}

// Whether it's one of the report's variations, or is one of the first `count` batches or their
// reruns.
pub spec fn is_tried(variation: Variation, design: Design, plan: Plan, count: Int) -> Bool {
  variation.is_tested(design)
    or (variation.baseline() is :batch(batch)
      and 0 <= batch.number < count
      and batch.seed == plan.seed
      and batch.spread == plan.spread
      and variation.is_tested_with(design, :batch(batch)))
}

pub spec fn good_batches(
  design: Design,
  requirements: [Requirement],
  plan: Plan,
  count: Int,
) -> Int {
  range_list(0, count).count(number => meets_all(design, :batch(plan.batch(number)), requirements))
}

pub spec fn failed_batches(
  design: Design,
  requirement: Requirement,
  plan: Plan,
  count: Int,
) -> Int {
  range_list(0, count).count(number => not meets(design, :batch(plan.batch(number)), requirement))
}

// What the batches so far have shown of one requirement.
data Tally { failed_batches: Int, worst: Sample }

// A tie keeps the earlier sample.
fn Tally.after(self, finding: Finding) -> Tally {
  Tally {
    failed_batches: @failed_batches + Int(not finding.is_met),
    worst: if finding.worst.margin < @worst.margin { finding.worst } else { @worst },
  }
}

// The verdicts are the report's.
pub fn try_batches(
  design: Design,
  requirements: [Requirement],
  reported: [Verdict],
  plan: Plan,
) -> Estimate fails Problem {
  errors = sources(design)
  var good = 0, good_without = List.filled(errors.size, 0)
  var tallies = reported.map(verdict => Tally { failed_batches: 0, worst: verdict.worst })
  for number in 0..plan.batches {
    outcome = try_batch(design, requirements, reported, errors, plan.batch(number))
    good += Int(outcome.is_good)
    for at, is_good in outcome.is_good_without { good_without[at] += Int(is_good) }
    for at, finding in outcome.findings { tallies[at] = tallies[at].after(finding) }
  }

  verdicts = List.filled_by(tallies.size, at => {
    Tally { failed_batches, worst } = tallies[at]
    YieldVerdict { status: status_of(reported[at].as_designed, worst), failed_batches, worst }
  })

  Estimate {
    has_enough_margin: verdicts.all(verdict => verdict.status == :enough_margin),
    good_batches: good,
    yield: F64(good) / F64(plan.batches),
    cautious_yield: cautious_yield(F64(good), F64(plan.batches)),
    savings: rank_savings(errors, good, good_without),
    verdicts,
  }
}

// The sort is stable, so errors that tie keep their order.
fn rank_savings(errors: [Source], good: Int, good_without: [Int]) -> List<Saving> {
  savings = List.filled_by(errors.size, at => Saving {
    source: errors[at],
    saved_batches: good_without[at] - good,
  })

  savings.sorted_by(saving => -saving.saved_batches)
}

// The usual form of Wilson's bound subtracts, and with no good batches it can round to under 0.
fn cautious_yield(good: F64, batches: F64) -> F64 {
  z = 1.96
  radius = z * (good * (batches - good) / batches + z * z / 4.0).sqrt()
  good * good / batches / (good + z * z / 2.0 + radius)
}
