// What the claims mean by the variations that count. A verdict's rules are the same in each scope.

import ./batch { Batch, Plan }
import ./design { Design }
import ./variation { Variation }

pub spec type Scope =
  // The design, and each of its errors alone at both ends of its range.
  | report
  // One batch and its reruns.
  | batch(Batch)
  // The report's variations, and each of the plan's batches with its reruns.
  | estimate(Plan)

pub spec fn Scope.has(self, design: Design, variation: Variation) -> Bool {
  match variation {
    :as_designed => @has_report()
    :thinner(source) | :thicker(source) => @has_report() and source.is_in(design)
    :batch(batch) => @has_batch(batch)
    :rerun(rerun) => @has_batch(rerun.batch) and rerun.without.is_in(design)
  }
}

spec fn Scope.has_report(self) -> Bool { self is :report | :estimate(_) }

spec fn Scope.has_batch(self, batch: Batch) -> Bool {
  match self {
    :report => false
    :batch(only) => batch == only
    :estimate(plan) =>
      0 <= batch.number < plan.batches and batch.seed == plan.seed and batch.spread == plan.spread
  }
}
