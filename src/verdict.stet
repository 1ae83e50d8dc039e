// Decides whether a design has enough margin for one requirement.

part proofs/verdict

import ./design { Design }
import ./problem { Problem }
import ./requirement { Requirement, Sample, leaves_less, margin_means_met }
import ./scope { Scope }
import ./sense { can_shine_on, design_makes_sense, is_fault_of_testing }
import ./sensitivity { Sensitivity, is_ranked, rank }
import ./variation { Baseline, Source, Trial, Variation, has_each_error_once, sources }

pub type Status =
  // The design is outside the limits even with no errors.
  | fails_as_designed
  // It's within them as designed, but a tested variation isn't, or is too close to tell.
  | too_little_margin
  // The design and every tested variation are inside the limits by at least the tolerance.
  | enough_margin

pub data Verdict {
  status: Status,
  // The sample with the least margin, with no errors.
  as_designed: Sample,
  // The sample with the least margin, of the design and all of its tested variations.
  worst: Sample,
  // One for each layer and each material that a layer is made of, by most margin used.
  sensitivities: List<Sensitivity>,
}

pub fn status_of(as_designed: Sample, worst: Sample) -> Status {
  if as_designed.margin < 0.0 { return :fails_as_designed }
  if worst.has_room() { :enough_margin } else { :too_little_margin }
}

// Whether the sample is a real one of a variation in the scope, and no other has less margin.
pub spec fn is_worst_in(
  worst: Sample,
  design: Design,
  requirement: Requirement,
  scope: Scope,
) -> Bool {
  opaque
  scope.has(design, worst.variation)
    and requirement.is_true_sample(design, worst.variation, worst)
    and every variation: Variation {
      if scope.has(design, variation) { requirement.always_leaves(design, variation, worst.margin) }
    }
}

// Whether the verdict's two samples are real ones, and no others are worse.
pub spec fn Verdict.names_the_worst(self, design: Design, requirement: Requirement) -> Bool {
  requirement.is_worst_sample(design, :as_designed, @as_designed)
    and is_worst_in(@worst, design, requirement, :report)
}

pub spec fn Verdict.errors(self) -> [Source] {
  @sensitivities.map(sensitivity => sensitivity.source)
}

// Whether each error has one sensitivity, with its own worst samples and the margin that they use.
pub spec fn Verdict.measures_each_error(self, design: Design, requirement: Requirement) -> Bool {
  has_each_error_once(@errors(), design) and every sensitivity in @sensitivities {
    is_true_effect(sensitivity, design, requirement, @as_designed.margin)
  }
}

spec fn is_true_effect(
  effect: Sensitivity,
  design: Design,
  requirement: Requirement,
  margin: F64,
) -> Bool {
  opaque

  claim if result { effect.is_comparable() }

  requirement.is_worst_sample(design, :thinner(effect.source), effect.thinner)
    and requirement.is_worst_sample(design, :thicker(effect.source), effect.thicker)
    and effect.is_measured_from(margin)
}

// What the customer needs, in words that have nothing to do with margins.
pub spec fn stays_within_limits(design: Design, requirement: Requirement, scope: Scope) -> Bool {
  every variation: Variation {
    if scope.has(design, variation) { requirement.is_met(design, variation) }
  }
}

pub spec fn deserved_status(design: Design, requirement: Requirement, scope: Scope) -> Status {
  opaque
  if not requirement.is_met(design, :as_designed) { return :fails_as_designed }

  has_room = every variation: Variation {
    if scope.has(design, variation) { requirement.always_leaves(design, variation, 1e-9) }
  }

  if has_room { :enough_margin } else { :too_little_margin }
}

pub fn judge(design: Design, requirement: Requirement) -> Verdict fails Problem {
  proved require design_makes_sense(design), requirement.is_valid()
  claim if succeeds { can_shine_on(design, requirement.light) }
  claim if fails problem {
    is_fault_of_testing(problem, design, :report, requirement.light)
  }

  claim if succeeds { result.names_the_worst(design, requirement) }
  claim if succeeds {
    result.status == deserved_status(design, requirement, :report)
  }

  claim if succeeds and result.status == :enough_margin {
    stays_within_limits(design, requirement, :report)
  }

  // **The worst error comes first.**
  claim if succeeds { is_ranked(result.sensitivities) }
  claim if succeeds { result.measures_each_error(design, requirement) }

  errors = sources(design)
  samples = try_each(design, requirement, variations_of(errors))
  (as_designed, worst) = (samples[0], worst_of(samples))
  proof no_variation_is_worse(design, requirement, samples, worst.margin)

  effects = effects_of(errors, samples)
  prove every at, effect in effects {
    is_true_effect(effect, design, requirement, as_designed.margin)
  } by {
    // After the design's own sample come the thinner ones.
    prove requirement.is_worst_sample(design, :thinner(errors[at]), samples[1 + at])

    // The thicker ones follow, in the same order.
    prove requirement.is_worst_sample(design, :thicker(errors[at]), samples[1 + errors.size + at])
  }

  sensitivities = rank(effects)
  proof permutation_map(sensitivities, effects, sensitivity => sensitivity.source)

  proof status_is_deserved(as_designed, worst, design, requirement, :report)
  Verdict { status: status_of(as_designed, worst), as_designed, worst, sensitivities }
}

// Whether these are the worst samples of all the report's variations.
spec fn has_worst_of_each(samples: [Sample], design: Design, requirement: Requirement) -> Bool {
  are_worst = every sample in samples {
    Scope.report.has(design, sample.variation)
      and requirement.is_worst_sample(design, sample.variation, sample)
  }

  are_worst and every variation: Variation {
    if Scope.report.has(design, variation) {
      any sample in samples { sample.variation == variation }
    }
  }
}

fn try_each(design: Design, requirement: Requirement, variations: [Variation]) -> List<Sample>
    fails Problem {
  proved require design_makes_sense(design), requirement.is_valid()
  proved require every variation in variations { Scope.report.has(design, variation) }
  proved require every variation: Variation {
    if Scope.report.has(design, variation) { variations.has(variation) }
  }

  claim if succeeds { can_shine_on(design, requirement.light) }
  claim if fails problem {
    is_fault_of_testing(problem, design, :report, requirement.light)
  }

  claim if succeeds { has_worst_of_each(result, design, requirement) }
  claim if succeeds {
    result.size == variations.size
      and every at, sample in result { sample.variation == variations[at] }
  }

  baseline = Baseline(design, :as_designed)
  trials = variations.map(variation => {
    Trial(design, baseline, variation, baseline.thicknesses_in(design, variation))
  })

  requirement.worst_samples(design, baseline, trials)
}

fn variations_of(errors: [Source]) -> List<Variation> {
  claim result.size == 1 + 2 * errors.size and result[0] == :as_designed
  claim every at, source in errors {
    result[1 + at] == :thinner(source) and result[1 + errors.size + at] == :thicker(source)
  }

  claim every source in errors {
    result.has(:thinner(source)) and result.has(:thicker(source))
  }

  claim every variation in result {
    if variation is :thinner(source) | :thicker(source) { errors.has(source) }
  }

  [Variation.as_designed]
    + errors.map(source => Variation.thinner(source))
    + errors.map(source => Variation.thicker(source))
}

// The samples are in the order of `variations_of`.
fn effects_of(errors: [Source], samples: [Sample]) -> List<Sensitivity> {
  proved require samples.size == 1 + 2 * errors.size,
    every sample in samples { sample.margin.is_finite() }
  claim identical(result.map(effect => effect.source), errors)
  claim every at, effect in result {
    identical(effect.thinner, samples[1 + at])
      and identical(effect.thicker, samples[1 + errors.size + at])
      and effect.is_measured_from(samples[0].margin)
  }

  (thinner, thicker) = (samples[1..1 + errors.size], samples[1 + errors.size..])
  List.filled_by(errors.size, at => {
    Sensitivity(errors[at], samples[0].margin, thinner[at], thicker[at])
  })
}

// Returns the first of several that tie.
pub fn worst_of(samples: [Sample]) -> Sample {
  proved require samples.size > 0, every sample in samples { sample.margin.is_finite() }
  claim any sample in samples { identical(sample, result) }
  claim every sample in samples { result.margin <= sample.margin }

  var worst = samples[0]
  for sample in samples {
    if sample.margin < worst.margin { worst = sample }
  }

  worst
}
