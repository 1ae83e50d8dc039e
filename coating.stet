// Calculates how a stack of thin, transparent coatings reflects light, which thickness error uses
// up most of the margin that a customer's limits allow, and how many batches will be good.

// A panic would abort the quoting program.
must not panic

part src/proofs/coating

import ./src/batch { Batch, Plan }
import ./src/design { Design, Material }
import ./src/estimate {
  Estimate, are_true_savings, count_failed, count_good, has_most_saved_first, try_batches,
}
import ./src/light { Light, LitDesign, Ray }
import ./src/model { films_of, reflectance_of, seam_of, split_of, thickness_of }
import ./src/optics { Change }
import ./src/problem { Problem }
import ./src/report { Report }
import ./src/requirement { Requirement }
import ./src/sense {
  can_combine_errors, can_shine_on, design_makes_sense, has_index, has_indexes_at, is_fault_at,
  is_fault_of_batch, is_fault_of_combining, is_fault_of_design, is_fault_of_job, is_fault_of_light,
  is_fault_of_sample, is_given_at, job_makes_sense,
}
import ./src/sensitivity { is_ranked, is_ranked_overall }
import ./src/variation { Baseline, Variation, change_gives_variation }
import ./src/verdict { deserved_status, is_worst_in, judge, stays_within_limits }

// The fractions of one ray's power that are reflected, and that enter the substrate.
pub data Point { ray: Ray, reflectance: F64, transmittance: F64 }

// Returns a point for each wavelength at the first angle, then for each at the second, and so on.
export fn spectrum(design: Design, light: Light) -> List<Point> fails Problem {
  // There's one point for each wavelength and angle, in order.
  claim if succeeds { identical(result.map(point => point.ray), light.grid()) }

  // Each has the very reflectance that a report finds for the design with no errors.
  claim if succeeds {
    every point in result {
      identical(point.reflectance, reflectance_of(design, :as_designed, point.ray))
    }
  }

  // Adding up would let a transmittance be out by 1e-9, which is more than a good mirror leaks.
  claim if succeeds {
    every point in result {
      identical(point.transmittance, split_of(design, :as_designed, point.ray).transmittance)
    }
  }

  // **Light adds up.**
  claim if succeeds {
    every point in result { (point.reflectance + point.transmittance).is_near(1.0, 1e-9) }
  }

  // **No guesses.** Only input that makes sense is accepted, and all of it is, unless it overflows.
  spec makes_sense = design_makes_sense(design) and can_shine_on(design, light)
  claim if makes_sense { succeeds or fails :overflow(_) } else { fails }

  // The reason for a refusal is true.
  claim if fails problem {
    is_fault_of_design(problem, design)
      or is_fault_of_light(problem, light)
      or is_fault_of_sample(problem, design, :as_designed, light)
  }

  design.validate()
  baseline = Baseline(design, :as_designed)
  light.rays().map(ray => point_at(design, baseline, ray))
}

fn point_at(design: Design, baseline: Baseline, ray: Ray) -> Point fails Problem {
  proved require design_makes_sense(design),
    baseline.is_of(design),
    baseline.variation == :as_designed
  claim if fails problem { is_fault_at(problem, design, :as_designed, ray) }
  claim if succeeds {
    identical(result.ray, ray)
      and identical(result.reflectance, reflectance_of(design, :as_designed, ray))
      and identical(result.transmittance, split_of(design, :as_designed, ray).transmittance)
      and (result.reflectance + result.transmittance).is_near(1.0, 1e-9)
      and has_indexes_at(design, ray.wavelength_nm)
  }

  proof change_gives_variation(design, :as_designed, Change {}, ray)
  split = LitDesign(design, baseline, ray).split(Change {})
  Point { ray, reflectance: split.reflectance, transmittance: split.transmittance }
}

// Judges the design against each requirement, as designed and then with one error at a time: each
// layer's own and each material's shared one, both thinner and thicker.
export fn assess(design: Design, requirements: [Requirement]) -> Report fails Problem {
  // **One verdict each.**
  claim if succeeds {
    result.verdicts.size == requirements.size
      and every at, verdict in result.verdicts { verdict.names_the_worst(design, requirements[at]) }
  }

  // **No false pass.**
  claim if succeeds {
    every at, verdict in result.verdicts {
      if result.has_enough_margin or verdict.status == :enough_margin {
        stays_within_limits(design, requirements[at], :report)
      }
    }
  }

  // Nor is a good design turned down.
  claim if succeeds {
    every at, verdict in result.verdicts {
      verdict.status == deserved_status(design, requirements[at], :report)
    }
  }

  claim if succeeds {
    result.has_enough_margin == result.verdicts.all(verdict => verdict.status == :enough_margin)
  }

  // **The worst error comes first,** in each verdict.
  claim if succeeds {
    every at, verdict in result.verdicts {
      verdict.measures_each_error(design, requirements[at]) and is_ranked(verdict.sensitivities)
    }
  }

  // It does so overall too, where each error is ranked once, by its largest share of any margin.
  claim if succeeds {
    result.ranks_each_error_once(design)
      and result.has_largest_risks()
      and is_ranked_overall(result.ranking)
  }

  // **No guesses.** Only input that makes sense is accepted, and all of it is, unless it overflows.
  claim if job_makes_sense(design, requirements) { succeeds or fails :overflow(_) } else { fails }

  // The reason for a refusal is true.
  claim if fails problem { is_fault_of_job(problem, design, requirements) }

  design.validate()
  if requirements.is_empty() { fail :no_requirements }
  for at, requirement in requirements { requirement.validate(at) }

  verdicts = requirements.map(requirement => judge(design, requirement))
  Report(verdicts, proof_only(design))
}

// Tries batches in which every error happens at once, and each of them again without each error.
export fn estimate_yield(design: Design, requirements: [Requirement], plan: Plan) -> Estimate
    fails Problem {
  // **No guesses.** Only input that makes sense is accepted, and all of it is, unless it overflows.
  spec is_counted = 1 <= plan.batches <= 1_000_000
  spec makes_sense =
    job_makes_sense(design, requirements) and can_combine_errors(design) and is_counted
  claim if makes_sense { succeeds or fails :overflow(_) } else { fails }

  // The reason for a refusal is true.
  claim if fails problem {
    is_fault_of_job(problem, design, requirements)
      or is_fault_of_combining(problem, design)
      or (problem == :bad_batch_count(plan.batches) and not is_counted)
      or any number in 0..plan.batches {
        is_fault_of_batch(problem, design, requirements, plan.batch(number))
      }
  }

  // **A good batch is good.** `batch_is_as_graphed`, in src/proofs/coating.stet, ties this to the
  // thicknesses that a caller gets.
  claim if succeeds {
    result.good_batches == count_good(design, requirements, plan, plan.batches)
      and identical(result.yield, F64(result.good_batches) / F64(plan.batches))
  }

  // **One verdict each.**
  claim if succeeds {
    result.verdicts.size == requirements.size and every at, verdict in result.verdicts {
      verdict.failed_batches == count_failed(design, requirements[at], plan, plan.batches)
        and is_worst_in(verdict.worst, design, requirements[at], :estimate(plan))
    }
  }

  // **No false pass.**
  claim if succeeds {
    every at, verdict in result.verdicts {
      if result.has_enough_margin or verdict.status == :enough_margin {
        stays_within_limits(design, requirements[at], :estimate(plan))
      }
    }
  }

  // Nor is a good design turned down.
  claim if succeeds {
    every at, verdict in result.verdicts {
      verdict.status == deserved_status(design, requirements[at], :estimate(plan))
    }
  }

  claim if succeeds {
    result.has_enough_margin == result.verdicts.all(verdict => verdict.status == :enough_margin)
  }

  // **The worst error comes first.**
  claim if succeeds {
    are_true_savings(result.savings, design, requirements, plan)
      and has_most_saved_first(result.savings)
  }

  reported = assess(design, requirements).verdicts
  design.validate_combined_errors()
  plan.validate()
  try_batches(design, requirements, reported, plan)
}

// Returns each layer's thickness in one trial batch, in nanometers and in the design's order.
export fn batch_thicknesses(design: Design, batch: Batch) -> List<F64> fails Problem {
  claim if succeeds {
    result.size == design.layers.size
      and every at, nm in result { identical(nm, thickness_of(design, :batch(batch), at)) }
  }

  // No batch calls for a negative thickness, even by rounding.
  claim if succeeds {
    every nm in result { nm >= 0.0 }
  }

  // **No guesses.**
  spec is_numbered = 0 <= batch.number <= 999_999
  claim succeeds == (design_makes_sense(design) and can_combine_errors(design) and is_numbered)

  // The reason for a refusal is true.
  claim if fails problem {
    is_fault_of_design(problem, design)
      or is_fault_of_combining(problem, design)
      or (problem == :bad_batch_number(batch.number) and not is_numbered)
  }

  design.validate()
  design.validate_combined_errors()
  batch.validate()
  Variation.batch(batch).thicknesses_nm(design)
}

// Says what's wrong in words, for a person to read.
export fn describe(problem: Problem) -> Text { problem.text() }
