// Tries one batch and its reruns against all of a customer's requirements.

import ./batch { Batch, Rerun }
import ./design { Design }
import ./problem { Problem }
import ./requirement { Requirement, Sample }
import ./sense { is_fault_of_batch, job_makes_sense }
import ./variation { Baseline, Source, Trial, Variation, has_each_error_once }
import ./verdict { Verdict, worst_of }

// How a batch did against one requirement.
pub data Finding {
  // Whether the batch itself meets it.
  is_met: Bool,
  // The sample with the least margin, of the batch and its reruns.
  worst: Sample,
}

pub data Outcome {
  is_good: Bool,
  // One for each error.
  is_good_without: List<Bool>,
  // One for each requirement.
  findings: List<Finding>,
}

pub spec fn meets(design: Design, variation: Variation, requirement: Requirement) -> Bool {
  opaque
  requirement.always_leaves(design, variation, 1e-9)
}

pub spec fn meets_all(design: Design, variation: Variation, requirements: [Requirement]) -> Bool {
  opaque
  every requirement in requirements { meets(design, variation, requirement) }
}

pub spec fn Finding.is_true(self, design: Design, requirement: Requirement, batch: Batch) -> Bool {
  opaque
  @is_met == meets(design, :batch(batch), requirement)
    and @worst.variation.is_tested_with(design, :batch(batch))
    and requirement.is_true_sample(design, @worst.variation, @worst)
    and every variation: Variation {
      if variation.is_tested_with(design, :batch(batch)) {
        requirement.always_leaves(design, variation, @worst.margin)
      }
    }
}

pub fn try_batch(
  design: Design,
  requirements: [Requirement],
  reported: [Verdict],
  errors: [Source],
  batch: Batch,
) -> Outcome fails Problem {
  proved require job_makes_sense(design, requirements), has_each_error_once(errors, design)
  claim if fails problem { is_fault_of_batch(problem, design, requirements, batch) }
  claim if succeeds {
    result.is_good == meets_all(design, :batch(batch), requirements)
  }

  claim if succeeds {
    result.is_good_without.size == errors.size and every at, without in errors {
      result.is_good_without[at]
        == meets_all(design, :rerun(Rerun { batch, without }), requirements)
    }
  }

  claim if succeeds {
    result.findings.size == requirements.size
      and every at, finding in result.findings { finding.is_true(design, requirements[at], batch) }
  }

  lineup = Lineup(design, batch, errors)
  rows = List.filled_by(
    requirements.size,
    at => lineup.worst_samples(design, requirements[at], reported[at].as_designed),
  )
  Outcome {
    is_good: rows.all(samples => samples[0].has_room()),
    is_good_without: List.filled_by(
      errors.size,
      at => rows.all(samples => samples[1 + at].has_room()),
    ),
    findings: rows.map(samples => Finding {
      is_met: samples[0].has_room(),
      worst: worst_of(samples),
    }),
  }
}

// A batch and then its reruns, with a trial for each.
data Lineup { baseline: Baseline, variations: List<Variation>, trials: List<Trial> }

fn Lineup.new(design: Design, batch: Batch, errors: [Source]) -> Lineup {
  baseline = Baseline(design, :batch(batch))
  variations =
    [baseline.variation] + errors.map(without => Variation.rerun(Rerun { batch, without }))

  // A rerun that's the design again needs no trial, so the batch's own holds its place.
  trials = variations.map(variation => {
    tried = if baseline.is_undone_by(design, variation) { baseline.variation } else { variation }
    Trial(design, baseline, tried)
  })

  Lineup { baseline, variations, trials }
}

// A rerun that's the design again gets the design's sample. Worked out from its batch, it would
// round differently, and could win what should be a tie.
fn Lineup.worst_samples(
  self,
  design: Design,
  requirement: Requirement,
  as_designed: Sample,
) -> List<Sample> fails Problem {
  samples = requirement.worst_samples(design, @baseline, @trials)
  List.filled_by(samples.size, at => {
    variation = @variations[at]
    if @trials[at].variation == variation {
      samples[at]
    } else {
      Sample { ..as_designed, variation }
    }
  })
}
