// Tries one batch and its reruns against all of a customer's requirements.

part proofs/outcome

import ./batch { Batch, Rerun }
import ./design { Design }
import ./light { Ray }
import ./model { is_design_again, reflectance_of }
import ./problem { Problem }
import ./requirement { Requirement, Sample, leaves_less }
import ./scope { Scope }
import ./sense { design_makes_sense, is_fault_of_batch, is_fault_of_testing, job_makes_sense }
import ./variation { Baseline, Source, Trial, Variation, can_try, has_each_error_once }
import ./verdict { Verdict, is_worst_in, worst_of }

// How a batch did against one requirement.
pub data Finding {
  // Whether the batch itself meets it.
  is_met: Bool,
  // The sample with the least margin, of the batch and its reruns.
  worst: Sample,
}

pub data Outcome {
  is_good: Bool,
  // One for each error.
  is_good_without: List<Bool>,
  // One for each requirement.
  findings: List<Finding>,
}

pub spec fn meets(design: Design, variation: Variation, requirement: Requirement) -> Bool {
  opaque
  requirement.always_leaves(design, variation, 1e-9)
}

pub spec fn meets_all(design: Design, variation: Variation, requirements: [Requirement]) -> Bool {
  opaque
  every requirement in requirements { meets(design, variation, requirement) }
}

pub spec fn Finding.is_true(self, design: Design, requirement: Requirement, batch: Batch) -> Bool {
  opaque
  @is_met == meets(design, :batch(batch), requirement)
    and is_worst_in(@worst, design, requirement, :batch(batch))
}

// Whether the job makes sense, and these are its report's verdicts.
pub spec fn are_reported(verdicts: [Verdict], design: Design, requirements: [Requirement]) -> Bool {
  job_makes_sense(design, requirements)
    and verdicts.size == requirements.size
    and every at, verdict in verdicts { verdict.names_the_worst(design, requirements[at]) }
}

pub fn try_batch(
  design: Design,
  requirements: [Requirement],
  reported: [Verdict],
  errors: [Source],
  batch: Batch,
) -> Outcome fails Problem {
  proved require are_reported(reported, design, requirements), has_each_error_once(errors, design)
  claim if fails problem { is_fault_of_batch(problem, design, requirements, batch) }
  claim if succeeds {
    result.is_good == meets_all(design, :batch(batch), requirements)
  }

  claim if succeeds {
    result.is_good_without.size == errors.size and every at, without in errors {
      result.is_good_without[at]
        == meets_all(design, :rerun(Rerun { batch, without }), requirements)
    }
  }

  claim if succeeds {
    result.findings.size == requirements.size
      and every at, finding in result.findings { finding.is_true(design, requirements[at], batch) }
  }

  lineup = Lineup(design, batch, errors)
  rows = List.filled_by(
    requirements.size,
    at => lineup.worst_samples(design, requirements[at], reported[at].as_designed),
  )
  findings =
    rows.map(samples => Finding { is_met: samples[0].has_room(), worst: worst_of(samples) })
  prove every at, finding in findings { finding.is_true(design, requirements[at], batch) } by {
    finding_is_true(finding, rows[at], design, requirements[at], lineup.variations, batch)
  }

  proof rows_decide_each(rows, design, requirements, lineup.variations)
  Outcome {
    is_good: all_have_room(rows, 0),
    is_good_without: List.filled_by(errors.size, at => all_have_room(rows, 1 + at)),
    findings,
  }
}

// There's a row for each requirement, with a sample for each variation.
fn all_have_room(rows: [List<Sample>], at: Int) -> Bool {
  proved require every samples in rows { 0 <= at < samples.size }

  rows.all(samples => samples[at].has_room())
}

// A batch and then its reruns, with a trial for each.
data Lineup { baseline: Baseline, variations: List<Variation>, trials: List<Trial> }

spec fn Lineup.is_ready(self, design: Design) -> Bool {
  can_try(design, @baseline, @trials)
    and @trials.size == @variations.size
    and every at, variation in @variations {
      @trials[at].variation == variation or is_design_again(design, variation)
    }
}

// Whether these are the batch, and then all of its reruns.
spec fn is_whole_batch(variations: [Variation], design: Design, batch: Batch) -> Bool {
  variations.size > 0 and variations[0] == :batch(batch) and every variation: Variation {
    variations.has(variation) == Scope.batch(batch).has(design, variation)
  }
}

fn Lineup.new(design: Design, batch: Batch, errors: [Source]) -> Lineup {
  proved require design_makes_sense(design), has_each_error_once(errors, design)
  claim result.is_ready(design) and result.baseline.variation == :batch(batch)
  claim is_whole_batch(result.variations, design, batch)
  claim result.variations.size == 1 + errors.size and every at, without in errors {
    result.variations[1 + at] == :rerun(Rerun { batch, without })
  }

  baseline = Baseline(design, :batch(batch))
  variations =
    [baseline.variation] + errors.map(without => Variation.rerun(Rerun { batch, without }))

  // A rerun that's the design again needs no trial, so the batch's own holds its place.
  trials = variations.map(variation => {
    tried = if baseline.is_undone_by(design, variation) { baseline.variation } else { variation }
    Trial(design, baseline, tried)
  })

  Lineup { baseline, variations, trials }
}

spec fn are_worst_samples(
  samples: [Sample],
  design: Design,
  requirement: Requirement,
  variations: [Variation],
) -> Bool {
  samples.size == variations.size
    and every at, sample in samples { requirement.is_worst_sample(design, variations[at], sample) }
}

// A rerun that's the design again gets the design's sample. Worked out from its batch, it would
// round differently, and could win what should be a tie.
fn Lineup.worst_samples(
  self,
  design: Design,
  requirement: Requirement,
  as_designed: Sample,
) -> List<Sample> fails Problem {
  proved require @is_ready(design), requirement.is_valid()
  proved require requirement.is_worst_sample(design, :as_designed, as_designed)
  claim if fails problem {
    is_fault_of_testing(problem, design, @baseline.scope(), requirement.light)
  }

  claim if succeeds { are_worst_samples(result, design, requirement, @variations) }

  samples = requirement.worst_samples(design, @baseline, @trials)
  List.filled_by(samples.size, at => {
    variation = @variations[at]
    proof design_again_has_its_sample(design, requirement, variation, as_designed)
    if @trials[at].variation == variation {
      samples[at]
    } else {
      Sample { ..as_designed, variation }
    }
  })
}
