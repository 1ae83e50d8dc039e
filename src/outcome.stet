// Tries one batch and its reruns against all of a customer's requirements.

part proofs/outcome

import ./batch { Batch, Rerun }
import ./design { Design }
import ./lineup { Lineup, are_worst_samples, is_whole_batch }
import ./problem { Problem }
import ./requirement { Requirement, Sample, leaves_less }
import ./sense { is_fault_of_batch, job_makes_sense }
import ./variation { Source, Variation, has_each_error_once }
import ./verdict { Verdict, is_worst_in, worst_of }

// How a batch did against one requirement.
pub data Finding {
  // Whether the batch itself meets it.
  is_met: Bool,
  // The sample with the least margin, of the batch and its reruns.
  worst: Sample,
}

pub data Outcome {
  is_good: Bool,
  // One for each error.
  is_good_without: List<Bool>,
  // One for each requirement.
  findings: List<Finding>,
}

pub spec fn meets(design: Design, variation: Variation, requirement: Requirement) -> Bool {
  opaque
  requirement.always_leaves(design, variation, 1e-9)
}

pub spec fn meets_all(design: Design, variation: Variation, requirements: [Requirement]) -> Bool {
  opaque
  every requirement in requirements { meets(design, variation, requirement) }
}

pub spec fn Finding.is_true(self, design: Design, requirement: Requirement, batch: Batch) -> Bool {
  opaque
  @is_met == meets(design, :batch(batch), requirement)
    and is_worst_in(@worst, design, requirement, :batch(batch))
}

// Whether the job makes sense, and these are its report's verdicts.
pub spec fn are_reported(verdicts: [Verdict], design: Design, requirements: [Requirement]) -> Bool {
  job_makes_sense(design, requirements)
    and verdicts.size == requirements.size
    and every at, verdict in verdicts { verdict.names_the_worst(design, requirements[at]) }
}

pub fn try_batch(
  design: Design,
  requirements: [Requirement],
  reported: [Verdict],
  errors: [Source],
  batch: Batch,
) -> Outcome fails Problem {
  proved require are_reported(reported, design, requirements), has_each_error_once(errors, design)
  claim if fails problem { is_fault_of_batch(problem, design, requirements, batch) }
  claim if succeeds {
    result.is_good == meets_all(design, :batch(batch), requirements)
  }

  claim if succeeds {
    result.is_good_without.size == errors.size and every at, without in errors {
      result.is_good_without[at]
        == meets_all(design, :rerun(Rerun { batch, without }), requirements)
    }
  }

  claim if succeeds {
    result.findings.size == requirements.size
      and every at, finding in result.findings { finding.is_true(design, requirements[at], batch) }
  }

  lineup = Lineup(design, batch, errors)
  rows = List.filled_by(
    requirements.size,
    at => lineup.worst_samples(design, requirements[at], reported[at].as_designed),
  )
  findings =
    rows.map(samples => Finding { is_met: samples[0].has_room(), worst: worst_of(samples) })
  prove every at, finding in findings { finding.is_true(design, requirements[at], batch) } by {
    finding_is_true(finding, rows[at], design, requirements[at], lineup.variations, batch)
  }

  proof rows_decide_each(rows, design, requirements, lineup.variations)
  Outcome {
    is_good: all_have_room(rows, 0),
    is_good_without: List.filled_by(errors.size, at => all_have_room(rows, 1 + at)),
    findings,
  }
}

// There's a row for each requirement, with a sample for each variation.
fn all_have_room(rows: [List<Sample>], at: Int) -> Bool {
  proved require every samples in rows { 0 <= at < samples.size }

  rows.all(samples => samples[at].has_room())
}
