// Decides whether a design has enough margin for one requirement.

import ./design { Design }
import ./light { tolerance }
import ./problem { Problem }
import ./requirement { Requirement, Sample }
import ./sensitivity { Sensitivity, rank }
import ./variation { Trial, Variation, sources }

pub type Status =
  // The design is outside the limits even with no errors.
  | fails_as_designed
  // It's within them as designed, but a tested variation isn't, or is too close to tell.
  | too_little_margin
  // The design and every tested variation are inside the limits by at least the tolerance.
  | enough_margin

pub data Verdict {
  status: Status,
  // The sample with the least margin, with no errors.
  as_designed: Sample,
  // The sample with the least margin, of the design and all of its tested variations.
  worst: Sample,
  // One for each layer and each material that a layer is made of, by most margin used.
  sensitivities: List<Sensitivity>,
}

fn status_of(designed_margin: F64, worst_margin: F64) -> Status {
  if designed_margin < 0.0 { return :fails_as_designed }

  // A smaller margin might be nothing but rounding.
  if worst_margin >= tolerance { :enough_margin } else { :too_little_margin }
}

pub fn judge(design: Design, requirement: Requirement) -> Verdict fails Problem {
  proved require design.has_its_materials(), not requirement.light.is_empty()

  errors = sources(design)
  variations = [Variation.as_designed]
    + errors.map(source => Variation.thinner(source))
    + errors.map(source => Variation.thicker(source))

  trials = variations.map(variation => Trial(design, variation))
  samples = requirement.worst_samples(design, trials)
  as_designed = samples[0]
  var worst = as_designed
  for sample in samples {
    if sample.margin < worst.margin { worst = sample }
  }

  (thinner, thicker) = (samples[1..1 + errors.size], samples[1 + errors.size..])
  sensitivities = rank(List.filled_by(errors.size, at => {
    Sensitivity(errors[at], as_designed.margin, thinner[at], thicker[at])
  }))

  Verdict { status: status_of(as_designed.margin, worst.margin), as_designed, worst, sensitivities }
}
