// Measures how much of the margin each error uses, and ranks the errors.

import ./light { tolerance }
import ./requirement { Sample }
import ./variation { Source }

// What one error does to one requirement.
pub data Sensitivity {
  source: Source,
  // The worst sample at each end of the error's range.
  thinner: Sample,
  thicker: Sample,
  // The design's margin less the smaller of those two. It's negative if both ends help.
  margin_used: F64,
  // That as a fraction of the design's margin, so over 1 is a failure. It's 0 if the error does no
  // harm. With no margin to use, it's 0 for harm under the tolerance, and otherwise infinite.
  share_of_margin: F64,
}

// Whether its two numbers follow from its samples, and from the design's own margin.
pub spec fn Sensitivity.is_measured_from(self, margin: F64) -> Bool {
  opaque
  left = if @thinner.margin < @thicker.margin { @thinner.margin } else { @thicker.margin }
  is_harmless = @margin_used <= 0.0 or (margin <= 0.0 and @margin_used < 1e-9)
  @margin_used == margin - left
    and if is_harmless {
      @share_of_margin == 0.0
    } else if margin > 0.0 {
      @share_of_margin == @margin_used / margin
    } else {
      @share_of_margin == F64.infinity()
    }
}

pub fn Sensitivity.new(
  source: Source,
  margin: F64,
  thinner: Sample,
  thicker: Sample,
) -> Sensitivity {
  claim result.source == source
    and identical(result.thinner, thinner)
    and identical(result.thicker, thicker)
  claim if margin.is_finite() and thinner.margin.is_finite() and thicker.margin.is_finite() {
    result.is_measured_from(margin)
  }

  margin_used = margin - min(thinner.margin, thicker.margin)
  Sensitivity { source, thinner, thicker, margin_used, share_of_margin: share(margin_used, margin) }
}

fn share(used: F64, margin: F64) -> F64 {
  if used <= 0.0 { return 0.0 }
  if margin > 0.0 { return used / margin }

  // Rounding alone mustn't put a harmless error at the top of the ranking.
  if used < tolerance { 0.0 } else { F64.infinity() }
}

pub spec fn is_ranked(sensitivities: [Sensitivity]) -> Bool {
  every at, later in sensitivities {
    every earlier in 0..at { not sensitivities[earlier].margin_used < later.margin_used }
  }
}

// Ranks one requirement's errors, with the one that uses the most margin first.
pub fn rank(sensitivities: [Sensitivity]) -> List<Sensitivity> {
  claim is_ranked(result) and is_permutation(result, sensitivities)

  sensitivities.sorted_by(sensitivity => -sensitivity.margin_used)
}

// An error's effect on the requirement at this position.
pub data Risk { requirement: Int, sensitivity: Sensitivity }

// Keeps each error's largest risk, and puts the largest of those first. It compares shares, since a
// loss that's nothing to a beam splitter can ruin an antireflection band.
pub fn rank_overall(risks: [Risk]) -> List<Risk> {
  sorted =
    risks.sorted_by(risk => (-risk.sensitivity.share_of_margin, -risk.sensitivity.margin_used))

  var ranking = List<Risk>(), seen = Set<Source>()
  for risk in sorted {
    if seen.has(risk.sensitivity.source) { continue }
    seen.add(risk.sensitivity.source)
    ranking.push(risk)
  }

  ranking
}
