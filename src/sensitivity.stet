// Measures how much of the margin each error uses, and ranks the errors.

import ./light { tolerance }
import ./requirement { Sample }
import ./variation { Source }

// What one error does to one requirement.
pub data Sensitivity {
  source: Source,
  // The worst sample at each end of the error's range.
  thinner: Sample,
  thicker: Sample,
  // The design's margin less the smaller of those two. It's negative if both ends help.
  margin_used: F64,
  // That as a fraction of the design's margin, so over 1 is a failure. It's 0 if the error does no
  // harm. A margin under the tolerance counts as none, and a share of that is 0 for harm under the
  // tolerance, and otherwise infinite.
  share_of_margin: F64,
}

// Whether its two numbers follow from its samples, and from the design's own margin.
pub spec fn Sensitivity.is_measured_from(self, margin: F64) -> Bool {
  opaque

  claim if result { @is_comparable() }

  left = if @thinner.margin < @thicker.margin { @thinner.margin } else { @thicker.margin }
  is_harmless = @margin_used <= 0.0 or (margin < 1e-9 and @margin_used < 1e-9)
  @margin_used == margin - left
    and if is_harmless {
      @share_of_margin == 0.0
    } else if margin >= 1e-9 {
      @share_of_margin == @margin_used / margin
    } else {
      @share_of_margin == F64.infinity()
    }
}

pub spec fn Sensitivity.is_comparable(self) -> Bool {
  not @margin_used.is_nan() and not @share_of_margin.is_nan()
}

pub fn Sensitivity.new(
  source: Source,
  margin: F64,
  thinner: Sample,
  thicker: Sample,
) -> Sensitivity {
  claim result.source == source
    and identical(result.thinner, thinner)
    and identical(result.thicker, thicker)
  claim if margin.is_finite() and thinner.margin.is_finite() and thicker.margin.is_finite() {
    result.is_measured_from(margin)
  }

  // An error that takes a design past its limit never looks like one that leaves some margin.
  spec is_failure = thinner.margin < 0.0 or thicker.margin < 0.0
  spec is_clear = 0.0 < margin <= 1.0 and (margin >= 1e-9 or result.margin_used >= 1e-9)
  claim if is_clear and -1.0 <= thinner.margin <= 1.0 and -1.0 <= thicker.margin <= 1.0 {
    if is_failure { result.share_of_margin >= 1.0 } else { result.share_of_margin <= 1.0 }
  }

  // Harm that may be only rounding never looks like the whole margin, however small that is.
  claim if result.margin_used < 0.5e-9 { result.share_of_margin <= 0.5 }

  margin_used = margin - min(thinner.margin, thicker.margin)
  Sensitivity { source, thinner, thicker, margin_used, share_of_margin: share(margin_used, margin) }
}

fn share(used: F64, margin: F64) -> F64 {
  if used <= 0.0 { return 0.0 }
  if margin >= tolerance { return used / margin }

  // Rounding alone mustn't put a harmless error at the top of the ranking.
  if used < tolerance { 0.0 } else { F64.infinity() }
}

pub spec fn is_ranked(sensitivities: [Sensitivity]) -> Bool {
  every at, later in sensitivities {
    every earlier in 0..at { not sensitivities[earlier].margin_used < later.margin_used }
  }
}

// Ranks one requirement's errors, with the one that uses the most margin first.
pub fn rank(sensitivities: [Sensitivity]) -> List<Sensitivity> {
  claim is_ranked(result) and is_permutation(result, sensitivities)

  sensitivities.sorted_by(sensitivity => -sensitivity.margin_used)
}

// An error's effect on the requirement at this position.
pub data Risk { requirement: Int, sensitivity: Sensitivity }

pub spec fn Sensitivity.is_as_risky_as(self, other: Sensitivity) -> Bool {
  @share_of_margin > other.share_of_margin
    or (@share_of_margin == other.share_of_margin and @margin_used >= other.margin_used)
}

pub spec fn is_ranked_overall(risks: [Risk]) -> Bool {
  every at, later in risks {
    every earlier in 0..at { risks[earlier].sensitivity.is_as_risky_as(later.sensitivity) }
  }
}

// Whether the ranking has this error, with at least this much risk.
pub spec fn covers(ranking: [Risk], effect: Sensitivity) -> Bool {
  any risk in ranking {
    risk.sensitivity.source == effect.source and risk.sensitivity.is_as_risky_as(effect)
  }
}

// Keeps each error's largest risk, and puts the largest of those first. It compares shares, since a
// loss that's nothing to a beam splitter can ruin an antireflection band.
pub fn rank_overall(risks: [Risk]) -> List<Risk> {
  proved require every risk in risks { risk.sensitivity.is_comparable() }
  claim is_ranked_overall(result) and result.all_distinct(risk => risk.sensitivity.source)
  claim every kept in result {
    any risk in risks { identical(risk, kept) }
  }

  claim every risk in risks { covers(result, risk.sensitivity) }

  sorted =
    risks.sorted_by(risk => (-risk.sensitivity.share_of_margin, -risk.sensitivity.margin_used))

  prove is_permutation(sorted, risks)
  prove every risk in sorted { risk.sensitivity.is_comparable() }
  prove is_ranked_overall(sorted)

  var ranking = List<Risk>(), seen = Set<Source>()
  for at, risk in sorted {
    invariant is_ranked_overall(ranking) and ranking.all_distinct(kept => kept.sensitivity.source)
    invariant every kept in ranking {
      any done in 0..at { identical(sorted[done], kept) }
    }

    invariant every source: Source {
      seen.has(source) == any kept in ranking { kept.sensitivity.source == source }
    }

    invariant every done in 0..at { covers(ranking, sorted[done].sensitivity) }

    if seen.has(risk.sensitivity.source) { continue }
    seen.add(risk.sensitivity.source)
    ranking.push(risk)
  }

  ranking
}
