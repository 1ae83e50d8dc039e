// Sums up the verdicts on all of a customer's requirements.

part proofs/report

import ./design { Design }
import ./sensitivity { Risk, covers, is_ranked_overall, rank_overall }
import ./variation { Source, has_each_error_once }
import ./verdict { Verdict }

pub data Report {
  // Whether every verdict is enough_margin.
  has_enough_margin: Bool,
  // One for each requirement, in the same order.
  verdicts: List<Verdict>,
  // Each error once, with the requirement of whose margin it uses the largest share. The largest
  // share is first.
  ranking: List<Risk>,
}

// Whether each risk is from the verdict that it names, and its error has no larger one elsewhere.
pub spec fn Report.has_largest_risks(self) -> Bool {
  every risk in @ranking {
    is_from(risk, @verdicts) and every verdict in @verdicts {
      every other in verdict.sensitivities {
        if other.source == risk.sensitivity.source { risk.sensitivity.is_as_risky_as(other) }
      }
    }
  }
}

spec fn is_from(risk: Risk, verdicts: [Verdict]) -> Bool {
  verdicts.get(risk.requirement) is some(verdict)
    and any sensitivity in verdict.sensitivities { identical(sensitivity, risk.sensitivity) }
}

pub spec fn Report.ranks_each_error_once(self, design: Design) -> Bool {
  has_each_error_once(@ranking.map(risk => risk.sensitivity.source), design)
}

pub fn Report.new(take verdicts: List<Verdict>, design: ProofOnly<Design>) -> Report {
  proved require verdicts.size > 0
  proved require every verdict in verdicts { has_each_error_once(verdict.errors(), design) }

  proved require every verdict in verdicts {
    every sensitivity in verdict.sensitivities { sensitivity.is_comparable() }
  }

  claim identical(result.verdicts, old verdicts)
  claim result.has_enough_margin
    == every verdict in result.verdicts { verdict.status == :enough_margin }
  claim result.ranks_each_error_once(design)
  claim result.has_largest_risks()
  claim is_ranked_overall(result.ranking)

  has_enough_margin = verdicts.all(verdict => verdict.status == :enough_margin)
  ranking = rank_overall(risks_in(verdicts))
  proof ranking_has_each_error_once(ranking, verdicts, design)
  Report { has_enough_margin, ranking, verdicts }
}

fn risks_in(verdicts: [Verdict]) -> List<Risk> {
  claim every risk in result { is_from(risk, verdicts) }
  claim every verdict in verdicts {
    every sensitivity in verdict.sensitivities {
      any risk in result { identical(risk.sensitivity, sensitivity) }
    }
  }

  var risks = List<Risk>()
  for requirement, verdict in verdicts {
    for sensitivity in verdict.sensitivities { risks.push(Risk { requirement, sensitivity }) }
  }

  risks
}
