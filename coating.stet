// Calculates how a stack of thin, transparent coatings reflects light, and which thickness error
// uses up most of the margin that a customer's limits allow.

// A panic would abort the quoting program.
must not panic

import ./src/design { Design }
import ./src/light { Light, LitDesign, Ray }
import ./src/model { reflectance_of }
import ./src/optics { Change }
import ./src/problem { Problem }
import ./src/requirement { Requirement }
import ./src/sensitivity { Risk, is_ranked, rank_overall }
import ./src/variation { change_gives_variation }
import ./src/verdict { Verdict, judge, stays_within_limits }

// The fractions of one ray's power that are reflected, and that enter the substrate.
pub data Point { ray: Ray, reflectance: F64, transmittance: F64 }

// Returns a point for each wavelength at the first angle, then for each at the second, and so on.
export fn spectrum(design: Design, light: Light) -> List<Point> fails Problem {
  // There's one point for each wavelength and angle, in order.
  claim if succeeds { identical(result.map(point => point.ray), light.grid()) }

  // Each has the very reflectance that a report finds for the design with no errors.
  claim if succeeds {
    every point in result {
      identical(point.reflectance, reflectance_of(design, :as_designed, point.ray))
    }
  }

  // **Light adds up.**
  claim if succeeds {
    every point in result { (point.reflectance + point.transmittance).is_near(1.0, 1e-9) }
  }

  design.validate()
  light.rays().map(ray => {
    proof change_gives_variation(design, :as_designed, Change {}, ray)
    split = LitDesign(design, ray).split(Change {})
    Point { ray, reflectance: split.reflectance, transmittance: split.transmittance }
  })
}

pub data Report {
  // Whether every verdict is enough_margin.
  has_enough_margin: Bool,
  // One for each requirement, in the same order.
  verdicts: List<Verdict>,
  // Each error once, with the requirement of whose margin it uses the largest share. The largest
  // share is first.
  ranking: List<Risk>,
}

// Judges the design against each requirement, as designed and then with one error at a time: each
// layer's own and each material's shared one, both thinner and thicker.
export fn assess(design: Design, requirements: [Requirement]) -> Report fails Problem {
  // **One verdict each.**
  claim if succeeds {
    result.verdicts.size == requirements.size
      and every at, verdict in result.verdicts { verdict.names_the_worst(design, requirements[at]) }
  }

  // **No false pass.**
  claim if succeeds {
    every at, verdict in result.verdicts {
      if result.has_enough_margin or verdict.status == :enough_margin {
        stays_within_limits(design, requirements[at])
      }
    }
  }

  // **The worst error comes first,** in each verdict.
  claim if succeeds {
    every at, verdict in result.verdicts {
      verdict.measures_each_error(design, requirements[at]) and is_ranked(verdict.sensitivities)
    }
  }

  design.validate()
  if requirements.is_empty() { fail :no_requirements }
  for at, requirement in requirements { requirement.validate(at) }

  verdicts = requirements.map(requirement => judge(design, requirement))
  has_enough_margin = verdicts.all(verdict => verdict.status == :enough_margin)
  Report { has_enough_margin, ranking: rank_overall(risks_in(verdicts)), verdicts }
}

fn risks_in(verdicts: [Verdict]) -> List<Risk> {
  var risks = List<Risk>()
  for requirement, verdict in verdicts {
    for sensitivity in verdict.sensitivities { risks.push(Risk { requirement, sensitivity }) }
  }

  risks
}

// Says what's wrong in words, for a person to read.
export fn describe(problem: Problem) -> Text { problem.text() }
