// A report's verdicts, and its ranking across requirements.

import ../coating { assess, spectrum }
import ../src/design { Design }
import ../src/report { Report }
import ../src/requirement { Requirement }
import ../src/samples { air, at_most, fluoride, glass, head_on, layer, on_glass, titania }
import ../src/sensitivity { Sensitivity }
import ../src/variation { Source }

// On a substrate of 1.52 are 110 ± 5 nm of index 1.38, and 150 ± 2 nm of index 2.1.
fn two_layers() -> Design {
  var design = on_glass([layer(fluoride, 110.0), layer(titania, 150.0)])
  design.materials[glass].index = :constant(1.52)
  design.materials[titania].index = :constant(2.1)
  design.layers[0].error.nm = 5.0
  design.layers[1].error.nm = 2.0
  design
}

// The two errors that are ranked first, each with its requirement and its share as a percentage.
fn Report.top_two(self) -> List<(Source, Int, Text)> {
  @ranking[..2].map(risk => (risk.sensitivity.source, risk.requirement, risk.sensitivity.percent()))
}

fn Sensitivity.percent(self) -> Text { (100.0 * @share_of_margin).to_fixed(2) }

test "each requirement gets its own verdict, and any one of them can sink the design" {
  loose = at_most(0.05, [500.0])
  tight = at_most(0.03, [600.0])
  expect assess(on_glass([]), [loose, loose]).has_enough_margin

  report = assess(on_glass([]), [loose, tight, loose])
  expect not report.has_enough_margin
  expect report.verdicts.map(verdict => (verdict.status, verdict.worst.ray.wavelength_nm))
    == [(:enough_margin, 500.0), (:fails_as_designed, 600.0), (:enough_margin, 500.0)]
}

test "the two limits may be equal, even at 0 or 1" {
  (limit, margin) = each((0.0, -0.04), (1.0, -0.96))
  requirement = Requirement { ..at_most(limit), min_reflectance: limit }
  verdict = assess(on_glass([]), [requirement]).verdicts[0]
  expect verdict.status == :fails_as_designed and verdict.worst.margin.is_near(margin, 1e-15)
}

test "a layer that the light can't see doesn't outrank the one that spoils the batch" {
  // The fluoride is a half wave at 552 nm, where it fails as designed and its error only helps.
  var design = on_glass([layer(fluoride, 200.0), layer(glass, F64(each(90..110)))])
  design.layers[0].error.nm = 10.0
  design.layers[1].error.nm = 7.0
  green = at_most(0.03)
  infrared = at_most(0.0142, [1104.0])

  worst = assess(design, [green, infrared]).ranking[0]
  expect (worst.requirement, worst.sensitivity.source) == (1, :layer(0))
  expect worst.sensitivity.share_of_margin > 1.0
}

test "an unseen layer isn't blamed where the design is exactly on a limit" {
  // A half wave reflects bare glass's 4%, which rounds to a margin of 7e-18.
  var design = on_glass([layer(fluoride, 200.0), layer(glass, 58.0)])
  design.layers[0].error.nm = 10.0
  design.layers[1].error.nm = 7.0
  green = at_most(0.04)
  infrared = at_most(0.0142, [1104.0])

  worst = assess(design, [green, infrared]).ranking[0]
  expect (worst.requirement, worst.sensitivity.source) == (1, :layer(0))
}

test "an unseen layer has no share to speak of, however near a limit is" (
  thickness_nm: u8,
  is_upper: Bool,
) {
  var design = on_glass([layer(air, 90.0), layer(fluoride, F64(thickness_nm)), layer(glass, 58.0)])
  design.layers[0].error.nm = 5.0
  design.layers[2].error.nm = 7.0
  light = head_on([552.0])
  reflectance = spectrum(design, light)[0].reflectance

  for digits in 3..=18 {
    for side in [-1.0, 1.0] {
      limit = reflectance + side * 0.1.powi(digits)
      (min_reflectance, max_reflectance) = if is_upper { (0.0, limit) } else { (limit, 1.0) }
      report = assess(design, [Requirement { light, min_reflectance, max_reflectance }])
      expect report.ranking[0].sensitivity.share_of_margin < 1e-6
    }
  }
}

test "splitting a requirement can change which error is first" {
  whole = assess(two_layers(), [at_most(0.015, [532.0, 633.0])])
  expect whole.top_two() == [(:layer(1), 0, "23.32"), (:layer(0), 0, "8.27")]

  split = assess(two_layers(), [at_most(0.015, [532.0]), at_most(0.015, [633.0])])
  expect split.top_two() == [(:layer(0), 0, "50.49"), (:layer(1), 1, "23.32")]
}

test "a requirement that fails as designed takes over the ranking" {
  report = assess(two_layers(), [at_most(0.008, [532.0]), at_most(0.0125, [633.0])])
  expect report.verdicts.map(verdict => verdict.status) == [:too_little_margin, :fails_as_designed]
  expect report.top_two() == [(:layer(1), 1, "Infinity"), (:layer(0), 1, "Infinity")]

  hidden = report.verdicts[0].sensitivities[0]
  expect (hidden.source, hidden.percent()) == (:layer(0), "236.79")
}

test "errors that tie overall keep the design's order, and name the first requirement" {
  design = on_glass([layer(titania, 50.0), layer(fluoride, 100.0)])
  requirement = at_most(0.9, [500.0])
  ranking = assess(design, [requirement, requirement]).ranking
  expect ranking.map(risk => (risk.requirement, risk.sensitivity.source))
    == [(0, :layer(0)), (0, :layer(1)), (0, :material(fluoride)), (0, :material(titania))]
}
