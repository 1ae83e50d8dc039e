import ./light { Ray }

fn effect(layer: Int, designed: F64, thinner: F64, thicker: F64) -> Sensitivity {
  source = Source.layer(layer)
  ray = Ray { wavelength_nm: 550.0, angle_deg: 0.0, polarization: :s }
  thin = Sample { variation: :thinner(source), ray, reflectance: 0.5 - thinner, margin: thinner }
  thick = Sample { variation: :thicker(source), ray, reflectance: 0.5 - thicker, margin: thicker }
  Sensitivity(source, designed, thin, thick)
}

fn used_and_share(designed: F64, thinner: F64, thicker: F64) -> (F64, F64) {
  sensitivity = effect(0, designed, thinner, thicker)
  (sensitivity.margin_used, sensitivity.share_of_margin)
}

test "an error is measured at its worse end" {
  expect used_and_share(0.5, 0.375, 0.5) == (0.125, 0.25)
  expect used_and_share(0.25, 0.5, -0.25) == (0.5, 2.0)
}

test "a harmless error has no share, even of no margin" {
  expect used_and_share(0.25, 0.5, 0.375) == (-0.125, 0.0)
  expect used_and_share(0.0, 0.0, 0.0) == (0.0, 0.0)
}

test "real harm to a design with no margin is an infinite share" {
  expect used_and_share(0.0, 0.125, -0.125) == (0.125, F64.infinity())
  expect used_and_share(-0.25, -0.5, 0.0) == (0.25, F64.infinity())
}

test "harm that may be rounding isn't an infinite share" {
  expect used_and_share(0.0, 0.0, -0.9e-9) == (0.9e-9, 0.0)
  expect used_and_share(0.0, 0.0, -1e-9) == (1e-9, F64.infinity())
  expect used_and_share(1e-10, 1e-10, 0.0) == (1e-10, 0.0)
  expect used_and_share(1e-10, 1e-10, -0.5).1 == F64.infinity()
  expect used_and_share(1e-9, 1e-9, 0.0) == (1e-9, 1.0)
}

test "the worst error is first, and ties keep their order" {
  ranked = rank([effect(0, 0.5, 0.4, 0.5), effect(1, 0.5, 0.5, 0.1), effect(2, 0.5, 0.5, 0.4)])
  expect ranked.map(sensitivity => sensitivity.source) == [:layer(1), :layer(0), :layer(2)]
}

fn risk(requirement: Int, layer: Int, designed: F64, left: F64) -> Risk {
  Risk { requirement, sensitivity: effect(layer, designed, left, left) }
}

fn overall(risks: [Risk]) -> List<(Int, Source)> {
  rank_overall(risks).map(ranked => (ranked.requirement, ranked.sensitivity.source))
}

test "overall, an error is ranked once, by its largest share" {
  wide = [risk(0, 0, 0.5, 0.25), risk(0, 1, 0.5, 0.4)]
  narrow = [risk(1, 0, 0.001, 0.0009), risk(1, 1, 0.001, 0.0001)]
  expect overall(wide[..] + narrow) == [(1, :layer(1)), (0, :layer(0))]
}

test "infinite shares are ranked by the margin that they use" {
  risks = [risk(0, 0, -0.1, -0.2), risk(0, 1, -0.1, -0.3)]
  expect overall(risks) == [(0, :layer(1)), (0, :layer(0))]
}
