import ./light { Light }
import ./samples { air, at_most, fluoride, glass, head_on, layer, on_glass, single_layer }

test "the status follows the limit" {
  design = single_layer(100.0, 10.0)
  expect judge(design, at_most(0.014)).status == :fails_as_designed
  expect judge(design, at_most(0.0145)).status == :too_little_margin
  expect judge(design, at_most(0.015)).status == :enough_margin
}

test "failing in just one direction is too little margin" {
  thin = judge(single_layer(90.0, 10.0), at_most(0.016))
  expect (thin.status, thin.worst.variation) == (:too_little_margin, :thinner(:layer(0)))

  thick = judge(single_layer(110.0, 10.0), at_most(0.016))
  expect (thick.status, thick.worst.variation) == (:too_little_margin, :thicker(:layer(0)))
}

test "a shared error can fail a design that survives the same error in each layer" {
  var design = on_glass([layer(fluoride, 51.0), layer(fluoride, 51.0)])
  for edit half in design.layers { half.error.nm = 10.0 }
  expect judge(design, at_most(0.016)).status == :enough_margin

  design.materials[fluoride].shared_error.nm = 10.0
  verdict = judge(design, at_most(0.016))
  expect verdict.status == :too_little_margin
  expect verdict.worst.variation == :thicker(:material(fluoride))
}

test "the worst wavelength and angle are found wherever they're listed" {
  light = Light { ..head_on([550.0, 900.0, 500.0]), angles_deg: [0.0, 60.0, 20.0] }
  ray = judge(single_layer(100.0, 1.0), Requirement { light, max_reflectance: 0.5 }).worst.ray
  expect (ray.wavelength_nm, ray.angle_deg) == (900.0, 60.0)
}

test "an error can move the worst wavelength to the other end of the band" {
  band = at_most(0.03, [470.0, 550.0, 680.0])
  verdict = judge(single_layer(100.0, 10.0), band)
  expect verdict.as_designed.ray.wavelength_nm == 680.0
  expect verdict.worst.ray.wavelength_nm == 470.0
}

test "a tie names the first sample" {
  band = at_most(0.05, [600.0, 500.0])
  expect judge(on_glass([]), band).worst.ray.wavelength_nm == 600.0
  expect judge(single_layer(100.0, 0.0), band).worst.variation == :as_designed
}

test "where all the light is reflected, the first angle and wavelength are named" {
  prism = Design { ..single_layer(100.0, 10.0), incident_medium: glass, substrate: air }
  light = Light { ..head_on([600.0, 500.0, 700.0]), angles_deg: [60.0, 50.0, 70.0] }
  worst = judge(prism, Requirement { light, min_reflectance: 0.9 }).worst
  expect (worst.variation, worst.ray.wavelength_nm, worst.ray.angle_deg)
    == (:as_designed, 600.0, 60.0)
}

test "a tie names the thinner end, and ranks a layer before its material" {
  var design = single_layer(100.0, 10.0)
  design.materials[fluoride].shared_error.nm = 10.0

  verdict = judge(design, at_most(0.9))
  expect verdict.sensitivities.all(tied => tied.thinner.margin == tied.thicker.margin)
  expect verdict.worst.variation == :thinner(:layer(0))
  expect verdict.sensitivities.map(tied => tied.source) == [:layer(0), :material(fluoride)]
}

fn bare_margin(min_reflectance: F64, max_reflectance: F64) -> F64 {
  judge(on_glass([]), Requirement { ..at_most(max_reflectance), min_reflectance }).worst.margin
}

test "the margin is to the nearer limit, and 0 and 1 aren't limits" {
  expect bare_margin(0.03, 0.5).is_near(0.01, 1e-15)
  expect bare_margin(0.01, 0.06).is_near(0.02, 1e-15)
  expect bare_margin(0.0, 0.5).is_near(0.46, 1e-15)
  expect bare_margin(0.1, 1.0).is_near(-0.06, 1e-15)

  grazing = Requirement {
    light: Light { ..head_on([550.0]), angles_deg: [89.0] },
    min_reflectance: 0.5,
  }

  expect judge(on_glass([]), grazing).worst.margin > 0.4
}

test "a design that's on its limit meets it, but hasn't enough margin" {
  exact = judge(on_glass([]), at_most(0.5)).worst.reflectance
  expect judge(on_glass([]), at_most(exact.nextafter(0.0))).status == :fails_as_designed
  expect judge(on_glass([]), at_most(exact + each(0.0, 0.9e-9))).status == :too_little_margin
  expect judge(on_glass([]), at_most(exact + 1.1e-9)).status == :enough_margin
}

test "errors are ranked by their effect, and not their size" {
  // Glass on glass is invisible, however wrong its thickness is.
  var design = on_glass([layer(fluoride, 100.0), layer(glass, 100.0)])
  design.layers[0].error.nm = 10.0
  design.layers[1].error.nm = 50.0
  design.materials[fluoride].shared_error.fraction = 0.2

  ranked = judge(design, at_most(0.016)).sensitivities
  expect ranked.size == 4
  expect ranked[0].source == :material(fluoride) and ranked[0].share_of_margin.is_near(1.34, 0.01)
  expect ranked[1].source == :layer(0) and ranked[1].share_of_margin.is_near(0.34, 0.01)
  expect ranked[2].margin_used.is_near(0.0, 1e-15)
}
