import math { pi, tau }

import ./src/batch { Rerun, Spread }
import ./src/design { Layer, Material, ThicknessError }
import ./src/light { Polarization }
import ./src/problem { MissingIndex, Overflow }
import ./src/samples {
  air, at_most, even, fluoride, glass, head_on, layer, measured, on_glass, single_layer, titania,
}
import ./src/variation { Source }

test "a spectrum has each wavelength at each angle, in the caller's order" {
  light = Light { wavelengths_nm: [600.0, 500.0], angles_deg: [30.0, 0.0], polarization: :p }
  points = spectrum(on_glass([]), light)
  expect points.map(point => (point.ray.wavelength_nm, point.ray.angle_deg))
    == [(600.0, 30.0), (500.0, 30.0), (600.0, 0.0), (500.0, 0.0)]
  expect spectrum(on_glass([]), head_on([])).is_empty()
}

test "the first layer is the one that faces the light" {
  design = on_glass([layer(fluoride, 100.0 / 1.38), layer(titania, 100.0 / 2.5)])
  admittance = 1.5 * (1.38 / 2.5).powi(2)
  expected = ((1.0 - admittance) / (1.0 + admittance)).powi(2)
  expect spectrum(design, head_on([400.0]))[0].reflectance.is_near(expected, 1e-15)
}

test "unpolarized light is half s and half p" {
  var light = Light { wavelengths_nm: [550.0], angles_deg: [45.0], polarization: :s }
  s = spectrum(on_glass([]), light)[0].reflectance
  expect s.is_near(0.0920, 1e-4)

  // At 45 degrees, p's reflectance is the square of s's.
  light.polarization = :p
  expect spectrum(on_glass([]), light)[0].reflectance.is_near(s * s, 1e-15)

  light.polarization = :unpolarized
  expect spectrum(on_glass([]), light)[0].reflectance.is_near((s + s * s) / 2.0, 1e-15)
}

test "impossible light is refused" {
  wavelength = each(0.0, -550.0, F64.nan(), F64.infinity())
  expect spectrum(on_glass([]), head_on([550.0, wavelength])) fails :bad_wavelength(_)

  light = Light { ..head_on([550.0]), angles_deg: [0.0, each(-1.0, 90.0, F64.nan())] }
  expect spectrum(on_glass([]), light) fails :bad_angle(_)
}

// A filter that passes all the light at 400 nm, in a band that narrows with each pair of layers.
// Whole quarter waves have diagonal products, which hardly round at all. So each is laid in two
// halves, with more glass on each side, which changes nothing for the light.
fn cavity(pairs: Size) -> Design {
  (high, low) = (layer(titania, 50.0 / 2.5), layer(fluoride, 50.0 / 1.38))
  mirror = List.filled_by(4 * pairs, i => if i % 4 < 2 { high } else { low })
  half = [layer(glass, 30.0)] + mirror
  Design { ..on_glass(half + half.reversed()), incident_medium: glass }
}

test "a filter that's a thousandth of a nanometer wide is still calculated" {
  points = spectrum(cavity(10), head_on(List.filled_by(200, i => 400.0 + F64(i) * 1e-5)))
  expect points[0].transmittance.is_near(1.0, 1e-9)
  expect points[199].transmittance < 0.2
}

// The exact answer is from 60-digit arithmetic. It moves by 4e-5 at the next float's wavelength.
test "a far narrower one is as exact as its wavelength is" {
  expect spectrum(cavity(22), head_on([400.0 + 1e-10]))[0].reflectance.is_near(0.035250, 4e-5)
}

fn any_index() -> F64 {
  each(1e-310, 3e-162, 1e-161, 1e-9, 0.003, 0.1, 0.7, 1.0, 1.52, 5.7, 100.0, 138.0, 1e6, 1e200)
}

test "two indexes of any size give Fresnel's reflectance, or one of them is refused" {
  (outside, inside) = (any_index(), any_index())
  var design = on_glass([])
  design.materials[air].index = :constant(outside)
  design.materials[glass].index = :constant(inside)

  points = spectrum(design, head_on([550.0])) catch :bad_index(_) { return }
  expect points[0].reflectance.is_near(((outside - inside) / (outside + inside)).powi(2), 1e-11)
}

test "a result that overflows is refused" {
  expect spectrum(on_glass([layer(fluoride, 1e300)]), head_on([550.0])) fails :overflow(_)
}

// The claims allow a refusal for overflow, so these show that a real job doesn't get one. They
// reach from X-rays to the far infrared, and from no thickness to a centimeter.
const indexes = [1.0, 1.0003, 1.38, 1.5, 2.0, 2.35, 4.0, 5.7]
const thicknesses_nm = [0.0, 0.01, 25.0, 100.0, 137.5, 3000.0, 1e5, 1e7]

test "no real job overflows" (
  incident: u8,
  substrate: u8,
  steps: [(u8, u8)],
  polarization: Polarization,
) {
  error = ThicknessError { fraction: 1.0 }
  design = Design {
    materials: indexes.map(index => Material { index: :constant(index), shared_error: error }),
    incident_medium: incident % 8,
    substrate: substrate % 8,
    layers: steps.map(step => Layer { ..layer(step.0 % 8, thicknesses_nm[step.1 % 8]), error }),
  }

  critical_angles =
    indexes[..incident % 8].map(index => (index / indexes[incident % 8]).asin().to_degrees())
  angles_deg = critical_angles + [0.0, 45.0, 89.0, 90.0.nextafter(0.0)]
  light = Light { wavelengths_nm: [1.0, 400.0, 550.0, 1e6], angles_deg, polarization }
  expect spectrum(design, light) succeeds
  expect assess(design, [Requirement { light, max_reflectance: 0.5 }]) succeeds

  var halved = copy design
  for edit material in halved.materials { material.shared_error.fraction = 0.5 }
  for edit one in halved.layers { one.error.fraction = 0.5 }
  expect estimate_yield(halved, [Requirement { light, max_reflectance: 0.5 }], even(2)) succeeds
}

// A prism, a gap of air, and a film that can guide light along a substrate.
fn coupler(gap_nm: F64, film_index: F64, film_nm: F64, substrate_index: F64) -> Design {
  materials =
    [1.0, 1.5, film_index, substrate_index].map(index => Material { index: :constant(index) })
  layers: List<Layer> = [layer(air, gap_nm), layer(2, film_nm)]
  Design { materials, incident_medium: glass, substrate: 3, layers }
}

test "a film that guides the light isn't refused as an overflow" {
  light = Light { wavelengths_nm: [550.0], angles_deg: [54.0], polarization: :s }
  expect spectrum(coupler(3000.0, 2.0, 44.948215168662024, 1.0), light)[0].reflectance == 1.0
}

test "beyond the critical angle all the light is reflected, even by a film that's tuned to it" (
  polarization: Polarization,
  gap: u8,
  film: u8,
  substrate: u8,
  order: u8,
) {
  (film_index, substrate_index) = (1.5 + F64(film) / 100.0, 1.0 + F64(substrate) / 2000.0)
  for degrees in 50..90 {
    // This is the condition for a slab to guide a wave.
    along = 1.5 * F64(degrees).to_radians().sin()
    across = (film_index * film_index - along * along).sqrt()
    var phase = pi * F64(order % 3)
    for side in [1.0, substrate_index] {
      weight = if polarization == :p { (film_index / side).powi(2) } else { 1.0 }
      phase += (weight * (along * along - side * side).sqrt() / across).atan()
    }

    film_nm = phase / (tau / 550.0 * across)
    design = coupler(100.0 * F64(gap), film_index, film_nm, substrate_index)
    light = Light { wavelengths_nm: [550.0], angles_deg: [F64(degrees)], polarization }
    point = spectrum(design, light)[0]
    expect (point.reflectance, point.transmittance) == (1.0, 0.0)
    expect assess(design, [Requirement { light, min_reflectance: 0.99 }]).has_enough_margin
  }
}

test "with a second gap the light may get through, and that resonance is too sharp to work out" {
  var design = coupler(3000.0, 2.0, 44.948215168662024, 1.5)
  design.layers.push(layer(air, 3000.0))
  light = Light { wavelengths_nm: [550.0], angles_deg: [54.0], polarization: :s }
  expect spectrum(design, light) fails :overflow(_)
}

expect describe(:bad_angle(90.0)) == "an angle of 90 degrees isn't at least 0 and under 90"

test "a refusal's words say where to look, and for what" {
  (problem, start) = each(
    (Problem.bad_index(7), "materials[7] needs an index from 0.1 to 100"),
    (Problem.bad_shared_error(7), "materials[7] needs a finite shared error"),
    (Problem.bad_reach(7), "materials[7] needs a finite reach"),
    (Problem.unknown_incident_medium, "the incident medium isn't"),
    (Problem.unknown_substrate, "the substrate isn't"),
    (Problem.unknown_layer_material(7), "layers[7] isn't made of"),
    (Problem.bad_thickness(7), "layers[7] needs a finite thickness"),
    (Problem.bad_layer_error(7), "layers[7] needs a finite error"),
    (Problem.error_exceeds_thickness(7), "layers[7] is thinner than"),
    (Problem.no_requirements, "there are no requirements"),
    (Problem.bad_limits(7), "requirements[7] needs 0 <= min <= max <= 1"),
    (Problem.no_samples(7), "requirements[7] needs a wavelength and an angle"),
    (Problem.bad_wavelength(-5.0), "a wavelength of -5 nm"),
    (Problem.combined_errors_exceed_thickness(7), "layers[7] is thinner than its own error and"),
    (Problem.bad_batch_number(-1), "a batch number of -1 isn't from 0 to 999999"),
    (Problem.bad_batch_count(0), "a count of 0 batches isn't from 1 to 1000000"),
  )

  expect describe(problem).starts_with(start)
}

expect describe(:overflow(Overflow { wavelength_nm: 550.0, angle_deg: 10.0 }))
  .ends_with("at 550 nm and 10 degrees")

test "each requirement gets its own verdict, and any one of them can sink the design" {
  loose = at_most(0.05, [500.0])
  tight = at_most(0.03, [600.0])
  expect assess(on_glass([]), [loose, loose]).has_enough_margin

  report = assess(on_glass([]), [loose, tight, loose])
  expect not report.has_enough_margin
  expect report.verdicts.map(verdict => (verdict.status, verdict.worst.ray.wavelength_nm))
    == [(:enough_margin, 500.0), (:fails_as_designed, 600.0), (:enough_margin, 500.0)]
}

test "a layer that the light can't see doesn't outrank the one that spoils the batch" {
  // The fluoride is a half wave at 552 nm, where it fails as designed and its error only helps.
  var design = on_glass([layer(fluoride, 200.0), layer(glass, F64(each(90..110)))])
  design.layers[0].error.nm = 10.0
  design.layers[1].error.nm = 7.0
  green = at_most(0.03)
  infrared = at_most(0.0142, [1104.0])

  worst = assess(design, [green, infrared]).ranking[0]
  expect (worst.requirement, worst.sensitivity.source) == (1, :layer(0))
  expect worst.sensitivity.share_of_margin > 1.0
}

test "an unseen layer isn't blamed where the design is exactly on a limit" {
  // A half wave reflects bare glass's 4%, which rounds to a margin of 7e-18.
  var design = on_glass([layer(fluoride, 200.0), layer(glass, 58.0)])
  design.layers[0].error.nm = 10.0
  design.layers[1].error.nm = 7.0
  green = at_most(0.04)
  infrared = at_most(0.0142, [1104.0])

  worst = assess(design, [green, infrared]).ranking[0]
  expect (worst.requirement, worst.sensitivity.source) == (1, :layer(0))
}

test "an unseen layer has no share to speak of, however near a limit is" (
  thickness_nm: u8,
  is_upper: Bool,
) {
  var design = on_glass([layer(air, 90.0), layer(fluoride, F64(thickness_nm)), layer(glass, 58.0)])
  design.layers[0].error.nm = 5.0
  design.layers[2].error.nm = 7.0
  light = head_on([552.0])
  reflectance = spectrum(design, light)[0].reflectance

  for digits in 3..=18 {
    for side in [-1.0, 1.0] {
      limit = reflectance + side * 0.1.powi(digits)
      (min_reflectance, max_reflectance) = if is_upper { (0.0, limit) } else { (limit, 1.0) }
      report = assess(design, [Requirement { light, min_reflectance, max_reflectance }])
      expect report.ranking[0].sensitivity.share_of_margin < 1e-6
    }
  }
}

test "errors that tie overall keep the design's order, and name the first requirement" {
  design = on_glass([layer(titania, 50.0), layer(fluoride, 100.0)])
  requirement = at_most(0.9, [500.0])
  ranking = assess(design, [requirement, requirement]).ranking
  expect ranking.map(risk => (risk.requirement, risk.sensitivity.source))
    == [(0, :layer(0)), (0, :layer(1)), (0, :material(fluoride)), (0, :material(titania))]
}

test "nothing passes for lack of anything to test" {
  expect assess(on_glass([]), []) fails :no_requirements

  good = at_most(0.05, [500.0])
  light = each(head_on([]), Light { ..good.light, angles_deg: [] })
  expect assess(on_glass([]), [good, Requirement { ..good, light }]) fails :no_samples(1)
}

test "limits that are percentages, reversed, absent or not numbers are refused" {
  (min_reflectance, max_reflectance) =
    each((0.0, 1.5), (0.6, 0.4), (-0.1, 0.5), (0.0, 1.0), (F64.nan(), 0.5), (0.5, F64.nan()))
  requirement = Requirement { light: head_on([500.0]), min_reflectance, max_reflectance }
  expect assess(on_glass([]), [requirement]) fails :bad_limits(0)
}

test "an estimate refuses a bad count, and what a report refuses" {
  design = single_layer(10.0, 5.0, ThicknessError { nm: 5.0 })
  expect estimate_yield(design, [at_most(0.05)], even(1)).good_batches == 1

  plan = even(each(0, -1, 1_000_001))
  expect estimate_yield(design, [at_most(0.05)], plan) fails :bad_batch_count(_)
  expect estimate_yield(design, [], plan) fails :no_requirements
  expect estimate_yield(design, [at_most(0.05), at_most(5.0)], plan) fails :bad_limits(1)
}

test "an estimate is refused if the report overflows" {
  expect estimate_yield(single_layer(1e300, 0.0), [at_most(0.05)], even(1)) fails :overflow(_)
}
