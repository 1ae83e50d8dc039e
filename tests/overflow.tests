// Where floating point runs out: at absurd sizes and very sharp resonances, but not in a real job.

import math { pi, tau }

import ../coating { assess, estimate_yield, spectrum }
import ../src/design { Design, Layer, Material, ThicknessError }
import ../src/light { Light, Polarization }
import ../src/requirement { Requirement }
import ../src/samples {
  air, at_most, even, fluoride, glass, head_on, layer, on_glass, single_layer, titania,
}

const indexes = [1.0, 1.0003, 1.38, 1.5, 2.0, 2.35, 4.0, 5.7]
const thicknesses_nm = [0.0, 0.01, 25.0, 100.0, 137.5, 3000.0, 1e5, 1e7]

// A filter that passes all the light at 400 nm, in a band that narrows with each pair of layers.
// Whole quarter waves have diagonal products, which hardly round at all. So each is laid in two
// halves, with more glass on each side, which changes nothing for the light.
fn cavity(pairs: Size) -> Design {
  (high, low) = (layer(titania, 50.0 / 2.5), layer(fluoride, 50.0 / 1.38))
  mirror = List.filled_by(4 * pairs, i => if i % 4 < 2 { high } else { low })
  half = [layer(glass, 30.0)] + mirror
  Design { ..on_glass(half + half.reversed()), incident_medium: glass }
}

// A prism, a gap of air, and a film that can guide light along a substrate.
fn coupler(gap_nm: F64, film_index: F64, film_nm: F64, substrate_index: F64) -> Design {
  materials =
    [1.0, 1.5, film_index, substrate_index].map(index => Material { index: :constant(index) })
  layers: List<Layer> = [layer(air, gap_nm), layer(2, film_nm)]
  Design { materials, incident_medium: glass, substrate: 3, layers }
}

// Sizes.

// The claims allow a refusal for overflow, so this shows that a real job doesn't get one. These
// jobs reach from X-rays to the far infrared, and from no thickness to a centimeter.
test "no real job overflows" (
  incident: u8,
  substrate: u8,
  steps: [(u8, u8)],
  polarization: Polarization,
) {
  error = ThicknessError { fraction: 1.0 }
  design = Design {
    materials: indexes.map(index => Material { index: :constant(index), shared_error: error }),
    incident_medium: incident % 8,
    substrate: substrate % 8,
    layers: steps.map(step => Layer { ..layer(step.0 % 8, thicknesses_nm[step.1 % 8]), error }),
  }

  critical_angles =
    indexes[..incident % 8].map(index => (index / indexes[incident % 8]).asin().to_degrees())
  angles_deg = critical_angles + [0.0, 45.0, 89.0, 90.0.nextafter(0.0)]
  light = Light { wavelengths_nm: [1.0, 400.0, 550.0, 1e6], angles_deg, polarization }
  expect spectrum(design, light) succeeds
  expect assess(design, [Requirement { light, max_reflectance: 0.5 }]) succeeds

  var halved = copy design
  for edit material in halved.materials { material.shared_error.fraction = 0.5 }
  for edit one in halved.layers { one.error.fraction = 0.5 }
  expect estimate_yield(halved, [Requirement { light, max_reflectance: 0.5 }], even(2)) succeeds
}

test "a result that overflows is refused" {
  expect spectrum(on_glass([layer(fluoride, 1e300)]), head_on([550.0])) fails :overflow(_)
}

test "an estimate is refused if the report overflows" {
  expect estimate_yield(single_layer(1e300, 0.0), [at_most(0.05)], even(1)) fails :overflow(_)
}

// Resonances.

test "a filter that's a thousandth of a nanometer wide is still calculated" {
  points = spectrum(cavity(10), head_on(List.filled_by(200, i => 400.0 + F64(i) * 1e-5)))
  expect points[0].transmittance.is_near(1.0, 1e-9)
  expect points[199].transmittance < 0.2
}

// The exact answer is from 60-digit arithmetic. It moves by 4e-5 at the next float's wavelength.
test "a far narrower one is as exact as its wavelength is" {
  expect spectrum(cavity(22), head_on([400.0 + 1e-10]))[0].reflectance.is_near(0.035250, 4e-5)
}

test "a film that guides the light isn't refused as an overflow" {
  light = Light { wavelengths_nm: [550.0], angles_deg: [54.0], polarization: :s }
  expect spectrum(coupler(3000.0, 2.0, 44.948215168662024, 1.0), light)[0].reflectance == 1.0
}

test "beyond the critical angle all the light is reflected, even by a film that's tuned to it" (
  polarization: Polarization,
  gap: u8,
  film: u8,
  substrate: u8,
  order: u8,
) {
  (film_index, substrate_index) = (1.5 + F64(film) / 100.0, 1.0 + F64(substrate) / 2000.0)
  for degrees in 50..90 {
    // This is the condition for a slab to guide a wave.
    along = 1.5 * F64(degrees).to_radians().sin()
    across = (film_index * film_index - along * along).sqrt()
    var phase = pi * F64(order % 3)
    for side in [1.0, substrate_index] {
      weight = if polarization == :p { (film_index / side).powi(2) } else { 1.0 }
      phase += (weight * (along * along - side * side).sqrt() / across).atan()
    }

    film_nm = phase / (tau / 550.0 * across)
    design = coupler(100.0 * F64(gap), film_index, film_nm, substrate_index)
    light = Light { wavelengths_nm: [550.0], angles_deg: [F64(degrees)], polarization }
    point = spectrum(design, light)[0]
    expect (point.reflectance, point.transmittance) == (1.0, 0.0)
    expect assess(design, [Requirement { light, min_reflectance: 0.99 }]).has_enough_margin
  }
}

test "with a second gap the light may get through, and that resonance is too sharp to work out" {
  var design = coupler(3000.0, 2.0, 44.948215168662024, 1.5)
  design.layers.push(layer(air, 3000.0))
  light = Light { wavelengths_nm: [550.0], angles_deg: [54.0], polarization: :s }
  expect spectrum(design, light) fails :overflow(_)
}
