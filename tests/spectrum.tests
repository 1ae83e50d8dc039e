// A spectrum's order, and the reflectances that a textbook gives.

import ../coating { spectrum }
import ../src/light { Light }
import ../src/samples { air, fluoride, glass, head_on, layer, on_glass, titania }

fn any_index() -> F64 {
  each(1e-310, 3e-162, 1e-161, 1e-9, 0.003, 0.1, 0.7, 1.0, 1.52, 5.7, 100.0, 138.0, 1e6, 1e200)
}

test "a spectrum has each wavelength at each angle, in the caller's order" {
  light = Light { wavelengths_nm: [600.0, 500.0], angles_deg: [30.0, 0.0], polarization: :p }
  points = spectrum(on_glass([]), light)
  expect points.map(point => (point.ray.wavelength_nm, point.ray.angle_deg))
    == [(600.0, 30.0), (500.0, 30.0), (600.0, 0.0), (500.0, 0.0)]
  expect spectrum(on_glass([]), head_on([])).is_empty()
}

test "the first layer is the one that faces the light" {
  design = on_glass([layer(fluoride, 100.0 / 1.38), layer(titania, 100.0 / 2.5)])
  admittance = 1.5 * (1.38 / 2.5).powi(2)
  expected = ((1.0 - admittance) / (1.0 + admittance)).powi(2)
  expect spectrum(design, head_on([400.0]))[0].reflectance.is_near(expected, 1e-15)
}

test "unpolarized light is half s and half p" {
  var light = Light { wavelengths_nm: [550.0], angles_deg: [45.0], polarization: :s }
  s = spectrum(on_glass([]), light)[0].reflectance
  expect s.is_near(0.0920, 1e-4)

  // At 45 degrees, p's reflectance is the square of s's.
  light.polarization = :p
  expect spectrum(on_glass([]), light)[0].reflectance.is_near(s * s, 1e-15)

  light.polarization = :unpolarized
  expect spectrum(on_glass([]), light)[0].reflectance.is_near((s + s * s) / 2.0, 1e-15)
}

test "two indexes of any size give Fresnel's reflectance, or one of them is refused" {
  (outside, inside) = (any_index(), any_index())
  var design = on_glass([])
  design.materials[air].index = :constant(outside)
  design.materials[glass].index = :constant(inside)

  points = spectrum(design, head_on([550.0])) catch :bad_index(_) { return }
  expect points[0].reflectance.is_near(((outside - inside) / (outside + inside)).powi(2), 1e-11)
}
