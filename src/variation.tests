import ./design { ThicknessError }
import ./samples { fluoride, layer, on_glass, titania }

fn sandwich() -> Design {
  var design = on_glass([layer(titania, 16.0), layer(fluoride, 40.0), layer(titania, 80.0)])
  design.layers[0].error = ThicknessError { nm: 1.0, fraction: 0.25 }
  design.materials[titania].shared_error = ThicknessError { nm: 0.5, fraction: 0.125 }
  design
}

test "the sources are the layers, and the materials that are deposited" {
  expect sources(sandwich())
    == [:layer(0), :layer(1), :layer(2), :material(fluoride), :material(titania)]
  expect sources(on_glass([])).is_empty()
}

expect Variation.as_designed.thicknesses_nm(sandwich()) == [16.0, 40.0, 80.0]

test "a layer's error moves that layer alone" {
  expect Variation.thinner(:layer(0)).thicknesses_nm(sandwich()) == [11.0, 40.0, 80.0]
  expect Variation.thicker(:layer(0)).thicknesses_nm(sandwich()) == [21.0, 40.0, 80.0]
  expect Variation.thicker(:layer(2)).thicknesses_nm(sandwich()) == [16.0, 40.0, 80.0]
}

test "a shared error moves all of its material's layers together" {
  expect Variation.thinner(:material(titania)).thicknesses_nm(sandwich()) == [13.5, 40.0, 69.5]
  expect Variation.thicker(:material(titania)).thicknesses_nm(sandwich()) == [18.5, 40.0, 90.5]
}

test "a layer of -0 nm doesn't move" {
  design = on_glass([layer(fluoride, -0.0)])
  expect Variation.thicker(:layer(0)).thicknesses_nm(design)[0].bits() == (-0.0).bits()
}
