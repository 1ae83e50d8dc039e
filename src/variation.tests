import ./design { Layer, ThicknessError }
import ./samples { fluoride, glass, layer, on_glass, titania }

fn sandwich() -> Design {
  var design = on_glass([layer(titania, 16.0), layer(fluoride, 40.0), layer(titania, 80.0)])
  design.layers[0].error = ThicknessError { nm: 1.0, fraction: 0.25 }
  design.materials[titania].shared_error = ThicknessError { nm: 0.5, fraction: 0.125 }
  design
}

test "the sources are the layers, and the materials that are deposited" {
  expect sources(sandwich())
    == [:layer(0), :layer(1), :layer(2), :material(fluoride), :material(titania)]
  expect sources(on_glass([])).is_empty()
}

expect Variation.as_designed.thicknesses_nm(sandwich()) == [16.0, 40.0, 80.0]

test "a layer's error moves that layer alone" {
  expect Variation.thinner(:layer(0)).thicknesses_nm(sandwich()) == [11.0, 40.0, 80.0]
  expect Variation.thicker(:layer(0)).thicknesses_nm(sandwich()) == [21.0, 40.0, 80.0]
  expect Variation.thicker(:layer(2)).thicknesses_nm(sandwich()) == [16.0, 40.0, 80.0]
}

test "a shared error moves all of its material's layers together" {
  expect Variation.thinner(:material(titania)).thicknesses_nm(sandwich()) == [13.5, 40.0, 69.5]
  expect Variation.thicker(:material(titania)).thicknesses_nm(sandwich()) == [18.5, 40.0, 90.5]
}

test "a layer of -0 nm doesn't move" {
  design = on_glass([layer(fluoride, -0.0)])
  expect Variation.thicker(:layer(0)).thicknesses_nm(design)[0].bits() == (-0.0).bits()
}

test "errors that exceed a layer by a rounding's worth leave it at 0, in every kind of variation" {
  nm = each(-0.0, 0.0, 1e-10)
  error = ThicknessError { nm: 5e-10 }
  var design = on_glass([Layer { ..layer(fluoride, nm), error }])
  design.materials[fluoride].shared_error = error
  design.validate()
  design.validate_combined_errors()

  source = each(Source.layer(0), Source.material(fluoride))
  batches = List.filled_by(100, number => Batch { number, seed: 7, spread: :even })
  variations: List<Variation> = each(
    List.filled(1, Variation.thinner(source)),
    batches.map(batch => Variation.batch(batch)),
    batches.map(batch => Variation.rerun(Rerun { batch, without: source })),
  )

  expect variations.map(variation => variation.thicknesses_nm(design)[0]).min() == 0.0
}

test "in a batch, each error moves its layers by its designed size times its setting" (
  batch: Batch,
) {
  (own, shared) = (batch.setting(:layer(0)), batch.setting(:material(titania)))
  expect Variation.batch(batch).thicknesses_nm(sandwich())
    == [16.0 + (5.0 * own + 2.5 * shared), 40.0, 80.0 + 10.5 * shared]
}

test "more layers and materials don't change the others' luck" (batch: Batch) {
  var longer = sandwich()
  longer.layers.push(layer(glass, 30.0))
  longer.layers[3].error.nm = 2.0
  longer.materials[glass].shared_error.nm = 2.0

  variation = Variation.batch(batch)
  expect variation.thicknesses_nm(longer)[..3] == variation.thicknesses_nm(sandwich())
}

test "a rerun leaves out one error, and keeps the others' settings" (batch: Batch) {
  (own, shared) = (batch.setting(:layer(0)), batch.setting(:material(titania)))
  expect Variation.rerun(Rerun { batch, without: :layer(0) }).thicknesses_nm(sandwich())
    == [16.0 + 2.5 * shared, 40.0, 80.0 + 10.5 * shared]
  expect Variation.rerun(Rerun { batch, without: :material(titania) }).thicknesses_nm(sandwich())
    == [16.0 + 5.0 * own, 40.0, 80.0]
}

test "a rerun's trial changes only what its error moved" (batch: Batch) {
  baseline = Baseline(sandwich(), :batch(batch))
  (without, size) = each((Source.layer(0), 1), (Source.layer(1), 0), (Source.material(titania), 3))
  variation = Variation.rerun(Rerun { batch, without })
  thicknesses_nm = baseline.thicknesses_in(sandwich(), variation)
  expect Trial(sandwich(), baseline, variation, thicknesses_nm).change
    == Change { thicknesses_nm: variation.thicknesses_nm(sandwich())[..size] }
}
