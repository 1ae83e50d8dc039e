// The thicknesses that a caller gets for one batch.

import ../coating { batch_thicknesses }
import ../src/batch { Batch, Spread }
import ../src/design { ThicknessError }
import ../src/samples { fluoride, layer, single_layer }

test "two coaters have the same luck, and another seed has other luck" (
  seed: i32,
  number: u16,
  spread: Spread,
) {
  batch = Batch { number, seed, spread }
  coarse = single_layer(100.0, 5.0, ThicknessError { fraction: 0.05 })
  fine = single_layer(100.0, 2.5, ThicknessError { fraction: 0.025 })
  shift = batch_thicknesses(coarse, batch)[0] - 100.0
  expect (batch_thicknesses(fine, batch)[0] - 100.0).is_near(shift / 2.0, 1e-13)
  expect batch_thicknesses(coarse, Batch { ..batch, seed: batch.seed + 1 })
    != batch_thicknesses(coarse, batch)
}

test "a saved seed keeps its batches" {
  design = single_layer(100.0, 5.0, ThicknessError { nm: 2.0 })
  (spread, nm) = each((Spread.even, 98.724983656), (Spread.bell, 100.000727606))
  expect batch_thicknesses(design, Batch { number: 42, seed: -1, spread })[0].is_near(nm, 5e-10)
}

test "a batch's thicknesses are refused for errors that only fit one at a time, a bad design or a bad number" {
  batch = Batch { number: 0, seed: 1, spread: :even }
  shared = ThicknessError { nm: 5.0 }
  var design = single_layer(10.0, 6.0, shared)
  design.layers.insert(0, layer(fluoride, 10.0))
  expect batch_thicknesses(design, batch) fails :combined_errors_exceed_thickness(1)
  expect batch_thicknesses(single_layer(-1.0, 0.0), batch) fails :bad_thickness(0)

  fitting = single_layer(10.0, 5.0, shared)
  expect batch_thicknesses(fitting, batch).size == 1
  expect batch_thicknesses(fitting, Batch {
    ..batch,
    number: each(-1, 1_000_000),
  }) fails :bad_batch_number(_)
}
