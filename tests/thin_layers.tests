// Errors that are about as large as their layer.

import ../coating { assess, batch_thicknesses, estimate_yield, spectrum }
import ../src/batch { Plan, Spread }
import ../src/design { Design, ThicknessError }
import ../src/samples { at_most, even, fluoride, layer, on_glass, single_layer }
import ../src/variation { Source }
import ./helpers { reflects }

// A layer of 3 nm, with this one error.
fn thin_layer_with(source: Source, error: ThicknessError) -> Design {
  var design = on_glass([layer(fluoride, 3.0)])
  match source {
    :layer(at) => design.layers[at].error = error
    :material(at) => design.materials[at].shared_error = error
  }

  design
}

test "every call accepts one error that just fits its layer" {
  source = each(Source.layer(0), Source.material(fluoride))
  design = thin_layer_with(source, ThicknessError { nm: 0.6, fraction: 0.8 })
  dim = at_most(0.05, [550.0])

  report = assess(design, [dim])
  worst = report.verdicts[0].worst
  expect report.has_enough_margin
  expect worst.variation == :thinner(source) and worst.reflectance.is_near(0.04, 1e-15)
  expect worst.variation.thicknesses_nm(design) == [0.0]

  expect spectrum(design, dim.light) succeeds
  expect estimate_yield(design, [dim], even(1000)).yield == 1.0
  expect batch_thicknesses(design, even(1).batch(0)) succeeds
}

test "every call refuses one error that's slightly too large" {
  source = each(Source.layer(0), Source.material(fluoride))
  design = thin_layer_with(source, ThicknessError { nm: 0.600001, fraction: 0.8 })
  dim = at_most(0.05, [550.0])
  expect spectrum(design, dim.light) fails :error_exceeds_thickness(0)
  expect assess(design, [dim]) fails :error_exceeds_thickness(0)
  expect estimate_yield(design, [dim], even(1)) fails :error_exceeds_thickness(0)
  expect batch_thicknesses(design, even(1).batch(0)) fails :error_exceeds_thickness(0)
}

test "two errors that just fit their layer get an estimate" {
  design = single_layer(3.3, 1.1, ThicknessError { nm: 2.2 })
  expect reflects(design, 550.0, 3.9932)

  plan = Plan { ..even(1000), spread: each(Spread.all) }
  found = estimate_yield(design, [at_most(0.05, [550.0])], plan)
  expect found.yield == 1.0 and found.has_enough_margin
  for number in 0..plan.batches {
    expect batch_thicknesses(design, plan.batch(number))[0] >= 0.0
  }
}

test "two errors that are slightly too large together get a report, but no batches" {
  design = single_layer(3.3, 1.1, ThicknessError { nm: 2.200001 })
  dim = at_most(0.05, [550.0])
  expect assess(design, [dim]).has_enough_margin
  expect estimate_yield(design, [dim], even(1)) fails :combined_errors_exceed_thickness(0)
  expect batch_thicknesses(design, even(1).batch(0)) fails :combined_errors_exceed_thickness(0)
}

test "an estimate refuses errors that only fit one at a time, which a report accepts" {
  design = single_layer(10.0, 6.0, ThicknessError { nm: 5.0 })
  expect assess(design, [at_most(0.05)]).has_enough_margin
  expect estimate_yield(design, [at_most(0.05)], even(1)) fails :combined_errors_exceed_thickness(0)
}
