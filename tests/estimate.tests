// An estimate's yield, savings and verdicts.

import ../coating { assess, batch_thicknesses, estimate_yield, spectrum }
import ../src/batch { Batch, Plan, Rerun, Spread }
import ../src/design { Design, Layer, ThicknessError }
import ../src/estimate { Estimate }
import ../src/light { Light }
import ../src/requirement { Requirement }
import ../src/samples {
  air, at_most, even, fluoride, glass, head_on, layer, on_glass, single_layer, titania,
}
import ../src/variation { Source, Variation }
import ../src/verdict { Status }
import ./helpers { reflects }

fn Estimate.saved(self) -> List<(Source, Int)> {
  @savings.map(saving => (saving.source, saving.saved_batches))
}

// The reflectance at 552 nm that a caller finds by graphing the batch.
fn graphed(design: Design, batch: Batch) -> F64 {
  thicknesses = batch_thicknesses(design, batch)
  layers =
    List.filled_by(thicknesses.size, at => layer(design.layers[at].material, thicknesses[at]))
  spectrum(on_glass(layers), head_on([552.0]))[0].reflectance
}

// Which batches are good.

test "bare glass gives all good batches, or none" {
  loose = estimate_yield(on_glass([]), [at_most(0.05)], even(1000))
  expect (loose.good_batches, loose.yield, loose.has_enough_margin) == (1000, 1.0, true)
  expect loose.cautious_yield.is_near(0.996173, 5e-7) and loose.savings.is_empty()

  tight = estimate_yield(on_glass([]), [at_most(0.03)], even(1000))
  expect (tight.good_batches, tight.yield, tight.cautious_yield) == (0, 0.0, 0.0)
  expect tight.verdicts[0].status == :fails_as_designed

  worst = each(loose, tight).verdicts[0].worst
  expect worst.variation == :as_designed and worst.reflectance.is_near(0.04, 1e-15)
}

test "with half the errors, every batch is good" {
  design = single_layer(100.0, 2.5, ThicknessError { fraction: 0.025 })
  found = estimate_yield(design, [at_most(0.01435)], even(100_000))
  expect found.good_batches == 100_000 and found.has_enough_margin
}

test "a shared error costs more batches than the same error in each layer" {
  var shared = on_glass([layer(fluoride, 50.0), layer(fluoride, 50.0)]), apart = copy shared
  shared.materials[fluoride].shared_error.nm = 5.0
  for edit half in apart.layers { half.error.nm = 5.0 }

  (design, spread, expected) =
    each((shared, Spread.even, 0.605), (shared, Spread.bell, 0.933), (apart, Spread.even, 0.844))
  found = estimate_yield(design, [at_most(0.01435)], Plan { ..even(100_000), spread })
  expect found.yield.is_near(expected, 0.01)
}

test "each requirement counts its own failures, and a batch that fails two is lost once" {
  (dark, bright) = (at_most(0.029), Requirement { ..at_most(1.0), min_reflectance: 0.025 })
  found = estimate_yield(single_layer(50.0, 10.0), [dark, bright], even(100_000))
  failed = found.verdicts.map(verdict => verdict.failed_batches)
  expect (failed[0] - 28_100).abs() <= 1000 and (failed[1] - 22_500).abs() <= 1000
  expect failed[0] + failed[1] + found.good_batches == 100_000

  again = estimate_yield(single_layer(50.0, 10.0), [dark, bright, dark], even(100_000))
  expect again.verdicts == found.verdicts + [found.verdicts[0]]
  expect again.good_batches == found.good_batches
}

test "a design that fails can give good batches by luck" {
  found = estimate_yield(single_layer(50.0, 10.0), [at_most(0.025)], even(100_000))
  expect found.verdicts[0].status == :fails_as_designed and found.yield.is_near(0.225, 0.01)
  expect found.saved() == [(:material(fluoride), 0), (:layer(0), -found.good_batches)]

  worst = found.verdicts[0].worst
  expect worst.variation == :thinner(:layer(0)) and worst.reflectance.is_near(0.031211, 5e-7)
}

test "a batch is good exactly when its graph is 1e-9 inside the limit, to the last bit" (
  seed: Int,
  spread: Spread,
) {
  var design = on_glass(List.filled_by(9, at => layer(titania - at % 2, 30.0 + 11.0 * F64(at))))
  for edit each_layer in design.layers { each_layer.error.nm = 2.0 }
  design.materials[titania].shared_error.fraction = 0.03

  plan = Plan { batches: 1, seed, spread }
  reflectance = graphed(design, plan.batch(0))
  edge = reflectance + 1e-9
  for limit in [reflectance, edge.nextafter(0.0), edge, edge.nextafter(1.0)] {
    expect estimate_yield(design, [at_most(limit)], plan).good_batches
      == Int(limit - reflectance >= 1e-9)
  }
}

test "total reflection is right on a limit of 100%, so no batch is good" {
  var prism = Design { ..single_layer(100.0, 3.0), incident_medium: glass, substrate: air }
  prism.materials[glass].index = :constant(1.52)
  light = Light { ..head_on([550.0]), angles_deg: [45.0] }

  all = estimate_yield(prism, [Requirement { light, min_reflectance: 1.0 }], even(100))
  expect (all.yield, all.verdicts[0].status) == (0.0, :too_little_margin)

  nearly = estimate_yield(prism, [Requirement { light, min_reflectance: 0.999999 }], even(100))
  expect (nearly.yield, nearly.verdicts[0].status) == (1.0, :enough_margin)
}

test "an estimate repeats, and one more batch leaves the others as they were" {
  design = single_layer(100.0, 5.0, ThicknessError { fraction: 0.05 })
  plan = Plan { ..even(1000), seed: each(0..12) }
  found = estimate_yield(design, [at_most(0.01435)], plan)
  expect estimate_yield(design, [at_most(0.01435)], plan) == found

  is_good = 0.01435 - graphed(design, plan.batch(1000)) >= 1e-9
  longer = estimate_yield(design, [at_most(0.01435)], Plan { ..plan, batches: 1001 })
  expect longer.good_batches == found.good_batches + Int(is_good)
}

// Failures that a report doesn't see.

test "errors that pass one at a time can fail together" {
  design = single_layer(100.0, 5.0, ThicknessError { fraction: 0.05 })
  expect assess(design, [at_most(0.01435)]).has_enough_margin

  found = estimate_yield(design, [at_most(0.01435)], even(100_000))
  expect not found.has_enough_margin and found.verdicts[0].status == :too_little_margin
  expect found.yield.is_near(0.844, 0.01)

  worst = found.verdicts[0].worst
  expect worst.variation is :batch(_) and 0.01435 < worst.reflectance <= 0.014761

  lost = 100_000 - found.good_batches
  expect found.saved() == [(:layer(0), lost), (:material(fluoride), lost)]
}

test "batches find a failure inside an error's range" {
  design = single_layer(195.0, 10.0)
  expect assess(design, [at_most(0.0399)]).has_enough_margin

  found = estimate_yield(design, [at_most(0.0399)], even(100_000))
  expect found.verdicts[0].status == :too_little_margin and found.yield.is_near(0.599, 0.01)

  worst = found.verdicts[0].worst
  expect worst.reflectance.is_near(0.04, 5e-6)
  expect worst.variation is :batch(batch) and graphed(design, batch) == worst.reflectance
}

test "a rerun that fails leaves too little margin, though every batch is good" {
  // Only 199.6 to 200.4 nm fails, which no error reaches at an end of its range.
  design = single_layer(195.0, 10.0, ThicknessError { nm: 10.0 })
  found = List.filled_by(100, seed => estimate_yield(design, [at_most(0.039999)], Plan {
    ..even(1),
    seed,
  }))

  let_down = found.filter(one => one.good_batches == 1 and not one.has_enough_margin)
  expect let_down.size > 0
  for one in let_down {
    verdict = one.verdicts[0]
    expect (verdict.status, verdict.failed_batches) == (:too_little_margin, 0)
    expect verdict.worst.variation is :rerun(_)
  }
}

// A failure that an estimate doesn't see.

test "an estimate isn't a worst case, least of all with the bell spread" {
  thin = Layer { ..layer(fluoride, 25.0), error: ThicknessError { nm: 2.0 } }
  (spread, good_batches, status) =
    each((Spread.bell, 2000, Status.enough_margin), (Spread.even, 1998, Status.too_little_margin))
  plan = Plan { batches: 2000, seed: 1, spread }
  found = estimate_yield(on_glass(List.filled(4, thin)), [at_most(0.01435)], plan)
  expect (found.good_batches, found.verdicts[0].status) == (good_batches, status)
  expect found.has_enough_margin == (spread == :bell)

  // Each error is within its range, and together they fail.
  expect reflects(on_glass(List.filled(4, layer(fluoride, 27.0))), 552.0, 1.4528)
}

// Ties.

test "the only error saves every lost batch, and errors of no size follow it in order" {
  var design = on_glass([layer(fluoride, 50.0), layer(fluoride, 50.0)])
  design.materials[fluoride].shared_error.nm = 5.0

  found =
    estimate_yield(design, [at_most(0.01435)], Plan { ..even(100_000), spread: each(Spread.all) })
  lost = 100_000 - found.good_batches
  expect found.saved() == [(:material(fluoride), lost), (:layer(0), 0), (:layer(1), 0)]
}

test "a rerun without the only error ties with the design, however many layers round" (
  sizes: [u8; 6],
  is_shared: Bool,
) {
  // These add up to a whole number of half waves, so every other thickness reflects less.
  layers = sizes.map(size => layer(fluoride, 5.0 + F64(size) / 4.0))
  var design = on_glass(layers + [layer(fluoride, 600.0 - layers.sum(one => one.thickness_nm))])
  if is_shared {
    design.materials[fluoride].shared_error.nm = 2.0
  } else {
    design.layers[4].error.nm = 2.0
  }

  expect estimate_yield(design, [at_most(0.05)], even(3)).verdicts[0].worst.variation
    == :as_designed
}

test "ties go to the report, then the earliest batch, and then its reruns in order" {
  // Each error is one step between floats, so that many variations have the same thicknesses.
  seed = each(0..400)
  thick_nm = each(3e9 + F64(seed), 1e17 + 1e15 * F64(seed))
  error = ThicknessError { nm: thick_nm.nextafter(F64.infinity()) - thick_nm }
  var design = on_glass(List.filled(2, Layer { ..layer(fluoride, thick_nm), error }))
  design.materials[fluoride].shared_error = error
  errors = [Source.layer(0), Source.layer(1), Source.material(fluoride)]
  plan = Plan { ..even(40), seed }

  reported = assess(design, [at_most(0.05)]).verdicts[0].worst
  var expected = reported.variation, least = reported.margin
  for number in 0..plan.batches {
    batch = plan.batch(number)
    reruns = errors.map(without => Variation.rerun(Rerun { batch, without }))
    for variation in [Variation.batch(batch)] + reruns {
      stack = on_glass(variation.thicknesses_nm(design).map(nm => layer(fluoride, nm)))
      margin = 0.05 - spectrum(stack, head_on([552.0]))[0].reflectance
      if margin < least { (expected, least) = (variation, margin) }
    }
  }

  expect estimate_yield(design, [at_most(0.05)], plan).verdicts[0].worst.variation == expected
}
