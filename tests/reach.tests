// Where a measured material has an index, and where it's refused.

import ../coating { assess, batch_thicknesses, estimate_yield, spectrum }
import ../src/batch { Plan }
import ../src/design { Design, Material }
import ../src/problem { MissingIndex }
import ../src/requirement { Requirement }
import ../src/samples {
  air, at_most, bare, even, fluoride, glass, head_on, layer, measured, on_glass, single_layer,
  titania,
}
import ./helpers { no_index, reflects }

fn tantala(reach_nm: F64) -> Material {
  Material { index: measured([(400.0, 2.21), (550.0, 2.12), (700.0, 2.09)]), reach_nm }
}

fn crown(reach_nm: F64) -> Material {
  Material { index: measured([(400.0, 1.531), (550.0, 1.519), (700.0, 1.513)]), reach_nm }
}

// Its reach ends at 505.2 nm, but 515.2 less 10 rounds to a little more than that.
fn green_to_red() -> Material {
  Material { index: measured([(515.2, 2.14), (632.8, 2.10)]), reach_nm: 10.0 }
}

// These go 10 nm past each end of the measurements of crown and of tantala.
const wide_band_nm: List<F64> = [390.0, 550.0, 710.0]

fn coated_crown() -> Design {
  var design = single_layer(100.0, 5.0)
  design.materials[glass] = crown(reach_nm: 10.0)
  design
}

// Within a reach.

test "a reach changes nothing from the first measurement to the last" {
  (nm, percent) = each((400.0, 14.2089), (475.0, 13.5489), (700.0, 12.4433))
  design = bare(tantala(reach_nm: 20.0))
  expect reflects(design, nm, percent)
  expect spectrum(design, head_on([nm])) == spectrum(bare(tantala(reach_nm: 0.0)), head_on([nm]))
}

test "a reach does nothing to a constant index" {
  design = bare(Material { index: :constant(1.5), reach_nm: each(0.0, 50.0) })
  expect reflects(design, each(200.0, 5000.0), 4.0)
}

test "a material reaches past both ends of its measurements" {
  (nm, index, percent) =
    each((380.0, 2.222, 14.3844), (390.0, 2.216, 14.2967), (720.0, 2.086, 12.3842))
  design = bare(tantala(reach_nm: 20.0))
  expect design.index_of(glass, nm).is_near(index, 1e-15)
  expect reflects(design, nm, percent)
}

test "two close points set the slope that's continued" {
  close = measured([(400.0, 1.531), (699.9, 1.514), (700.0, 1.513)])
  expect reflects(bare(Material { index: close, reach_nm: 10.0 }), 710.0, 2.9294)

  apart = measured([(400.0, 1.531), (700.0, 1.513)])
  expect reflects(bare(Material { index: apart, reach_nm: 10.0 }), 710.0, 4.1595)
}

test "one laser line keeps its index on both sides" {
  design = bare(Material { index: measured([(633.0, 1.5)]), reach_nm: 1.0 })
  expect reflects(design, each(632.0, 632.8, 634.0), 4.0)
  expect spectrum(design, head_on([634.5])) fails problem and problem == no_index(glass, 634.5)
}

test "each material has its own reach" {
  var design = bare(crown(reach_nm: 10.0))
  design.layers.push(layer(design.materials.size, 100.0))
  design.materials.push(tantala(reach_nm: 20.0))
  expect reflects(design, 390.0, 9.3963)
  expect spectrum(design, head_on([385.0])) fails problem and problem == no_index(glass, 385.0)
}

test "the incident medium has a reach too" {
  design = Design { ..bare(tantala(reach_nm: 20.0)), incident_medium: glass, substrate: air }
  expect reflects(design, 380.0, 14.3844)
}

test "a band that's wider than the measurements gets a report and an estimate" {
  band = at_most(0.025, wide_band_nm)
  verdict = assess(coated_crown(), [band]).verdicts[0]
  (designed, worst) = (verdict.as_designed, verdict.worst)
  expect designed.ray.wavelength_nm == 390.0 and designed.reflectance.is_near(0.023940, 5e-7)
  expect verdict.status == :too_little_margin and worst.variation == :thicker(:layer(0))
  expect worst.ray.wavelength_nm == 390.0 and worst.reflectance.is_near(0.027504, 5e-7)

  plan = Plan { ..even(100_000), seed: each(-1, 7) }
  expect estimate_yield(coated_crown(), [band], plan).yield.is_near(0.650, 0.01)
}

// At its very end.

test "a reach includes its very end, however that rounds" {
  (point_nm, reach_nm, nm) =
    each((513.7, 10.0, 503.7), (515.2, 10.0, 505.2), (400.1, 0.2, 399.9), (632.8, 0.3, 633.1))
  expect reflects(bare(Material { index: measured([(point_nm, 1.5)]), reach_nm }), nm, 4.0)
}

test "a substrate and an incident medium both reach to the very end" {
  (incident_medium, substrate) = each((air, glass), (glass, air))
  expect reflects(Design { ..bare(green_to_red()), incident_medium, substrate }, 505.2, 13.2312)
}

test "a layer at the very end of its reach gets a spectrum, a report and an estimate" {
  var design = single_layer(100.0, 1.0)
  design.materials[fluoride] = green_to_red()
  expect reflects(design, 505.2, 9.5682)

  requirement = at_most(0.15, [505.2])
  report = assess(design, [requirement])
  worst = report.verdicts[0].worst
  expect report.has_enough_margin
  expect worst.variation == :thinner(:layer(0)) and worst.reflectance.is_near(0.101175, 5e-7)
  expect estimate_yield(design, [requirement], even(100)).yield == 1.0
}

// Refusals.

test "only the materials in use need an index at the wavelength" {
  expect spectrum(on_glass([layer(fluoride, 100.0)]), head_on([800.0])).size == 1
  expect spectrum(on_glass([layer(titania, 100.0)]), head_on([800.0])) fails :missing_index(
    MissingIndex { material: 3, .. }
  )
}

test "a wavelength beyond the reach is refused" {
  (reach_nm, nm) = each((20.0, 379.999), (20.0, 720.001), (0.0, 399.999), (0.0, 700.001))
  design = bare(tantala(reach_nm))
  expect spectrum(design, head_on([nm])) fails problem and problem == no_index(glass, nm)
}

test "a wavelength just past a reach is refused, and a reach of 0 continues nothing" {
  (point_nm, reach_nm, nm) = each(
    (513.7, 10.0, 503.699999),
    (632.8, 0.3, 633.100001),
    (632.8, 0.0, 632.8000000001),
    (632.8, -0.0, 632.7999999999),
  )

  design = bare(Material { index: measured([(point_nm, 1.5)]), reach_nm })
  expect spectrum(design, head_on([nm])) fails problem and problem == no_index(glass, nm)
}

test "a continued index gets no allowance for rounding" {
  design = bare(Material { index: measured([(400.0, 0.3), (410.0, 0.5)]), reach_nm: 10.0 })
  expect reflects(design, 391.0, 61.7347)

  // Here the line is at 0.1, which rounds to just under it.
  expect spectrum(design, head_on([390.0])) fails problem and problem == no_index(glass, 390.0)
}

test "an index that's continued below zero gets no verdict, and spoils no other wavelength" {
  material = each(air, glass, fluoride)
  var design = single_layer(100.0, 5.0)
  design.materials[material] = tantala(reach_nm: 1e6)
  expect assess(design, [at_most(0.025, wide_band_nm)]) succeeds

  far = Requirement { light: head_on([550.0, 20_000.0]), min_reflectance: 0.01 }
  refusal = no_index(material, 20_000.0)
  expect spectrum(design, far.light) fails of_spectrum and of_spectrum == refusal
  expect assess(design, [far]) fails of_report and of_report == refusal
  expect estimate_yield(design, [far], even(1)) fails of_estimate and of_estimate == refusal
}

test "every call refuses a bad reach, even of a material that nothing uses" {
  var design = coated_crown()
  design.materials.push(tantala(reach_nm: each(-1.0, F64.infinity(), F64.nan())))

  band = at_most(0.025, wide_band_nm)
  expect spectrum(design, band.light) fails :bad_reach(4)
  expect assess(design, [band]) fails :bad_reach(4)
  expect estimate_yield(design, [band], even(100_000)) fails :bad_reach(4)
  expect batch_thicknesses(design, even(1).batch(0)) fails :bad_reach(4)
}
