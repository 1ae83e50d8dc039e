// Bad light, requirements and plans, and the words that a refusal has. A reach, a thin layer and an
// overflow each have a file of their own.

import ../coating { assess, describe, estimate_yield, spectrum }
import ../src/design { Material, ThicknessError }
import ../src/light { Light }
import ../src/problem { Overflow, Problem }
import ../src/requirement { Requirement }
import ../src/samples { at_most, even, fluoride, glass, head_on, measured, on_glass, single_layer }
import ./helpers { no_index }

test "impossible light is refused" {
  wavelength = each(0.0, -550.0, F64.nan(), F64.infinity())
  expect spectrum(on_glass([]), head_on([550.0, wavelength])) fails :bad_wavelength(_)

  light = Light { ..head_on([550.0]), angles_deg: [0.0, each(-1.0, 90.0, F64.nan())] }
  expect spectrum(on_glass([]), light) fails :bad_angle(_)
}

test "nothing passes for lack of anything to test" {
  expect assess(on_glass([]), []) fails :no_requirements

  good = at_most(0.05, [500.0])
  light = each(head_on([]), Light { ..good.light, angles_deg: [] })
  expect assess(on_glass([]), [good, Requirement { ..good, light }]) fails :no_samples(1)
}

test "limits that are percentages, reversed, absent or not numbers are refused" {
  (min_reflectance, max_reflectance) =
    each((0.0, 1.5), (0.6, 0.4), (-0.1, 0.5), (0.0, 1.0), (F64.nan(), 0.5), (0.5, F64.nan()))
  requirement = Requirement { light: head_on([500.0]), min_reflectance, max_reflectance }
  expect assess(on_glass([]), [requirement]) fails :bad_limits(0)
}

test "an estimate refuses a bad count, and what a report refuses" {
  design = single_layer(10.0, 5.0, ThicknessError { nm: 5.0 })
  expect estimate_yield(design, [at_most(0.05)], even(1)).good_batches == 1

  plan = even(each(0, -1, 1_000_001))
  expect estimate_yield(design, [at_most(0.05)], plan) fails :bad_batch_count(_)
  expect estimate_yield(design, [], plan) fails :no_requirements
  expect estimate_yield(design, [at_most(0.05), at_most(5.0)], plan) fails :bad_limits(1)
}

test "of several faults, each is named once those before it are mended" {
  var design = single_layer(10.0, 6.0, ThicknessError { nm: 5.0 })
  design.materials[glass] = Material {
    index: measured([(400.0, 1.5), (700.0, 1.5)]),
    reach_nm: -1.0,
  }

  var requirements = [at_most(0.05, [800.0]), at_most(5.0, [550.0])]
  expect estimate_yield(design, requirements, even(0)) fails :bad_reach(1)

  design.materials[glass].reach_nm = 0.0
  expect estimate_yield(design, requirements, even(0)) fails :bad_limits(1)

  requirements[1].max_reflectance = 0.05
  expect estimate_yield(design, requirements, even(0)) fails problem
    and problem == no_index(glass, 800.0)

  requirements[0].light = head_on([550.0])
  expect estimate_yield(design, requirements, even(0)) fails :combined_errors_exceed_thickness(0)

  design.materials[fluoride].shared_error.nm = 4.0
  expect estimate_yield(design, requirements, even(0)) fails :bad_batch_count(0)
  expect estimate_yield(design, requirements, even(1)).yield == 1.0
}

test "a refusal's words say where to look, and for what" {
  (problem, start) = each(
    (Problem.bad_index(7), "materials[7] needs an index from 0.1 to 100"),
    (Problem.bad_shared_error(7), "materials[7] needs a finite shared error"),
    (Problem.bad_reach(7), "materials[7] needs a finite reach"),
    (Problem.unknown_incident_medium, "the incident medium isn't"),
    (Problem.unknown_substrate, "the substrate isn't"),
    (Problem.unknown_layer_material(7), "layers[7] isn't made of"),
    (Problem.bad_thickness(7), "layers[7] needs a finite thickness"),
    (Problem.bad_layer_error(7), "layers[7] needs a finite error"),
    (Problem.error_exceeds_thickness(7), "layers[7] is thinner than"),
    (Problem.no_requirements, "there are no requirements"),
    (Problem.bad_limits(7), "requirements[7] needs 0 <= min <= max <= 1"),
    (Problem.no_samples(7), "requirements[7] needs a wavelength and an angle"),
    (Problem.bad_wavelength(-5.0), "a wavelength of -5 nm"),
    (Problem.combined_errors_exceed_thickness(7), "layers[7] is thinner than its own error and"),
    (Problem.bad_batch_number(-1), "a batch number of -1 isn't from 0 to 999999"),
    (Problem.bad_batch_count(0), "a count of 0 batches isn't from 1 to 1000000"),
  )

  expect describe(problem).starts_with(start)
}

expect describe(:bad_angle(90.0)) == "an angle of 90 degrees isn't at least 0 and under 90"

expect describe(:overflow(Overflow { wavelength_nm: 550.0, angle_deg: 10.0 }))
  .ends_with("at 550 nm and 10 degrees")
