import ./samples { air, fluoride, glass, layer, on_glass, titania }

test "bare glass and a layer of no thickness are designs" {
  on_glass([]).validate()
  on_glass([layer(fluoride, 0.0)]).validate()
}

test "a material has to be one of the design's" {
  unknown = each(-1, 4, Int.max_value())
  bare = on_glass([])
  expect Design { ..bare, incident_medium: unknown }.validate() fails :unknown_incident_medium
  expect Design { ..bare, substrate: unknown }.validate() fails :unknown_substrate

  coated = on_glass([layer(fluoride, 1.0), layer(unknown, 1.0)])
  expect coated.validate() fails :unknown_layer_material(1)
}

test "a number that makes no sense is refused, with its position" {
  bad = each(-1.0, F64.nan(), F64.infinity())
  expect on_glass([layer(fluoride, 1.0), layer(fluoride, bad)]).validate() fails :bad_thickness(1)

  var design = on_glass([])
  design.materials[2].index = :constant(bad)
  expect design.validate() fails :bad_index(2)
}

test "an error that makes no sense is refused" {
  bad = each(-0.01, F64.nan(), F64.infinity())
  error = each(ThicknessError { nm: bad }, ThicknessError { fraction: bad })

  var design = on_glass([layer(fluoride, 100.0)])
  design.layers[0].error = error
  expect design.validate() fails :bad_layer_error(0)

  design.materials[fluoride].shared_error = error
  expect design.validate() fails :bad_shared_error(2)
}

test "an error may take a whole layer away, but no more" {
  var design = on_glass([layer(fluoride, 100.0), layer(fluoride, 8.0)])
  design.layers[1].error = ThicknessError { nm: 4.0, fraction: 0.5 }
  design.materials[fluoride].shared_error = ThicknessError { nm: 8.0 }
  design.validate()

  if each(true, false) {
    design.layers[1].error.nm += 0.01
  } else {
    design.materials[fluoride].shared_error.nm += 0.01
  }

  expect design.validate() fails :error_exceeds_thickness(1)
}

test "a layer's two errors share one allowance for rounding" {
  nm = each(0.0, 3.3, 100_000.0)
  var design = on_glass([layer(fluoride, nm)])
  design.layers[0].error.nm = nm + 1e-9
  design.validate()
  design.validate_combined_errors()

  design.materials[fluoride].shared_error.nm = 1e-10
  design.validate()
  expect design.validate_combined_errors() fails :combined_errors_exceed_thickness(0)
}

test "a reach may be any finite size but a negative one, whether or not it's needed" {
  material = each(air, glass, fluoride, titania)
  var design = on_glass([])
  design.materials[material].reach_nm = each(-0.0, 1e-300, F64.max_value())
  design.validate()

  design.materials[material].reach_nm = each(-1e-300, F64.nan(), F64.infinity())
  expect design.validate() fails :bad_reach(at) and at == material
}
