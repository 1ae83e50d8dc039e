part of variation

pub proof fn change_gives_variation(
  design: Design,
  variation: Variation,
  change: Change,
  ray: Ray,
) {
  require design.has_its_materials(), variation.is_made_by(design, change)

  spec changed = change.applied_to(films_of(design, variation.baseline(), ray))
  claim identical(
    split_of_films(design, changed, change.end(), ray),
    split_of(design, variation, ray),
  )

  // The two stacks have the same films, as well as the same seam.
  prove identical(changed, films_of(design, variation, ray))
}

proof fn no_batch_has_negative_thickness(design: Design, variation: Variation, at: Int) {
  require 0 <= at < design.layers.size

  spec applies = design_makes_sense(design) and variation is :batch(_) | :rerun(_)
  claim if applies { thickness_of(design, variation, at) >= 0.0 }

  if not applies { return }
  layer = design.layers[at]
  nm = layer.thickness_nm
  own = layer.error.nm_at(nm)
  shared = design.materials[layer.material].shared_error.nm_at(nm)
  match variation {
    :batch(batch) => no_settings_give_negative_thickness(
      nm,
      own,
      shared,
      batch.setting(:layer(at)),
      batch.setting(:material(layer.material)),
    )
    :rerun(rerun) => no_settings_give_negative_thickness(
      nm,
      own,
      shared,
      rerun.setting(:layer(at)),
      rerun.setting(:material(layer.material)),
    )
    else => {}
  }
}

proof fn no_settings_give_negative_thickness(
  nm: F64,
  own: F64,
  shared: F64,
  own_setting: F64,
  shared_setting: F64,
) {
  require nm.is_finite(), 0.0 <= own <= nm + 1e-9, 0.0 <= shared <= nm + 1e-9
  require -1.0 <= own_setting <= 1.0, -1.0 <= shared_setting <= 1.0
  claim max(nm + (own * own_setting + shared * shared_setting), 0.0) >= 0.0

  // Each term is finite, so their sum isn't NaN.
  prove nm + 1e-9 <= F64.max_value() + 1e-9
  prove -own <= own * own_setting <= own
  prove -shared <= shared * shared_setting <= shared
}
