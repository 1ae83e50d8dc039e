part of variation

pub proof fn change_gives_variation(
  design: Design,
  variation: Variation,
  change: Change,
  ray: Ray,
) {
  require design.has_its_materials(), variation.is_made_by(design, change)

  spec changed = change.applied_to(films_of(design, variation.baseline(), ray))
  claim identical(
    split_of_films(design, changed, change.end(), ray),
    split_of(design, variation, ray),
  )

  prove identical(changed, films_of(design, variation, ray))
}
