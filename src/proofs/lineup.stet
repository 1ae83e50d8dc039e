part of lineup

proof fn design_again_has_its_sample(
  design: Design,
  requirement: Requirement,
  variation: Variation,
  as_designed: Sample,
) {
  require requirement.is_worst_sample(design, :as_designed, as_designed)
  claim if is_design_again(design, variation) {
    requirement.is_worst_sample(design, variation, Sample { ..as_designed, variation })
  }

  if not is_design_again(design, variation) { return }
  prove every ray: Ray {
    identical(reflectance_of(design, variation, ray), reflectance_of(design, :as_designed, ray))
  }
}
