part of coating

// An estimate finds the very reflectances for a batch that a spectrum of its thicknesses has.
pub proof fn batch_is_as_graphed(design: Design, batch: Batch, graphed: Design, ray: Ray) {
  require design_makes_sense(graphed)
  require graphed.incident_medium == design.incident_medium, graphed.substrate == design.substrate
  require graphed.materials.size == design.materials.size, graphed.layers.size == design.layers.size
  require every at, material in graphed.materials {
    identical(material.index, design.materials[at].index)
      and identical(material.reach_nm, design.materials[at].reach_nm)
  }

  require every at, layer in graphed.layers {
    layer.material == design.layers[at].material
      and identical(layer.thickness_nm, thickness_of(design, :batch(batch), at))
  }

  claim identical(
    reflectance_of(design, :batch(batch), ray),
    reflectance_of(graphed, :as_designed, ray),
  )

  prove identical(films_of(design, :batch(batch), ray), films_of(graphed, :as_designed, ray))
  prove seam_of(design, :batch(batch)) == 0 and seam_of(graphed, :as_designed) == 0
}

// **One index.** Whatever a material's reach, a wavelength from its first measured point to its
// last has the same indexes available, and the same sample in every variation.
pub proof fn reach_changes_no_measured_sample(
  design: Design,
  other: Design,
  variation: Variation,
  ray: Ray,
) {
  require design_makes_sense(design), design_makes_sense(other)
  require identical(other, Design { ..design, materials: other.materials })
  require other.materials.size == design.materials.size
  require every at, material in design.materials {
    reach_nm = other.materials[at].reach_nm
    identical(other.materials[at], Material { ..material, reach_nm })
      and (identical(reach_nm, material.reach_nm) or is_given_at(material.index, ray.wavelength_nm))
  }

  claim every at in 0..design.materials.size {
    has_index(design, at, ray.wavelength_nm) == has_index(other, at, ray.wavelength_nm)
  }

  claim identical(split_of(design, variation, ray), split_of(other, variation, ray))

  prove every at in 0..design.materials.size {
    identical(
      design.materials[at].index.index_at(ray.wavelength_nm, design.materials[at].reach_nm),
      other.materials[at].index.index_at(ray.wavelength_nm, other.materials[at].reach_nm),
    )
  }

  prove every at in 0..design.layers.size {
    identical(thickness_of(design, variation, at), thickness_of(other, variation, at))
  }

  prove every at in 0..design.layers.size {
    identical(
      thickness_of(design, variation.baseline(), at),
      thickness_of(other, variation.baseline(), at),
    )
  }

  prove identical(films_of(design, variation, ray), films_of(other, variation, ray))
  prove seam_of(design, variation) == seam_of(other, variation)
}
