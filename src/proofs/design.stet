part of design

// **Right at a limit is within it.** Errors fit where the shop's own numbers say, however they
// round. No call refuses a layer as too thin if its errors fit.
pub proof fn errors_fit_as_typed(
  design: Design,
  layer: Layer,
  thickness: Billionths,
  own: TypedError,
  shared: TypedError,
) {
  require design.has_material(layer.material), layer.thickness_nm == typed(thickness)
  require own.is_given_as(layer.error)
  require shared.is_given_as(design.materials[layer.material].shared_error)

  spec larger = max(own.size_at(thickness), shared.size_at(thickness))
  spec both = own.size_at(thickness) + shared.size_at(thickness)
  spec room = thickness * 1_000_000_000
  claim if larger <= room { errors_fit(design, layer) }
  claim if both <= room { errors_fit_together(design, layer) }

  // Errors that are 2e-9 nm too large never fit.
  spec too_large = (thickness + 2) * 1_000_000_000
  claim if larger >= too_large { not errors_fit(design, layer) }
  claim if both >= too_large { not errors_fit_together(design, layer) }
}
