import ./batch { max_batches }
import ./dispersion { max_index, min_index }

pub data MissingIndex { material: Int, wavelength_nm: F64 }
pub data Overflow { wavelength_nm: F64, angle_deg: F64 }

// Why a call was refused. Materials, layers and requirements are given by their positions, from 0.
pub type Problem =
  | bad_index(Int)
  | bad_shared_error(Int)
  | unknown_incident_medium
  | unknown_substrate
  | unknown_layer_material(Int)
  | bad_thickness(Int)
  | bad_layer_error(Int)
  | error_exceeds_thickness(Int)
  | no_requirements
  | bad_limits(Int)
  | no_samples(Int)
  | bad_wavelength(F64)
  | bad_angle(F64)
  // The wavelength is beyond the reach, or the index continued to it is under 0.1 or over 100.
  | missing_index(MissingIndex)
  // Floating point has no answer, for an absurd size or at the center of a very sharp resonance.
  | overflow(Overflow)
  // A layer's own and shared errors each fit, but a batch has both at once.
  | combined_errors_exceed_thickness(Int)
  | bad_batch_number(Int)
  | bad_batch_count(Int)
  | bad_reach(Int)

pub Problem is Shown {
  fn text(self) -> Text {
    match self {
      :bad_index(material) => "materials[{material}] needs an index from {min_index} to {max_index}, or some at rising wavelengths"
      :bad_shared_error(material) =>
        "materials[{material}] needs a finite shared error that isn't negative"
      :unknown_incident_medium => "the incident medium isn't one of the materials"
      :unknown_substrate => "the substrate isn't one of the materials"
      :unknown_layer_material(layer) => "layers[{layer}] isn't made of one of the materials"
      :bad_thickness(layer) => "layers[{layer}] needs a finite thickness that isn't negative"
      :bad_layer_error(layer) => "layers[{layer}] needs a finite error that isn't negative"
      :error_exceeds_thickness(layer) =>
        "layers[{layer}] is thinner than its own error or its material's shared one"
      :no_requirements => "there are no requirements"
      :bad_limits(at) =>
        "requirements[{at}] needs 0 <= min <= max <= 1, with min over 0 or max under 1"
      :no_samples(at) => "requirements[{at}] needs a wavelength and an angle"
      :bad_wavelength(nm) => "a wavelength of {nm} nm isn't positive and finite"
      :bad_angle(degrees) => "an angle of {degrees} degrees isn't at least 0 and under 90"
      :missing_index(at) => "materials[{at.material}] has no index at {at.wavelength_nm} nm"
      :overflow(at) => "the numbers are too large or small, or a resonance is too sharp, at {at.wavelength_nm} nm and {at.angle_deg} degrees"
      :combined_errors_exceed_thickness(layer) =>
        "layers[{layer}] is thinner than its own error and its material's shared one together"
      :bad_batch_number(number) => "a batch number of {number} isn't from 0 to {max_batches - 1}"
      :bad_batch_count(count) => "a count of {count} batches isn't from 1 to {max_batches}"
      :bad_reach(material) => "materials[{material}] needs a finite reach that isn't negative"
    }
  }
}
