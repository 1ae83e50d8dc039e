// A customer's limits on reflection, and where a design comes closest to them.

import ./design { Design }
import ./light { Light, LitDesign, Ray }
import ./problem { Problem }
import ./variation { Trial, Variation, can_try }

// At each wavelength and angle of the light, the reflectance has to be within these limits. They're
// fractions, so 0.005 is 0.5%.
pub data Requirement {
  light: Light,
  // 0 if there's no lower limit.
  min_reflectance: F64 = 0.0,
  // 1 if there's no upper limit.
  max_reflectance: F64 = 1.0,
}

// How one variation of the design does at one wavelength and angle.
pub data Sample {
  variation: Variation,
  ray: Ray,
  reflectance: F64,
  // How far the reflectance is inside its nearer limit. It's negative outside the limits.
  margin: F64,
}

// A requirement that no design could fail is refused, since it's likely to be a slip, such as 1 for
// 1%, that would otherwise pass.
pub fn Requirement.validate(self, position: Int) fails Problem {
  (low, high) = (@min_reflectance, @max_reflectance)
  if not 0.0 <= low <= high <= 1.0 or (low == 0.0 and high == 1.0) { fail :bad_limits(position) }
  if @light.is_empty() { fail :no_samples(position) }
}

// No error can take a reflectance past 0 or 1, so being near those doesn't count.
fn Requirement.margin(self, reflectance: F64) -> F64 {
  (over_min, under_max) = (reflectance - @min_reflectance, @max_reflectance - reflectance)
  if @min_reflectance == 0.0 { return under_max }
  if @max_reflectance == 1.0 { return over_min }
  min(over_min, under_max)
}

fn Requirement.samples_at(self, ray: Ray, design: Design, trials: [Trial]) -> List<Sample>
    fails Problem {
  proved require can_try(design, trials)

  lit = LitDesign(design, ray)
  trials.map(trial => {
    reflectance = lit.split(trial.change).reflectance
    Sample { variation: trial.variation, ray, reflectance, margin: @margin(reflectance) }
  })
}

// Returns the sample with the least margin for each trial, or the first of several that tie.
pub fn Requirement.worst_samples(self, design: Design, trials: [Trial]) -> List<Sample>
    fails Problem {
  proved require can_try(design, trials), not @light.is_empty()
  claim if succeeds { result.size == trials.size }

  rays = @light.rays()
  var worst = @samples_at(rays[0], design, trials)
  for ray in rays[1..] {
    for at, sample in @samples_at(ray, design, trials) {
      if sample.margin < worst[at].margin { worst[at] = sample }
    }
  }

  worst
}
