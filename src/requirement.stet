// A customer's limits on reflection, and where a design comes closest to them.

part proofs/requirement

import ./design { Design }
import ./light { Light, LitDesign, Ray, tolerance }
import ./model { reflectance_of }
import ./problem { Problem }
import ./sense {
  can_shine_on, has_indexes_at, has_samples, is_fault_at, is_fault_of_requirement,
  is_fault_of_sample, is_fault_of_testing, limits_make_sense,
}
import ./variation { Baseline, Trial, Variation, can_try, change_gives_variation }

// At each wavelength and angle of the light, the reflectance has to be within these limits. They're
// fractions, so 0.005 is 0.5%.
pub data Requirement {
  light: Light,
  // 0 if there's no lower limit.
  min_reflectance: F64 = 0.0,
  // 1 if there's no upper limit.
  max_reflectance: F64 = 1.0,
}

// How one variation of the design does at one wavelength and angle.
pub data Sample {
  variation: Variation,
  ray: Ray,
  reflectance: F64,
  // How far the reflectance is inside its nearer limit. It's negative outside the limits.
  margin: F64,
}

// A smaller margin might be nothing but rounding.
pub fn Sample.has_room(self) -> Bool { @margin >= tolerance }

pub spec fn Requirement.is_valid(self) -> Bool { limits_make_sense(self) and has_samples(@light) }

// A requirement that no design could fail is refused, since it's likely to be a slip, such as 1 for
// 1%, that would otherwise pass.
pub fn Requirement.validate(self, position: Int) fails Problem {
  claim succeeds == @is_valid()
  claim if fails problem { is_fault_of_requirement(problem, position, self) }

  (low, high) = (@min_reflectance, @max_reflectance)
  if not 0.0 <= low <= high <= 1.0 or (low == 0.0 and high == 1.0) { fail :bad_limits(position) }
  if @light.is_empty() { fail :no_samples(position) }
}

// No error can take a reflectance past 0 or 1, so being near those doesn't count.
pub fn Requirement.margin(self, reflectance: F64) -> F64 {
  spec is_sensible = 0.0 <= reflectance <= 1.0 and @is_valid()
  claim if is_sensible {
    (result >= 0.0) == (@min_reflectance <= reflectance <= @max_reflectance)
  }

  claim if is_sensible { result.is_finite() }
  claim if is_sensible {
    result == min(
      if @min_reflectance > 0.0 { reflectance - @min_reflectance } else { F64.infinity() },
      if @max_reflectance < 1.0 { @max_reflectance - reflectance } else { F64.infinity() },
    )
  }

  (over_min, under_max) = (reflectance - @min_reflectance, @max_reflectance - reflectance)
  if @min_reflectance == 0.0 { return under_max }
  if @max_reflectance == 1.0 { return over_min }
  min(over_min, under_max)
}

// Whether the sample is of this variation at one of the requirement's rays, with the right numbers.
pub spec fn Requirement.is_true_sample(
  self,
  design: Design,
  variation: Variation,
  sample: Sample,
) -> Bool {
  sample.variation == variation
    and @light.has(sample.ray)
    and identical(sample.reflectance, reflectance_of(design, variation, sample.ray))
    and 0.0 <= sample.reflectance <= 1.0
    and identical(sample.margin, @margin(sample.reflectance))
    and sample.margin.is_finite()
}

pub spec fn Requirement.leaves(
  self,
  design: Design,
  variation: Variation,
  ray: Ray,
  margin: F64,
) -> Bool {
  reflectance = reflectance_of(design, variation, ray)
  0.0 <= reflectance <= 1.0 and @margin(reflectance) >= margin
}

pub spec fn Requirement.always_leaves(
  self,
  design: Design,
  variation: Variation,
  margin: F64,
) -> Bool {
  every angle in @light.angles_deg {
    every wavelength in @light.wavelengths_nm {
      @leaves(design, variation, @light.ray(wavelength, angle), margin)
    }
  }
}

// Whether the sample is a real one of this variation, and none of its others has less margin.
pub spec fn Requirement.is_worst_sample(
  self,
  design: Design,
  variation: Variation,
  sample: Sample,
) -> Bool {
  opaque

  claim if result { sample.variation == variation and sample.margin.is_finite() }

  @is_true_sample(design, variation, sample) and @always_leaves(design, variation, sample.margin)
}

pub spec fn Requirement.is_met(self, design: Design, variation: Variation) -> Bool {
  every angle in @light.angles_deg {
    every wavelength in @light.wavelengths_nm {
      @min_reflectance
        <= reflectance_of(design, variation, @light.ray(wavelength, angle))
        <= @max_reflectance
    }
  }
}

fn Requirement.sample(self, variation: Variation, ray: Ray, reflectance: F64) -> Sample {
  Sample { variation, ray, reflectance, margin: @margin(reflectance) }
}

fn Requirement.reflectances_at(
  self,
  ray: Ray,
  design: Design,
  baseline: Baseline,
  trials: [Trial],
) -> List<F64> fails Problem {
  proved require can_try(design, baseline, trials), @light.has(ray)
  claim if succeeds { has_indexes_at(design, ray.wavelength_nm) }
  claim if fails problem {
    is_fault_of_testing(problem, design, baseline.scope(), @light)
  }

  claim if succeeds {
    result.size == trials.size and every at, reflectance in result {
      identical(reflectance, reflectance_of(design, trials[at].variation, ray))
        and 0.0 <= reflectance <= 1.0
    }
  }

  lit = LitDesign(design, baseline, ray)
  trials.map(trial => {
    proof change_gives_variation(design, trial.variation, trial.change, ray)
    lit.split(trial.change).reflectance
  })
}

// Returns the sample with the least margin for each trial, or the first of several that tie.
pub fn Requirement.worst_samples(
  self,
  design: Design,
  baseline: Baseline,
  trials: [Trial],
) -> List<Sample> fails Problem {
  proved require can_try(design, baseline, trials), @is_valid()
  claim if succeeds { can_shine_on(design, @light) }
  claim if fails problem {
    is_fault_of_testing(problem, design, baseline.scope(), @light)
  }

  claim if succeeds { result.size == trials.size }
  claim if succeeds {
    every at, sample in result { @is_worst_sample(design, trials[at].variation, sample) }
  }

  rays = @light.rays()
  first = @reflectances_at(rays[0], design, baseline, trials)
  var worst = List.filled_by(trials.size, at => @sample(trials[at].variation, rays[0], first[at]))
  for next in 1..rays.size {
    invariant every at, sample in worst { @is_true_sample(design, trials[at].variation, sample) }
    invariant every at, sample in worst {
      every done in 0..next {
        @leaves(design, trials[at].variation, rays[done], sample.margin)
      }
    }

    @keep_worse(edit worst, rays[next], @reflectances_at(rays[next], design, baseline, trials))
  }

  worst
}

// A sample is large, so one is only built when it's kept.
fn Requirement.keep_worse(self, edit worst: [Sample], ray: Ray, reflectances: [F64]) {
  require worst.size == reflectances.size
  claim every at, before in old worst {
    identical(
      worst[at],
      if @margin(reflectances[at]) < before.margin {
        @sample(before.variation, ray, reflectances[at])
      } else {
        before
      },
    )
  }

  for at, reflectance in reflectances {
    if @margin(reflectance) < worst[at].margin {
      worst[at] = @sample(worst[at].variation, ray, reflectance)
    }
  }
}
