// Lines up a batch and its reruns, and finds the worst sample of each.

part proofs/lineup

import ./batch { Batch, Rerun }
import ./design { Design }
import ./light { Ray }
import ./model { is_design_again, reflectance_of }
import ./problem { Problem }
import ./requirement { Requirement, Sample }
import ./scope { Scope }
import ./sense { design_makes_sense, is_fault_of_testing }
import ./variation { Baseline, Source, Trial, Variation, can_try, has_each_error_once }

// Where a variation's worst sample comes from.
type Entry =
  // The trial at this position.
  | trial(Int)
  // The design, since this rerun has the design's thicknesses, as one without the only error does.
  // A trial from its batch would round differently, and could win what should be a tie.
  | design_again(Variation)

// The batch and then its reruns, with an entry for each, and a trial for each that needs one.
pub type Lineup {
  pub readonly variations: ProofOnly<List<Variation>>,
  pub readonly baseline: Baseline,
  entries: List<Entry>,
  trials: List<Trial>,
}

pub spec fn Lineup.is_ready(self, design: Design) -> Bool {
  can_try(design, @baseline, @trials)
    and @entries.size == @variations.size
    and every at, entry in @entries { entry.stands_for(@variations[at], design, @trials) }
}

spec fn Entry.stands_for(self, variation: Variation, design: Design, trials: [Trial]) -> Bool {
  match self {
    :trial(at) => 0 <= at < trials.size and trials[at].variation == variation
    :design_again(rerun) => rerun == variation and is_design_again(design, rerun)
  }
}

// Whether these are the batch, and then all of its reruns.
pub spec fn is_whole_batch(variations: [Variation], design: Design, batch: Batch) -> Bool {
  variations.size > 0 and variations[0] == :batch(batch) and every variation: Variation {
    variations.has(variation) == Scope.batch(batch).has(design, variation)
  }
}

pub fn Lineup.new(design: Design, batch: Batch, errors: [Source]) -> Lineup {
  proved require design_makes_sense(design), has_each_error_once(errors, design)
  claim result.is_ready(design) and result.baseline.variation == :batch(batch)
  claim is_whole_batch(result.variations, design, batch)
  claim result.variations.size == 1 + errors.size and every at, without in errors {
    result.variations[1 + at] == :rerun(Rerun { batch, without })
  }

  spec variations =
    [Variation.batch(batch)] + errors.map(without => Variation.rerun(Rerun { batch, without }))
  var entries = List<Entry>(), trials = List<Trial>()
  entries.reserve(1 + errors.size)
  trials.reserve(1 + errors.size)

  baseline = Baseline(design, :batch(batch))
  entries.push(:trial(0))
  trials.push(Trial(design, baseline, :batch(batch), baseline.thicknesses_nm))

  for next, without in errors {
    invariant can_try(design, baseline, trials) and entries.size == 1 + next
    invariant every at, entry in entries { entry.stands_for(variations[at], design, trials) }

    rerun = Variation.rerun(Rerun { batch, without })
    thicknesses_nm = baseline.thicknesses_in(design, rerun)

    // This is the variation that the next entry stands for.
    prove variations[1 + next] == rerun

    // The code's test is the model's. Without this step, the invariant takes a long search.
    prove are_as_designed(thicknesses_nm, design) == is_design_again(design, rerun)

    if are_as_designed(thicknesses_nm, design) {
      entries.push(:design_again(rerun))
    } else {
      entries.push(:trial(trials.size))
      trials.push(Trial(design, baseline, rerun, thicknesses_nm))
    }
  }

  Lineup { variations: proof_only(variations), baseline, entries, trials }
}

fn are_as_designed(thicknesses_nm: [F64], design: Design) -> Bool {
  proved require thicknesses_nm.size == design.layers.size

  every at, layer in design.layers { thicknesses_nm[at] == layer.thickness_nm }
}

pub spec fn are_worst_samples(
  samples: [Sample],
  design: Design,
  requirement: Requirement,
  variations: [Variation],
) -> Bool {
  samples.size == variations.size
    and every at, sample in samples { requirement.is_worst_sample(design, variations[at], sample) }
}

pub fn Lineup.worst_samples(
  self,
  design: Design,
  requirement: Requirement,
  as_designed: Sample,
) -> List<Sample> fails Problem {
  proved require @is_ready(design), requirement.is_valid()
  proved require requirement.is_worst_sample(design, :as_designed, as_designed)
  claim if fails problem {
    is_fault_of_testing(problem, design, @baseline.scope(), requirement.light)
  }

  claim if succeeds { are_worst_samples(result, design, requirement, @variations) }

  tried = requirement.worst_samples(design, @baseline, @trials)
  @entries.map(entry => match entry {
    :trial(at) => tried[at]
    :design_again(variation) => {
      proof design_again_has_its_sample(design, requirement, variation, as_designed)
      Sample { ..as_designed, variation }
    }
  })
}
