part of outcome

proof fn worst_sample_decides(
  design: Design,
  requirement: Requirement,
  variation: Variation,
  sample: Sample,
) {
  require requirement.is_worst_sample(design, variation, sample)
  claim sample.has_room() == meets(design, variation, requirement)
}

proof fn rows_decide_each(
  rows: [List<Sample>],
  design: Design,
  requirements: [Requirement],
  variations: [Variation],
) {
  require rows.size == requirements.size
  require every row, samples in rows {
    are_worst_samples(samples, design, requirements[row], variations)
  }

  claim every at, variation in variations {
    meets_all(design, variation, requirements) == every samples in rows { samples[at].has_room() }
  }

  prove every at, variation in variations {
    meets_all(design, variation, requirements) == every samples in rows { samples[at].has_room() }
  } by {
    prove every row, samples in rows {
      samples[at].has_room() == meets(design, variation, requirements[row])
    } by {
      worst_sample_decides(design, requirements[row], variation, samples[at])
    }
  }
}

proof fn finding_is_true(
  finding: Finding,
  samples: [Sample],
  design: Design,
  requirement: Requirement,
  variations: [Variation],
  batch: Batch,
) {
  require are_worst_samples(samples, design, requirement, variations),
    is_whole_batch(variations, design, batch)
  require finding.is_met == samples[0].has_room()
  require any sample in samples { identical(sample, finding.worst) }
  require every sample in samples { finding.worst.margin <= sample.margin }
  claim finding.is_true(design, requirement, batch)

  prove every at, variation in variations {
    requirement.always_leaves(design, variation, finding.worst.margin)
  } by {
    leaves_less(requirement, design, samples[at], finding.worst.margin)
  }
}
