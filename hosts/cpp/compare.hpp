// Checks the library's answers for a job against the reference.
#pragma once

#include <map>
#include <set>

#include "check.hpp"
#include "coating.hpp"
#include "jobs.hpp"
#include "reference.hpp"

using coating::items;
using reference::key_of;
using reference::SourceKey;
using reference::with_layers;

inline bool is_near(double a, double b) { return std::abs(a - b) <= 1e-11; }

inline void check_spectrum(const Job& job) {
  const auto points = coating::spectrum(job.design(), job.light());
  CHECK(points->size == job.band.wavelengths.size() * job.band.angles.size());

  const coating_Point* point = points->data;
  for (double angle : job.band.angles) {
    for (double wavelength : job.band.wavelengths) {
      CHECK(point->ray.wavelength_nm == wavelength && point->ray.angle_deg == angle);
      CHECK(point->ray.polarization == job.band.polarization);

      const double expected = reference::reflectance(job.design(), point->ray);
      CHECK(is_near(point->reflectance, expected));
      CHECK(is_near(point->transmittance, 1 - expected));
      point++;
    }
  }
}

// Returns the design's least margin by the reference, which the sample has to have found.
inline double check_is_worst(const coating_Sample& sample, const coating_Design& design,
                             const coating_Requirement& requirement) {
  CHECK(std::ranges::count(items(requirement.light.wavelengths_nm), sample.ray.wavelength_nm) > 0);
  CHECK(std::ranges::count(items(requirement.light.angles_deg), sample.ray.angle_deg) > 0);
  CHECK(sample.ray.polarization == requirement.light.polarization);

  const double least = reference::least_margin(design, requirement);
  CHECK(is_near(sample.reflectance, reference::reflectance(design, sample.ray)));
  CHECK(sample.margin == reference::margin(requirement, sample.reflectance));
  CHECK(is_near(sample.margin, least));
  return least;
}

// Returns the least margin that the error leaves, by the reference.
inline double check_both_ends(const coating_Sensitivity& sensitivity, coating_Design design,
                              const coating_Requirement& requirement) {
  const auto thinner = reference::varied(design, sensitivity.source, -1);
  const auto thicker = reference::varied(design, sensitivity.source, 1);
  design.layers = lend(thinner);
  const double left_if_thinner = check_is_worst(sensitivity.thinner, design, requirement);
  design.layers = lend(thicker);
  return std::min(left_if_thinner, check_is_worst(sensitivity.thicker, design, requirement));
}

// Returns each error's share of the margin.
inline std::map<SourceKey, double> check_verdict(const coating_Verdict& verdict, const Job& job,
                                                 const coating_Requirement& requirement) {
  const double designed = check_is_worst(verdict.as_designed, job.design(), requirement);
  double least = designed, previous_use = INFINITY;
  std::map<SourceKey, double> shares;

  for (const auto& sensitivity : items(verdict.sensitivities)) {
    const double left = check_both_ends(sensitivity, job.design(), requirement);
    CHECK(is_near(sensitivity.margin_used, designed - left));
    CHECK(sensitivity.margin_used <= previous_use);
    CHECK(designed < 0 || (sensitivity.share_of_margin > 1) == (left < 0));
    CHECK(shares.emplace(key_of(sensitivity.source), sensitivity.share_of_margin).second);
    previous_use = sensitivity.margin_used;
    least = std::min(least, left);
  }

  for (size_t at = 0; at < job.layers.size(); at++) {
    CHECK(shares.contains({coating_Source_layer, at}));
    CHECK(shares.contains({coating_Source_material, job.layers[at].material}));
  }

  CHECK(is_near(verdict.worst.margin, least));
  CHECK((verdict.status == coating_Status_fails_as_designed) == (designed < 0));
  CHECK((verdict.status == coating_Status_enough_margin) == (least >= 1e-9));
  return shares;
}

inline double most_reflected(const coating_Design& design, const Band& band) {
  return std::ranges::max(reference::reflectances(design, band.light()));
}

// The same, over the design and each of its errors at both ends, as a report tests them.
inline double most_reflected_with_one_error(const coating_Design& design, const Band& band) {
  double most = most_reflected(design, band);
  for (coating_Source error : reference::errors_of(design)) {
    for (int sign : {-1, 1}) {
      const auto layers = reference::varied(design, error, sign);
      most = std::max(most, most_reflected(with_layers(design, layers), band));
    }
  }

  return most;
}

// The limit stays under 1 even where all the light is reflected, since 0 to 1 would be refused.
inline coating_Requirement at_most(double limit, const Band& band) {
  return {band.light(), 0, std::min(limit, 0.999)};
}

// A lower limit that's a fifth under the least that the design reflects.
inline coating_Requirement nearly_as_bright(const coating_Design& design, const Band& band) {
  const double least = std::ranges::min(reference::reflectances(design, band.light()));

  // Two media of one material reflect nothing but rounding, and 0 to 1 would be refused.
  return {band.light(), least > 1e-16 ? least * 0.8 : 0.01, 1};
}

// Returns the statuses that came up, of an upper limit, a lower limit and a pair of limits.
inline std::set<coating_Status> check_report(const Job& job, const Band& dark, const Band& bright,
                                             const Band& gray) {
  // The first two limits are just clear of the design, where the errors decide the verdict.
  const std::vector<coating_Requirement> requirements = {
      at_most(most_reflected(job.design(), dark) + 0.01, dark),
      nearly_as_bright(job.design(), bright),
      {gray.light(), 0.02, 0.6},
  };

  const auto report = coating::assess(job.design(), requirements);
  CHECK(report->verdicts.size == requirements.size());

  std::set<coating_Status> statuses;
  std::vector<std::map<SourceKey, double>> shares;
  for (size_t at = 0; at < requirements.size(); at++) {
    shares.push_back(check_verdict(report->verdicts.data[at], job, requirements[at]));
    statuses.insert(report->verdicts.data[at].status);
  }

  const std::set<coating_Status> all_pass = {coating_Status_enough_margin};
  CHECK(report->has_enough_margin == (statuses == all_pass));

  std::set<SourceKey> ranked;
  double previous_share = INFINITY;
  for (const auto& risk : items(report->ranking)) {
    const SourceKey key = key_of(risk.sensitivity.source);
    const double share = risk.sensitivity.share_of_margin;
    CHECK(ranked.insert(key).second);
    CHECK(share == shares.at(risk.requirement).at(key) && share <= previous_share);
    for (const auto& others : shares) CHECK(share >= others.at(key));
    previous_share = share;
  }

  CHECK(ranked.size() == shares[0].size());
  return statuses;
}

// Returns the statuses that came up, of an upper limit and a lower one.
inline std::set<coating_Status> check_estimate(const Job& job, const Band& bright,
                                               coating_Plan plan) {
  // The first limit is just clear of the report's variations, where the batches decide the verdict.
  const std::vector<coating_Requirement> requirements = {
      at_most(most_reflected_with_one_error(job.design(), job.band) + 1e-6, job.band),
      nearly_as_bright(job.design(), bright),
  };

  const auto report = coating::assess(job.design(), requirements);
  const auto estimate = coating::estimate_yield(job.design(), requirements, plan);
  const reference::Recount recount(job.design(), requirements, plan);
  CHECK(estimate->good_batches == recount.good);
  CHECK(estimate->yield == double(recount.good) / plan.batches);

  std::vector<std::pair<int64_t, SourceKey>> expected, ranked;
  for (auto [key, good] : recount.good_without) expected.push_back({recount.good - good, key});
  std::ranges::sort(expected);
  for (auto [source, saved] : items(estimate->savings)) ranked.push_back({-saved, key_of(source)});
  CHECK(ranked == expected);

  CHECK(estimate->verdicts.size == requirements.size());
  std::set<coating_Status> statuses;
  for (size_t at = 0; at < requirements.size(); at++) {
    const coating_YieldVerdict& verdict = estimate->verdicts.data[at];
    const coating_Verdict& reported = report->verdicts.data[at];
    const double designed = reported.as_designed.margin;
    const double margin = std::min(reported.worst.margin, recount.least_margins[at]);
    const auto layers = reference::layers_of(job.design(), verdict.worst.variation);
    const coating_Design varied = with_layers(job.design(), layers);
    CHECK(is_near(check_is_worst(verdict.worst, varied, requirements[at]), margin));
    CHECK(verdict.failed_batches == recount.failed[at]);
    CHECK((verdict.status == coating_Status_enough_margin) == (margin >= 1e-9));
    CHECK((verdict.status == coating_Status_fails_as_designed) == (designed < 0));
    statuses.insert(verdict.status);
  }

  const std::set<coating_Status> all_pass = {coating_Status_enough_margin};
  CHECK(estimate->has_enough_margin == (statuses == all_pass));
  return statuses;
}

// The seed chooses the estimate's plan.
inline void check_every_call(const Job& job, const Band& bright, unsigned seed) {
  check_spectrum(job);
  check_report(job, job.band, bright, job.band);
  check_estimate(job, bright, {1 + seed % 5, seed, coating_Spread(seed % 2)});
}
