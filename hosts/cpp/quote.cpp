// A small quoting program. It asks whether two machines could each make a four-layer
// antireflection coating on crown glass.
#include <cinttypes>
#include <cstdio>

#include "coating.hpp"

using coating::items;
using coating::lend;

enum { air, crown, fluoride, tantala };
const char* const material_names[] = {"air", "crown glass", "MgF2", "Ta2O5"};

// A real program would read these from its material files.
const std::vector<coating_IndexPoint> crown_index = {{400, 1.531}, {550, 1.519}, {700, 1.513}};
const std::vector<coating_IndexPoint> tantala_index = {{400, 2.21}, {550, 2.12}, {700, 2.09}};

// Both machines get the same luck.
const coating_Plan plan = {.batches = 2000, .seed = 1, .spread = coating_Spread_even};

std::string name_of(coating_Source source) {
  if (source.kind == coating_Source_layer) return "layer " + std::to_string(source.layer + 1);
  return std::string("all ") + material_names[source.material];
}

std::string name_of(coating_Batch batch) { return "batch " + std::to_string(batch.number); }

std::string name_of(coating_Rerun rerun) {
  return name_of(rerun.batch) + " with no error in " + name_of(rerun.without);
}

std::string name_of(coating_Variation variation) {
  if (variation.kind == coating_Variation_thinner) return name_of(variation.thinner) + " too thin";
  if (variation.kind == coating_Variation_thicker) return name_of(variation.thicker) + " too thick";
  if (variation.kind == coating_Variation_batch) return name_of(variation.batch);
  if (variation.kind == coating_Variation_rerun) return name_of(variation.rerun);
  return "as designed";
}

const char* name_of(coating_Status status) {
  if (status == coating_Status_enough_margin) return "enough margin";
  return status == coating_Status_too_little_margin ? "TOO LITTLE MARGIN" : "FAILS AS DESIGNED";
}

void print(const coating_Sample& sample) {
  std::printf("    %.3f%% at %g nm and %g degrees, margin %+.3f%%: %s\n", 100 * sample.reflectance,
              sample.ray.wavelength_nm, sample.ray.angle_deg, 100 * sample.margin,
              name_of(sample.variation).c_str());
}

void print_yield(const coating_Estimate& estimate) {
  std::printf("  Yield: %.2f%%, or %.2f%% to be cautious\n", 100 * estimate.yield,
              100 * estimate.cautious_yield);

  const auto savings = items(estimate.savings);
  if (savings.empty() || savings[0].saved_batches <= 0) {
    std::puts("  Costliest error: none, since removing one would save no batches");
  } else {
    std::printf("  Costliest error: %s, which loses %" PRId64 " of %" PRId64 " batches\n",
                name_of(savings[0].source).c_str(), savings[0].saved_batches, plan.batches);
  }
}

void print(const coating_Report& report, const coating_Estimate& estimate,
           std::span<const coating_Requirement> requirements) {
  for (size_t at = 0; at < requirements.size(); at++) {
    const coating_YieldVerdict& verdict = estimate.verdicts.data[at];
    const double limit = requirements[at].max_reflectance;
    std::printf("  Reflects at most %g%%: %s\n", 100 * limit, name_of(verdict.status));
    print(report.verdicts.data[at].as_designed);
    print(verdict.worst);
  }

  std::puts("  Share of the margin that each error uses:");
  for (const coating_Risk& risk : items(report.ranking)) {
    std::printf("    %-10s %3.0f%%, against the %g%% limit\n",
                name_of(risk.sensitivity.source).c_str(), 100 * risk.sensitivity.share_of_margin,
                100 * requirements[risk.requirement].max_reflectance);
  }
}

void quote(const char* machine, coating_ThicknessError each, coating_ThicknessError shared) {
  const std::vector<coating_Material> materials = {
      {.index = {.kind = coating_Dispersion_constant, .constant = 1.0},
       .shared_error = {}, .reach_nm = 0},
      {.index = {.kind = coating_Dispersion_measured, .measured = lend(crown_index)},
       .shared_error = {}, .reach_nm = 0},
      {.index = {.kind = coating_Dispersion_constant, .constant = 1.38},
       .shared_error = shared, .reach_nm = 0},
      {.index = {.kind = coating_Dispersion_measured, .measured = lend(tantala_index)},
       .shared_error = shared, .reach_nm = 0},
  };

  const std::vector<coating_Layer> layers = {
      {.material = fluoride, .thickness_nm = 96, .error = each},
      {.material = tantala, .thickness_nm = 126, .error = each},
      {.material = fluoride, .thickness_nm = 35, .error = each},
      {.material = tantala, .thickness_nm = 15, .error = each},
  };

  const coating_Design design = {.materials = lend(materials),
                                 .incident_medium = air,
                                 .substrate = crown,
                                 .layers = lend(layers)};

  std::vector<double> visible;
  for (int nm = 430; nm <= 670; nm += 5) visible.push_back(nm);
  const std::vector<double> near_axis = {0, 10}, off_axis = {20, 30};

  auto at_most = [&](double limit, const std::vector<double>& angles) {
    const coating_Light light = {.wavelengths_nm = lend(visible),
                                 .angles_deg = lend(angles),
                                 .polarization = coating_Polarization_unpolarized};
    return coating_Requirement{.light = light, .min_reflectance = 0, .max_reflectance = limit};
  };

  const coating_Requirement requirements[] = {at_most(0.006, near_axis), at_most(0.012, off_axis)};
  const auto report = coating::assess(design, requirements);
  const auto estimate = coating::estimate_yield(design, requirements, plan);
  std::printf("%s: %s\n", machine, estimate->has_enough_margin ? "quote it" : "don't quote it");
  print_yield(*estimate);
  print(*report, *estimate, requirements);
}

int main() {
  try {
    quote("Old coater", {.nm = 2, .fraction = 0.01}, {.nm = 0, .fraction = 0.02});
    quote("New coater", {.nm = 0.5, .fraction = 0.002}, {.nm = 0, .fraction = 0.005});
  } catch (const std::exception& error) {
    std::fprintf(stderr, "can't quote: %s\n", error.what());
    return 1;
  }
}
