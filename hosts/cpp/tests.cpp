// Tests the built library as a C++ program sees it.
#include <list>
#include <map>
#include <random>
#include <set>
#include <thread>

#include "check.hpp"
#include "coating.hpp"
#include "reference.hpp"

namespace {

using coating::items;
using coating::lend;
using coating::Refused;
using reference::key_of;
using reference::SourceKey;
using reference::with_layers;

bool is_near(double a, double b) { return std::abs(a - b) <= 1e-11; }

struct Random : std::mt19937 {
  using std::mt19937::mt19937;

  double between(double low, double high) { return low + (high - low) * (*this)() / 0x1p32; }
  size_t below(size_t count) { return (*this)() % count; }
};

// Owns the lists of some made-up light.
struct Band {
  std::vector<double> wavelengths, angles;
  coating_Polarization polarization;

  static Band draw(Random& random, size_t wavelength_count, size_t angle_count) {
    std::vector<double> wavelengths(wavelength_count), angles(angle_count);
    for (auto& wavelength : wavelengths) wavelength = random.between(350, 1600);
    for (auto& angle : angles) angle = random.between(0, 89.9);
    return {wavelengths, angles, coating_Polarization(random.below(3))};
  }

  coating_Light light() const { return {lend(wavelengths), lend(angles), polarization}; }
};

// A design and some light, made up from a seed. Any material may be the incident medium, so many
// of these have films or a substrate beyond the critical angle.
struct Job {
  Random random;
  std::vector<coating_Material> materials;
  std::list<std::vector<coating_IndexPoint>> measurements;
  int64_t incident_medium = 0, substrate = 1;
  std::vector<coating_Layer> layers;
  Band band;

  Job(unsigned seed, size_t layer_count, size_t wavelength_count, size_t angle_count)
      : random(seed), materials(5), layers(layer_count) {
    for (auto& material : materials) {
      material.index.constant = random.between(1.0, 2.6);
      material.shared_error = {.nm = random.between(0, 2), .fraction = random.between(0, 0.03)};
    }

    for (auto& layer : layers) {
      layer.material = random.below(materials.size());
      layer.thickness_nm = random.between(10, 300);
      layer.error = {.nm = random.between(0, 4), .fraction = random.between(0, 0.05)};
    }

    band = Band::draw(random, wavelength_count, angle_count);
  }

  // Gives most materials unevenly spaced measurements, and draws the two outer media again.
  void mix_materials() {
    for (auto& material : materials) {
      if (random.below(4) == 0) continue;

      auto& points = measurements.emplace_back();
      for (double nm = 350; nm < 1600; nm += random.between(10, 700)) {
        points.push_back({nm, random.between(1.0, 2.6)});
      }

      points.push_back({1600, random.between(1.0, 2.6)});
      material.index = {.kind = coating_Dispersion_measured, .measured = lend(points)};
    }

    incident_medium = random.below(materials.size());
    substrate = random.below(materials.size());
  }

  // Gives each material one to four points in the middle of the band, and a reach that covers the
  // rest of it. They slope gently enough that every continued index is one a material could have.
  void measure_narrowly() {
    for (auto& material : materials) {
      auto& points = measurements.emplace_back(1 + random.below(4));
      coating_IndexPoint next = {random.between(600, 900), random.between(1.3, 2.6)};
      for (auto& point : points) {
        point = next;
        const double step = random.between(10, 150);
        next = {point.wavelength_nm + step, point.index + step * random.between(-1e-3, 1e-3)};
      }

      material.index = {.kind = coating_Dispersion_measured, .measured = lend(points)};
      material.reach_nm = 1000;
    }
  }

  coating_Design design() const {
    return {lend(materials), incident_medium, substrate, lend(layers)};
  }

  coating_Light light() const { return band.light(); }
};

void check_spectrum(const Job& job) {
  const auto points = coating::spectrum(job.design(), job.light());
  CHECK(points->size == job.band.wavelengths.size() * job.band.angles.size());

  const coating_Point* point = points->data;
  for (double angle : job.band.angles) {
    for (double wavelength : job.band.wavelengths) {
      CHECK(point->ray.wavelength_nm == wavelength && point->ray.angle_deg == angle);
      CHECK(point->ray.polarization == job.band.polarization);

      const double expected = reference::reflectance(job.design(), point->ray);
      CHECK(is_near(point->reflectance, expected));
      CHECK(is_near(point->transmittance, 1 - expected));
      point++;
    }
  }
}

void spectra_match_the_reference() {
  for (unsigned seed = 0; seed < 1000; seed++) {
    Job job(seed, seed % 40, 5, 4);
    check_spectrum(job);
    job.mix_materials();
    check_spectrum(job);
  }
}

// Returns the design's least margin by the reference, which the sample has to have found.
double check_is_worst(const coating_Sample& sample, const coating_Design& design,
                      const coating_Requirement& requirement) {
  CHECK(std::ranges::count(items(requirement.light.wavelengths_nm), sample.ray.wavelength_nm) > 0);
  CHECK(std::ranges::count(items(requirement.light.angles_deg), sample.ray.angle_deg) > 0);
  CHECK(sample.ray.polarization == requirement.light.polarization);

  const double least = reference::least_margin(design, requirement);
  CHECK(is_near(sample.reflectance, reference::reflectance(design, sample.ray)));
  CHECK(sample.margin == reference::margin(requirement, sample.reflectance));
  CHECK(is_near(sample.margin, least));
  return least;
}

// Returns the least margin that the error leaves, by the reference.
double check_both_ends(const coating_Sensitivity& sensitivity, coating_Design design,
                       const coating_Requirement& requirement) {
  const auto thinner = reference::varied(design, sensitivity.source, -1);
  const auto thicker = reference::varied(design, sensitivity.source, 1);
  design.layers = lend(thinner);
  const double left_if_thinner = check_is_worst(sensitivity.thinner, design, requirement);
  design.layers = lend(thicker);
  return std::min(left_if_thinner, check_is_worst(sensitivity.thicker, design, requirement));
}

// Returns each error's share of the margin.
std::map<SourceKey, double> check_verdict(const coating_Verdict& verdict, const Job& job,
                                          const coating_Requirement& requirement) {
  const double designed = check_is_worst(verdict.as_designed, job.design(), requirement);
  double least = designed, previous_use = INFINITY;
  std::map<SourceKey, double> shares;

  for (const auto& sensitivity : items(verdict.sensitivities)) {
    const double left = check_both_ends(sensitivity, job.design(), requirement);
    CHECK(is_near(sensitivity.margin_used, designed - left));
    CHECK(sensitivity.margin_used <= previous_use);
    CHECK(designed < 0 || (sensitivity.share_of_margin > 1) == (left < 0));
    CHECK(shares.emplace(key_of(sensitivity.source), sensitivity.share_of_margin).second);
    previous_use = sensitivity.margin_used;
    least = std::min(least, left);
  }

  for (size_t at = 0; at < job.layers.size(); at++) {
    CHECK(shares.contains({coating_Source_layer, at}));
    CHECK(shares.contains({coating_Source_material, job.layers[at].material}));
  }

  CHECK(is_near(verdict.worst.margin, least));
  CHECK((verdict.status == coating_Status_fails_as_designed) == (designed < 0));
  CHECK((verdict.status == coating_Status_enough_margin) == (least >= 1e-9));
  return shares;
}

double most_reflected(const coating_Design& design, const Band& band) {
  return std::ranges::max(reference::reflectances(design, band.light()));
}

// The same, over the design and each of its errors at both ends, as a report tests them.
double most_reflected_with_one_error(const coating_Design& design, const Band& band) {
  double most = most_reflected(design, band);
  for (coating_Source error : reference::errors_of(design)) {
    for (int sign : {-1, 1}) {
      const auto layers = reference::varied(design, error, sign);
      most = std::max(most, most_reflected(with_layers(design, layers), band));
    }
  }

  return most;
}

// The limit stays under 1 even where all the light is reflected, since 0 to 1 would be refused.
coating_Requirement at_most(double limit, const Band& band) {
  return {band.light(), 0, std::min(limit, 0.999)};
}

// A lower limit that's a fifth under the least that the design reflects.
coating_Requirement nearly_as_bright(const coating_Design& design, const Band& band) {
  const double least = std::ranges::min(reference::reflectances(design, band.light()));

  // Two media of one material reflect nothing but rounding, and 0 to 1 would be refused.
  return {band.light(), least > 1e-16 ? least * 0.8 : 0.01, 1};
}

// Returns the statuses that came up, of an upper limit, a lower limit and a pair of limits.
std::set<coating_Status> check_report(const Job& job, const Band& dark, const Band& bright,
                                      const Band& gray) {
  // The first two limits are just clear of the design, where the errors decide the verdict.
  const std::vector<coating_Requirement> requirements = {
      at_most(most_reflected(job.design(), dark) + 0.01, dark),
      nearly_as_bright(job.design(), bright),
      {gray.light(), 0.02, 0.6},
  };

  const auto report = coating::assess(job.design(), requirements);
  CHECK(report->verdicts.size == requirements.size());

  std::set<coating_Status> statuses;
  std::vector<std::map<SourceKey, double>> shares;
  for (size_t at = 0; at < requirements.size(); at++) {
    shares.push_back(check_verdict(report->verdicts.data[at], job, requirements[at]));
    statuses.insert(report->verdicts.data[at].status);
  }

  const std::set<coating_Status> all_pass = {coating_Status_enough_margin};
  CHECK(report->has_enough_margin == (statuses == all_pass));

  std::set<SourceKey> ranked;
  double previous_share = INFINITY;
  for (const auto& risk : items(report->ranking)) {
    const SourceKey key = key_of(risk.sensitivity.source);
    const double share = risk.sensitivity.share_of_margin;
    CHECK(ranked.insert(key).second);
    CHECK(share == shares.at(risk.requirement).at(key) && share <= previous_share);
    for (const auto& others : shares) CHECK(share >= others.at(key));
    previous_share = share;
  }

  CHECK(ranked.size() == shares[0].size());
  return statuses;
}

void reports_match_the_reference() {
  std::set<coating_Status> statuses;
  for (unsigned seed = 0; seed < 300; seed++) {
    const Job job(seed, seed % 13, 3, 2);
    statuses.merge(check_report(job, job.band, job.band, job.band));
  }

  CHECK(statuses.size() == 3);
}

void reports_on_measured_materials_in_several_bands_match_the_reference() {
  std::set<coating_Status> statuses;
  int passes = 0;
  for (unsigned seed = 0; seed < 600; seed++) {
    Job job(seed, seed % 13, 3, 2);
    job.mix_materials();
    const Band bright = Band::draw(job.random, 2, 3), gray = Band::draw(job.random, 1, 1);
    auto found = check_report(job, job.band, bright, gray);
    passes += found == std::set<coating_Status>{coating_Status_enough_margin};
    statuses.merge(found);
  }

  CHECK(statuses.size() == 3 && passes > 0);
}

// Returns the statuses that came up, of an upper limit and a lower one.
std::set<coating_Status> check_estimate(const Job& job, const Band& bright, coating_Plan plan) {
  // The first limit is just clear of the report's variations, where the batches decide the verdict.
  const std::vector<coating_Requirement> requirements = {
      at_most(most_reflected_with_one_error(job.design(), job.band) + 1e-6, job.band),
      nearly_as_bright(job.design(), bright),
  };

  const auto report = coating::assess(job.design(), requirements);
  const auto estimate = coating::estimate_yield(job.design(), requirements, plan);
  const reference::Recount recount(job.design(), requirements, plan);
  CHECK(estimate->good_batches == recount.good);
  CHECK(estimate->yield == double(recount.good) / plan.batches);

  std::vector<std::pair<int64_t, SourceKey>> expected, ranked;
  for (auto [key, good] : recount.good_without) expected.push_back({recount.good - good, key});
  std::ranges::sort(expected);
  for (auto [source, saved] : items(estimate->savings)) ranked.push_back({-saved, key_of(source)});
  CHECK(ranked == expected);

  CHECK(estimate->verdicts.size == requirements.size());
  std::set<coating_Status> statuses;
  for (size_t at = 0; at < requirements.size(); at++) {
    const coating_YieldVerdict& verdict = estimate->verdicts.data[at];
    const coating_Verdict& reported = report->verdicts.data[at];
    const double designed = reported.as_designed.margin;
    const double margin = std::min(reported.worst.margin, recount.least_margins[at]);
    const auto layers = reference::layers_of(job.design(), verdict.worst.variation);
    const coating_Design varied = with_layers(job.design(), layers);
    CHECK(is_near(check_is_worst(verdict.worst, varied, requirements[at]), margin));
    CHECK(verdict.failed_batches == recount.failed[at]);
    CHECK((verdict.status == coating_Status_enough_margin) == (margin >= 1e-9));
    CHECK((verdict.status == coating_Status_fails_as_designed) == (designed < 0));
    statuses.insert(verdict.status);
  }

  const std::set<coating_Status> all_pass = {coating_Status_enough_margin};
  CHECK(estimate->has_enough_margin == (statuses == all_pass));
  return statuses;
}

// The seed chooses the estimate's plan.
void check_every_call(const Job& job, const Band& bright, unsigned seed) {
  check_spectrum(job);
  check_report(job, job.band, bright, job.band);
  check_estimate(job, bright, {1 + seed % 5, seed, coating_Spread(seed % 2)});
}

void estimates_match_the_reference() {
  std::set<coating_Status> statuses;
  for (unsigned seed = 0; seed < 200; seed++) {
    Job job(seed, seed % 9, 2, 2);
    if (seed % 4 < 2) job.mix_materials();
    const coating_Plan plan = {1 + seed % 25, seed, coating_Spread(seed % 2)};
    statuses.merge(check_estimate(job, Band::draw(job.random, 2, 1), plan));
  }

  CHECK(statuses.size() == 3);
}

void continued_indexes_match_the_reference_in_every_call() {
  for (unsigned seed = 0; seed < 200; seed++) {
    Job job(seed, seed % 9, 4, 2);
    job.measure_narrowly();
    check_every_call(job, Band::draw(job.random, 2, 1), seed);
  }
}

void the_very_ends_of_a_reach_match_the_reference_in_every_call() {
  for (unsigned seed = 0; seed < 200; seed++) {
    Job job(seed, seed % 9, 2, 2);

    // These are in tenths of a nanometer, so that the ends are exact.
    const size_t first = 4000 + job.random.below(3000), last = first + 1000;
    const size_t reach = 1 + job.random.below(200);
    const std::vector<coating_IndexPoint> points = {{first / 10.0, 2.14}, {last / 10.0, 2.1}};
    job.materials[seed % 5].index = {.kind = coating_Dispersion_measured, .measured = lend(points)};
    job.materials[seed % 5].reach_nm = reach / 10.0;
    job.band.wavelengths = {(first - reach) / 10.0, (last + reach) / 10.0};

    check_every_call(job, job.band, seed);
  }
}

void errors_that_just_fit_match_the_reference_in_every_call() {
  for (unsigned seed = 0; seed < 200; seed++) {
    Job job(seed, 1 + seed % 8, 2, 2);

    // These are in tenths of a nanometer, so that the sums are exact.
    const size_t shared = job.random.below(500);
    for (auto& material : job.materials) material.shared_error = {shared / 10.0, 0};
    for (auto& layer : job.layers) {
      const size_t own = job.random.below(500);
      layer.thickness_nm = (own + shared) / 10.0;
      layer.error = {own / 10.0, 0};
    }

    // This layer's error is all allowance, so half of its batches would be below 0.
    job.layers.push_back({int64_t(job.materials.size()), 0, {1e-9, 0}});
    job.materials.emplace_back().index.constant = 20;

    check_every_call(job, job.band, seed);
  }
}

// This would take minutes if each variation multiplied the whole stack again.
void check_thousand_layers(const Job& job) {
  const coating_Requirement requirements[] = {{job.light(), 0.5, 1}};
  const auto report = coating::assess(job.design(), requirements);
  CHECK(report->ranking.size == 1005);

  for (const auto& risk : items(report->ranking).first(20)) {
    const auto layers = reference::varied(job.design(), risk.sensitivity.source, 1);
    const coating_Design design = with_layers(job.design(), layers);
    const coating_Sample& sample = risk.sensitivity.thicker;
    const double expected = reference::reflectance(design, sample.ray);

    // On a sharp resonance, the wavelength's own last bit is worth more than 1e-11.
    coating_Ray next = sample.ray;
    next.wavelength_nm = std::nextafter(next.wavelength_nm, 1e9);
    const double last_bit = std::abs(reference::reflectance(design, next) - expected);
    CHECK(std::abs(sample.reflectance - expected) <= std::max(1e-11, last_bit));
  }
}

void a_thousand_faint_layers_are_assessed() {
  Job job(2, 1000, 400, 5);
  for (size_t at = 0; at < job.materials.size(); at++) {
    job.materials[at].index.constant = 1.5 + 0.01 * at;
  }

  check_thousand_layers(job);
}

// Among this job's four million samples are some that land on very sharp resonances.
void a_thousand_strong_layers_are_assessed() {
  Job job(3, 1000, 400, 5);
  job.materials[0].index.constant = 1;
  job.band.polarization = coating_Polarization_unpolarized;
  check_thousand_layers(job);
}

void threads_can_share_a_design() {
  const Job job(1, 10, 20, 3);
  std::vector<std::jthread> threads;
  for (int count = 0; count < 4; count++) {
    threads.emplace_back([&] { check_report(job, job.band, job.band, job.band); });
    threads.emplace_back([&] { check_estimate(job, job.band, {5, 1, coating_Spread_bell}); });
  }
}

void a_result_outlives_its_thread_and_a_later_call_that_stops() {
  Job job(1, 10, 20, 3);
  const coating_Requirement requirements[] = {{job.light(), 0, 0.5}};
  coating::Owned<coating_Report> report;
  std::jthread([&] {
    report = coating::assess(job.design(), requirements);
    check_throws<std::runtime_error>([&] { coating::describe({.kind = 99, .bad_index = 0}); });
  }).join();

  check_verdict(report->verdicts.data[0], job, requirements[0]);
}

void a_refusal_is_an_exception_that_says_why() {
  const std::vector<coating_IndexPoint> visible = {{400, 1.47}, {700, 1.45}};
  Job job(0, 0, 0, 1);
  job.materials[1].index = {.kind = coating_Dispersion_measured, .measured = lend(visible)};
  job.band.wavelengths = {550, 1064};

  const auto refused = check_throws<Refused>([&] { coating::spectrum(job.design(), job.light()); });
  CHECK(refused.problem.kind == coating_Problem_missing_index);
  CHECK(refused.problem.missing_index.material == 1);
  CHECK(std::string(refused.what()) == "materials[1] has no index at 1064 nm");
}

void a_bad_reach_is_refused_though_its_material_is_constant_and_unused() {
  Job job(0, 0, 1, 1);
  job.materials[4].reach_nm = NAN;

  const auto refused = check_throws<Refused>([&] { coating::spectrum(job.design(), job.light()); });
  CHECK(refused.problem.kind == coating_Problem_bad_reach && refused.problem.bad_reach == 4);
  CHECK(std::string(refused.what()) == "materials[4] needs a finite reach that isn't negative");
}

void one_bad_requirement_refuses_the_whole_report() {
  const Job job(0, 3, 2, 2);
  const Band sideways = {{550}, {0, 90}, coating_Polarization_s};
  const coating_Requirement requirements[] = {{job.light(), 0, 0.5}, {sideways.light(), 0, 0.5}};

  const auto refused = check_throws<Refused>([&] { coating::assess(job.design(), requirements); });
  CHECK(refused.problem.kind == coating_Problem_bad_angle && refused.problem.bad_angle == 90);
}

// Without its `kind`, an index is a constant, made of the bits of the measurements' address.
void measurements_without_their_kind_are_refused() {
  const std::vector<coating_IndexPoint> glass = {{400, 1.53}, {700, 1.51}};
  Job job(0, 0, 0, 0);
  job.materials[job.substrate].index.measured = lend(glass);
  job.band = {{550}, {45}, coating_Polarization_s};
  const coating_Requirement mirror[] = {{job.light(), 0.99, 1}};

  const auto refused = check_throws<Refused>([&] { coating::assess(job.design(), mirror); });
  CHECK(refused.problem.kind == coating_Problem_bad_index);
  CHECK(refused.problem.bad_index == job.substrate);
}

void an_unknown_kind_of_index_does_not_abort() {
  Job job(0, 1, 1, 1);
  const coating_Requirement requirements[] = {{job.light(), 0, 0.5}};
  job.materials[4].index.kind = 7;

  check_throws<std::runtime_error>([&] { coating::assess(job.design(), requirements); });
  job.materials[4].index.kind = coating_Dispersion_constant;
  CHECK(coating::assess(job.design(), requirements)->verdicts.size == 1);
}

void an_unknown_polarization_does_not_abort() {
  Job job(0, 1, 1, 1);
  job.band.polarization = 7;

  check_throws<std::runtime_error>([&] { coating::spectrum(job.design(), job.light()); });
  job.band.polarization = coating_Polarization_s;
  CHECK(coating::spectrum(job.design(), job.light())->size == 1);
}

void an_unknown_spread_does_not_abort() {
  const Job job(0, 1, 1, 1);
  const coating_Requirement requirements[] = {{job.light(), 0, 0.5}};

  check_throws<std::runtime_error>([&] {
    coating::estimate_yield(job.design(), requirements, {.batches = 1, .seed = 0, .spread = 7});
  });

  check_throws<std::runtime_error>([&] {
    coating::batch_thicknesses(job.design(), {.number = 0, .seed = 0, .spread = 7});
  });
}

void an_unknown_kind_of_problem_does_not_abort() {
  check_throws<std::runtime_error>([&] { coating::describe({.kind = 99, .bad_index = 0}); });
  const coating_Problem known = {.kind = coating_Problem_no_requirements, .bad_index = 0};
  CHECK(coating::describe(known) == "there are no requirements");
}

}  // namespace

int main() {
  spectra_match_the_reference();
  reports_match_the_reference();
  reports_on_measured_materials_in_several_bands_match_the_reference();
  estimates_match_the_reference();
  continued_indexes_match_the_reference_in_every_call();
  the_very_ends_of_a_reach_match_the_reference_in_every_call();
  errors_that_just_fit_match_the_reference_in_every_call();
  a_thousand_faint_layers_are_assessed();
  a_thousand_strong_layers_are_assessed();
  threads_can_share_a_design();
  a_result_outlives_its_thread_and_a_later_call_that_stops();
  a_refusal_is_an_exception_that_says_why();
  a_bad_reach_is_refused_though_its_material_is_constant_and_unused();
  one_bad_requirement_refuses_the_whole_report();
  measurements_without_their_kind_are_refused();
  an_unknown_kind_of_index_does_not_abort();
  an_unknown_polarization_does_not_abort();
  an_unknown_spread_does_not_abort();
  an_unknown_kind_of_problem_does_not_abort();
}
