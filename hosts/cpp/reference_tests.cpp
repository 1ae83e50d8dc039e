// Compares the built library with the reference, on jobs of many kinds.
#include "check.hpp"
#include "coating.hpp"
#include "compare.hpp"
#include "jobs.hpp"
#include "reference.hpp"

namespace {

void spectra_match_the_reference() {
  for (unsigned seed = 0; seed < 1000; seed++) {
    Job job(seed, seed % 40, 5, 4);
    check_spectrum(job);
    job.mix_materials();
    check_spectrum(job);
  }
}

void reports_match_the_reference() {
  std::set<coating_Status> statuses;
  for (unsigned seed = 0; seed < 300; seed++) {
    const Job job(seed, seed % 13, 3, 2);
    statuses.merge(check_report(job, job.band, job.band, job.band));
  }

  CHECK(statuses.size() == 3);
}

void reports_on_measured_materials_in_several_bands_match_the_reference() {
  std::set<coating_Status> statuses;
  int passes = 0;
  for (unsigned seed = 0; seed < 600; seed++) {
    Job job(seed, seed % 13, 3, 2);
    job.mix_materials();
    const Band bright = Band::draw(job.random, 2, 3), gray = Band::draw(job.random, 1, 1);
    auto found = check_report(job, job.band, bright, gray);
    passes += found == std::set<coating_Status>{coating_Status_enough_margin};
    statuses.merge(found);
  }

  CHECK(statuses.size() == 3 && passes > 0);
}

void estimates_match_the_reference() {
  std::set<coating_Status> statuses;
  for (unsigned seed = 0; seed < 200; seed++) {
    Job job(seed, seed % 9, 2, 2);
    if (seed % 4 < 2) job.mix_materials();
    const coating_Plan plan = {1 + seed % 25, seed, coating_Spread(seed % 2)};
    statuses.merge(check_estimate(job, Band::draw(job.random, 2, 1), plan));
  }

  CHECK(statuses.size() == 3);
}

void continued_indexes_match_the_reference_in_every_call() {
  for (unsigned seed = 0; seed < 200; seed++) {
    Job job(seed, seed % 9, 4, 2);
    job.measure_narrowly();
    check_every_call(job, Band::draw(job.random, 2, 1), seed);
  }
}

void the_very_ends_of_a_reach_match_the_reference_in_every_call() {
  for (unsigned seed = 0; seed < 200; seed++) {
    Job job(seed, seed % 9, 2, 2);

    // These are in tenths of a nanometer, so that the ends are exact.
    const size_t first = 4000 + job.random.below(3000), last = first + 1000;
    const size_t reach = 1 + job.random.below(200);
    const std::vector<coating_IndexPoint> points = {{first / 10.0, 2.14}, {last / 10.0, 2.1}};
    job.materials[seed % 5].index = {.kind = coating_Dispersion_measured, .measured = lend(points)};
    job.materials[seed % 5].reach_nm = reach / 10.0;
    job.band.wavelengths = {(first - reach) / 10.0, (last + reach) / 10.0};

    check_every_call(job, job.band, seed);
  }
}

void errors_that_just_fit_match_the_reference_in_every_call() {
  for (unsigned seed = 0; seed < 200; seed++) {
    Job job(seed, 1 + seed % 8, 2, 2);

    // These are in tenths of a nanometer, so that the sums are exact.
    const size_t shared = job.random.below(500);
    for (auto& material : job.materials) material.shared_error = {shared / 10.0, 0};
    for (auto& layer : job.layers) {
      const size_t own = job.random.below(500);
      layer.thickness_nm = (own + shared) / 10.0;
      layer.error = {own / 10.0, 0};
    }

    // This layer's error is all allowance, so half of its batches would be below 0.
    job.layers.push_back({int64_t(job.materials.size()), 0, {1e-9, 0}});
    job.materials.emplace_back().index.constant = 20;

    check_every_call(job, job.band, seed);
  }
}

// This would take minutes if each variation multiplied the whole stack again.
void check_thousand_layers(const Job& job) {
  const coating_Requirement requirements[] = {{job.light(), 0.5, 1}};
  const auto report = coating::assess(job.design(), requirements);
  CHECK(report->ranking.size == 1005);

  for (const auto& risk : items(report->ranking).first(20)) {
    const auto layers = reference::varied(job.design(), risk.sensitivity.source, 1);
    const coating_Design design = with_layers(job.design(), layers);
    const coating_Sample& sample = risk.sensitivity.thicker;
    const double expected = reference::reflectance(design, sample.ray);

    // On a sharp resonance, the wavelength's own last bit is worth more than 1e-11.
    coating_Ray next = sample.ray;
    next.wavelength_nm = std::nextafter(next.wavelength_nm, 1e9);
    const double last_bit = std::abs(reference::reflectance(design, next) - expected);
    CHECK(std::abs(sample.reflectance - expected) <= std::max(1e-11, last_bit));
  }
}

void a_thousand_faint_layers_are_assessed() {
  Job job(2, 1000, 400, 5);
  for (size_t at = 0; at < job.materials.size(); at++) {
    job.materials[at].index.constant = 1.5 + 0.01 * at;
  }

  check_thousand_layers(job);
}

// Among this job's four million samples are some that land on very sharp resonances.
void a_thousand_strong_layers_are_assessed() {
  Job job(3, 1000, 400, 5);
  job.materials[0].index.constant = 1;
  job.band.polarization = coating_Polarization_unpolarized;
  check_thousand_layers(job);
}

}  // namespace

int main() {
  spectra_match_the_reference();
  reports_match_the_reference();
  reports_on_measured_materials_in_several_bands_match_the_reference();
  estimates_match_the_reference();
  continued_indexes_match_the_reference_in_every_call();
  the_very_ends_of_a_reach_match_the_reference_in_every_call();
  errors_that_just_fit_match_the_reference_in_every_call();
  a_thousand_faint_layers_are_assessed();
  a_thousand_strong_layers_are_assessed();
}
