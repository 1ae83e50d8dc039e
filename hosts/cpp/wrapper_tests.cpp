// Tests what a C++ caller gets from coating.hpp: threads, results that it owns, and exceptions.
#include <thread>

#include "check.hpp"
#include "coating.hpp"
#include "compare.hpp"
#include "jobs.hpp"

namespace {

using coating::Refused;

void threads_can_share_a_design() {
  const Job job(1, 10, 20, 3);
  std::vector<std::jthread> threads;
  for (int count = 0; count < 4; count++) {
    threads.emplace_back([&] { check_report(job, job.band, job.band, job.band); });
    threads.emplace_back([&] { check_estimate(job, job.band, {5, 1, coating_Spread_bell}); });
  }
}

void a_result_outlives_its_thread_and_a_later_call_that_stops() {
  Job job(1, 10, 20, 3);
  const coating_Requirement requirements[] = {{job.light(), 0, 0.5}};
  coating::Owned<coating_Report> report;
  std::jthread([&] {
    report = coating::assess(job.design(), requirements);
    check_throws<std::runtime_error>([&] { coating::describe({.kind = 99, .bad_index = 0}); });
  }).join();

  check_verdict(report->verdicts.data[0], job, requirements[0]);
}

void a_refusal_is_an_exception_that_says_why() {
  const std::vector<coating_IndexPoint> visible = {{400, 1.47}, {700, 1.45}};
  Job job(0, 0, 0, 1);
  job.materials[1].index = {.kind = coating_Dispersion_measured, .measured = lend(visible)};
  job.band.wavelengths = {550, 1064};

  const auto refused = check_throws<Refused>([&] { coating::spectrum(job.design(), job.light()); });
  CHECK(refused.problem.kind == coating_Problem_missing_index);
  CHECK(refused.problem.missing_index.material == 1);
  CHECK(std::string(refused.what()) == "materials[1] has no index at 1064 nm");
}

void a_bad_reach_is_refused_though_its_material_is_constant_and_unused() {
  Job job(0, 0, 1, 1);
  job.materials[4].reach_nm = NAN;

  const auto refused = check_throws<Refused>([&] { coating::spectrum(job.design(), job.light()); });
  CHECK(refused.problem.kind == coating_Problem_bad_reach && refused.problem.bad_reach == 4);
  CHECK(std::string(refused.what()) == "materials[4] needs a finite reach that isn't negative");
}

void one_bad_requirement_refuses_the_whole_report() {
  const Job job(0, 3, 2, 2);
  const Band sideways = {{550}, {0, 90}, coating_Polarization_s};
  const coating_Requirement requirements[] = {{job.light(), 0, 0.5}, {sideways.light(), 0, 0.5}};

  const auto refused = check_throws<Refused>([&] { coating::assess(job.design(), requirements); });
  CHECK(refused.problem.kind == coating_Problem_bad_angle && refused.problem.bad_angle == 90);
}

// Without its `kind`, an index is a constant, made of the bits of the measurements' address.
void measurements_without_their_kind_are_refused() {
  const std::vector<coating_IndexPoint> glass = {{400, 1.53}, {700, 1.51}};
  Job job(0, 0, 0, 0);
  job.materials[job.substrate].index.measured = lend(glass);
  job.band = {{550}, {45}, coating_Polarization_s};
  const coating_Requirement mirror[] = {{job.light(), 0.99, 1}};

  const auto refused = check_throws<Refused>([&] { coating::assess(job.design(), mirror); });
  CHECK(refused.problem.kind == coating_Problem_bad_index);
  CHECK(refused.problem.bad_index == job.substrate);
}

void an_unknown_kind_of_index_does_not_abort() {
  Job job(0, 1, 1, 1);
  const coating_Requirement requirements[] = {{job.light(), 0, 0.5}};
  job.materials[4].index.kind = 7;

  check_throws<std::runtime_error>([&] { coating::assess(job.design(), requirements); });
  job.materials[4].index.kind = coating_Dispersion_constant;
  CHECK(coating::assess(job.design(), requirements)->verdicts.size == 1);
}

void an_unknown_polarization_does_not_abort() {
  Job job(0, 1, 1, 1);
  job.band.polarization = 7;

  check_throws<std::runtime_error>([&] { coating::spectrum(job.design(), job.light()); });
  job.band.polarization = coating_Polarization_s;
  CHECK(coating::spectrum(job.design(), job.light())->size == 1);
}

void an_unknown_spread_does_not_abort() {
  const Job job(0, 1, 1, 1);
  const coating_Requirement requirements[] = {{job.light(), 0, 0.5}};

  check_throws<std::runtime_error>([&] {
    coating::estimate_yield(job.design(), requirements, {.batches = 1, .seed = 0, .spread = 7});
  });

  check_throws<std::runtime_error>([&] {
    coating::batch_thicknesses(job.design(), {.number = 0, .seed = 0, .spread = 7});
  });
}

void an_unknown_kind_of_problem_does_not_abort() {
  check_throws<std::runtime_error>([&] { coating::describe({.kind = 99, .bad_index = 0}); });
  const coating_Problem known = {.kind = coating_Problem_no_requirements, .bad_index = 0};
  CHECK(coating::describe(known) == "there are no requirements");
}

}  // namespace

int main() {
  threads_can_share_a_design();
  a_result_outlives_its_thread_and_a_later_call_that_stops();
  a_refusal_is_an_exception_that_says_why();
  a_bad_reach_is_refused_though_its_material_is_constant_and_unused();
  one_bad_requirement_refuses_the_whole_report();
  measurements_without_their_kind_are_refused();
  an_unknown_kind_of_index_does_not_abort();
  an_unknown_polarization_does_not_abort();
  an_unknown_spread_does_not_abort();
  an_unknown_kind_of_problem_does_not_abort();
}
