// Fails each allocation of each call in turn, whether the library or C++ makes it. This is a
// program of its own, since it replaces both of their allocators.
#include <algorithm>

#include "check.hpp"
#include "coating.hpp"

namespace {

using coating::lend;

// The allocation that finds this at 0 fails. None does once it's negative.
long allocations_left = -1;
long blocks_in_use = 0;

// Memory can't grow without one of these growing.
struct Peak {
  long blocks = 0;
  size_t block_size = 0;

  bool operator==(const Peak&) const = default;
} peak;

void* allocate(size_t size) {
  if (allocations_left-- == 0) return nullptr;
  blocks_in_use++;
  peak = {std::max(peak.blocks, blocks_in_use), std::max(peak.block_size, size)};
  return std::calloc(1, size);
}

void* resize(void* block, size_t size) {
  if (!block) return allocate(size);
  peak.block_size = std::max(peak.block_size, size);
  return allocations_left-- == 0 ? nullptr : std::realloc(block, size);
}

// If this were inlined, GCC would warn of a `new` that ends in a `free`.
[[gnu::noinline]] void release(void* block) {
  if (block) blocks_in_use--;
  std::free(block);
}

template <class Call> bool runs_out_of_memory(Call call) {
  try {
    call();
    return false;
  } catch (const std::bad_alloc&) {
    return true;
  } catch (const std::runtime_error& stopped) {
    CHECK(std::string_view(stopped.what()) == "Memory");
    return true;
  }
}

template <class Call> void fail_each_allocation(Call call) {
  const long blocks_before = blocks_in_use;
  for (long failing = 0;; failing++) {
    allocations_left = failing;
    const bool ran_out = runs_out_of_memory(call);
    CHECK(blocks_in_use == blocks_before);
    if (ran_out) continue;

    // The call only finishes once it has no allocation left to fail.
    CHECK(failing > 0 && allocations_left == 0);
    allocations_left = -1;
    return;
  }
}

template <class Call> void check_is_refused(Call call) {
  const auto refused = check_throws<coating::Refused>(call);
  CHECK(refused.problem.kind == coating_Problem_bad_angle);
  CHECK(coating::describe(refused.problem) == refused.what());
}

void a_million_batches_need_no_more_memory_than_ten(coating_Design design, coating_Light light) {
  design.layers.size = light.wavelengths_nm.size = light.angles_deg.size = 1;
  const coating_Requirement requirements[] = {{light, 0, 0.5}};
  auto peak_for = [&](int64_t batches) {
    peak = {};
    const coating_Plan plan = {batches, 1, coating_Spread_bell};
    CHECK(coating::estimate_yield(design, requirements, plan)->good_batches == batches);
    return peak;
  };

  CHECK(peak_for(1'000'000) == peak_for(10));
}

}  // namespace

void* operator new(size_t size) {
  if (void* block = allocate(size)) return block;
  throw std::bad_alloc();
}

void operator delete(void* block) noexcept { release(block); }
void operator delete(void* block, size_t) noexcept { release(block); }

int main() {
  static const coating_Allocator allocator = {allocate, allocate, resize, release};
  coating_use_allocator(&allocator);

  std::vector<coating_Material> materials(3);
  materials[0].index.constant = 1.0;
  materials[1].index.constant = 1.5;
  materials[2].index.constant = 1.38;
  const std::vector<coating_Layer> layers(20, {2, 100, {.nm = 3, .fraction = 0}});
  const coating_Design design = {lend(materials), 0, 1, lend(layers)};

  std::vector<double> wavelengths = {500, 550, 600}, angles = {0, 15};
  const coating_Light light = {lend(wavelengths), lend(angles), coating_Polarization_unpolarized};
  const coating_Requirement requirements[] = {{light, 0, 0.5}, {light, 0.001, 1}};

  auto spectrum = [&] { CHECK(coating::spectrum(design, light)->size == 6); };
  auto assess = [&] { CHECK(coating::assess(design, requirements)->ranking.size == 21); };
  auto estimate = [&] {
    const coating_Plan plan = {2, 1, coating_Spread_even};
    CHECK(coating::estimate_yield(design, requirements, plan)->savings.size == 21);
  };

  fail_each_allocation(spectrum);
  fail_each_allocation(assess);
  fail_each_allocation(estimate);
  fail_each_allocation([&] { CHECK(coating::batch_thicknesses(design, {})->size == 20); });
  a_million_batches_need_no_more_memory_than_ten(design, light);

  angles[1] = 90;
  fail_each_allocation([&] { check_is_refused(spectrum); });
  fail_each_allocation([&] { check_is_refused(assess); });
  fail_each_allocation([&] { check_is_refused(estimate); });
}
