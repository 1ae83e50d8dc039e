// Tests the built library as a C++ program sees it.
#include <cstdio>
#include <cstdlib>
#include <random>

#include "coating.hpp"
#include "reference.hpp"

#define CHECK(condition)                                                           \
  do {                                                                             \
    if (!(condition)) {                                                            \
      std::fprintf(stderr, "%s:%d: failed: %s\n", __FILE__, __LINE__, #condition); \
      std::exit(1);                                                                \
    }                                                                              \
  } while (false)

namespace {

using coating::items;
using coating::lend;

bool is_near(double a, double b) { return std::abs(a - b) <= 1e-11; }

// A design and some light, made up from a seed. Any material may be the incident medium, so many
// of these have films or a substrate beyond the critical angle.
struct Job {
  std::vector<coating_Material> materials;
  std::vector<coating_Layer> layers;
  std::vector<double> wavelengths, angles;
  coating_Polarization polarization;

  Job(unsigned seed, size_t layer_count, size_t wavelength_count, size_t angle_count)
      : materials(5), layers(layer_count), wavelengths(wavelength_count), angles(angle_count) {
    std::mt19937 random(seed);
    auto between = [&](double low, double high) { return low + (high - low) * random() / 0x1p32; };

    for (auto& material : materials) material.index.constant = between(1.0, 2.6);

    for (auto& layer : layers) {
      layer.material = random() % materials.size();
      layer.thickness_nm = between(10, 300);
    }

    for (auto& wavelength : wavelengths) wavelength = between(350, 1600);
    for (auto& angle : angles) angle = between(0, 89.9);
    polarization = random() % 3;
  }

  coating_Design design() const {
    return {
        .materials = lend(materials), .incident_medium = 0, .substrate = 1, .layers = lend(layers)};
  }

  coating_Light light() const {
    return {.wavelengths_nm = lend(wavelengths),
            .angles_deg = lend(angles),
            .polarization = polarization};
  }
};

void spectra_match_the_reference() {
  for (unsigned seed = 0; seed < 1000; seed++) {
    const Job job(seed, seed % 40, 5, 4);
    const auto points = coating::spectrum(job.design(), job.light());
    CHECK(points->size == 20);

    for (const auto& point : items(*points)) {
      const double expected = reference::reflectance(job.design(), point.ray);
      CHECK(is_near(point.reflectance, expected));
      CHECK(is_near(point.transmittance, 1 - expected));
    }
  }
}

void a_refusal_is_an_exception_that_says_why() {
  const std::vector<coating_IndexPoint> visible = {{400, 1.47}, {700, 1.45}};
  Job job(0, 0, 0, 1);
  job.materials[1].index = {.kind = coating_Dispersion_measured, .measured = lend(visible)};
  job.wavelengths = {550, 1064};

  try {
    coating::spectrum(job.design(), job.light());
    CHECK(false);
  } catch (const coating::Refused& refused) {
    CHECK(refused.problem.kind == coating_Problem_missing_index);
    CHECK(refused.problem.missing_index.material == 1);
    CHECK(std::string(refused.what()) == "materials[1] has no index at 1064 nm");
  }
}

}  // namespace

int main() {
  spectra_match_the_reference();
  a_refusal_is_an_exception_that_says_why();
}
