// Draws designs and light for the tests, from a seed.
#pragma once

#include <list>
#include <random>

#include "coating.hpp"

// These types hold those of coating.h, so they have to be hidden too.
#pragma GCC visibility push(hidden)

using coating::lend;

struct Random : std::mt19937 {
  using std::mt19937::mt19937;

  double between(double low, double high) { return low + (high - low) * (*this)() / 0x1p32; }
  size_t below(size_t count) { return (*this)() % count; }
};

// Owns the lists of some made-up light.
struct Band {
  std::vector<double> wavelengths, angles;
  coating_Polarization polarization;

  static Band draw(Random& random, size_t wavelength_count, size_t angle_count) {
    std::vector<double> wavelengths(wavelength_count), angles(angle_count);
    for (auto& wavelength : wavelengths) wavelength = random.between(350, 1600);
    for (auto& angle : angles) angle = random.between(0, 89.9);
    return {wavelengths, angles, coating_Polarization(random.below(3))};
  }

  coating_Light light() const { return {lend(wavelengths), lend(angles), polarization}; }
};

// A design and some light, made up from a seed. Any material may be the incident medium, so many
// of these have films or a substrate beyond the critical angle.
struct Job {
  Random random;
  std::vector<coating_Material> materials;
  std::list<std::vector<coating_IndexPoint>> measurements;
  int64_t incident_medium = 0, substrate = 1;
  std::vector<coating_Layer> layers;
  Band band;

  Job(unsigned seed, size_t layer_count, size_t wavelength_count, size_t angle_count)
      : random(seed), materials(5), layers(layer_count) {
    for (auto& material : materials) {
      material.index.constant = random.between(1.0, 2.6);
      material.shared_error = {.nm = random.between(0, 2), .fraction = random.between(0, 0.03)};
    }

    for (auto& layer : layers) {
      layer.material = random.below(materials.size());
      layer.thickness_nm = random.between(10, 300);
      layer.error = {.nm = random.between(0, 4), .fraction = random.between(0, 0.05)};
    }

    band = Band::draw(random, wavelength_count, angle_count);
  }

  // Gives most materials unevenly spaced measurements, and draws the two outer media again.
  void mix_materials() {
    for (auto& material : materials) {
      if (random.below(4) == 0) continue;

      auto& points = measurements.emplace_back();
      for (double nm = 350; nm < 1600; nm += random.between(10, 700)) {
        points.push_back({nm, random.between(1.0, 2.6)});
      }

      points.push_back({1600, random.between(1.0, 2.6)});
      material.index = {.kind = coating_Dispersion_measured, .measured = lend(points)};
    }

    incident_medium = random.below(materials.size());
    substrate = random.below(materials.size());
  }

  // Gives each material one to four points in the middle of the band, and a reach that covers the
  // rest of it. They slope gently enough that every continued index is one a material could have.
  void measure_narrowly() {
    for (auto& material : materials) {
      auto& points = measurements.emplace_back(1 + random.below(4));
      coating_IndexPoint next = {random.between(600, 900), random.between(1.3, 2.6)};
      for (auto& point : points) {
        point = next;
        const double step = random.between(10, 150);
        next = {point.wavelength_nm + step, point.index + step * random.between(-1e-3, 1e-3)};
      }

      material.index = {.kind = coating_Dispersion_measured, .measured = lend(points)};
      material.reach_nm = 1000;
    }
  }

  coating_Design design() const {
    return {lend(materials), incident_medium, substrate, lend(layers)};
  }

  coating_Light light() const { return band.light(); }
};

#pragma GCC visibility pop
