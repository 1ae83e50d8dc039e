// A slow second opinion for the tests. It sums each film's echoes from Fresnel's coefficients
// (Rouard's method) in complex long doubles, so it has no formula in common with the library.
#pragma once

#include <algorithm>
#include <complex>
#include <map>
#include <numbers>
#include <set>

#include "check.hpp"
#include "coating.hpp"

namespace reference {

using Real = long double;
using Complex = std::complex<Real>;

// Returns NaN, which is near nothing, beyond the material's reach.
inline Real index_at(const coating_Material& material, Real wavelength) {
  if (material.index.kind == coating_Dispersion_constant) return material.index.constant;

  const auto points = coating::items(material.index.measured);
  const Real reach = material.reach_nm > 0 ? material.reach_nm + 1e-9L : 0;
  if (points.front().wavelength_nm - wavelength > reach) return NAN;
  if (wavelength - points.back().wavelength_nm > reach) return NAN;
  if (points.size() == 1) return points[0].index;

  // The first and last segments carry on past their outer points.
  for (size_t at = 1; at < points.size(); at++) {
    const Real past = wavelength - points[at - 1].wavelength_nm;
    const Real left = points[at].wavelength_nm - wavelength;
    if ((past < 0 && at > 1) || (left < 0 && at + 1 < points.size())) continue;
    return (left * points[at - 1].index + past * points[at].index) / (past + left);
  }

  return NAN;
}

inline double reflectance(const coating_Design& design, coating_Ray ray) {
  if (ray.polarization == coating_Polarization_unpolarized) {
    coating_Ray s = ray, p = ray;
    s.polarization = coating_Polarization_s;
    p.polarization = coating_Polarization_p;
    return (reflectance(design, s) + reflectance(design, p)) / 2;
  }

  const Real pi = std::numbers::pi_v<Real>;
  const auto materials = coating::items(design.materials);
  auto index = [&](int64_t at) { return index_at(materials[at], ray.wavelength_nm); };
  const Real snell = index(design.incident_medium) * std::sin(ray.angle_deg * pi / 180);
  auto cosine = [&](Real n) { return std::sqrt(Complex(1 - snell * snell / (n * n))); };

  Real behind = index(design.substrate);
  Complex echo = 0;
  auto step_out_to = [&](Real n) {
    const bool is_s = ray.polarization == coating_Polarization_s;
    const Complex near = (is_s ? n : behind) * cosine(n);
    const Complex far = (is_s ? behind : n) * cosine(behind);
    const Complex fresnel = (near - far) / (near + far);
    echo = (fresnel + echo) / (Real(1) + fresnel * echo);
    behind = n;
  };

  for (size_t at = design.layers.size; at-- > 0;) {
    const coating_Layer& layer = design.layers.data[at];
    const Real n = index(layer.material);
    step_out_to(n);
    echo *= std::exp(Complex(0, 4 * pi * n * layer.thickness_nm / ray.wavelength_nm) * cosine(n));
  }

  step_out_to(index(design.incident_medium));
  return double(std::norm(echo));
}

inline std::vector<double> reflectances(const coating_Design& design, const coating_Light& light) {
  std::vector<double> found;
  for (double wavelength : coating::items(light.wavelengths_nm)) {
    for (double angle : coating::items(light.angles_deg)) {
      found.push_back(reflectance(design, {wavelength, angle, light.polarization}));
    }
  }

  return found;
}

// An error in a form that can be compared and sorted.
using SourceKey = std::pair<int, int64_t>;

inline SourceKey key_of(coating_Source source) {
  return {source.kind, source.kind == coating_Source_layer ? source.layer : source.material};
}

// Returns the design's errors, in the order that settles ties.
inline std::vector<coating_Source> errors_of(const coating_Design& design) {
  std::vector<coating_Source> errors;
  std::set<int64_t> deposited;
  for (const auto& layer : coating::items(design.layers)) {
    errors.push_back({.kind = coating_Source_layer, .layer = int64_t(errors.size())});
    deposited.insert(layer.material);
  }

  for (int64_t at : deposited) errors.push_back({.kind = coating_Source_material, .material = at});
  return errors;
}

// Returns the layers with one error applied. The sign is -1 for thinner and 1 for thicker.
inline std::vector<coating_Layer> varied(const coating_Design& design, coating_Source source,
                                         int sign) {
  std::vector<coating_Layer> layers(design.layers.data, design.layers.data + design.layers.size);
  auto apply = [&](coating_Layer& layer, coating_ThicknessError error) {
    layer.thickness_nm = layer.thickness_nm * (1 + sign * error.fraction) + sign * error.nm;
    layer.thickness_nm = std::max(layer.thickness_nm, 0.0);
  };

  if (source.kind == coating_Source_layer) {
    apply(layers.at(source.layer), layers.at(source.layer).error);
  } else {
    for (auto& layer : layers) {
      if (layer.material != source.material) continue;
      apply(layer, design.materials.data[source.material].shared_error);
    }
  }

  return layers;
}

// Reads an error's setting off a design that has only that error, and other thicknesses. So it's
// only right if a setting depends on nothing but the batch and the error.
inline double setting(coating_Design design, coating_Batch batch, coating_Source source) {
  std::vector<coating_Material> materials(design.materials.size);
  for (auto& material : materials) material.index.constant = 1;
  std::vector<coating_Layer> layers;

  if (source.kind == coating_Source_layer) {
    layers.resize(source.layer + 1, {0, 1, {}});
    layers.back().error.nm = 1;
  } else {
    layers.push_back({source.material, 1, {}});
    materials.at(source.material).shared_error.nm = 1;
  }

  design.materials = coating::lend(materials);
  design.layers = coating::lend(layers);
  return coating::batch_thicknesses(design, batch)->data[layers.size() - 1] - 1;
}

// Returns the layers with each of these errors at its setting in the batch.
inline std::vector<coating_Layer> deposited(const coating_Design& design, coating_Batch batch,
                                            const std::vector<coating_Source>& errors) {
  std::vector<coating_Layer> layers(design.layers.data, design.layers.data + design.layers.size);
  for (coating_Source source : errors) {
    const auto thickest = varied(design, source, 1);
    const double drawn = setting(design, batch, source);
    for (size_t at = 0; at < layers.size(); at++) {
      const double size = thickest[at].thickness_nm - design.layers.data[at].thickness_nm;
      layers[at].thickness_nm += size * drawn;
    }
  }

  for (auto& layer : layers) layer.thickness_nm = std::max(layer.thickness_nm, 0.0);
  return layers;
}

// Returns the layers as they are in this variation.
inline std::vector<coating_Layer> layers_of(const coating_Design& design,
                                            coating_Variation variation) {
  auto errors = errors_of(design);
  switch (variation.kind) {
    case coating_Variation_thinner: return varied(design, variation.thinner, -1);
    case coating_Variation_thicker: return varied(design, variation.thicker, 1);
    case coating_Variation_batch: return deposited(design, variation.batch, errors);
    case coating_Variation_rerun: {
      const SourceKey without = key_of(variation.rerun.without);
      CHECK(std::erase_if(errors, [&](auto error) { return key_of(error) == without; }) == 1);
      return deposited(design, variation.rerun.batch, errors);
    }
    default: return {design.layers.data, design.layers.data + design.layers.size};
  }
}

// The result borrows the layers.
inline coating_Design with_layers(coating_Design design, const std::vector<coating_Layer>& layers) {
  design.layers = coating::lend(layers);
  return design;
}

inline double margin(const coating_Requirement& requirement, double reflectance) {
  const double low = requirement.min_reflectance, high = requirement.max_reflectance;
  return std::min(low > 0 ? reflectance - low : INFINITY, high < 1 ? high - reflectance : INFINITY);
}

inline double least_margin(const coating_Design& design, const coating_Requirement& requirement) {
  double least = INFINITY;
  for (double reflected : reflectances(design, requirement.light)) {
    least = std::min(least, margin(requirement, reflected));
  }

  return least;
}

// What an estimate should find, by working out every batch and rerun from scratch. It has to be
// hidden, as the types in coating.h are.
struct [[gnu::visibility("hidden")]] Recount {
  int64_t good = 0;
  std::map<SourceKey, int64_t> good_without;
  std::vector<int64_t> failed;
  std::vector<double> least_margins;

  Recount(const coating_Design& design, const std::vector<coating_Requirement>& requirements,
          coating_Plan plan)
      : failed(requirements.size()), least_margins(requirements.size(), INFINITY) {
    auto is_good = [&](coating_Variation variation) {
      const auto layers = layers_of(design, variation);
      bool meets_all = true;
      for (size_t at = 0; at < requirements.size(); at++) {
        const double margin = least_margin(with_layers(design, layers), requirements[at]);
        least_margins[at] = std::min(least_margins[at], margin);
        failed[at] += margin < 1e-9 && variation.kind == coating_Variation_batch;
        meets_all &= margin >= 1e-9;
      }

      return meets_all;
    };

    for (int64_t number = 0; number < plan.batches; number++) {
      const coating_Batch batch = {number, plan.seed, plan.spread};
      good += is_good({.kind = coating_Variation_batch, .batch = batch});
      for (coating_Source error : errors_of(design)) {
        good_without[key_of(error)] +=
            is_good({.kind = coating_Variation_rerun, .rerun = {batch, error}});
      }
    }
  }
};

}  // namespace reference
