# Lens coating tolerance report

A library for C++ that calculates how a stack of thin, transparent coatings reflects light, and
shows which thickness error uses up most of the margin that a customer's limits allow.

## Build it, and run the sample

    stet release coating.stet --lib c -o dist/c
    c++ -std=c++20 -O2 -Idist/c -Ihosts/cpp hosts/cpp/quote.cpp dist/c/libcoating.a -pthread -o dist/quote
    dist/quote

[quote.cpp](hosts/cpp/quote.cpp) asks whether two machines could make an antireflection coating:

    Old coater: don't quote it
      Reflects at most 0.6%: TOO LITTLE MARGIN
        as designed          0.494% at 670 nm and 10 degrees, margin +0.106%
        layer 2 too thin     0.663% at 670 nm and 10 degrees, margin -0.063%
      ...
      Share of the margin that each error uses:
        layer 2    160%, against the 0.6% limit
        layer 1    148%, against the 0.6% limit
        all Ta2O5  115%, against the 0.6% limit
      ...

## Call it

```cpp
#include <cstdio>

#include "coating.hpp"

int main() {
  using coating::lend;

  auto material = [](double index) {
    return coating_Material{.index = {.kind = coating_Dispersion_constant, .constant = index}};
  };

  const std::vector materials = {material(1.0), material(1.52), material(1.38)};
  const std::vector<coating_Layer> layers = {{.material = 2, .thickness_nm = 100, .error = {.nm = 3}}};
  const coating_Design design = {
      .materials = lend(materials), .incident_medium = 0, .substrate = 1, .layers = lend(layers)};

  const std::vector<double> wavelengths = {500, 550, 600}, angles = {0, 15};
  const coating_Light light = {lend(wavelengths), lend(angles), coating_Polarization_unpolarized};
  const coating_Requirement requirements[] = {{.light = light, .max_reflectance = 0.015}};

  const auto report = coating::assess(design, requirements);
  const coating_Sample& worst = report->verdicts.data[0].worst;
  std::printf("%s: %.2f%% at %g nm\n", report->has_enough_margin ? "yes" : "no",
              100 * worst.reflectance, worst.ray.wavelength_nm);  // yes: 1.40% at 500 nm
}
```

- `coating::spectrum(design, light)` gives the reflectance and transmittance at each wavelength and
  angle, for s, p or unpolarized light.
- `coating::assess(design, requirements)` gives a verdict for each requirement, with its margins and
  ranked sensitivities, and one ranking across all of them.

Lengths are in nanometers, angles in degrees from the normal, and reflectances are fractions. **The
first layer faces the light,** and the last is on the substrate. A material's index is a constant or
a list of measured points. The generated dist/c/coating.h describes every field. One that you leave
out is 0, so give a requirement with no upper limit a `max_reflectance` of 1. Keep a result in a
variable while you loop over its lists, since they're freed with it.

Bad input throws `coating::Refused`, which says what's wrong and where. The calls keep no state, so
any thread may make them. A report on 200 layers of 5 materials at 2,000 samples takes about 0.3 s.
A shared error costs time for every layer between its material's first and last, so hundreds of
materials that each recur far apart are much slower.

| Status | Meaning |
|-|-|
| `enough_margin` | The design and every tested variation are at least 1e-9 inside the limits. |
| `too_little_margin` | The design is within the limits, but it or a variation hasn't that much room. |
| `fails_as_designed` | The design is outside the limits even with no errors. |

The tested variations are **one error at a time, at both ends of its range**: each layer's own, and
each material's shared one, which moves all of its layers together. So a verdict isn't a yield. It
says nothing of errors in combination, or of wavelengths, angles and thicknesses between samples.
A limit applies to every sample, and never to a band's average. The back of the lens isn't counted.

## How far to trust it

**Proved,** by the claims on `spectrum` and `assess` in [coating.stet](coating.stet):
- A spectrum has one point for each wavelength and angle, in order, with the same reflectance that a
  report uses for the design with no errors, and the transmittance from the same calculation.
- Every layer and every deposited material is tested both too thin and too thick, at every sample.
  A layer's error moves that layer alone, and a shared one moves all of its material's layers, each
  by `nm` plus `fraction` of its thickness. The reflectance is that of a stack of those thicknesses,
  worked out from scratch.
- Every requirement gets exactly one verdict. It names one of that requirement's wavelengths and
  angles, and no other sample of any tested variation has less margin.
- Neither a verdict nor the report says there's enough margin if a tested variation is outside the
  limits at any sample. Each status is the one in the table above, and the report has enough margin
  exactly when every verdict has.
- A verdict has one sensitivity for each error, with that error's own worst samples, the margin that
  they use and its share. The error that uses the most is first.
- The report's ranking has each error once, with the requirement where its share is largest. The
  largest share is first.
- Input that makes no sense, as [sense.stet](src/sense.stet) defines it, is refused. All other input
  is accepted, unless the formulas give no answer at some sample, which is refused as `overflow`.
  Every other refusal names a fault that the input really has.

It's also proved that no input makes the library's code panic. An enum value that isn't in the
header still stops the call, and coating.hpp throws `std::runtime_error`. A lack of memory throws
that or `std::bad_alloc`, and the call frees what it held. Those two are only tested.

**Where the proofs stop.** They take "reflectance" to mean what [model.stet](src/model.stet) works
out, in floating point. It shares the optical formulas with the library, and the formula for an
index between two measurements. So no proof says that those are right, or how much they round.

**Checked on every call:** reflectance and transmittance add up to 1 within **1e-9**
(`coating_tolerance`), at every sample of every variation. Both are worked out as fractions of their
own sum, so this only catches a result that isn't a number. It says nothing of their accuracy.

**Only tested:** the optical formulas, the formula between two measurements, that jobs of a real size
get an answer, how ties are settled, the wording of a refusal, and coating.hpp.

The tests use textbook cases, and compare spectra and whole reports with a
[brute-force model](hosts/cpp/reference.hpp) that uses another method, on constant and measured
indexes, and on requirements that each have their own light. They agree within 1e-11, except where an
input's last bit matters more. Right at the substrate's critical angle, that can be worth over 1e-7.
On a sharp enough resonance it can change the whole answer and its verdict, or leave no answer. A
140-layer filter, about 1e-13 nm wide, gets 18.5% at its center and passes a minimum of 10%, where
the exact answer is 0.27%. `test/hosts.sh` runs the C++ tests.
