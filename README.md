# Lens coating tolerance report

A coating shop deposits layers that are thinner than a wavelength of light, and a tiny thickness
error can spoil a batch. This library helps the shop's C++ quoting program decide whether to take a
job. You give it a stack of transparent layers, the errors of your process and the customer's limits
on reflection. It tells you whether the design has enough margin, which error uses up most of that
margin, and how many batches are likely to be good.

Before you quote by it, read [what can mislead you](#what-can-mislead-you) and
[what is proved](#what-is-proved-and-what-is-only-tested).

## Assess a design

This program asks whether one layer of magnesium fluoride keeps glass under 1.45% reflection.

```cpp
#include <cstdio>

#include "coating.hpp"

int main() {
  using coating::lend;

  auto material = [](double index) {
    return coating_Material{.index = {.kind = coating_Dispersion_constant, .constant = index}};
  };

  // These are air, glass and the fluoride. The layer has its own error, and so does its material.
  std::vector materials = {material(1.0), material(1.52), material(1.38)};
  materials[2].shared_error.fraction = 0.03;
  const std::vector<coating_Layer> layers = {{.material = 2, .thickness_nm = 100, .error = {.nm = 4}}};
  const coating_Design design = {
      .materials = lend(materials), .incident_medium = 0, .substrate = 1, .layers = lend(layers)};

  const std::vector<double> wavelengths = {500, 550, 600}, angles = {0, 15};
  const coating_Light light = {lend(wavelengths), lend(angles), coating_Polarization_unpolarized};
  const coating_Requirement requirements[] = {{.light = light, .max_reflectance = 0.0145}};

  const auto report = coating::assess(design, requirements);
  const coating_Sample& worst = report->verdicts.data[0].worst;
  std::printf("Enough margin: %s\n", report->has_enough_margin ? "yes" : "no");
  std::printf("Worst sample: %.2f%% at %g nm\n", 100 * worst.reflectance, worst.ray.wavelength_nm);

  for (const coating_Risk& risk : coating::items(report->ranking)) {
    const bool is_own = risk.sensitivity.source.kind == coating_Source_layer;
    std::printf("The %s error uses %.0f%% of the margin\n", is_own ? "layer's" : "material's",
                100 * risk.sensitivity.share_of_margin);
  }
}
```

Save it as example.cpp in this folder. Then build the library, and compile and run the program:

    stet release coating.stet --lib c -o dist/c
    c++ -std=c++20 -O2 -Idist/c -Ihosts/cpp example.cpp dist/c/libcoating.a -pthread -o dist/example
    dist/example

```text
Enough margin: yes
Worst sample: 1.42% at 500 nm
The layer's error uses 76% of the margin
The material's error uses 55% of the margin
```

A report has a verdict for each requirement, with its margins and its ranked `sensitivities`, and one
`ranking` across all of them. It tests **one error at a time, at both ends of its range**. Those
variations cover each layer's own error, and each material's shared one, which moves all of that
material's layers together. A verdict has one of these statuses:

| Status | Meaning |
|-|-|
| `enough_margin` | The design and every tested variation are at least 1e-9 inside the limits. |
| `too_little_margin` | The design is within the limits, but it or a variation hasn't that much room. |
| `fails_as_designed` | The design is outside the limits even with no errors. |

[quote.cpp](hosts/cpp/quote.cpp) is a fuller sample, which you can build in the same way. It asks
whether two machines could make a four-layer coating, and prints [this](hosts/cpp/quote.expected).

## Estimate the yield

A real batch has every error at once, and anywhere inside its range. To try 10,000 such batches, add
these lines at the end of `main`:

```cpp
  const coating_Plan plan = {.batches = 10000, .seed = 1, .spread = coating_Spread_even};
  const auto estimate = coating::estimate_yield(design, requirements, plan);
  std::printf("Yield: %.1f%%, or %.1f%% to be cautious\n", 100 * estimate->yield,
              100 * estimate->cautious_yield);

  const coating_Batch batch = {.number = 42, .seed = plan.seed, .spread = plan.spread};
  const auto thicknesses = coating::batch_thicknesses(design, batch);
  std::printf("In batch 42, the layer is %.1f nm thick\n", thicknesses->data[0]);
```

The design passed each error alone, but together they lose some batches:

```text
Yield: 96.0%, or 95.6% to be cautious
In batch 42, the layer is 100.1 nm thick
```

A plan has 1 to 1,000,000 batches, which are numbered from 0. In each, every error gets a setting
from -1 to 1, and moves its layers by that much of its size. With the `even` spread, all settings are
equally likely. With `bell` they're normal, with a standard deviation of 1/3, and draws outside the
range are discarded. Two coaters with the same plan get the same settings. Each batch is also rerun
without each error in turn.

- `good_batches` counts those that have every sample of every requirement at least 1e-9 inside the
  limits. `yield` is their fraction, and `cautious_yield` is the lower end of its Wilson score
  interval, with z = 1.96.
- `savings` has each error's good reruns less the good batches, with the most first. That number can
  be negative.
- `verdicts` has each requirement's failed batches, status and worst sample. Here the tested
  variations are the report's, every batch and every rerun, so even a yield of 1 can have too little
  margin. `has_enough_margin` says whether every verdict has enough.

If a worst sample is from a batch, its `variation.batch` can go straight to `batch_thicknesses`. To
graph that batch, give `spectrum` the design with those thicknesses **and no errors**, since it
refuses a layer that has become thinner than its error.

## Use a measured material

A material's index is either a constant or a list of measured points, which are joined by straight
lines. A wavelength outside those points is refused, unless you give the material a *reach*. This
crown glass was measured from 400 to 700 nm, and may be used from 390 to 710, ends included. These
lines go at the end of `main` too:

```cpp
  const std::vector<coating_IndexPoint> crown = {{400, 1.531}, {550, 1.519}, {700, 1.513}};
  materials[1] = {.index = {.kind = coating_Dispersion_measured, .measured = lend(crown)},
                  .reach_nm = 10};

  const std::vector<double> ends = {390, 710}, head_on = {0};
  const auto points = coating::spectrum(design, {lend(ends), lend(head_on), light.polarization});
  for (const coating_Point& point : coating::items(*points)) {
    std::printf("It reflects %.2f%% at %g nm\n", 100 * point.reflectance, point.ray.wavelength_nm);
  }
```

```text
It reflects 2.39% at 390 nm
It reflects 1.66% at 710 nm
```

`spectrum` gives the reflectance and transmittance at each wavelength and angle, for s, p or
unpolarized light. Within a reach, the index follows the straight line through the first two points
or the last two, and a material with one point keeps that point's index. Each material has its own
reach, whether it's in a layer, the substrate or the incident medium. A reach has no upper limit, a
reach of 0 continues nothing, and a constant index ignores its reach.

## Units, memory and speed

Lengths are in nanometers, angles are in degrees from the normal, and reflectances are fractions.
**The first layer faces the light,** and the last is on the substrate. The generated dist/c/coating.h
describes every field. One that you leave out is 0, so give a requirement with no upper limit a
`max_reflectance` of 1.

Keep a result in a variable while you loop over its lists, since they're freed with it. The calls
keep no state, so any thread may make them.

A report on 200 layers of 5 materials at 2,000 samples takes about 0.3 s. A shared error costs time
for every layer between its material's first and last, so hundreds of materials that each recur far
apart are much slower. A batch with its reruns usually takes about two thirds as long as a report, so
10,000 batches of 21 layers at 100 samples take about 6 s. Memory doesn't grow with the number of
batches.

## What is refused

Bad input throws `coating::Refused`, which says what's wrong and where. These are the limits that a
real job is likeliest to meet:

- Every call refuses a layer that's thinner than its own error, or than its material's shared one.
- `estimate_yield` and `batch_thicknesses` also refuse a layer that's thinner than those two errors
  together, though a report accepts it.
- A reach that's negative, infinite or not a number is refused as `bad_reach`.
- A wavelength beyond a reach is refused as `missing_index`. So is one within it, if the continued
  index is under 0.1 or over 100.

**Lengths have an allowance of 1e-9 nm for rounding.** An error, or two together, may exceed a layer
by that much, and a thickness that would then be below 0 is 0. A wavelength may be that far past the
end of a reach that isn't 0. So from 632.8 nm, a reach of 0.3 includes 633.1, but not 633.100001. A
continued index has no such allowance.

An enum value that isn't in the header stops the call, and coating.hpp throws `std::runtime_error`.
A lack of memory throws that or `std::bad_alloc`, and the call frees what it held.

## What can mislead you

**Only your samples are checked.** No call says anything of the wavelengths and angles between them.
A limit applies to every sample, and never to a band's average. The back of the lens isn't counted.

**A report tries only the ends of one error's range at a time.** For errors in combination, and for
thicknesses inside a range, use the estimate.

**An estimate isn't a worst case.** It can have enough margin though errors within their ranges would
fail together, most of all with the `bell` spread, which seldom draws a setting near either end.

**A share is measured on a requirement's worst margin,** and not at each sample. So splitting a
requirement in two can change which error is first. One that fails as designed can take over the
ranking with infinite shares. Before you tighten an error, look at each verdict's own
`sensitivities`, and at the estimate's `savings`.

**An index past the measurements is continued, and not measured.** Real indexes curve, so the further
out you go, the less it's worth. Results don't mark which indexes were continued.

**Two close points can set a wild slope.** Crown that's measured as 1.514 at 699.9 nm and 1.513 at 700
is continued to 1.413 at 710, and passes a limit that real crown fails. Check the two points at each
end of a material's file before you give it a reach.

**At a very sharp resonance, rounding can change the whole answer,** and with it a verdict or whether
a batch is good. A 140-layer filter, about 1e-13 nm wide, gets 18.5% at its center and passes a
minimum of 10%, where the exact answer is 0.27%. Rounding can also leave no answer, and then the
whole call is refused as `overflow`.

## What is proved, and what is only tested

The library is written in Stet, whose compiler proves the claims in its source for every input.
`stet prove --thorough` checks the proofs, and `stet test --thorough --scripts` runs the tests.

### What is proved

The claims in [coating.stet](coating.stet) prove these things of a spectrum and a report:
- A spectrum has one point for each wavelength and angle, in order. Its reflectance is the one that a
  report uses for the design with no errors, and its transmittance is from the same calculation.
- Every layer and every deposited material is tested both too thin and too thick, at every sample.
  A layer's error moves that layer alone, and a shared one moves all of its material's layers, each
  by `nm` plus `fraction` of its thickness, but never to below 0. The reflectance is that of a stack
  of those thicknesses, worked out from scratch.
- Every requirement gets exactly one verdict. It names one of that requirement's wavelengths and
  angles, and no other sample of any tested variation has less margin.
- Neither a verdict nor the report says there's enough margin if a tested variation is outside the
  limits at any sample. Each status is the one in the table above, and the report has enough margin
  exactly when every verdict has.
- A verdict has one sensitivity for each error, with that error's own worst samples, the margin that
  they use and its share. The error that uses the most is first.
- The report's ranking has each error once, with the requirement where its share is largest. The
  largest share is first.

The same file's claims prove these things of an estimate:
- A batch's thickness is the designed one, plus each of the layer's two errors times its setting,
  or 0 if that would be negative.
- A batch is counted good exactly when every sample is at least 1e-9 inside its limits.
- Each error is listed once, with its good reruns less the good batches, and the most saved is first.
- Every requirement gets exactly one verdict, with the number of batches that fail it. No sample of
  the report's variations, of any batch or of any rerun has less margin than its worst.
- Nothing says there's enough margin if one of those samples is outside the limits. Each status is
  the one in the table above, and the estimate has enough margin exactly when every verdict has.

They also prove these things of every call:
- Input that makes no sense, as [sense.stet](src/sense.stet) defines it, is refused, and so is a
  batch's number or a count of batches that's out of range. All other input is accepted, unless the
  formulas give no answer at some sample, which is refused as `overflow`. Every other refusal names
  a fault that the input really has.
- A spectrum, a report and an estimate all use the same index for a material at a wavelength.
- No input makes the library's code panic.

The other promises are proved in the places that they link to:
- A batch's reflectances are, to the last bit, those in a spectrum of its `batch_thicknesses`
  ([`batch_is_as_graphed`](src/proofs/coating.stet)).
- No tested variation, batch or rerun has a negative thickness
  ([`Variation.thickness_nm`](src/variation.stet)).
- From a material's first measured point to its last, its reach changes no reflectance or
  transmittance, in any variation or batch
  ([`reach_changes_no_measured_sample`](src/proofs/coating.stet)).
- A material's index is never missing between those points. Beyond them, it has an index exactly
  where the wavelength is within its reach and the continued index is from 0.1 to 100. That index
  comes from the two points at the nearer end, or from the only one. With a reach of 0, nothing is
  continued ([`Dispersion.index_at`](src/dispersion.stet)).
- A reach includes both of its ends, and no wavelength that's 2e-9 nm or more past one. The index
  there still has to be from 0.1 to 100 ([`reach_ends_as_typed`](src/proofs/dispersion.stet)).
- A layer is never refused as too thin for an error that fits it, even exactly, or for two that fit
  it together. Errors that are too large by 2e-9 nm or more never count as fitting
  ([`errors_fit_as_typed`](src/proofs/design.stet)).

The last two go by the decimals that you typed. They cover lengths up to 100,000 nm and fractions up
to 1, with up to nine decimal places.

### Where the proofs stop

The proofs take "reflectance" to mean what [model.stet](src/model.stet) works out, in floating point.
That model uses the library's own formulas for the optics, and for an index between or beyond
measurements. So no proof says that those formulas are right, or how much they round.

A batch's settings are only proved to be from -1 to 1, so nothing proves that the yield is a fair
estimate. The proofs assume that Stet's random library works as documented, and that a bell draw
lands in its range in the end.

Every call checks that reflectance and transmittance add up to 1 within **1e-9**
(`coating_tolerance`), at every sample of every variation. Both are worked out as fractions of their
own sum, so this only catches a result that isn't a number. It says nothing of their accuracy.

### What is only tested

The optical formulas and the line through two measurements are only tested, and so is the fact that
jobs of a real size get an answer. So are the settings' spread and independence, the cautious yield,
how ties are settled, which of several faults is named, and the wording of a refusal. On the C++
side, tests cover coating.hpp, an unknown enum value, a lack of memory, that an estimate's memory
doesn't grow, and the examples on this page.

The tests in [tests/](tests) and src/ use textbook cases. Those in hosts/cpp/, which test/hosts.sh
runs, compare spectra, whole reports and whole estimates with a
[brute-force model](hosts/cpp/reference.hpp) that uses another method. They do so on constant,
measured and continued indexes, and on requirements that each have their own light. The two agree
within 1e-11, except where an input's last bit matters more. Right at the substrate's critical angle,
that can be worth over 1e-7.
