# Lens coating tolerance report

A library for C++ that calculates how a stack of thin, transparent coatings reflects light, and
shows which thickness error uses up most of the margin that a customer's limits allow. It also
estimates how many batches will be good, and which error costs the most of them.

## Build it, and run the sample

    stet release coating.stet --lib c -o dist/c
    c++ -std=c++20 -O2 -Idist/c -Ihosts/cpp hosts/cpp/quote.cpp dist/c/libcoating.a -pthread -o dist/quote
    dist/quote

[quote.cpp](hosts/cpp/quote.cpp) asks whether two machines could make an antireflection coating:

    Old coater: don't quote it
      Yield: 63.05%, or 60.91% to be cautious
      Costliest error: layer 1, which loses 163 of 2000 batches
      Reflects at most 0.6%: TOO LITTLE MARGIN
        0.494% at 670 nm and 10 degrees, margin +0.106%: as designed
        1.377% at 475 nm and 0 degrees, margin -0.777%: batch 401
      ...
      Share of the margin that each error uses:
        layer 2    160%, against the 0.6% limit
        layer 1    148%, against the 0.6% limit
        all Ta2O5  115%, against the 0.6% limit
      ...

## Call it

```cpp
#include <cstdio>

#include "coating.hpp"

int main() {
  using coating::lend;

  auto material = [](double index) {
    return coating_Material{.index = {.kind = coating_Dispersion_constant, .constant = index}};
  };

  const std::vector materials = {material(1.0), material(1.52), material(1.38)};
  const std::vector<coating_Layer> layers = {{.material = 2, .thickness_nm = 100, .error = {.nm = 3}}};
  const coating_Design design = {
      .materials = lend(materials), .incident_medium = 0, .substrate = 1, .layers = lend(layers)};

  const std::vector<double> wavelengths = {500, 550, 600}, angles = {0, 15};
  const coating_Light light = {lend(wavelengths), lend(angles), coating_Polarization_unpolarized};
  const coating_Requirement requirements[] = {{.light = light, .max_reflectance = 0.015}};

  const auto report = coating::assess(design, requirements);
  const coating_Sample& worst = report->verdicts.data[0].worst;
  std::printf("%s: %.2f%% at %g nm\n", report->has_enough_margin ? "yes" : "no",
              100 * worst.reflectance, worst.ray.wavelength_nm);  // yes: 1.40% at 500 nm
}
```

- `coating::spectrum(design, light)` gives the reflectance and transmittance at each wavelength and
  angle, for s, p or unpolarized light.
- `coating::assess(design, requirements)` gives a verdict for each requirement, with its margins and
  ranked sensitivities, and one ranking across all of them.
- `coating::estimate_yield(design, requirements, plan)` tries batches with every error at once.
- `coating::batch_thicknesses(design, batch)` gives the layers' thicknesses in one of those batches.

Lengths are in nanometers, angles in degrees from the normal, and reflectances are fractions. **The
first layer faces the light,** and the last is on the substrate. A material's index is a constant or
a list of measured points. The generated dist/c/coating.h describes every field. One that you leave
out is 0, so give a requirement with no upper limit a `max_reflectance` of 1. Keep a result in a
variable while you loop over its lists, since they're freed with it.

Bad input throws `coating::Refused`, which says what's wrong and where. The calls keep no state, so
any thread may make them. A report on 200 layers of 5 materials at 2,000 samples takes about 0.3 s.
A shared error costs time for every layer between its material's first and last, so hundreds of
materials that each recur far apart are much slower.

| Status | Meaning |
|-|-|
| `enough_margin` | The design and every tested variation are at least 1e-9 inside the limits. |
| `too_little_margin` | The design is within the limits, but it or a variation hasn't that much room. |
| `fails_as_designed` | The design is outside the limits even with no errors. |

A report's tested variations are **one error at a time, at both ends of its range**: each layer's
own, and each material's shared one, which moves all of its layers together. For errors in
combination, and thicknesses inside a range, use the estimate.

Neither says anything of the wavelengths and angles between samples. A limit applies to every
sample, and never to a band's average. The back of the lens isn't counted.

To allow for rounding, an error may exceed its layer's thickness by up to **1e-9 nm**, and a thickness
that would then be below 0 is 0. Every call refuses a larger error, the layer's own or a shared one.

**A share is measured on a requirement's worst margin,** and not at each sample. So splitting a
requirement in two can change which error is first. One that fails as designed can take over the
ranking with infinite shares. Before you tighten an error, look at each verdict's own
`sensitivities`, and at the estimate's `savings`.

## Use a material past its measurements

A wavelength outside a material's measured points is refused, unless you give that material a reach.
This crown glass was measured from 400 to 700 nm, and may be used from 390 to 710, ends included:

```cpp
const std::vector<coating_IndexPoint> points = {{400, 1.531}, {550, 1.519}, {700, 1.513}};
const coating_Material crown = {
    .index = {.kind = coating_Dispersion_measured, .measured = lend(points)}, .reach_nm = 10};
```

**An index out there is continued, not measured.** It follows the straight line through the first two
points or the last two, and a material with one point keeps that point's index. Real indexes curve,
so the further out you go, the less it's worth. Results don't mark which indexes were continued.

**Two close points can set a wild slope.** Crown that's measured as 1.514 at 699.9 nm and 1.513 at 700
is continued to 1.413 at 710, and passes a limit that real crown fails. Check the two points at each
end of a material's file before you give it a reach.

Each material has its own reach, whether it's in a layer, the substrate or the incident medium, and
a constant index ignores it. A reach has no upper limit, but one that's negative, infinite or not a
number is refused as `bad_reach`. A wavelength beyond the reach is refused as `missing_index`. So is
one within it, if the line there gives an index under 0.1 or over 100.

To allow for rounding, a wavelength up to **1e-9 nm** past a reach's end is within the reach. So from
632.8 nm, a reach of 0.3 includes 633.1, but not 633.100001. A reach of 0 continues nothing.

## Estimate the yield

```cpp
const coating_Plan plan = {.batches = 10000, .seed = 1, .spread = coating_Spread_even};
const auto estimate = coating::estimate_yield(design, requirements, plan);
std::printf("%.1f%%, or %.1f%% to be cautious\n", 100 * estimate->yield,
            100 * estimate->cautious_yield);

const auto thicknesses =
    coating::batch_thicknesses(design, {.number = 42, .seed = plan.seed, .spread = plan.spread});
```

A plan has 1 to 1,000,000 batches, which are numbered from 0. In each, every error gets a setting
from -1 to 1, and moves its layers by that much of its size. With the `even` spread all settings are
equally likely. With `bell` they're normal, with a standard deviation of 1/3, and draws outside the
range are discarded. Two coaters with the same plan get the same settings. Each batch is also rerun
without each error in turn.

- `good_batches` have every sample of every requirement at least 1e-9 inside the limits. `yield` is
  their fraction, and `cautious_yield` is the lower end of its Wilson score interval, with z = 1.96.
- `savings` has each error's good reruns less the good batches, with the most first. That can be
  negative.
- `verdicts` has each requirement's failed batches, status and worst sample. Here the tested
  variations are the report's, every batch and every rerun, so even a yield of 1 can have too little
  margin. `has_enough_margin` says whether every verdict has enough.

**An estimate isn't a worst case.** It can have enough margin though errors within their ranges would
fail together, most of all with the `bell` spread, which seldom draws a setting near either end.

To graph a batch, give `spectrum` the design with that batch's thicknesses **and no errors**, since
it refuses a layer that has become thinner than its error. If a worst sample is from a batch, its
`variation.batch` can go straight to `batch_thicknesses`.

Both calls refuse a layer whose own and shared errors together exceed its thickness by more than
1e-9 nm, though a report accepts it.

A batch with its reruns usually takes about two thirds as long as a report, so 10,000 batches of 21
layers at 100 samples take about 6 s. Memory doesn't grow with the number of batches.

## How far to trust it

**Proved,** by the claims in [coating.stet](coating.stet) and [its proofs](src/proofs/coating.stet),
of a spectrum and a report:
- A spectrum has one point for each wavelength and angle, in order. Its reflectance is the one that a
  report uses for the design with no errors, and its transmittance is from the same calculation.
- Every layer and every deposited material is tested both too thin and too thick, at every sample.
  A layer's error moves that layer alone, and a shared one moves all of its material's layers, each
  by `nm` plus `fraction` of its thickness, but never to below 0. The reflectance is that of a stack
  of those thicknesses, worked out from scratch.
- Every requirement gets exactly one verdict. It names one of that requirement's wavelengths and
  angles, and no other sample of any tested variation has less margin.
- Neither a verdict nor the report says there's enough margin if a tested variation is outside the
  limits at any sample. Each status is the one in the table above, and the report has enough margin
  exactly when every verdict has.
- A verdict has one sensitivity for each error, with that error's own worst samples, the margin that
  they use and its share. The error that uses the most is first.
- The report's ranking has each error once, with the requirement where its share is largest. The
  largest share is first.
- Input that makes no sense, as [sense.stet](src/sense.stet) defines it, is refused. All other input
  is accepted, unless the formulas give no answer at some sample, which is refused as `overflow`.
  Every other refusal names a fault that the input really has.

And of an estimate:
- A batch's thickness is the designed one, plus each of the layer's two errors times its setting,
  or 0 if that would be negative.
- A batch is counted good exactly when every sample is at least 1e-9 inside its limits. Its
  reflectances are, to the last bit, those in a spectrum of its `batch_thicknesses`.
- Each error is listed once, with its good reruns less the good batches, and the most saved is first.
- Every requirement gets exactly one verdict, with the number of batches that fail it. No sample of
  the report's variations, of any batch or of any rerun has less margin than its worst.
- Nothing says there's enough margin if one of those samples is outside the limits. Each status is
  the one in the table above, and the estimate has enough margin exactly when every verdict has.
- `estimate_yield` and `batch_thicknesses` refuse input that makes no sense, and name a fault that it
  really has. They accept all other input, unless an estimate overflows at some sample.

And of a reach, with the claims in [dispersion.stet](src/dispersion.stet):
- From a material's first measured point to its last, its reach changes no reflectance or
  transmittance, in any variation or batch, and its index is never missing.
- Beyond those points, a material has an index exactly where the wavelength is within its reach and
  the continued index is from 0.1 to 100. That index comes from the two points at the nearer end, or
  from the only one. With a reach of 0, nothing is continued.
- A spectrum, a report and an estimate all use the same index for a material at a wavelength.

And of a job that's right at a limit, with the claims in the proofs of
[a reach](src/proofs/dispersion.stet) and of [errors that fit](src/proofs/design.stet).
These go by the decimals that you typed, for lengths up to 100,000 nm and fractions up to 1, with up
to nine decimal places:
- A reach includes both of its ends, and no wavelength that's 2e-9 nm or more past one. The index
  there still has to be from 0.1 to 100, with no allowance for rounding.
- A layer is never refused as too thin for an error that fits it, even exactly, or for two that fit
  it together. Errors that are too large by 2e-9 nm or more never count as fitting.

It's also proved that no tested variation, batch or rerun has a negative thickness, and that no input
makes the library's code panic. An enum value that isn't in the header still stops the call, and
coating.hpp throws `std::runtime_error`. A lack of memory throws that or `std::bad_alloc`, and the
call frees what it held. Those two are only tested.

**Where the proofs stop.** They take "reflectance" to mean what [model.stet](src/model.stet) works
out, in floating point. That model uses the library's own formulas for the optics, and for an index
between or beyond measurements. So no proof says that those formulas are right, or how much they
round. A batch's settings are only proved to be from -1 to 1, so nothing proves that the yield is a
fair estimate. The proofs assume that Stet's random library works as documented, and that a bell
draw lands in its range in the end.

**Checked on every call:** reflectance and transmittance add up to 1 within **1e-9**
(`coating_tolerance`), at every sample of every variation. Both are worked out as fractions of their
own sum, so this only catches a result that isn't a number. It says nothing of their accuracy.

**Only tested:** the optical formulas, the line through two measurements, that jobs of a real size
get an answer, how ties are settled, the wording of a refusal, and coating.hpp. So are the settings'
spread and independence, the cautious yield, and that an estimate's memory doesn't grow.

The tests use textbook cases, and compare spectra, whole reports and whole estimates with a
[brute-force model](hosts/cpp/reference.hpp) that uses another method, on constant, measured and
continued indexes, and on requirements that each have their own light. They agree within 1e-11, except
where an input's last bit matters more. Right at the substrate's critical angle, that can be worth
over 1e-7. `test/hosts.sh` runs the C++ tests.

**Very sharp resonances are a known limit.** There, rounding can change the whole answer, and with it
a verdict or whether a batch is good. A 140-layer filter, about 1e-13 nm wide, gets 18.5% at its
center and passes a minimum of 10%, where the exact answer is 0.27%. Rounding can also leave no
answer, and then the whole call is refused as `overflow`.
