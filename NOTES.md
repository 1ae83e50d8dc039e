# Notes

## Open questions
- Should an index that's continued to exactly 0.1 or 100 get an allowance for rounding too? Only
  lengths have one. So 0.3 at 400 nm and 0.5 at 410 are continued to a hair under 0.1 at 390, and that
  wavelength is refused for its index, though it's within a reach of 10.

## Rules that must always hold
1. **Light adds up.** Reflected and transmitted light add up to the incoming light, to within 1e-9
   of it.
2. **One verdict each.** Every requirement gets exactly one verdict, which names its worst sampled
   wavelength and angle.
3. **No false pass.** A design that fails any tested thickness variation is never marked as having
   enough margin. In an estimate, that includes every batch and every rerun.
4. **Nothing is left out.** Every layer, and every material that a layer is made of, is tested both
   too thin and too thick.
5. **The worst error comes first.** In a report, no error is ranked below one that uses less of the
   margin. Across requirements, what counts is its largest share of any one requirement's margin. In
   an estimate, no error is ranked below one whose removal would save fewer batches.
6. **No guesses.** Input that makes no physical sense is refused with a reason. It never gets a
   verdict, and never crashes the quoting program.
7. **A good batch is good.** A batch is counted good exactly when the thicknesses given for its
   number meet every requirement, with every sample at least 1e-9 inside the limits.
8. **The same luck.** An error's setting depends only on the seed, the spread, the batch's number
   and which error it is.
9. **A reach only adds.** From a material's first measured point to its last, a valid reach changes
   no answer.
10. **One index.** A spectrum, a report and an estimate all use the same index for a material at a
    wavelength.
11. **Right at a limit is within it.** For lengths up to 100,000 nm, a wavelength at the very end of
    a reach, and errors that exactly fit their layer, are never refused because those lengths round.
12. **No negative thickness.** No tested variation, batch or rerun has a thickness below 0.

## Other rules
- One problem refuses the whole call. There are no partial reports or estimates.
- An index under 0.1 or over 100 is refused, whether it's given or continued.
- A wavelength beyond the reach of a material that's in use is refused.
- The allowance of 1e-9 nm is itself added in floating point, so a length that's past its limit by
  just that much may go either way.
- A reach that's negative, infinite or not a number is refused in every call, even if its material is
  constant or isn't in use.
- A sample at the very center of a resonance that floating point can't resolve may be refused. One
  such sample, in any batch or rerun, refuses the whole estimate.
- An estimate of a job that the report refuses gives the report's reason, whatever else is wrong.
- A seed is any 64-bit integer, and may be 0 or negative.
- An error is known by its layer's or its material's position, so its luck stays with that position.
- An error of no size is still listed in an estimate, and saves 0 batches.
- A report is refused if it has no requirements, or one that has no samples or limits of 0 to 1.
- A spectrum of no wavelengths or angles is empty. Bare glass and layers of no thickness are allowed.
- A lower limit of 0 or an upper one of 1 is no limit, and no margin is measured to it.
- If a design's margin is under 1e-9, an error's share of it is infinite. But one that does less
  than 1e-9 of harm there has a share of 0, since that may be nothing but rounding.
- If samples tie, the verdict prefers the design to a variation, and a thinner variation to a
  thicker one. Within one variation, it names the first angle and then the first wavelength listed.
- If a verdict's errors tie, layers come before materials, each in the design's order.
- In the report's ranking, equal shares go by the margin used, and then by the requirements' order.
- If an estimate's samples tie, it prefers the report's worst, then the earliest batch, a batch to
  its reruns, and reruns with layers before materials, each in the design's order.
- Errors that save as many batches as each other are in that order too.
