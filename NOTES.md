# Notes

## Rules that must always hold
1. **Light adds up.** Reflected and transmitted light add up to the incoming light, to within 1e-9
   of it.
2. **One verdict each.** Every requirement gets exactly one verdict, which names its worst sampled
   wavelength and angle.
3. **No false pass.** A design that fails any tested thickness variation is never marked as having
   enough margin. In an estimate, that includes every batch and every rerun.
4. **Nothing is left out.** Every layer, and every material that a layer is made of, is tested both
   too thin and too thick.
5. **The worst error comes first.** In a report, no error is ranked below one that uses less of the
   margin. Across requirements, what counts is its largest share of any one requirement's margin. In
   an estimate, no error is ranked below one whose removal would save fewer batches.
6. **No guesses.** Input that makes no physical sense is refused with a reason. It never gets a
   verdict, and never crashes the quoting program.
7. **A good batch is good.** A batch is counted good exactly when the thicknesses given for its
   number meet every requirement, with every sample at least 1e-9 inside the limits.
8. **The same luck.** An error's setting depends only on the seed, the spread, the batch's number
   and which error it is. An error is known by its layer's or its material's position.
9. **One index.** A spectrum, a report and an estimate all use the same index for a material at a
   wavelength. From its first measured point to its last, that index doesn't depend on its reach.
10. **Right at a limit is within it.** For lengths up to 100,000 nm, a wavelength at the very end of
    a reach, and errors that exactly fit their layer, are never refused because those lengths round.
11. **No negative thickness.** No tested variation, batch or rerun has a thickness below 0.

## Other rules
### What's refused
- One problem refuses the whole call, even if it's at one sample of one batch or rerun.
- Of several faults, one in the design is named first, then one in any requirement's limits, and then
  a missing index. An estimate gives the report's reason if there is one, then errors that don't fit
  together, and its count of batches last.
- Every call refuses a given index under 0.1 or over 100, and a bad reach, in any material at all.
  Only the materials in use need an index at each wavelength.
- A report is refused if it has no requirements, or one that has no samples or limits of 0 to 1.
- A spectrum of no wavelengths or angles is empty. Bare glass and layers of no thickness are allowed.
- A seed is any 64-bit integer, and may be 0 or negative.
- The allowance for rounding is itself added in floating point, so a length that's past its limit by
  just that much may go either way.

### Margins and ties
- A lower limit of 0 or an upper one of 1 is no limit, and no margin is measured to it.
- If a design's margin is under 1e-9, an error's share of it is infinite. But one that does less
  than 1e-9 of harm there has a share of 0, since that may be nothing but rounding.
- Errors that tie, in a verdict or in an estimate's savings, have layers before materials, each in
  the design's order. An error of no size is still listed, and saves 0 batches.
- In the report's ranking, equal shares go by the margin used, and then by the requirements' order.
- Of samples that tie, a verdict names the design's, then a thinner variation's, and then a thicker
  one's. An estimate goes on to the earliest batch, and puts a batch before its reruns, which are in
  the order of errors that tie. Within one variation, the first angle and then the first wavelength
  listed is named.
