# Notes

## Open questions
- **Should errors be tested together?** SPEC.md says to vary each layer and each material's shared
  error, so each is tested alone, at both ends of its range. In a real batch they all happen at
  once, and can fail a design that has enough margin for each. The sample's new coater gets "quote
  it" against 0.6%, yet reaches 0.655% with all of its errors at their worst ends.
- **Should thicknesses inside an error's range be tested?** Only its ends are. At 552 nm, 195 ± 10 nm
  of index 1.38 on 1.5 passes a limit of 3.99%, though 200 nm reflects 4%. More steps take more time.
- **Should a sample be refused if rounding may move it by over 1e-9?** It's answered, so on a very
  sharp resonance a design can pass by rounding. A 140-layer filter, about 1e-13 nm wide, gets 18.5%
  at its center and passes a minimum of 10%, where the exact answer is 0.27%. Refusing is safer, but
  would turn away a whole job of 1,000 layers when one sample lands on such a spike.
- **Do customers limit a band's average?** A verdict has to name one worst wavelength and angle, so
  a limit applies to every sample, and there are no limits on averages.
- **Does the back of the lens count?** It doesn't here. The results are for one coated surface.

## Rules that must always hold
1. **Light adds up.** Reflected and transmitted light add up to the incoming light, to within 1e-9
   of it.
2. **One verdict each.** Every requirement gets exactly one verdict, which names its worst sampled
   wavelength and angle.
3. **No false pass.** A design that fails any tested thickness variation is never marked as having
   enough margin.
4. **Nothing is left out.** Every layer, and every material that a layer is made of, is tested both
   too thin and too thick.
5. **The worst error comes first.** No error is ranked below one that uses less of the margin.
   Across requirements, what counts is its largest share of any one requirement's margin.
6. **No guesses.** Input that makes no physical sense is refused with a reason. It never gets a
   verdict, and never crashes the quoting program.

## Other rules
- One problem refuses the whole call. There are no partial reports.
- An index under 0.1 or over 100 is refused.
- A wavelength outside the measured points of a material that's in use is refused.
- An error that's larger than its layer's thickness is refused, whether it's the layer's or shared.
- A sample at the very center of a resonance that floating point can't resolve may be refused.
- A report is refused if it has no requirements, or one that has no samples or limits of 0 to 1.
- A spectrum of no wavelengths or angles is empty. Bare glass and layers of no thickness are allowed.
- A lower limit of 0 or an upper one of 1 is no limit, and no margin is measured to it.
- If a design's margin is under 1e-9, an error's share of it is infinite. But one that does less
  than 1e-9 of harm there has a share of 0, since that may be nothing but rounding.
- If samples tie, the verdict prefers the design to a variation, and a thinner variation to a
  thicker one. Within one variation, it names the first angle and then the first wavelength listed.
- If a verdict's errors tie, layers come before materials, each in the design's order.
- In the report's ranking, equal shares go by the margin used, and then by the requirements' order.
