# Notes

## Open questions
- **Should errors be tested together?** SPEC.md says to vary each layer and each material's shared
  error, so each is tested alone, at both ends of its range. In a real batch they all happen at
  once, and can fail a design that has enough margin for each.
- **Do customers limit a band's average?** A verdict has to name one worst wavelength and angle, so
  a limit applies to every sample, and there are no limits on averages.
- **Does the back of the lens count?** It doesn't here. The results are for one coated surface.

## Rules that must always hold
1. **Light adds up.** Reflected and transmitted light add up to the incoming light, to within 1e-9
   of it.
2. **One verdict each.** Every requirement gets exactly one verdict, which names its worst sampled
   wavelength and angle.
3. **No false pass.** A design that fails any tested thickness variation is never marked as having
   enough margin.
4. **Nothing is left out.** Every layer, and every material that a layer is made of, is tested both
   too thin and too thick.
5. **The worst error comes first.** No error is ranked below one that uses less of the margin.
6. **No guesses.** Input that makes no physical sense is refused with a reason. It never gets a
   verdict, and never crashes the quoting program.

## Other rules
