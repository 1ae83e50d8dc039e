# Reviews

## 2027-01-08, of 9df298f
**No bug found.** Four gaps that README.md or NOTES.md names are below, for the owner to decide.

### What I tried
All of it was from C++, against a release build.
- 1,500 drawn jobs, against a 128-bit model of my own that uses Airy's recursion. They had constant,
  measured and continued indexes, all polarizations, and angles up to 89.99 degrees. Spectra agreed
  within 1e-14, and the margins used, worst margins, batch counts and savings all matched.
- Known answers: an ideal quarter wave, Brewster's angle, grazing light and the ticket's whole job.
  Also 60 tied layers with repeated samples and requirements, and filters of up to 422 layers.
- The ends of a reach, 3 million in tenths of a nanometer and 360,000 whole ones, and the largest
  reach.
- Both spreads at extreme and neighboring seeds. They have the right shape, and no correlation.
- 20,000 layers, a million samples, a million measured points, 1,000 requirements, 3,000 unused
  materials and a million batches. Each took under 3 s. The slow case that README.md names took 7 s,
  with 500 materials in 1,000 layers at 300 samples.
- Results that are moved, swapped, held by the thousand or freed on another thread, eight calls at
  once, and a host with floating-point traps or another rounding mode. README.md's samples run.

### For the owner to decide
1. **A reach can miss its own end.** The ticket says that it "includes its ends", and NOTES.md
   excepts fractions. Take a bare substrate with one point, 1.5 at 632.8 nm, and a reach of 0.3. At
   633.1 nm it should reflect 4%, but the call is refused: "materials[1] has no index at 633.1 nm".
   A whole reach can miss too: from 515.2 nm, a reach of 10 is refused at 505.2. With points from 350
   to 1,100 nm and reaches up to 20, both in tenths, 12% of the ends are refused, or 0.3% for whole
   reaches. It's never a wrong answer, and a slightly larger reach works. Should the ends allow for
   rounding? A layer of 3.3 nm with errors of 1.1 and 2.2 is likewise refused, though they just fit.
2. **A badly continued index can pass a job, with no warning.** Both of these follow the ticket.
   - Bare crown is 1.531 at 400 nm, 1.514 at 699.9 and 1.513 at 700, with a reach of 10. One rounded
     digit sets the slope, so at 710 nm its index is 1.413. It reflects 2.93%, and has enough margin
     for "at most 3.5%". Without the point at 699.9 nm it reflects 4.16%, which fails.
   - The ticket's tantala, bare and with a reach of 10,000, has an index of 0.11 at 10,600 nm. It
     reflects 64.3%, and has enough margin for "at least 60%".

   Should a result mark its continued indexes, or should one that strays far be refused?
3. **A very sharp resonance can get a false pass.** On glass of 1.52, take 35 HL pairs and then 35 LH
   pairs, which are quarter waves of 2.3 and 1.38 at 1,550 nm. There it gets 27.6%, and has enough
   margin for "at most 30%", where my model gets 36.4%. No shop could make it. A filter that's
   0.007 nm wide was right within 1e-10. The owner accepted this limit with the yield estimate.
4. **A report misses a failure inside an error's range.** A layer of 195 ± 10 nm and index 1.38, on
   1.5, has enough margin for "at most 3.99%" at 552 nm, yet 40% of its batches fail. The estimate
   catches it, and the owner has accepted that too. A caller that quotes by the report is exposed.
