# Reviews

## 2027-01-08, of 9df298f
**No bug found.** Four gaps that README.md or NOTES.md names are below, for the owner to decide.

### What I tried
All of it was from C++, against a release build.
- 1,500 drawn jobs, against a 128-bit model of my own that uses Airy's recursion. They had constant,
  measured and continued indexes, all polarizations, and angles up to 89.99 degrees. Spectra agreed
  within 1e-14, and the margins used, worst margins, batch counts and savings all matched.
- Known answers: an ideal quarter wave, Brewster's angle, grazing light and the ticket's whole job.
  Also 60 tied layers with repeated samples and requirements, and filters of up to 422 layers.
- The ends of a reach, 3 million in tenths of a nanometer and 360,000 whole ones, and the largest
  reach.
- Both spreads at extreme and neighboring seeds. They have the right shape, and no correlation.
- 20,000 layers, a million samples, a million measured points, 1,000 requirements, 3,000 unused
  materials and a million batches. Each took under 3 s. The slow case that README.md names took 7 s,
  with 500 materials in 1,000 layers at 300 samples.
- Results that are moved, swapped, held by the thousand or freed on another thread, eight calls at
  once, and a host with floating-point traps or another rounding mode. README.md's samples run.

### For the owner to decide
1. **A reach can miss its own end.** The ticket says that it "includes its ends", and NOTES.md
   excepts fractions. Take a bare substrate with one point, 1.5 at 632.8 nm, and a reach of 0.3. At
   633.1 nm it should reflect 4%, but the call is refused: "materials[1] has no index at 633.1 nm".
   A whole reach can miss too: from 515.2 nm, a reach of 10 is refused at 505.2. With points from 350
   to 1,100 nm and reaches up to 20, both in tenths, 12% of the ends are refused, or 0.3% for whole
   reaches. It's never a wrong answer, and a slightly larger reach works. Should the ends allow for
   rounding? A layer of 3.3 nm with errors of 1.1 and 2.2 is likewise refused, though they just fit.
2. **A badly continued index can pass a job, with no warning.** Both of these follow the ticket.
   - Bare crown is 1.531 at 400 nm, 1.514 at 699.9 and 1.513 at 700, with a reach of 10. One rounded
     digit sets the slope, so at 710 nm its index is 1.413. It reflects 2.93%, and has enough margin
     for "at most 3.5%". Without the point at 699.9 nm it reflects 4.16%, which fails.
   - The ticket's tantala, bare and with a reach of 10,000, has an index of 0.11 at 10,600 nm. It
     reflects 64.3%, and has enough margin for "at least 60%".

   Should a result mark its continued indexes, or should one that strays far be refused?
3. **A very sharp resonance can get a false pass.** On glass of 1.52, take 35 HL pairs and then 35 LH
   pairs, which are quarter waves of 2.3 and 1.38 at 1,550 nm. There it gets 27.6%, and has enough
   margin for "at most 30%", where my model gets 36.4%. No shop could make it. A filter that's
   0.007 nm wide was right within 1e-10. The owner accepted this limit with the yield estimate.
4. **A report misses a failure inside an error's range.** A layer of 195 ± 10 nm and index 1.38, on
   1.5, has enough margin for "at most 3.99%" at 552 nm, yet 40% of its batches fail. The estimate
   catches it, and the owner has accepted that too. A caller that quotes by the report is exposed.

## 2027-01-08, of 9d85a28
**No bug found,** in a second review that looked where the one above didn't. Its four gaps still
stand, and five more are below.

### What I tried
All of it was from C++, against a release build.
- 180,000 drawn stacks lit from a dense medium, against an 80-bit model of my own. About a third had
  light tunneling through a layer, and another third total reflection. None was refused. Reflectances
  agreed within 1e-11, even with indexes of 0.1 to 100, or within 1e-8 with layers up to 1 cm thick.
  Transmittances down to 1e-250 had seven digits right. Also 7,200 double gaps at round angles.
- Changes that should change nothing: lighting a stack from behind, splitting its layers, adding
  layers of no thickness, scaling every length, and splitting and shuffling an estimate's requirement.
- Graphing the worst sample of 3,500 estimates. For a rerun, setting that error to 0 and asking for
  the batch's thicknesses gives the same reflectance, within 2e-15.
- The cautious yield, over 4,000 seeds of 1 to 1,000 batches. It matched Wilson's formula, and was
  above the true yield for at most 2.5% of seeds. Batch 0 had no bias over 40 million seeds, and no
  setting repeated among 4 million from different seeds and batches.
- 300,000 jobs with odd numbers in any field, such as NaN, -0, subnormals and huge positions. Also
  material files that are empty, reversed, repeated or in micrometers.
- A batch's time against a report's, on 36 jobs of 0 to 2,000 layers. It took 0.4 to 1.2 times as long.
- Other hosts: a plugin that's loaded and unloaded, a fiber, a forked child, calls before and after
  `main`, read-only input, a result passed back as input, `-ffast-math` with LTO, and valgrind.

### For the owner to decide
Each follows the documented rules. The light comes from air at 0 degrees, unless a case says otherwise.
1. **The top error depends on how the same limit is written.** On 1.52, take 110 ± 5 nm of 1.38 and
   then 150 ± 2 nm of 2.1, with "at most 1.5%" at 532 and 633 nm. As one requirement, the second layer
   is first, with 23% of the margin, and the first layer has 8%. As one requirement for each
   wavelength, the first layer is first, with 50%, since it takes 532 nm from 0.61% to 1.06%. A share
   only counts the change in a requirement's worst margin, so a shop could tighten the wrong layer.
   Splitting a requirement changed the top error in 9% of 4,000 drawn jobs, but never the yield or
   whether there was enough margin. Should shares be measured at each sample, or README.md warn of it?
2. **A requirement that barely fails takes over the ranking.** Give that design "at most 0.8%" at
   532 nm, and "at most 1.25%" at 633 nm, where it reflects 1.253%. Both layers get an infinite share
   of the second, and the second layer is first. The ranking doesn't show that the first layer alone
   breaks the 532 nm limit, though that verdict does.
3. **An estimate can have enough margin though errors within their ranges fail.** On 1.5, take four
   layers of 25 ± 2 nm and index 1.38, with "at most 1.435%" at 552 nm. With 2,000 bell batches, all
   200 seeds that I tried had enough margin, and with even ones none did. With every layer at 27 nm it
   reflects 1.453%. So "quote it" rests on choosing the right spread, and isn't a worst case.
4. **A band with too few samples can pass.** On 1.5, a layer of 200 ± 1 nm and index 1.38 has enough
   margin and a yield of 100% for "at most 3.6%" at 450 and 650 nm. At 552 nm it reflects 4%.
5. **A limit within 1e-9 of total reflection can't be met by a batch.** Light from 1.52 at 45 degrees,
   through 100 ± 3 nm of 1.38 toward air, is all reflected in every batch. "At least 100%" gets too
   little margin and a yield of 0, while "at least 99.9999%" gets a yield of 100%.
