Old coater: don't quote it
  Yield: 63.05%, or 60.91% to be cautious
  Costliest error: layer 1, which loses 163 of 2000 batches
  Reflects at most 0.6%: TOO LITTLE MARGIN
    0.494% at 670 nm and 10 degrees, margin +0.106%: as designed
    1.377% at 475 nm and 0 degrees, margin -0.777%: batch 401
  Reflects at most 1.2%: TOO LITTLE MARGIN
    0.949% at 670 nm and 30 degrees, margin +0.251%: as designed
    1.695% at 670 nm and 30 degrees, margin -0.495%: batch 26 with no error in layer 4
  Share of the margin that each error uses:
    layer 2    160%, against the 0.6% limit
    layer 1    148%, against the 0.6% limit
    all Ta2O5  115%, against the 0.6% limit
    layer 3     91%, against the 0.6% limit
    layer 4     89%, against the 0.6% limit
    all MgF2    64%, against the 0.6% limit
New coater: don't quote it
  Yield: 99.85%, or 99.56% to be cautious
  Costliest error: layer 1, which loses 3 of 2000 batches
  Reflects at most 0.6%: TOO LITTLE MARGIN
    0.494% at 670 nm and 10 degrees, margin +0.106%: as designed
    0.613% at 670 nm and 10 degrees, margin -0.013%: batch 1094 with no error in all MgF2
  Reflects at most 1.2%: enough margin
    0.949% at 670 nm and 30 degrees, margin +0.251%: as designed
    1.105% at 670 nm and 30 degrees, margin +0.095%: batch 1094 with no error in all MgF2
  Share of the margin that each error uses:
    layer 2     34%, against the 0.6% limit
    layer 1     31%, against the 0.6% limit
    all Ta2O5   26%, against the 0.6% limit
    layer 3     21%, against the 0.6% limit
    layer 4     17%, against the 0.6% limit
    all MgF2    15%, against the 0.6% limit
