Old coater: don't quote it
  Reflects at most 0.6%: TOO LITTLE MARGIN
    as designed          0.494% at 670 nm and 10 degrees, margin +0.106%
    layer 2 too thin     0.663% at 670 nm and 10 degrees, margin -0.063%
  Reflects at most 1.2%: enough margin
    as designed          0.949% at 670 nm and 30 degrees, margin +0.251%
    layer 1 too thin     1.175% at 670 nm and 30 degrees, margin +0.025%
  Share of the margin that each error uses:
    layer 2    160%, against the 0.6% limit
    layer 1    148%, against the 0.6% limit
    all Ta2O5  115%, against the 0.6% limit
    layer 3     91%, against the 0.6% limit
    layer 4     89%, against the 0.6% limit
    all MgF2    64%, against the 0.6% limit
New coater: quote it
  Reflects at most 0.6%: enough margin
    as designed          0.494% at 670 nm and 10 degrees, margin +0.106%
    layer 2 too thin     0.531% at 670 nm and 10 degrees, margin +0.069%
  Reflects at most 1.2%: enough margin
    as designed          0.949% at 670 nm and 30 degrees, margin +0.251%
    layer 1 too thin     0.999% at 670 nm and 30 degrees, margin +0.201%
  Share of the margin that each error uses:
    layer 2     34%, against the 0.6% limit
    layer 1     31%, against the 0.6% limit
    all Ta2O5   26%, against the 0.6% limit
    layer 3     21%, against the 0.6% limit
    layer 4     17%, against the 0.6% limit
    all MgF2    15%, against the 0.6% limit
