# Notes

## Open questions about the spec
- **What shape is the array?** The spec doesn't say. It's taken to be one line of evenly spaced,
  isotropic elements with no coupling. A planar array would need another pattern and solver.
- **May the beam widen to keep sidelobes down?** Taken as no. The main lobe keeps the width that it
  has on the healthy array, and failures show as a higher peak sidelobe.
- **Should failures outlast a restart?** Taken as no. A new run knows of none, so the monitors have
  to report them again before the first beam is requested.
- **What if two monitors disagree?** The report that was read last wins.

## Rules that must always hold
1. A beam is solved against one set of known failures, never a mix of two.
2. Every element in that set gets a weight of exactly zero.
3. A beam that's served after a report was acknowledged reflects that report, even if it was
   requested earlier or comes from the cache.
4. The squares of a beam's weights add up to one.
5. The predicted peak sidelobe is what those weights really give.
6. Every request gets exactly one reply, however fast the reports come.
