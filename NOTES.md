# Notes

## Rules that must always hold
1. A beam is solved against one set of known failures, never a mix of two.
2. Every element in that set gets a weight of exactly zero.
3. A beam that's served after a report was acknowledged reflects that report, even if it was
   requested earlier or comes from the cache.
4. The squares of a beam's weights add up to one.
5. The predicted peak sidelobe is null, or a number that those weights really give, down to -120 dB.
6. Every request gets exactly one reply, however fast the reports come.
7. A report doesn't wait behind the backlog of beams, while there's room in the queue.
8. A beam or a `limit_unmet` depends only on the options, its request and the failures in its reply,
   whatever was asked before it.
9. A beam that's served with a limit is never over it, by any margin.
10. With `--range`, each weight in a beam is either exactly 0 or within DB of the largest.

## What counts toward a peak
All that's in view outside the main lobe counts, including any part of a grating lobe. If the pattern dips
and rises again inside the main lobe's width, so does all that's in view beyond the dip. A rise that's too
slight to tell from rounding is no dip. This holds for `peak_sidelobe_db` and against a limit alike, and
for whichever weights are being judged.

## Which beam is served under a limit
1. The plain beam's weights, widened by 0%, if they meet the limit. They have to be 0.001 dB under it,
   which is how closely a peak is measured.
2. Otherwise the main lobe's width, in sines, grows by the least whole percent, from 0, at which some
   taper holds everything in view outside it at or under the limit. Grating lobes count, whatever that
   costs in gain. A width whose lowest peak is within 0.1 dB of the limit may be passed over. Widening
   stops short of the farther horizon, and of halfway to a grating lobe.
3. At that width, no taper that's 0.1 dB under the limit has over 0.1 dB more gain.
4. If no allowed width will do, or that taper is over the limit beyond a dip, the error is `limit_unmet`.
   With every element dead, it's `no_live_elements`.

A peak is over its limit even if only its rounding is. A plain beam at -27.214 dB, which reads -27.21,
doesn't meet a limit of -27.212.

## Fitting the range
- With `--range DB`, the taper and its width are chosen just as they are without it. The other rules on
  gain, sidelobes and grating lobes are about that taper.
- A weight above 0 is too weak if it's more than DB under the largest. One that's exactly DB under isn't,
  so levels get up to 1e-12 dB of room for rounding. If none is, the reply is as without the option.
- Otherwise one of the weights above 0 becomes the floor. Those under it become exactly 0, those more than
  DB over it are turned down to DB over it, and then all are scaled in proportion.
- The floor is the one that leaves the largest sum of weights, before they're scaled. If floors tie, the
  highest wins. Sums within one part in 1e12 are a tie. That holds even if just the two end elements stay on.
- The beam's peak, gain and beamwidth are those of the new weights, and its main lobe and phases stay.
- A limited beam's new weights have to meet the limit too, with any dip of their own. If they don't, the
  same request is tried as if all that were too weak had failed too, even those that the floor kept on.
  If fitting takes that one over as well, its weak elements are left out too, for a third try.
- The first try that meets the limit is served, with its own width. The error is `limit_unmet` if the
  third doesn't, or if any try would be refused even without the range.
- An element that's switched off or left out isn't listed in `failed`, and another beam may use it.

## Other rules
- The array is one line of evenly spaced, isotropic elements with no coupling.
- A plain beam doesn't widen, so failures show as a higher peak sidelobe. No amplitude is negative.
- A taper's gain is 10 log10((sum of the weights)² / elements) dB.
- Where any taper can hold the sidelobes at or under the design level, a plain beam's is at most
  0.06 dB over that level, and no taper at or under it has over 0.1 dB more gain. Equal weights are
  served if they're under it. Elsewhere the lowest sidelobe wins.
- While part of a grating lobe is in view but its peak isn't, a plain beam makes the peak outside its
  main lobe lowest, to within 0.06 dB. But if that taper has over 1 dB less gain than the one that
  ignores the grating lobe, the latter is served. Within 0.2 dB of that limit, either will do. The latter
  is also served if giving way would lower that peak by 0.01 dB or less. If several tapers tie for the
  lowest peak, the one that the search ends on is judged.
- The last two rules go by what's outside the main lobe's width alone, so giving way can raise
  `peak_sidelobe_db`.
- Directions that pose the same problem, for the same failures, cost about one solve between them, or
  one for each job if they arrive together. Each has its own phases and prediction. That holds under
  a limit too, even if it's refused or takes more tries.
- `cached` is true only if the same direction, limit and allowed widening were served since the
  failures last changed. A plain beam is a different request.
- A last line with no newline counts.
- A restart forgets the failures. If two monitors disagree, the report that was read last wins.
- A report with one bad element is refused whole. Blank lines get no reply, but count as lines.
- A report that changes nothing is acknowledged, and keeps the cache. Any other empties it.
- The cache holds about 64 MB of beams and shared tapers together, and then drops the least recently
  used.
- A report waits in just two cases. Otherwise a beam that it overtakes is solved again.
  - Once a beam has been overtaken twice, reports wait for its third solve, so that it's sure to be served.
    A whole search for a width counts as one solve, with all of its tries. Such solves run side by side, and
    take turns with the reports, whose turn covers all that have been read.
  - Reading pauses while 65,536 beams are waiting, or while an earlier report waits for its reply. A cached
    beam waits its turn for a job like any other.
- From half a wavelength up, every ordinary sidelobe is in view. So the amplitudes are the same in
  every direction, except where they give way to a grating lobe's edge.
- If the main lobe fills the view, the live elements get equal weights.
- The peak sidelobe, the gain and the beam's widths are rounded to 0.01, and phases to a millionth of
  a degree. Weights aren't rounded. A dead element still has its steering phase.
- An array has 2 to 65,535 elements, at most a million wavelengths apart, and there are at most 256
  jobs. Like the -80 dB floor, these are where memory, precision or threads run out.
