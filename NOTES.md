# Notes

## Rules that must always hold
1. A beam is solved against one set of known failures, never a mix of two.
2. Every element in that set gets a weight of exactly zero.
3. A beam that's served after a report was acknowledged reflects that report, even if it was
   requested earlier or comes from the cache.
4. The squares of a beam's weights add up to one.
5. The predicted peak sidelobe is null, or a number that those weights really give, down to -120 dB.
6. Every request gets exactly one reply, however fast the reports come.
7. A report doesn't wait behind the backlog of beams, while there's room in the queue.
8. A beam or a `limit_unmet` depends only on the options, its request and the failures in its reply,
   whatever was asked before it.
9. A beam that's served with a limit is never over it, by any margin.
10. With `--range`, each weight in a beam is either exactly 0 or within DB of the largest.

## Measuring a beam
- A rise in the pattern that's too slight to tell from rounding doesn't count as the end of a dip.
- A taper's gain is 10 log10((sum of the weights)² / elements) dB.
- The peak sidelobe, the gain and the beam's widths are rounded to 0.01, and phases to a millionth of
  a degree. Weights aren't rounded. A dead element still has its steering phase.

## Choosing a plain beam's taper
- The lowest sidelobe is found to within 0.06 dB. Where any taper can reach the design level, the one
  that's served is at most 0.06 dB over that level, and no taper at or under it has over 0.1 dB more gain.
- The live elements get equal weights if those are under the design level, or if the main lobe fills the view.
- Giving way to a grating lobe's edge makes the peak outside the main lobe lowest, to within 0.06 dB, even if
  that raises a lobe inside it. Its cost in gain is measured from the taper that ignores the edge, and within
  0.2 dB of the 1 dB limit, either taper will do. It doesn't give way to lower the peak by 0.01 dB or less.
  If several tapers tie for the lowest peak, the one that the search ends on is judged.
- From half a wavelength up, the weights are the same in every direction, except where they give way.

## Holding a beam to a limit
- To meet a limit, a peak has to be 0.001 dB under it, which is how closely it's measured, and not over it
  once it's rounded. A peak of -27.214 dB reads -27.21, so it doesn't meet -27.212. A null peak meets any limit.
- The least width, from 0%, is the first at which some taper holds all that's outside the main lobe to the
  limit. One whose lowest peak is within 0.1 dB of the limit may be passed over. Widening stops short of the
  farther horizon, and of halfway to a grating lobe.
- At that width, no taper that's 0.1 dB under the limit has over 0.1 dB more gain.
- The error is `limit_unmet` if no allowed width will do, or if that taper is over the limit beyond a dip.

## Fitting the range
- A weight of 0 isn't too weak, and nor is one that's exactly DB under the largest, with up to 1e-12 dB of
  room for rounding.
- Floors are compared by their sums before scaling. Sums within one part in 1e12 tie, and the highest floor
  then wins. The weights that are left are scaled in proportion.
- A later try is the same request, as if every element that was too weak in an earlier try had failed too,
  even one that the floor kept on.
- The first try that meets the limit is served, with its own width. The error is `limit_unmet` if the third
  doesn't, or if any try would be refused even without the range.

## Reports, the queue and the cache
- Blank lines get no reply, but count as lines.
- If two monitors disagree, the report that was read last wins.
- The solves that reports wait for run side by side, each with its whole search and all of its tries. They
  take turns with the reports, whose turn covers all that have been read. Reading pauses while a report waits.
- A cached beam waits its turn for a job like any other.
- `cached` is true only if the same direction, limit and allowed widening were served since the
  failures last changed. A plain beam is a different request.
- A report that changes nothing is acknowledged, and keeps the cache. Any other empties it.
- The cache holds about 64 MB of beams and shared work together, and then drops the least recently used.
- Directions that pose the same problem cost about one solve between them, or one for each job if they arrive
  together. Mirror images always do. Under a limit, they need the same view at every allowed width, and then
  share even a refusal or later tries. Each has its own phases and prediction.

## Stalls
- A search stalls after 1,000 steps, or if rounding leaves it no step to take, and keeps the taper that it had
  reached. Each request that shares it gets a warning with its line number, but a cached beam doesn't.
