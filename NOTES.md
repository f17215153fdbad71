# Notes

## Open questions about the spec
- **Which taper is judged against the 1 dB limit, if several tie for the lowest peak?** On a badly
  damaged array, such tapers were seen to differ in gain by half a dB. Taken as the one that the
  search ends on, which needn't be the one with the most gain.

## Rules that must always hold
1. A beam is solved against one set of known failures, never a mix of two.
2. Every element in that set gets a weight of exactly zero.
3. A beam that's served after a report was acknowledged reflects that report, even if it was
   requested earlier or comes from the cache.
4. The squares of a beam's weights add up to one.
5. The predicted peak sidelobe is what those weights really give.
6. Every request gets exactly one reply, however fast the reports come.
7. A report doesn't wait behind the backlog of beams, while there's room in the queue.
8. A beam's weights and prediction depend only on the options, its direction and the failures in its
   reply, whatever was asked before it.

## Other rules
- The array is one line of evenly spaced, isotropic elements with no coupling.
- The beam doesn't widen, so failures show as a higher peak sidelobe. No amplitude is negative.
- A taper's gain is 10 log10((sum of the weights)² / elements) dB.
- Where any taper can hold the sidelobes at or under the design level, the served one is at most
  0.06 dB over that level, and no taper at or under it has over 0.1 dB more gain. Equal weights are
  served if they're under it. Elsewhere the lowest sidelobe wins.
- While part of a grating lobe is in view but its peak isn't, the taper makes `peak_sidelobe_db`
  itself lowest, to within 0.06 dB. But if that taper has over 1 dB less gain than the one that
  ignores the grating lobe, the latter is served. Within 0.2 dB of that limit, either will do. The latter
  is also served if giving way would lower the peak by 0.01 dB or less.
- Directions that pose the same problem, for the same failures, cost about one solve between them, or
  one for each job if they arrive together. Each has its own phases and prediction.
- `cached` is true only if this same direction was served since the failures last changed.
- A last line with no newline counts.
- A restart forgets the failures. If two monitors disagree, the report that was read last wins.
- A report with one bad element is refused whole. Blank lines get no reply, but count as lines.
- A report that changes nothing is acknowledged, and keeps the cache. Any other empties it.
- The cache holds about 64 MB of beams and shared tapers together, and then drops the least recently
  used.
- A report doesn't wait for a solve, and a beam that it overtakes is solved again. Once a beam has
  been overtaken twice, reports wait for its third solve, so that it's sure to be served. Such solves
  run side by side, and take turns with the reports, whose turn covers all that have been read.
- Reading pauses while 65,536 beams are waiting, or while a report waits for its reply. A cached beam
  waits its turn for a job like any other.
- From half a wavelength up, every ordinary sidelobe is in view. So the amplitudes are the same in
  every direction, except where they give way to a grating lobe's edge.
- If the main lobe fills the view, the live elements get equal weights.
- The peak sidelobe is rounded to 0.01 dB, and phases to a millionth of a degree. Weights aren't
  rounded. A dead element still has its steering phase.
- An array has 2 to 65,535 elements, at most a million wavelengths apart, and there are at most 256
  jobs. Like the -80 dB floor, these are where memory, precision or threads run out.
