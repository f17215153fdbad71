# Notes

## Open questions about the spec
- **Should a last line with no newline count?** Taken as yes, as files often end that way. But if a
  monitor dies partway through `repair 12`, then `repair 1` takes effect. Refusing such a line would
  prevent that.
- **Should gain count, as well as sidelobes?** Taken as no. Where many tapers reach the design level,
  the first that's found is served. It can have several dB less gain than another, mostly on large
  arrays with a close spacing or a mild `--sidelobe`.
- **May directions share a solve?** Taken as no, since the spec says to solve each direction. From
  half a wavelength up they all get the same amplitudes, so one solve for each set of failures would
  do, and a scan would recover from a report many times sooner.
- **What shape is the array?** The spec doesn't say. It's taken to be one line of evenly spaced,
  isotropic elements with no coupling. A planar array would need another pattern and solver.
- **May the beam widen to keep sidelobes down?** Taken as no. The main lobe keeps the width that it
  has on the healthy array, and failures show as a higher peak sidelobe.
- **Should the taper give way to lower the edge of a grating lobe?** Taken as no. While one is in
  view, even equal weights can have a lower peak sidelobe. README.md has an example.
- **May an amplitude be negative, which reverses its element's phase?** Taken as no, since it costs
  gain. It could lower some damaged arrays' sidelobes by 20 dB.
- **Should failures outlast a restart?** Taken as no. A new run knows of none, so the monitors have
  to report them again before the first beam is requested.
- **What if two monitors disagree?** The report that was read last wins.

## Rules that must always hold
1. A beam is solved against one set of known failures, never a mix of two.
2. Every element in that set gets a weight of exactly zero.
3. A beam that's served after a report was acknowledged reflects that report, even if it was
   requested earlier or comes from the cache.
4. The squares of a beam's weights add up to one.
5. The predicted peak sidelobe is what those weights really give.
6. Every request gets exactly one reply, however fast the reports come.
7. A report doesn't wait behind the backlog of beams, while there's room in the queue.

## Other rules
- A report with one bad element is refused whole. Blank lines get no reply, but count as lines.
- A report that changes nothing is acknowledged, and keeps the cache. Any other empties it.
- The cache holds about 64 MB, and then drops the least recently used beam. Directions have to be
  equal to share an entry, and requests that are in progress together may each solve the same one.
- A report doesn't wait for a solve, and a beam that it overtakes is solved again. Once a beam has
  been overtaken twice, reports wait for its third solve, so that it's sure to be served. Such solves
  run side by side, and take turns with the reports, whose turn covers all that have been read.
- Reading pauses while 65,536 beams are waiting, or while a report waits for its reply. A cached beam
  waits its turn for a job like any other.
- The amplitudes are the same in every direction once the spacing is half a wavelength or more,
  since every ordinary sidelobe is then in view. The phases and the prediction still differ.
- If the main lobe fills the view, the live elements get equal weights.
- The peak sidelobe is rounded to 0.01 dB, and phases to a millionth of a degree. Weights aren't
  rounded. A dead element still has its steering phase.
- An array has 2 to 65,535 elements, at most a million wavelengths apart, and there are at most 256
  jobs. Like the -80 dB floor, these are where memory, precision or threads run out.
