import ./antenna { Aim, Antenna, Direction }
import ./beam { Beam }
import ./taper

// A beam with no limit, solved as if nothing had been asked before it.
pub fn plain_beam(
  array: Antenna,
  direction: Direction,
  failed: Set<Int>,
  steps: Size = taper.max_steps,
) -> Frozen<Beam> {
  beam.solve(array, Aim { direction }, failed, steps: steps).beam
    else panic("only a limit can be unmet")
}
