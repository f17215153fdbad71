// Lets reports take turns with the solves that no report may overtake.
//
// Turns are given in the order that they were asked for, so neither side can starve the other.
// Neighbors on the same side go together, so such solves still run in parallel.
import tasks

pub type Side = reports | solves

// `sides` has each turn that's held or waited for, by its number.
pub type Line { issued: Int = 0, sides: Map<Int, Side> = Map() }

pub shared port Turns = Line { join, may_go, leave }

// The other side waits until this is dropped.
pub unique type Turn { pub readonly side: Side, number: Int } cleanup Turns.leave(number)

const someone_left = tasks.Notify.new()

pub fn Line.new() -> Line { Line {} }

fn Line.join(edit self, side: Side) -> Turn {
  @issued += 1
  @sides[@issued] = side
  Turn { side, number: @issued }
}

fn Line.may_go(self, number: Int, side: Side) -> Bool {
  for other_number, other_side in @sides {
    if other_number < number and other_side != side { return false }
  }

  true
}

fn Line.leave(edit self, number: Int) {
  @sides.swap_remove(number)
  someone_left.wake_all()
}

// Returns none if this task is canceled first.
pub fn wait_for(side: Side) -> Turn? {
  turn = Turns.join(side)
  if someone_left.wait_until(() => Turns.may_go(turn.number, side)) { turn } else { none }
}
