import concurrency_check { Call, Timing }
import sim
import tasks
import ./antenna { Direction, Limit }
import ./turns { Turns }

const array = Antenna { elements: 3, spacing: 0.5, sidelobe_db: -20.0 }

// Runs the callers beside an owner, and returns their result and what the owner published.
fn with_owner<R: Owned>(callers: concurrent fn() -> R fails Canceled) -> (R, List<(Int, Reply)>) {
  var published = List<(Int, Reply)>()
  (_, result) = tasks.all(
    () => serve(array, (line, reply) => {
      _ = tasks.sleep(1ms)  // The output may be slow, too.
      published.push((line, reply))
    }),
    () => {
      result = callers()
      Owner.close()
      result
    },
  )

  (result, published)
}

// At 20 degrees, the array can only meet this while all of its elements are live.
const strict = Limit { level_db: -10.0, widest: 100 }

fn steer_slowly(line: Int, direction: Direction, limit: Limit? = none) -> Reply {
  steer(line, Aim { direction, limit }, basis => {
    _ = tasks.sleep(20ms)
    solve_aside(array, Aim { direction, limit }, basis)
  })
}

fn send(health: state.Health, elements: [Int]) -> Reply {
  turn = turns.wait_for(:reports) else fail Canceled {}
  send_report(turn, 0, Report { health, elements })
}

with Owner = mailbox.new(), Turns = turns.Line.new()

test "a report doesn't wait for a solve, and the beam that it overtakes is solved again" {
  (_, published) = with_owner(
    () => tasks.all(
      () => steer_slowly(1, 10.0),
      () => {
        _ = tasks.sleep(10ms)
        send(:failed, [1])
      },
    )
  )

  expect published is [(0, :acknowledged(_)), (1, :served(served, false))]
    and served.failed == Set.of([1])
    and served.weights[1] == 0.0
}

test "a beam is refused if the last element dies while it's solved" {
  (_, published) = with_owner(
    () => tasks.all(
      () => steer_slowly(1, 10.0),
      () => {
        _ = tasks.sleep(10ms)
        send(:failed, [0, 1, 2])
      },
    )
  )

  expect published is [(0, :acknowledged(_)), (1, :refused(:no_live_elements))]
}

test "a limit that was unmet is tried again if a repair overtakes its search" {
  (_, published) = with_owner(() => {
    _ = send(:failed, [0])
    tasks.all(
      () => steer_slowly(1, 20.0, strict),
      () => {
        _ = tasks.sleep(10ms)
        send(:repaired, [0])
      },
    )
  })

  expect published is [(0, :acknowledged(_)), (0, :acknowledged(_)), (1, :served(served, false))]
    and served.failed.is_empty()
}

test "a beam is served even if a report tries to overtake every solve" {
  (reply, published) = with_owner(() => steer(1, Aim { direction: 10.0 }, basis => {
    // The third report is still waiting for its turn when its time is up.
    health: state.Health = if basis.failed.has(0) { :repaired } else { :failed }
    _ = tasks.limit_waits(1s, () => send(health, [0])) catch _ {}
    solve_aside(array, Aim { direction: 10.0 }, basis)
  }))

  expect reply is :served(served, false) and served.failed.is_empty()
  expect published is [(0, :acknowledged(_)), (0, :acknowledged(_)), (1, :served(_, _))]
}

// A report of two elements shows whether a beam can see half of one.
type Element = Int where 0 <= it < 3

type Step =
  | break_down(Element, Element)
  | mend(Element, Element)
  | left(is_limited: Bool)
  | right(is_limited: Bool)

type Steps = List<Step> where it.size <= 5

fn perform(step: Step) -> Reply {
  match step {
    :break_down(a, b) => send(:failed, [a, b])
    :mend(a, b) => send(:repaired, [a, b])
    :left(is_limited) => steer_slowly(1, -20.0, if is_limited { strict } else { none })
    :right(is_limited) => steer_slowly(1, 20.0, if is_limited { strict } else { none })
  } catch _ {
    panic("nothing cancels a call here")
  }
}

// The model is just a flag for each element, with no cache and nothing in flight.
fn fits(edit is_dead: [Bool; 3], call: Call<Step, Reply>) -> Bool {
  if call.request is :break_down(a, b) | :mend(a, b) {
    is_dead[a] = call.request is :break_down(_, _)
    is_dead[b] = is_dead[a]
    return call.result is some(:acknowledged(failed))
      and [0, 1, 2].all(i => failed.has(i) == is_dead[i])
  }

  if is_dead.all(flag => flag) { return call.result is some(:refused(:no_live_elements)) }

  direction = if call.request is :left(_) { -20.0 } else { 20.0 }
  is_limited = call.request is :left(true) | :right(true)
  if is_limited and is_dead.any(flag => flag) {
    return call.result is some(:unmet(aim, failed, false))
      and aim == Aim { direction, limit: strict }
      and [0, 1, 2].all(i => failed.has(i) == is_dead[i])
  }

  some(:served(served, _)) = call.result else return false
  served.direction == direction
    and (served.limit is not none) == is_limited
    and [0, 1, 2].all(
      i => served.failed.has(i) == is_dead[i] and (served.weights[i] == 0.0) == is_dead[i]
    )
}

test "concurrent beams match some order of the reports" (callers: [Steps; 3]) {
  pace = Timing { gaps: [0s, 3ms, 15ms] }
  (records, published) = with_owner(() => tasks.map(callers, steps => {
    steps.map(step => concurrency_check.call(step, pace, perform))
  }))

  calls = concurrency_check.merge(records)
  expect calls.all(call => call.result is not none) and published.size == calls.size
  expect concurrency_check.find_violation([false; 3], calls, fits) is none

  // That would let a beam be as old as its request. What's published has to be newer than that.
  var acknowledged = Set<Int>()
  for (_, reply) in published {
    if reply is :acknowledged(failed) { acknowledged = failed }
    if reply is :unmet(_, failed, _) { expect failed == acknowledged }
    if reply is :served(served, _) {
      expect served.failed == acknowledged

      // The two directions share their solves, and that mustn't show.
      expect beam.solve(array, served.aim(), acknowledged).beam == served
    }
  }
}
