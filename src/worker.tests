import server/scenarios { run_command }
import ./beam

const array = Antenna { elements: 16, spacing: 0.5, sidelobe_db: -30.0 }

// Stands in for main. It serves a beam for each line, direction and limit on its search's steps.
fn serve_with_step_limits(requests: [(Int, Direction, Size)]) -> u8 {
  with Owner = mailbox.new(), Turns = turns.Line.new() {
    _ = tasks.all(
      () => write_replies(array),
      () => {
        for (line, direction, steps) in requests {
          _ = owner.steer(line, direction, basis => {
            beam.solve(array, direction, basis.failed, basis.known, steps)
          })
        }

        Owner.close()
      },
    ) catch _ {
      return 1
    }
  }

  0
}

test "a stalled search warns on standard error, and names its line" with scenarios {
  // Line 8 comes from the cache, and doesn't warn again. Line 9 shares the stalled taper.
  requests: List<(Int, Direction, Size)> = [
    (3, 10.0, 1000),
    (7, 60.0, 2),
    (8, 60.0, 2),
    (9, -60.0, 1000),
  ]
  scenarios.run(() => serve_with_step_limits(requests), autostart: false, () => {
    ended = run_command("")
    expect ended.exit_code == 0 and ended.stdout.lines().size == 4
    expect ended.stderr == """
      reweight: line 7: the search stalled, so this taper may not be the best
      reweight: line 9: the search stalled, so this taper may not be the best

      """
  })
}
