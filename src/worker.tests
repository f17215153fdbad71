import server/scenarios { run_command }
import ./antenna { Limit }
import ./beam

const array = Antenna { elements: 16, spacing: 0.5, sidelobe_db: -30.0 }

// Stands in for main. It serves a beam for each line, aim and limit on its search's steps.
fn serve_with_step_limits(requests: [(Int, Aim, Size)]) -> u8 {
  with Owner = mailbox.new(), Turns = turns.Line.new() {
    _ = tasks.all(
      () => write_replies(array),
      () => {
        for (line, aim, steps) in requests {
          _ = owner.steer(line, aim, basis => {
            beam.solve(array, aim, basis.failed, basis.shared, steps)
          })
        }

        Owner.close()
      },
    ) catch _ {
      return 1
    }
  }

  0
}

test "a stalled search warns on standard error, and names its line" with scenarios {
  // Line 8 comes from the cache, and doesn't warn again. Line 9 shares the stalled taper.
  requests: List<(Int, Aim, Size)> = [
    (3, Aim { direction: 10.0 }, 1000),
    (7, Aim { direction: 60.0 }, 2),
    (8, Aim { direction: 60.0 }, 2),
    (9, Aim { direction: -60.0 }, 1000),
  ]
  scenarios.run(() => serve_with_step_limits(requests), autostart: false, () => {
    ended = run_command("")
    expect ended.exit_code == 0 and ended.stdout.lines().size == 4
    expect ended.stderr == """
      reweight: line 7: the search stalled, so this taper may not be the best
      reweight: line 9: the search stalled, so this taper may not be the best

      """
  })
}

fn limited(direction: antenna.Direction, level_db: antenna.SidelobeLevel) -> Aim {
  Aim { direction, limit: Limit { level_db, widest: 100 } }
}

test "a stalled search for a width warns, whether or not it met the limit" with scenarios {
  // Line 2 is rightly refused, and doesn't warn. Lines 5 and 6 share stalled searches.
  requests: List<(Int, Aim, Size)> = [
    (1, limited(10.0, -40.0), 1000),
    (2, limited(10.0, -80.0), 1000),
    (3, limited(10.0, -41.0), 0),
    (4, limited(10.0, -42.0), 12),
    (5, limited(-10.0, -41.0), 1000),
    (6, limited(-10.0, -42.0), 1000),
  ]
  scenarios.run(() => serve_with_step_limits(requests), autostart: false, () => {
    ended = run_command("")
    expect ended.stdout.lines().map(reply => reply.contains("limit_unmet"))
      == [false, true, true, false, true, false]
    expect ended.stderr == """
      reweight: line 3: the search stalled, so this limit may be within reach
      reweight: line 4: the search stalled, so this taper may not be the best
      reweight: line 5: the search stalled, so this limit may be within reach
      reweight: line 6: the search stalled, so this taper may not be the best

      """
  })
}
