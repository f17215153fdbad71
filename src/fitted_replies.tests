// What the whole program replies with --range.
import json
import server/scenarios { CommandResult, run_command }
import ./main { expect_session, with_tool }

// What the tests read of a beam whose weights can't be given exactly.
data Served {
  failed: List<Int>,
  cached: Bool,
  peak_sidelobe_db: F64,
  gain_db: F64,
  beamwidth_deg: F64?,
  widened_pct: Int?,
  weights: List<F64>,
}

Served is json.Json

// The last reply of a run with no errors, which has to be a new beam.
fn served(arguments: Str, input: Str) -> Served {
  var ended = CommandResult {}
  with_tool(() => { ended = run_command(arguments, input: input) })
  reply = json.decode<Served>(ended.stdout.lines().last() else panic("there's a reply"))
  expect ended.exit_code == 0 and not reply.cached
  reply
}

// The numbers of the elements that have this weight.
fn Served.elements_at(self, wanted: F64?) -> Text {
  var found = List<Text>()
  for element, weight in @weights {
    if wanted == weight { found.push("{element}") }
  }

  found.join(" ")
}

fn Served.zeros_peak_and_gain(self) -> (Text, F64, F64) {
  (@elements_at(0.0), @peak_sidelobe_db, @gain_db)
}

// Plain beams.

test "a range that switches nothing off changes nothing" with scenarios {
  expect_session("-n 4 --spacing 0.25 --sidelobe -15 --range 0.5", [
    "beam 0",
    `{"type":"beam","line":1,"direction_deg":0,"failed":[],"cached":false,"peak_sidelobe_db":-21.55,"gain_db":0,"beamwidth_deg":54.18,"main_lobe_deg":[-68.2,68.2],"weights":[0.5,0.5,0.5,0.5],"phases_deg":[0,0,0,0]}`,
  ])

  expect_session("-n 6 --spacing 0.25 --sidelobe -32 --range 120", [
    "fail 0 5",
    `{"type":"ack","line":1,"failed":[0,5]}`,
    "beam 0 limit -40",
    `{"type":"beam","line":2,"direction_deg":0,"failed":[0,5],"cached":false,"peak_sidelobe_db":-44.46,"gain_db":-1.76,"beamwidth_deg":54.18,"main_lobe_deg":[-84.06,84.06],"limit_db":-40,"widened_pct":0,"weights":[0,0.5,0.5,0.5,0.5,0],"phases_deg":[0,0,0,0,0,0]}`,
  ])
}

test "a range leaves a lone element on, and its beam is cached" with scenarios {
  expect_session("-n 3 --range 5", [
    "fail 0 2",
    `{"type":"ack","line":1,"failed":[0,2]}`,
    "beam 0",
    `{"type":"beam","line":2,"direction_deg":0,"failed":[0,2],"cached":false,"peak_sidelobe_db":0,"gain_db":-4.77,"beamwidth_deg":null,"main_lobe_deg":[-57.22,57.22],"weights":[0,1,0],"phases_deg":[0,0,0]}`,
    "beam 0",
    `{"type":"beam","line":3,"direction_deg":0,"failed":[0,2],"cached":true,"peak_sidelobe_db":0,"gain_db":-4.77,"beamwidth_deg":null,"main_lobe_deg":[-57.22,57.22],"weights":[0,1,0],"phases_deg":[0,0,0]}`,
  ])
}

test "a range switches weak elements off, and a beam's costs are those of the rest" with scenarios {
  for (range, dead, zeros, peak, gain, width) in [
    (31.5, 11, "11 15", -21.3, -1.24, 9.3),
    (31.5, 12, "12 15", -22.83, -1.08, 9.11),
    (33.0, 12, "12", -23.1, -1.06, 9.06),
  ] {
    reply = served("-n 16 --range {range}", "fail {dead}\nbeam 20")
    expect reply.zeros_peak_and_gain() == (zeros, peak, gain) and reply.beamwidth_deg == width
  }
}

test "an element that's switched off hasn't failed, and its beam is cached" with scenarios {
  with_tool(() => {
    input = "fail 0\nbeam -10\nbeam -10\n"
    replies = run_command("-n 6 --range 1 -j 1", input: input).stdout.lines()
    expect replies[1].contains(`"failed":[0],"cached":false,`)
      and replies[1].contains(`"weights":[0,0,0.`)
    expect replies[2]
      == replies[1].replace(`"line":2`, `"line":3`).replace(`"cached":false`, `"cached":true`)
  })
}

test "a range turns strong elements down, where that keeps more of the beam" with scenarios {
  for (arguments, input, turned_down, zeros, peak, gain) in [
    ("-n 16 --range 10", "beam 0", "6 7 8 9", "", -25.96, -0.59),
    ("-n 3 --range 5", "beam 0", "1", "", -24.63, -0.35),
    ("-n 6 --range 1", "fail 0\nbeam -10", "3", "0 1 5", -7.8, -3.02),
    ("-n 4 --range 3", "fail 0\nbeam 20", "2", "0", -15.28, -1.37),
  ] {
    reply = served(arguments, input)
    expect reply.zeros_peak_and_gain() == (zeros, peak, gain) and reply.widened_pct is none
    expect reply.elements_at(reply.weights.max()) == turned_down
  }
}

// Limited beams.

test "a limit that the fitted plain weights meet gets those, with their costs" with scenarios {
  plain = served("-n 16 --range 10", "beam 0")
  expect plain.beamwidth_deg == 7.89
  expect served("-n 16 --range 10", "beam 0 limit -25") == Served { ..plain, widened_pct: 0 }
}

test "a limited beam's costs are those of the weights that are left" with scenarios {
  reply = served("-n 32 --range 31.5", "fail 2 23\nbeam 20 limit -30")
  expect reply.zeros_peak_and_gain() == ("2 23 28 29 30 31", -30.03, -2.12)
  expect reply.beamwidth_deg == 5.9
}

test "a beam that a range takes over its limit is tried again without its weak elements"
    with scenarios {
  small = served("-n 16 --range 31.5", "fail 4\nbeam 20 limit -30")
  expect small.zeros_peak_and_gain() == ("0 1 2 4", -30.04, -2.27)
  expect small.failed == [4] and small.widened_pct == 48

  large = served("-n 32 --range 15.5", "fail 12\nbeam 20 limit -28")
  expect large.zeros_peak_and_gain() == ("0 1 2 3 4 5 6 7 8 9 12", -28.05, -2.37)
  expect large.failed == [12] and large.widened_pct == 48
}

test "a limit is unmet if it can't be kept within the range" with scenarios {
  expect served("-n 16", "beam 0 limit -25").widened_pct == 0
  expect_session("-n 16 --range 3", [
    "beam 0 limit -25",
    `{"type":"error","line":1,"code":"limit_unmet","message":"the beam can't be held to that limit","failed":[],"direction_deg":0,"limit_db":-25}`,
  ])
}
