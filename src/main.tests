// These tests run the real main on a simulated machine.
import json
import server/scenarios { CommandResult, becomes_true, run_command, start_command }
import ./helpers { plain_beam }
import ./protocol

fn with_tool(scene: fn()) { scenarios.run(main, autostart: false, scene) }

// A session is each request, followed by exactly its reply. It runs with one job, to keep the
// order.
fn expect_session(arguments: Str, session: [Str]) {
  var input = "", expected = CommandResult {}
  for line in session {
    if line.starts_with(`{`) { expected.stdout.add("{line}\n") } else { input.add("{line}\n") }
    if line.starts_with(`{"type":"error"`) { expected.exit_code = 1 }
  }

  with_tool(() => {
    expect run_command("{arguments} -j 1", input: input) == expected
  })
}

test "a beam reflects the reports above it" with scenarios {
  with_tool(() => {
    expect run_command("-n 3", input: "fail 0 1 2\n\nrepair 1\r\nbeam 30") == CommandResult {
      stdout: """
        \{"type":"ack","line":1,"failed":[0,1,2]}
        \{"type":"ack","line":3,"failed":[0,2]}
        \{"type":"beam","line":4,"direction_deg":30,"failed":[0,2],"cached":false,"peak_sidelobe_db":0,"gain_db":-4.77,"beamwidth_deg":null,"main_lobe_deg":[-19.92,90],"weights":[0,1,0],"phases_deg":[0,-90,-180]}

        """,
    }

    expect run_command("-n 3") == CommandResult {}
  })
}

test "a byte-order mark is skipped at the start of the input, and nowhere else" with scenarios {
  with_tool(() => {
    replies = run_command("-n 3", input: "\u{FEFF}fail 1\n\u{FEFF}fail 2\n").stdout.lines()
    expect replies[0] == `{"type":"ack","line":1,"failed":[1]}`
    expect replies[1].starts_with(`{"type":"error","line":2,"code":"unknown_request"`)
  })
}

test "a bad line is refused and changes nothing, and the rest are served" with scenarios {
  with_tool(() => {
    ended = run_command("-n 4", input: "fail 1 4\nbeam 100\nhello\nbeam 0\n")
    expect ended.exit_code == 1 and ended.stderr == ""
    replies = ended.stdout.lines()
    expect replies.size == 4
    expect replies[0].starts_with(`{"type":"error","line":1,"code":"bad_elements"`)
    expect replies[1].starts_with(`{"type":"error","line":2,"code":"bad_direction"`)
    expect replies[2].starts_with(`{"type":"error","line":3,"code":"unknown_request"`)
    expect replies[3].starts_with(`{"type":"beam","line":4,"direction_deg":0,"failed":[],`)
  })
}

test "it answers as requests arrive, from the cache until the failures change" with scenarios {
  with_tool(() => {
    process = start_command("-n 6 --sidelobe -20")
    for at, (request, expected) in [
      ("beam 10", `"failed":[],"cached":false,"peak_sidelobe_db":-20,`),
      ("beam 10.0", `"failed":[],"cached":true,"peak_sidelobe_db":-20,`),
      ("fail 2", `"failed":[2]}`),
      ("beam 10", `"failed":[2],"cached":false`),
      ("fail 2", `"failed":[2]}`),
      ("beam 10", `"failed":[2],"cached":true`),
      ("repair 2", `"failed":[]}`),
      ("beam 10", `"failed":[],"cached":false,"peak_sidelobe_db":-20,`),
    ] {
      process.type_text("{request}\n")
      expect becomes_true(1s, () => process.stdout().lines().size == at + 1)
      expect process.stdout().lines()[at].contains(expected)
    }

    process.close_input()
    expect process.wait_for_exit(1s) == 0
  })
}

type Element = Int where 0 <= it < 3
type Step = break_down(Element) | mend(Element) | steer(Element)
type Steps = List<Step> where it.size <= 24

test "each request gets one reply, and each beam matches the last acknowledgment" (steps: Steps)
    with scenarios {
  input = steps
    .map(step => match step {
      :break_down(element) => "fail {element}\n"
      :mend(element) => "repair {element}\n"
      :steer(tens) => "beam {tens * 10}\n"
    })
    .join("")

  with_tool(() => {
    ended = run_command("-n 3 --jobs 3", input: input)
    var is_dead = [false; 3], answered = List<Int>(), last_report = 0, has_refused = false
    for text in ended.stdout.lines() {
      reply = json.parse(text)
      (kind, line) = (reply.at("type").text(), reply.at("line").int())
      answered.push(line)
      step = steps[line - 1]
      if step is :break_down(element) | :mend(element) {
        expect kind == "ack" and line > last_report
        is_dead[element] = step is :break_down(_)
        last_report = line
      } else if is_dead.all(flag => flag) {
        expect kind == "error" and reply.at("code").text() == "no_live_elements"
        has_refused = true
        continue
      } else {
        expect step is :steer(tens) and reply.at("direction_deg").int() == tens * 10
        expect steps[last_report..max(line, last_report)].all(above => above is :steer(_))
        expect reply.at("weights").decode<List<F64>>().map(weight => weight == 0.0)
          == is_dead.map(flag => flag)
      }

      expect reply.at("failed").decode<List<Int>>() == [0, 1, 2].filter(element => is_dead[element])
    }

    expect answered.sorted() == List.filled_by(steps.size, index => index + 1)
    expect ended.exit_code == if has_refused { 1 } else { 0 }
  })
}

type HalfDegrees = Int where -180 <= it <= 180
type EighthsOfDb = Int where -640 <= it <= -1
type Aims = List<(HalfDegrees, EighthsOfDb?)> where it.size <= 6

test "clients can tell their beams and refusals apart without their line numbers" (aims: Aims)
    with scenarios {
  // Mirror images share their work, and each has to get its own direction back.
  var asked = List<(F64, F64?)>(), input = ""
  for (halves, eighths) in aims {
    for direction in [F64(halves) / 2.0, F64(-halves) / 2.0] {
      limit = eighths.map(level => F64(level) / 8.0)
      asked.push((direction, limit))
      input.add("beam {direction}")
      input.add(if limit is some(level) { " limit {level}\n" } else { "\n" })
    }
  }

  with_tool(() => {
    replies = run_command("-n 6 --jobs 3", input: input).stdout.lines()
    expect replies.size == asked.size
    for text in replies {
      reply = json.parse(text)
      (direction, limit) = asked[reply.at("line").int() - 1]
      expect text.contains("\"direction_deg\":{direction},")
      match limit {
        some(level) => expect reply.at("limit_db").decode<F64>() == level
        none => expect not text.contains("limit_db")
      }
    }
  })
}

// The line that a new run should write for this beam, on a healthy array.
fn first_reply(array: Antenna, direction: antenna.Direction) -> Text {
  protocol.encode(1, :served(plain_beam(array, direction, Set()), false))
}

test "the options describe the array" with scenarios {
  with_tool(() => {
    for (arguments, array) in [
      ("-n 8", Antenna { elements: 8, spacing: 0.5, sidelobe_db: -30.0 }),
      ("-n 8 --spacing 0.25", Antenna { elements: 8, spacing: 0.25, sidelobe_db: -30.0 }),
      ("--elements 9 --sidelobe -42.5", Antenna { elements: 9, spacing: 0.5, sidelobe_db: -42.5 }),
    ] {
      expect run_command(arguments, input: "beam 20\n")
        == CommandResult { stdout: first_reply(array, 20.0) }
    }
  })
}

test "README.md's example is what it prints" with scenarios {
  with_tool(() => {
    expect run_command("--elements 5 --sidelobe -20", input: "fail 0\nbeam 20\n") == CommandResult {
      stdout: """
        \{"type":"ack","line":1,"failed":[0]}
        \{"type":"beam","line":2,"direction_deg":20,"failed":[0],"cached":false,"peak_sidelobe_db":-13.57,"gain_db":-1.01,"beamwidth_deg":29.41,"main_lobe_deg":[-5.47,51.2],"weights":[0,0.4513645807731116,0.5443069127096525,0.5443069127096526,0.45136458077311153],"phases_deg":[0,-61.563626,-123.127252,175.309123,113.745497]}

        """,
    }
  })
}

test "equal weights are served if they're under the design level" with scenarios {
  expect_session("-n 4 --spacing 0.25 --sidelobe -15", [
    "beam 0",
    `{"type":"beam","line":1,"direction_deg":0,"failed":[],"cached":false,"peak_sidelobe_db":-21.55,"gain_db":0,"beamwidth_deg":54.18,"main_lobe_deg":[-68.2,68.2],"weights":[0.5,0.5,0.5,0.5],"phases_deg":[0,0,0,0]}`,
  ])

  expect_session("-n 6 --spacing 0.25 --sidelobe -32", [
    "fail 0 5",
    `{"type":"ack","line":1,"failed":[0,5]}`,
    "beam 0",
    `{"type":"beam","line":2,"direction_deg":0,"failed":[0,5],"cached":false,"peak_sidelobe_db":-44.46,"gain_db":-1.76,"beamwidth_deg":54.18,"main_lobe_deg":[-84.06,84.06],"weights":[0,0.5,0.5,0.5,0.5,0],"phases_deg":[0,0,0,0,0,0]}`,
  ])
}

test "directions that share a solve have their own phases, and aren't called cached"
    with scenarios {
  expect_session("-n 4 --spacing 0.5 --sidelobe -30", [
    "fail 0 1 3",
    `{"type":"ack","line":1,"failed":[0,1,3]}`,
    "beam 20",
    `{"type":"beam","line":2,"direction_deg":20,"failed":[0,1,3],"cached":false,"peak_sidelobe_db":0,"gain_db":-6.02,"beamwidth_deg":null,"main_lobe_deg":[-20.17,90],"weights":[0,0,1,0],"phases_deg":[0,-61.563626,-123.127252,175.309123]}`,
    "beam -20",
    `{"type":"beam","line":3,"direction_deg":-20,"failed":[0,1,3],"cached":false,"peak_sidelobe_db":0,"gain_db":-6.02,"beamwidth_deg":null,"main_lobe_deg":[-90,20.17],"weights":[0,0,1,0],"phases_deg":[0,61.563626,123.127252,-175.309123]}`,
    "beam 10",
    `{"type":"beam","line":4,"direction_deg":10,"failed":[0,1,3],"cached":false,"peak_sidelobe_db":0,"gain_db":-6.02,"beamwidth_deg":null,"main_lobe_deg":[-30.88,59.38],"weights":[0,0,1,0],"phases_deg":[0,-31.256672,-62.513344,-93.770016]}`,
    "beam 20",
    `{"type":"beam","line":5,"direction_deg":20,"failed":[0,1,3],"cached":true,"peak_sidelobe_db":0,"gain_db":-6.02,"beamwidth_deg":null,"main_lobe_deg":[-20.17,90],"weights":[0,0,1,0],"phases_deg":[0,-61.563626,-123.127252,175.309123]}`,
  ])
}

test "a lone element is served with a grating lobe's edge in view" with scenarios {
  expect_session("-n 4 --spacing 0.5 --sidelobe -30", [
    "fail 0 1 2 3",
    `{"type":"ack","line":1,"failed":[0,1,2,3]}`,
    "repair 1",
    `{"type":"ack","line":2,"failed":[0,2,3]}`,
    "beam 65",
    `{"type":"beam","line":3,"direction_deg":65,"failed":[0,2,3],"cached":false,"peak_sidelobe_db":0,"gain_db":-6.02,"beamwidth_deg":null,"main_lobe_deg":[12.68,90],"weights":[0,1,0,0],"phases_deg":[0,-163.135402,33.729197,-129.406205]}`,
  ])
}

test "equal weights are served if the main lobe fills the view" with scenarios {
  expect_session("-n 4 --spacing 0.05 --sidelobe -30", [
    "beam 0",
    `{"type":"beam","line":1,"direction_deg":0,"failed":[],"cached":false,"peak_sidelobe_db":null,"gain_db":0,"beamwidth_deg":null,"main_lobe_deg":[-90,90],"weights":[0.5,0.5,0.5,0.5],"phases_deg":[0,0,0,0]}`,
    "beam 40",
    `{"type":"beam","line":2,"direction_deg":40,"failed":[],"cached":false,"peak_sidelobe_db":null,"gain_db":0,"beamwidth_deg":null,"main_lobe_deg":[-90,90],"weights":[0.5,0.5,0.5,0.5],"phases_deg":[0,-11.570177,-23.140354,-34.710531]}`,
  ])
}

test "a plain beam's peak counts a lobe inside the main lobe's width" with scenarios {
  with_tool(() => {
    expect run_command("-n 16 --sidelobe -60", input: "fail 7\nbeam 0\n").stdout
      .contains(`"peak_sidelobe_db":-5.36,"gain_db":-2.2,`)
    expect run_command("-n 32 --sidelobe -40", input: "fail 10 15 17 23\nbeam 0\n").stdout
      .contains(`"peak_sidelobe_db":-16.26,"gain_db":-1.33,`)
  })
}

test "a lobe counts even if the main lobe fills the view" with scenarios {
  expect_session("-n 4 --spacing 0.4 --sidelobe -80", [
    "beam 0",
    `{"type":"beam","line":1,"direction_deg":0,"failed":[],"cached":false,"peak_sidelobe_db":-11.3,"gain_db":0,"beamwidth_deg":33.07,"main_lobe_deg":[-90,90],"weights":[0.5,0.5,0.5,0.5],"phases_deg":[0,0,0,0]}`,
    "beam 0 limit -10",
    `{"type":"beam","line":2,"direction_deg":0,"failed":[],"cached":false,"peak_sidelobe_db":-11.3,"gain_db":0,"beamwidth_deg":33.07,"main_lobe_deg":[-90,90],"limit_db":-10,"widened_pct":0,"weights":[0.5,0.5,0.5,0.5],"phases_deg":[0,0,0,0]}`,
    "beam 0",
    `{"type":"beam","line":3,"direction_deg":0,"failed":[],"cached":true,"peak_sidelobe_db":-11.3,"gain_db":0,"beamwidth_deg":33.07,"main_lobe_deg":[-90,90],"weights":[0.5,0.5,0.5,0.5],"phases_deg":[0,0,0,0]}`,
  ])

  expect_session("-n 6 --spacing 0.3 --sidelobe -80 --range 31.5", [
    "fail 2 3",
    `{"type":"ack","line":1,"failed":[2,3]}`,
    "beam 0",
    `{"type":"beam","line":2,"direction_deg":0,"failed":[2,3],"cached":false,"peak_sidelobe_db":-2.77,"gain_db":-1.76,"beamwidth_deg":23.46,"main_lobe_deg":[-90,90],"weights":[0.5,0.5,0,0,0.5,0.5],"phases_deg":[0,0,0,0,0,0]}`,
  ])
}

test "directions that share equal weights each count just the lobes in their own view"
    with scenarios {
  expect_session("-n 4 --spacing 0.2 --sidelobe -80", [
    "beam 0",
    `{"type":"beam","line":1,"direction_deg":0,"failed":[],"cached":false,"peak_sidelobe_db":null,"gain_db":0,"beamwidth_deg":69.39,"main_lobe_deg":[-90,90],"weights":[0.5,0.5,0.5,0.5],"phases_deg":[0,0,0,0]}`,
    "beam 30",
    `{"type":"beam","line":2,"direction_deg":30,"failed":[],"cached":false,"peak_sidelobe_db":-14.82,"gain_db":0,"beamwidth_deg":null,"main_lobe_deg":[-90,90],"weights":[0.5,0.5,0.5,0.5],"phases_deg":[0,-36,-72,-108]}`,
    "beam 10",
    `{"type":"beam","line":3,"direction_deg":10,"failed":[],"cached":false,"peak_sidelobe_db":null,"gain_db":0,"beamwidth_deg":71.28,"main_lobe_deg":[-90,90],"weights":[0.5,0.5,0.5,0.5],"phases_deg":[0,-12.502669,-25.005338,-37.508006]}`,
    "beam -30",
    `{"type":"beam","line":4,"direction_deg":-30,"failed":[],"cached":false,"peak_sidelobe_db":-14.82,"gain_db":0,"beamwidth_deg":null,"main_lobe_deg":[-90,90],"weights":[0.5,0.5,0.5,0.5],"phases_deg":[0,36,72,108]}`,
  ])
}

test "a limit that the plain weights meet widens nothing, and each request is cached apart"
    with scenarios {
  expect_session("-n 4 --spacing 0.25 --sidelobe -15", [
    "beam 0 limit -20",
    `{"type":"beam","line":1,"direction_deg":0,"failed":[],"cached":false,"peak_sidelobe_db":-21.55,"gain_db":0,"beamwidth_deg":54.18,"main_lobe_deg":[-68.2,68.2],"limit_db":-20,"widened_pct":0,"weights":[0.5,0.5,0.5,0.5],"phases_deg":[0,0,0,0]}`,
    "beam 0",
    `{"type":"beam","line":2,"direction_deg":0,"failed":[],"cached":false,"peak_sidelobe_db":-21.55,"gain_db":0,"beamwidth_deg":54.18,"main_lobe_deg":[-68.2,68.2],"weights":[0.5,0.5,0.5,0.5],"phases_deg":[0,0,0,0]}`,
    "beam 0 limit -20 widen 100",
    `{"type":"beam","line":3,"direction_deg":0,"failed":[],"cached":true,"peak_sidelobe_db":-21.55,"gain_db":0,"beamwidth_deg":54.18,"main_lobe_deg":[-68.2,68.2],"limit_db":-20,"widened_pct":0,"weights":[0.5,0.5,0.5,0.5],"phases_deg":[0,0,0,0]}`,
    "beam 0 limit -20 widen 0",
    `{"type":"beam","line":4,"direction_deg":0,"failed":[],"cached":false,"peak_sidelobe_db":-21.55,"gain_db":0,"beamwidth_deg":54.18,"main_lobe_deg":[-68.2,68.2],"limit_db":-20,"widened_pct":0,"weights":[0.5,0.5,0.5,0.5],"phases_deg":[0,0,0,0]}`,
    "beam 0 limit -19",
    `{"type":"beam","line":5,"direction_deg":0,"failed":[],"cached":false,"peak_sidelobe_db":-21.55,"gain_db":0,"beamwidth_deg":54.18,"main_lobe_deg":[-68.2,68.2],"limit_db":-19,"widened_pct":0,"weights":[0.5,0.5,0.5,0.5],"phases_deg":[0,0,0,0]}`,
    "beam 10 limit -15.5",
    `{"type":"beam","line":6,"direction_deg":10,"failed":[],"cached":false,"peak_sidelobe_db":-15.77,"gain_db":0,"beamwidth_deg":55.34,"main_lobe_deg":[-49.01,90],"limit_db":-15.5,"widened_pct":0,"weights":[0.5,0.5,0.5,0.5],"phases_deg":[0,-15.628336,-31.256672,-46.885008]}`,
    "beam 0",
    `{"type":"beam","line":7,"direction_deg":0,"failed":[],"cached":true,"peak_sidelobe_db":-21.55,"gain_db":0,"beamwidth_deg":54.18,"main_lobe_deg":[-68.2,68.2],"weights":[0.5,0.5,0.5,0.5],"phases_deg":[0,0,0,0]}`,
  ])
}

test "a limited beam's dead elements get no weight" with scenarios {
  expect_session("-n 6 --spacing 0.25 --sidelobe -32", [
    "fail 0 5",
    `{"type":"ack","line":1,"failed":[0,5]}`,
    "beam 0 limit -40 widen 300",
    `{"type":"beam","line":2,"direction_deg":0,"failed":[0,5],"cached":false,"peak_sidelobe_db":-44.46,"gain_db":-1.76,"beamwidth_deg":54.18,"main_lobe_deg":[-84.06,84.06],"limit_db":-40,"widened_pct":0,"weights":[0,0.5,0.5,0.5,0.5,0],"phases_deg":[0,0,0,0,0,0]}`,
  ])
}

test "a main lobe that fills the view meets any limit" with scenarios {
  expect_session("-n 4 --spacing 0.05", [
    "beam 40 limit -80",
    `{"type":"beam","line":1,"direction_deg":40,"failed":[],"cached":false,"peak_sidelobe_db":null,"gain_db":0,"beamwidth_deg":null,"main_lobe_deg":[-90,90],"limit_db":-80,"widened_pct":0,"weights":[0.5,0.5,0.5,0.5],"phases_deg":[0,-11.570177,-23.140354,-34.710531]}`,
  ])
}

test "a peak under -120 dB reads -120" with scenarios {
  expect_session("-n 2 --sidelobe -6.0205999", [
    "beam 0 limit -50",
    `{"type":"beam","line":1,"direction_deg":0,"failed":[],"cached":false,"peak_sidelobe_db":-120,"gain_db":0,"beamwidth_deg":60,"main_lobe_deg":[-90,90],"limit_db":-50,"widened_pct":50,"weights":[0.7071067811865475,0.7071067811865475],"phases_deg":[0,0]}`,
  ])

  expect_session("-n 2 --sidelobe -3.0102999", [
    "beam 0 limit -50",
    `{"type":"beam","line":1,"direction_deg":0,"failed":[],"cached":false,"peak_sidelobe_db":-120,"gain_db":0,"beamwidth_deg":60,"main_lobe_deg":[-89.99,89.99],"limit_db":-50,"widened_pct":100,"weights":[0.7071067811865475,0.7071067811865475],"phases_deg":[0,0]}`,
  ])
}

test "a limit is unmet if it needs too wide a lobe, or a grating lobe is over it" with scenarios {
  expect_session("-n 16", [
    "fail 1",
    `{"type":"ack","line":1,"failed":[1]}`,
    "beam 20 limit -30 widen 10",
    `{"type":"error","line":2,"code":"limit_unmet","message":"the beam can't be held to that limit","failed":[1],"direction_deg":20,"limit_db":-30}`,
    "beam 55 limit -30",
    `{"type":"error","line":3,"code":"limit_unmet","message":"the beam can't be held to that limit","failed":[1],"direction_deg":55,"limit_db":-30}`,
    "beam 90 limit -3 widen 300",
    `{"type":"error","line":4,"code":"limit_unmet","message":"the beam can't be held to that limit","failed":[1],"direction_deg":90,"limit_db":-3}`,
  ])
}

test "a limit is unmet if widening would hide a sidelobe" with scenarios {
  expect_session("-n 16", [
    "fail 7",
    `{"type":"ack","line":1,"failed":[7]}`,
    "beam 0 limit -30",
    `{"type":"error","line":2,"code":"limit_unmet","message":"the beam can't be held to that limit","failed":[7],"direction_deg":0,"limit_db":-30}`,
  ])
}

test "an unmet limit says whose it is, even if its search was shared" with scenarios {
  expect_session("-n 16", [
    "beam 70 limit -30",
    `{"type":"error","line":1,"code":"limit_unmet","message":"the beam can't be held to that limit","failed":[],"direction_deg":70,"limit_db":-30}`,
    "beam -70 limit -30",
    `{"type":"error","line":2,"code":"limit_unmet","message":"the beam can't be held to that limit","failed":[],"direction_deg":-70,"limit_db":-30}`,
    "beam 72.5 limit -25.5 widen 20",
    `{"type":"error","line":3,"code":"limit_unmet","message":"the beam can't be held to that limit","failed":[],"direction_deg":72.5,"limit_db":-25.5}`,
    "beam 70 limit -30",
    `{"type":"error","line":4,"code":"limit_unmet","message":"the beam can't be held to that limit","failed":[],"direction_deg":70,"limit_db":-30}`,
  ])

  expect_session("-n 16 --range 15.5", [
    "fail 7",
    `{"type":"ack","line":1,"failed":[7]}`,
    "beam 20 limit -25",
    `{"type":"error","line":2,"code":"limit_unmet","message":"the beam can't be held to that limit","failed":[7],"direction_deg":20,"limit_db":-25}`,
    "beam -20 limit -30",
    `{"type":"error","line":3,"code":"limit_unmet","message":"the beam can't be held to that limit","failed":[7],"direction_deg":-20,"limit_db":-30}`,
  ])
}

test "a lone element meets no limit, and its plain beam is still served" with scenarios {
  expect_session("-n 4", [
    "fail 0 1 3",
    `{"type":"ack","line":1,"failed":[0,1,3]}`,
    "beam 0 limit -3 widen 300",
    `{"type":"error","line":2,"code":"limit_unmet","message":"the beam can't be held to that limit","failed":[0,1,3],"direction_deg":0,"limit_db":-3}`,
    "beam 0",
    `{"type":"beam","line":3,"direction_deg":0,"failed":[0,1,3],"cached":false,"peak_sidelobe_db":0,"gain_db":-6.02,"beamwidth_deg":null,"main_lobe_deg":[-43.38,43.38],"weights":[0,0,1,0],"phases_deg":[0,0,0,0]}`,
  ])
}

test "a limit doesn't change the error while every element is dead" with scenarios {
  expect_session("-n 4", [
    "fail 0 1 2 3",
    `{"type":"ack","line":1,"failed":[0,1,2,3]}`,
    "beam 0 limit -20",
    `{"type":"error","line":2,"code":"no_live_elements","message":"every element has failed"}`,
  ])
}

test "a bad limit has its own error" with scenarios {
  expect_session("-n 4", [
    "beam 0 limit",
    `{"type":"error","line":1,"code":"bad_limit","message":"expected a level from -80 to below 0, and optionally widen 0 to 300"}`,
    "beam 91 limit -30",
    `{"type":"error","line":2,"code":"bad_direction","message":"expected one direction, from -90 to 90 degrees"}`,
  ])
}

test "a widened beam says what it costs" with scenarios {
  with_tool(() => {
    input = "fail 3 4\nbeam 20 limit -30\nbeam 20 limit -25\n"
    replies = run_command("-n 32 -j 1", input: input).stdout.lines()
    expect replies[1].contains(`"main_lobe_deg":[14.2,26.03],"limit_db":-30,"widened_pct":14,`)
    expect json.parse(replies[1]).at("beamwidth_deg").decode<F64>().is_near(4.6, 0.05)
    expect replies[2].contains(`"peak_sidelobe_db":-27.21,"gain_db":-0.77,`)

    healthy = json.parse(run_command("-n 16", input: "beam 0 limit -40\n").stdout)
    expect healthy.at("beamwidth_deg").decode<F64>().is_near(9.0, 0.1)
  })
}

test "a range leaves a lone element on, and its beam is cached" with scenarios {
  expect_session("-n 3 --range 5", [
    "fail 0 2",
    `{"type":"ack","line":1,"failed":[0,2]}`,
    "beam 0",
    `{"type":"beam","line":2,"direction_deg":0,"failed":[0,2],"cached":false,"peak_sidelobe_db":0,"gain_db":-4.77,"beamwidth_deg":null,"main_lobe_deg":[-57.22,57.22],"weights":[0,1,0],"phases_deg":[0,0,0]}`,
    "beam 0",
    `{"type":"beam","line":3,"direction_deg":0,"failed":[0,2],"cached":true,"peak_sidelobe_db":0,"gain_db":-4.77,"beamwidth_deg":null,"main_lobe_deg":[-57.22,57.22],"weights":[0,1,0],"phases_deg":[0,0,0]}`,
  ])
}

test "an element that's switched off hasn't failed, and its beam is cached" with scenarios {
  with_tool(() => {
    input = "fail 0\nbeam -10\nbeam -10\n"
    replies = run_command("-n 6 --range 1 -j 1", input: input).stdout.lines()
    expect replies[1].contains(`"failed":[0],"cached":false,`)
      and replies[1].contains(`"weights":[0,0,0.`)
    expect replies[2]
      == replies[1].replace(`"line":2`, `"line":3`).replace(`"cached":false`, `"cached":true`)
  })
}

test "a range that switches nothing off changes nothing" with scenarios {
  expect_session("-n 4 --spacing 0.25 --sidelobe -15 --range 0.5", [
    "beam 0",
    `{"type":"beam","line":1,"direction_deg":0,"failed":[],"cached":false,"peak_sidelobe_db":-21.55,"gain_db":0,"beamwidth_deg":54.18,"main_lobe_deg":[-68.2,68.2],"weights":[0.5,0.5,0.5,0.5],"phases_deg":[0,0,0,0]}`,
  ])

  expect_session("-n 6 --spacing 0.25 --sidelobe -32 --range 120", [
    "fail 0 5",
    `{"type":"ack","line":1,"failed":[0,5]}`,
    "beam 0 limit -40",
    `{"type":"beam","line":2,"direction_deg":0,"failed":[0,5],"cached":false,"peak_sidelobe_db":-44.46,"gain_db":-1.76,"beamwidth_deg":54.18,"main_lobe_deg":[-84.06,84.06],"limit_db":-40,"widened_pct":0,"weights":[0,0.5,0.5,0.5,0.5,0],"phases_deg":[0,0,0,0,0,0]}`,
  ])
}

// What the tests read of a beam whose weights can't be given exactly.
data Served {
  failed: List<Int>,
  cached: Bool,
  peak_sidelobe_db: F64,
  gain_db: F64,
  beamwidth_deg: F64?,
  widened_pct: Int?,
  weights: List<F64>,
}

Served is json.Json

// The last reply of a run with no errors, which has to be a new beam.
fn served(arguments: Str, input: Str) -> Served {
  var ended = CommandResult {}
  with_tool(() => { ended = run_command(arguments, input: input) })
  reply = json.decode<Served>(ended.stdout.lines().last() else panic("there's a reply"))
  expect ended.exit_code == 0 and not reply.cached
  reply
}

// The numbers of the elements that have this weight.
fn Served.elements_at(self, wanted: F64?) -> Text {
  var found = List<Text>()
  for element, weight in @weights {
    if wanted == weight { found.push("{element}") }
  }

  found.join(" ")
}

fn Served.zeros_peak_and_gain(self) -> (Text, F64, F64) {
  (@elements_at(0.0), @peak_sidelobe_db, @gain_db)
}

test "a range switches weak elements off, and a beam's costs are those of the rest" with scenarios {
  for (range, dead, zeros, peak, gain, width) in [
    (31.5, 11, "11 15", -21.3, -1.24, 9.3),
    (31.5, 12, "12 15", -22.83, -1.08, 9.11),
    (33.0, 12, "12", -23.1, -1.06, 9.06),
  ] {
    reply = served("-n 16 --range {range}", "fail {dead}\nbeam 20")
    expect reply.zeros_peak_and_gain() == (zeros, peak, gain) and reply.beamwidth_deg == width
  }
}

test "a range turns strong elements down, where that keeps more of the beam" with scenarios {
  for (arguments, input, turned_down, zeros, peak, gain) in [
    ("-n 16 --range 10", "beam 0", "6 7 8 9", "", -25.96, -0.59),
    ("-n 3 --range 5", "beam 0", "1", "", -24.63, -0.35),
    ("-n 6 --range 1", "fail 0\nbeam -10", "3", "0 1 5", -7.8, -3.02),
    ("-n 4 --range 3", "fail 0\nbeam 20", "2", "0", -15.28, -1.37),
  ] {
    reply = served(arguments, input)
    expect reply.zeros_peak_and_gain() == (zeros, peak, gain) and reply.widened_pct is none
    expect reply.elements_at(reply.weights.max()) == turned_down
  }
}

test "a limit that the fitted plain weights meet gets those, with their costs" with scenarios {
  plain = served("-n 16 --range 10", "beam 0")
  expect plain.beamwidth_deg == 7.89
  expect served("-n 16 --range 10", "beam 0 limit -25") == Served { ..plain, widened_pct: 0 }
}

test "a beam that a range takes over its limit is tried again without its weak elements"
    with scenarios {
  small = served("-n 16 --range 31.5", "fail 4\nbeam 20 limit -30")
  expect small.zeros_peak_and_gain() == ("0 1 2 4", -30.04, -2.27)
  expect small.failed == [4] and small.widened_pct == 48

  large = served("-n 32 --range 15.5", "fail 12\nbeam 20 limit -28")
  expect large.zeros_peak_and_gain() == ("0 1 2 3 4 5 6 7 8 9 12", -28.05, -2.37)
  expect large.failed == [12] and large.widened_pct == 48
}

test "a limited beam's costs are those of the weights that are left" with scenarios {
  reply = served("-n 32 --range 31.5", "fail 2 23\nbeam 20 limit -30")
  expect reply.zeros_peak_and_gain() == ("2 23 28 29 30 31", -30.03, -2.12)
  expect reply.beamwidth_deg == 5.9
}

test "a limit is unmet if it can't be kept within the range" with scenarios {
  expect served("-n 16", "beam 0 limit -25").widened_pct == 0
  expect_session("-n 16 --range 3", [
    "beam 0 limit -25",
    `{"type":"error","line":1,"code":"limit_unmet","message":"the beam can't be held to that limit","failed":[],"direction_deg":0,"limit_db":-25}`,
  ])
}

test "a wrong range is refused by name" with scenarios {
  with_tool(() => {
    for range in ["0", "-3", "120.5", "nan", "inf", "wide"] {
      ended = run_command("-n 4 --range {range}", input: "beam 0\n")
      expect ended.exit_code == 2 and ended.stdout == "" and ended.stderr.contains("range")
    }
  })
}

test "a last line with no newline counts" with scenarios {
  with_tool(() => {
    expect run_command("-n 16 --spacing 0.5 --sidelobe -30 -j 1", input: "fail 1 12\nrepair 1")
      == CommandResult {
        stdout: """
          \{"type":"ack","line":1,"failed":[1,12]}
          \{"type":"ack","line":2,"failed":[12]}

          """,
      }
  })
}

test "the ends of each option's range are accepted" with scenarios {
  with_tool(() => {
    for arguments in [
      "-n 2 --spacing 1e6 --sidelobe -80 -j 1",
      "-n 65535 --sidelobe -0.001 -j 256",
      "-n 2 --range 1e-300",
      "-n 2 --range 120",
    ] {
      expect run_command(arguments, input: "fail 1\n")
        == CommandResult { stdout: `{"type":"ack","line":1,"failed":[1]}` + "\n" }
    }
  })
}

test "a wrong option is refused" with scenarios {
  with_tool(() => {
    for arguments in [
      "",
      "-n 1",
      "-n 8 --spacing 0",
      "-n 8 --spacing nan",
      "-n 8 --sidelobe 30",
      "-n 8 -j 0",
      "-n 65536",
      "-n 8 --spacing 1000001",
      "-n 8 --sidelobe 0",
      "-n 8 --sidelobe -80.1",
      "-n 8 -j 257",
    ] {
      ended = run_command(arguments, input: "beam 0\n")
      expect ended.exit_code == 2 and ended.stdout == ""
    }
  })
}

test "it stops when its replies can't be written, though its input is still open" with scenarios {
  with_tool(() => {
    process = start_command("-n 4")
    process.close_output()
    process.type_text(each("beam 0\nbeam 1\n", "beam 0\nfail 1\nfail 2\n"))
    expect process.wait_for_exit(1m) == 3
    expect process.stderr().starts_with("reweight: replies were lost")
  })
}
