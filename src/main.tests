// These tests run the real main on a simulated machine. Those of what a beam holds are in
// plain_replies.tests, limited_replies.tests and fitted_replies.tests.
import json
import server/scenarios { CommandResult, becomes_true, run_command, start_command }
import ./helpers { plain_beam }
import ./protocol

pub fn with_tool(scene: fn()) { scenarios.run(main, autostart: false, scene) }

// A session is each request, followed by exactly its reply. It runs with one job, to keep the
// order.
pub fn expect_session(arguments: Str, session: [Str]) {
  var input = "", expected = CommandResult {}
  for line in session {
    if line.starts_with(`{`) { expected.stdout.add("{line}\n") } else { input.add("{line}\n") }
    if line.starts_with(`{"type":"error"`) { expected.exit_code = 1 }
  }

  with_tool(() => {
    expect run_command("{arguments} -j 1", input: input) == expected
  })
}

test "README.md's example is what it prints" with scenarios {
  with_tool(() => {
    expect run_command("--elements 5 --sidelobe -20", input: "fail 0\nbeam 20\n") == CommandResult {
      stdout: """
        \{"type":"ack","line":1,"failed":[0]}
        \{"type":"beam","line":2,"direction_deg":20,"failed":[0],"cached":false,"peak_sidelobe_db":-13.57,"gain_db":-1.01,"beamwidth_deg":29.41,"main_lobe_deg":[-5.47,51.2],"weights":[0,0.4513645807731116,0.5443069127096525,0.5443069127096526,0.45136458077311153],"phases_deg":[0,-61.563626,-123.127252,175.309123,113.745497]}

        """,
    }
  })
}

// Options.

// The line that a new run should write for this beam, on a healthy array.
fn first_reply(array: Antenna, direction: antenna.Direction) -> Text {
  protocol.encode(1, :served(plain_beam(array, direction, Set()), false))
}

test "the options describe the array" with scenarios {
  with_tool(() => {
    for (arguments, array) in [
      ("-n 8", Antenna { elements: 8, spacing: 0.5, sidelobe_db: -30.0 }),
      ("-n 8 --spacing 0.25", Antenna { elements: 8, spacing: 0.25, sidelobe_db: -30.0 }),
      ("--elements 9 --sidelobe -42.5", Antenna { elements: 9, spacing: 0.5, sidelobe_db: -42.5 }),
    ] {
      expect run_command(arguments, input: "beam 20\n")
        == CommandResult { stdout: first_reply(array, 20.0) }
    }
  })
}

test "the ends of each option's range are accepted" with scenarios {
  with_tool(() => {
    for arguments in [
      "-n 2 --spacing 1e6 --sidelobe -80 -j 1",
      "-n 65535 --sidelobe -0.001 -j 256",
      "-n 2 --range 1e-300",
      "-n 2 --range 120",
    ] {
      expect run_command(arguments, input: "fail 1\n")
        == CommandResult { stdout: `{"type":"ack","line":1,"failed":[1]}` + "\n" }
    }
  })
}

test "a wrong option is refused" with scenarios {
  with_tool(() => {
    for arguments in [
      "",
      "-n 1",
      "-n 8 --spacing 0",
      "-n 8 --spacing nan",
      "-n 8 --sidelobe 30",
      "-n 8 -j 0",
      "-n 65536",
      "-n 8 --spacing 1000001",
      "-n 8 --sidelobe 0",
      "-n 8 --sidelobe -80.1",
      "-n 8 -j 257",
    ] {
      ended = run_command(arguments, input: "beam 0\n")
      expect ended.exit_code == 2 and ended.stdout == ""
    }
  })
}

test "a wrong range or spacing is refused by name" with scenarios {
  with_tool(() => {
    for (name, values) in [("range", "0 -3 120.5 nan inf wide"), ("spacing", "0")] {
      for value in values.words() {
        ended = run_command("-n 4 --{name} {value}", input: "beam 0\n")
        expect ended.exit_code == 2 and ended.stdout == "" and ended.stderr.contains(name)
      }
    }
  })
}

// Reading requests.

test "a byte-order mark is skipped at the start of the input, and nowhere else" with scenarios {
  with_tool(() => {
    replies = run_command("-n 3", input: "\u{FEFF}fail 1\n\u{FEFF}fail 2\n").stdout.lines()
    expect replies[0] == `{"type":"ack","line":1,"failed":[1]}`
    expect replies[1].starts_with(`{"type":"error","line":2,"code":"unknown_request"`)
  })
}

test "blank lines count as lines, and spacing and repeats in a report don't matter" with scenarios {
  with_tool(() => {
    input = "\u{FEFF}fail 5 2 5\r\n\r\n  \n\trepair\t7 \nfail 2\nrepair 2 5\n"
    expect run_command("-n 8", input: input) == CommandResult {
      stdout: """
        \{"type":"ack","line":1,"failed":[2,5]}
        \{"type":"ack","line":4,"failed":[2,5]}
        \{"type":"ack","line":5,"failed":[2,5]}
        \{"type":"ack","line":6,"failed":[]}

        """,
    }
  })
}

test "a last line with no newline counts" with scenarios {
  with_tool(() => {
    expect run_command("-n 16 --spacing 0.5 --sidelobe -30 -j 1", input: "fail 1 12\nrepair 1")
      == CommandResult {
        stdout: """
          \{"type":"ack","line":1,"failed":[1,12]}
          \{"type":"ack","line":2,"failed":[12]}

          """,
      }
  })
}

test "a bad line is refused and changes nothing, and the rest are served" with scenarios {
  with_tool(() => {
    ended = run_command("-n 4", input: "fail 1 4\nbeam 100\nhello\nbeam 0\n")
    expect ended.exit_code == 1 and ended.stderr == ""
    replies = ended.stdout.lines()
    expect replies.size == 4
    expect replies[0].starts_with(`{"type":"error","line":1,"code":"bad_elements"`)
    expect replies[1].starts_with(`{"type":"error","line":2,"code":"bad_direction"`)
    expect replies[2].starts_with(`{"type":"error","line":3,"code":"unknown_request"`)
    expect replies[3].starts_with(`{"type":"beam","line":4,"direction_deg":0,"failed":[],`)
  })
}

test "elements are numbered from 0 to one less than the array's size" with scenarios {
  expect_session("-n 65535", [
    "fail 65534 0",
    `{"type":"ack","line":1,"failed":[0,65534]}`,
    "fail 65535",
    `{"type":"error","line":2,"code":"bad_elements","message":"expected one or more element numbers, from 0 to one less than the array's size"}`,
  ])
}

test "a report has to be spelled exactly, and one bad element spoils it" with scenarios {
  expect_session("-n 4 --spacing 0.05", [
    "fail 1 4",
    `{"type":"error","line":1,"code":"bad_elements","message":"expected one or more element numbers, from 0 to one less than the array's size"}`,
    "fail",
    `{"type":"error","line":2,"code":"bad_elements","message":"expected one or more element numbers, from 0 to one less than the array's size"}`,
    "repair -1",
    `{"type":"error","line":3,"code":"bad_elements","message":"expected one or more element numbers, from 0 to one less than the array's size"}`,
    "fail 1.0",
    `{"type":"error","line":4,"code":"bad_elements","message":"expected one or more element numbers, from 0 to one less than the array's size"}`,
    "steer 10",
    `{"type":"error","line":5,"code":"unknown_request","message":"expected fail, repair or beam"}`,
    "FAIL 1",
    `{"type":"error","line":6,"code":"unknown_request","message":"expected fail, repair or beam"}`,
    "beam 0",
    `{"type":"beam","line":7,"direction_deg":0,"failed":[],"cached":false,"peak_sidelobe_db":null,"gain_db":0,"beamwidth_deg":null,"main_lobe_deg":[-90,90],"weights":[0.5,0.5,0.5,0.5],"phases_deg":[0,0,0,0]}`,
  ])
}

test "a bad limit has its own error" with scenarios {
  expect_session("-n 4", [
    "beam 0 limit",
    `{"type":"error","line":1,"code":"bad_limit","message":"expected a level from -80 to below 0, and optionally widen 0 to 300"}`,
    "beam 91 limit -30",
    `{"type":"error","line":2,"code":"bad_direction","message":"expected one direction, from -90 to 90 degrees"}`,
  ])
}

// Reports, the cache and the order of replies.

test "a beam reflects the reports above it" with scenarios {
  with_tool(() => {
    expect run_command("-n 3", input: "fail 0 1 2\n\nrepair 1\r\nbeam 30") == CommandResult {
      stdout: """
        \{"type":"ack","line":1,"failed":[0,1,2]}
        \{"type":"ack","line":3,"failed":[0,2]}
        \{"type":"beam","line":4,"direction_deg":30,"failed":[0,2],"cached":false,"peak_sidelobe_db":0,"gain_db":-4.77,"beamwidth_deg":null,"main_lobe_deg":[-19.92,90],"weights":[0,1,0],"phases_deg":[0,-90,-180]}

        """,
    }

    expect run_command("-n 3") == CommandResult {}
  })
}

test "it answers as requests arrive, from the cache until the failures change" with scenarios {
  with_tool(() => {
    process = start_command("-n 6 --sidelobe -20")
    for at, (request, expected) in [
      ("beam 10", `"failed":[],"cached":false,"peak_sidelobe_db":-20,`),
      ("beam 10.0", `"failed":[],"cached":true,"peak_sidelobe_db":-20,`),
      ("fail 2", `"failed":[2]}`),
      ("beam 10", `"failed":[2],"cached":false`),
      ("fail 2", `"failed":[2]}`),
      ("beam 10", `"failed":[2],"cached":true`),
      ("repair 2", `"failed":[]}`),
      ("beam 10", `"failed":[],"cached":false,"peak_sidelobe_db":-20,`),
    ] {
      process.type_text("{request}\n")
      expect becomes_true(1s, () => process.stdout().lines().size == at + 1)
      expect process.stdout().lines()[at].contains(expected)
    }

    process.close_input()
    expect process.wait_for_exit(1s) == 0
  })
}

test "a direction is cached however it's spelled" with scenarios {
  expect_session("-n 4 --spacing 0.05", [
    "beam -0",
    `{"type":"beam","line":1,"direction_deg":0,"failed":[],"cached":false,"peak_sidelobe_db":null,"gain_db":0,"beamwidth_deg":null,"main_lobe_deg":[-90,90],"weights":[0.5,0.5,0.5,0.5],"phases_deg":[0,0,0,0]}`,
    "beam 0.0",
    `{"type":"beam","line":2,"direction_deg":0,"failed":[],"cached":true,"peak_sidelobe_db":null,"gain_db":0,"beamwidth_deg":null,"main_lobe_deg":[-90,90],"weights":[0.5,0.5,0.5,0.5],"phases_deg":[0,0,0,0]}`,
    "beam 90",
    `{"type":"beam","line":3,"direction_deg":90,"failed":[],"cached":false,"peak_sidelobe_db":null,"gain_db":0,"beamwidth_deg":null,"main_lobe_deg":[-90,90],"weights":[0.5,0.5,0.5,0.5],"phases_deg":[0,-18,-36,-54]}`,
    "beam 9e1",
    `{"type":"beam","line":4,"direction_deg":90,"failed":[],"cached":true,"peak_sidelobe_db":null,"gain_db":0,"beamwidth_deg":null,"main_lobe_deg":[-90,90],"weights":[0.5,0.5,0.5,0.5],"phases_deg":[0,-18,-36,-54]}`,
    "beam -90",
    `{"type":"beam","line":5,"direction_deg":-90,"failed":[],"cached":false,"peak_sidelobe_db":null,"gain_db":0,"beamwidth_deg":null,"main_lobe_deg":[-90,90],"weights":[0.5,0.5,0.5,0.5],"phases_deg":[0,18,36,54]}`,
  ])
}

test "every beam is refused while every element is dead" with scenarios {
  expect_session("-n 3", [
    "fail 0 1 2",
    `{"type":"ack","line":1,"failed":[0,1,2]}`,
    "beam 0",
    `{"type":"error","line":2,"code":"no_live_elements","message":"every element has failed"}`,
    "beam 0",
    `{"type":"error","line":3,"code":"no_live_elements","message":"every element has failed"}`,
  ])
}

type Element = Int where 0 <= it < 3
type Step = break_down(Element) | mend(Element) | steer(Element)
type Steps = List<Step> where it.size <= 24

test "each request gets one reply, and each beam matches the last acknowledgment" (steps: Steps)
    with scenarios {
  input = steps
    .map(step => match step {
      :break_down(element) => "fail {element}\n"
      :mend(element) => "repair {element}\n"
      :steer(tens) => "beam {tens * 10}\n"
    })
    .join("")

  with_tool(() => {
    ended = run_command("-n 3 --jobs 3", input: input)
    var is_dead = [false; 3], answered = List<Int>(), last_report = 0, has_refused = false
    for text in ended.stdout.lines() {
      reply = json.parse(text)
      (kind, line) = (reply.at("type").text(), reply.at("line").int())
      answered.push(line)
      step = steps[line - 1]
      if step is :break_down(element) | :mend(element) {
        expect kind == "ack" and line > last_report
        is_dead[element] = step is :break_down(_)
        last_report = line
      } else if is_dead.all(flag => flag) {
        expect kind == "error" and reply.at("code").text() == "no_live_elements"
        has_refused = true
        continue
      } else {
        expect step is :steer(tens) and reply.at("direction_deg").int() == tens * 10
        expect steps[last_report..max(line, last_report)].all(above => above is :steer(_))
        expect reply.at("weights").decode<List<F64>>().map(weight => weight == 0.0)
          == is_dead.map(flag => flag)
      }

      expect reply.at("failed").decode<List<Int>>() == [0, 1, 2].filter(element => is_dead[element])
    }

    expect answered.sorted() == List.filled_by(steps.size, index => index + 1)
    expect ended.exit_code == if has_refused { 1 } else { 0 }
  })
}

type HalfDegrees = Int where -180 <= it <= 180
type EighthsOfDb = Int where -640 <= it <= -1
type Aims = List<(HalfDegrees, EighthsOfDb?)> where it.size <= 6

test "clients can tell their beams and refusals apart without their line numbers" (aims: Aims)
    with scenarios {
  // Mirror images share their work, and each has to get its own direction back.
  var asked = List<(F64, F64?)>(), input = ""
  for (halves, eighths) in aims {
    for direction in [F64(halves) / 2.0, F64(-halves) / 2.0] {
      limit = eighths.map(level => F64(level) / 8.0)
      asked.push((direction, limit))
      input.add("beam {direction}")
      input.add(if limit is some(level) { " limit {level}\n" } else { "\n" })
    }
  }

  with_tool(() => {
    replies = run_command("-n 6 --jobs 3", input: input).stdout.lines()
    expect replies.size == asked.size
    for text in replies {
      reply = json.parse(text)
      (direction, limit) = asked[reply.at("line").int() - 1]
      expect text.contains("\"direction_deg\":{direction},")
      match limit {
        some(level) => expect reply.at("limit_db").decode<F64>() == level
        none => expect not text.contains("limit_db")
      }
    }
  })
}

// Lost output.

test "it stops when its replies can't be written, though its input is still open" with scenarios {
  with_tool(() => {
    process = start_command("-n 4")
    process.close_output()
    process.type_text(each("beam 0\nbeam 1\n", "beam 0\nfail 1\nfail 2\n"))
    expect process.wait_for_exit(1m) == 3
    expect process.stderr().starts_with("reweight: replies were lost")
  })
}
