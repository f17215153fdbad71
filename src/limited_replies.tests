// What the whole program replies to a beam with a limit.
import json
import server/scenarios { run_command }
import ./main { expect_session, with_tool }

// Limits that are met.

test "a limit that the plain weights meet widens nothing, and each request is cached apart"
    with scenarios {
  expect_session("-n 4 --spacing 0.25 --sidelobe -15", [
    "beam 0 limit -20",
    `{"type":"beam","line":1,"direction_deg":0,"failed":[],"cached":false,"peak_sidelobe_db":-21.55,"gain_db":0,"beamwidth_deg":54.18,"main_lobe_deg":[-68.2,68.2],"limit_db":-20,"widened_pct":0,"weights":[0.5,0.5,0.5,0.5],"phases_deg":[0,0,0,0]}`,
    "beam 0",
    `{"type":"beam","line":2,"direction_deg":0,"failed":[],"cached":false,"peak_sidelobe_db":-21.55,"gain_db":0,"beamwidth_deg":54.18,"main_lobe_deg":[-68.2,68.2],"weights":[0.5,0.5,0.5,0.5],"phases_deg":[0,0,0,0]}`,
    "beam 0 limit -20 widen 100",
    `{"type":"beam","line":3,"direction_deg":0,"failed":[],"cached":true,"peak_sidelobe_db":-21.55,"gain_db":0,"beamwidth_deg":54.18,"main_lobe_deg":[-68.2,68.2],"limit_db":-20,"widened_pct":0,"weights":[0.5,0.5,0.5,0.5],"phases_deg":[0,0,0,0]}`,
    "beam 0 limit -20 widen 0",
    `{"type":"beam","line":4,"direction_deg":0,"failed":[],"cached":false,"peak_sidelobe_db":-21.55,"gain_db":0,"beamwidth_deg":54.18,"main_lobe_deg":[-68.2,68.2],"limit_db":-20,"widened_pct":0,"weights":[0.5,0.5,0.5,0.5],"phases_deg":[0,0,0,0]}`,
    "beam 0 limit -19",
    `{"type":"beam","line":5,"direction_deg":0,"failed":[],"cached":false,"peak_sidelobe_db":-21.55,"gain_db":0,"beamwidth_deg":54.18,"main_lobe_deg":[-68.2,68.2],"limit_db":-19,"widened_pct":0,"weights":[0.5,0.5,0.5,0.5],"phases_deg":[0,0,0,0]}`,
    "beam 10 limit -15.5",
    `{"type":"beam","line":6,"direction_deg":10,"failed":[],"cached":false,"peak_sidelobe_db":-15.77,"gain_db":0,"beamwidth_deg":55.34,"main_lobe_deg":[-49.01,90],"limit_db":-15.5,"widened_pct":0,"weights":[0.5,0.5,0.5,0.5],"phases_deg":[0,-15.628336,-31.256672,-46.885008]}`,
    "beam 0",
    `{"type":"beam","line":7,"direction_deg":0,"failed":[],"cached":true,"peak_sidelobe_db":-21.55,"gain_db":0,"beamwidth_deg":54.18,"main_lobe_deg":[-68.2,68.2],"weights":[0.5,0.5,0.5,0.5],"phases_deg":[0,0,0,0]}`,
  ])
}

test "a widened beam says what it costs" with scenarios {
  with_tool(() => {
    input = "fail 3 4\nbeam 20 limit -30\nbeam 20 limit -25\n"
    replies = run_command("-n 32 -j 1", input: input).stdout.lines()
    expect replies[1].contains(`"main_lobe_deg":[14.2,26.03],"limit_db":-30,"widened_pct":14,`)
    expect json.parse(replies[1]).at("beamwidth_deg").decode<F64>().is_near(4.6, 0.05)
    expect replies[2].contains(`"peak_sidelobe_db":-27.21,"gain_db":-0.77,`)

    healthy = json.parse(run_command("-n 16", input: "beam 0 limit -40\n").stdout)
    expect healthy.at("beamwidth_deg").decode<F64>().is_near(9.0, 0.1)
  })
}

test "a limited beam's dead elements get no weight" with scenarios {
  expect_session("-n 6 --spacing 0.25 --sidelobe -32", [
    "fail 0 5",
    `{"type":"ack","line":1,"failed":[0,5]}`,
    "beam 0 limit -40 widen 300",
    `{"type":"beam","line":2,"direction_deg":0,"failed":[0,5],"cached":false,"peak_sidelobe_db":-44.46,"gain_db":-1.76,"beamwidth_deg":54.18,"main_lobe_deg":[-84.06,84.06],"limit_db":-40,"widened_pct":0,"weights":[0,0.5,0.5,0.5,0.5,0],"phases_deg":[0,0,0,0,0,0]}`,
  ])
}

test "a main lobe that fills the view meets any limit" with scenarios {
  expect_session("-n 4 --spacing 0.05", [
    "beam 40 limit -80",
    `{"type":"beam","line":1,"direction_deg":40,"failed":[],"cached":false,"peak_sidelobe_db":null,"gain_db":0,"beamwidth_deg":null,"main_lobe_deg":[-90,90],"limit_db":-80,"widened_pct":0,"weights":[0.5,0.5,0.5,0.5],"phases_deg":[0,-11.570177,-23.140354,-34.710531]}`,
  ])
}

test "a peak under -120 dB reads -120" with scenarios {
  expect_session("-n 2 --sidelobe -6.0205999", [
    "beam 0 limit -50",
    `{"type":"beam","line":1,"direction_deg":0,"failed":[],"cached":false,"peak_sidelobe_db":-120,"gain_db":0,"beamwidth_deg":60,"main_lobe_deg":[-90,90],"limit_db":-50,"widened_pct":50,"weights":[0.7071067811865475,0.7071067811865475],"phases_deg":[0,0]}`,
  ])

  expect_session("-n 2 --sidelobe -3.0102999", [
    "beam 0 limit -50",
    `{"type":"beam","line":1,"direction_deg":0,"failed":[],"cached":false,"peak_sidelobe_db":-120,"gain_db":0,"beamwidth_deg":60,"main_lobe_deg":[-89.99,89.99],"limit_db":-50,"widened_pct":100,"weights":[0.7071067811865475,0.7071067811865475],"phases_deg":[0,0]}`,
  ])
}

// Limits that aren't.

test "a limit is unmet if it needs too wide a lobe, or a grating lobe is over it" with scenarios {
  expect_session("-n 16", [
    "fail 1",
    `{"type":"ack","line":1,"failed":[1]}`,
    "beam 20 limit -30 widen 10",
    `{"type":"error","line":2,"code":"limit_unmet","message":"the beam can't be held to that limit","failed":[1],"direction_deg":20,"limit_db":-30}`,
    "beam 55 limit -30",
    `{"type":"error","line":3,"code":"limit_unmet","message":"the beam can't be held to that limit","failed":[1],"direction_deg":55,"limit_db":-30}`,
    "beam 90 limit -3 widen 300",
    `{"type":"error","line":4,"code":"limit_unmet","message":"the beam can't be held to that limit","failed":[1],"direction_deg":90,"limit_db":-3}`,
  ])
}

test "a limit is unmet if widening would hide a sidelobe" with scenarios {
  expect_session("-n 16", [
    "fail 7",
    `{"type":"ack","line":1,"failed":[7]}`,
    "beam 0 limit -30",
    `{"type":"error","line":2,"code":"limit_unmet","message":"the beam can't be held to that limit","failed":[7],"direction_deg":0,"limit_db":-30}`,
  ])
}

test "a peak is over its limit even if only its rounding is" with scenarios {
  expect_session("-n 4 --spacing 0.4 --sidelobe -80", [
    "beam 0 limit -11.3",
    `{"type":"beam","line":1,"direction_deg":0,"failed":[],"cached":false,"peak_sidelobe_db":-11.3,"gain_db":0,"beamwidth_deg":33.07,"main_lobe_deg":[-90,90],"limit_db":-11.3,"widened_pct":0,"weights":[0.5,0.5,0.5,0.5],"phases_deg":[0,0,0,0]}`,
    "beam 0 limit -11.301",
    `{"type":"error","line":2,"code":"limit_unmet","message":"the beam can't be held to that limit","failed":[],"direction_deg":0,"limit_db":-11.301}`,
    "beam 0 limit -11.31",
    `{"type":"error","line":3,"code":"limit_unmet","message":"the beam can't be held to that limit","failed":[],"direction_deg":0,"limit_db":-11.31}`,
  ])
}

test "a lone element meets no limit, and its plain beam is still served" with scenarios {
  expect_session("-n 4", [
    "fail 0 1 3",
    `{"type":"ack","line":1,"failed":[0,1,3]}`,
    "beam 0 limit -3 widen 300",
    `{"type":"error","line":2,"code":"limit_unmet","message":"the beam can't be held to that limit","failed":[0,1,3],"direction_deg":0,"limit_db":-3}`,
    "beam 0",
    `{"type":"beam","line":3,"direction_deg":0,"failed":[0,1,3],"cached":false,"peak_sidelobe_db":0,"gain_db":-6.02,"beamwidth_deg":null,"main_lobe_deg":[-43.38,43.38],"weights":[0,0,1,0],"phases_deg":[0,0,0,0]}`,
  ])
}

test "an unmet limit says whose it is, even if its search was shared" with scenarios {
  expect_session("-n 16", [
    "beam 70 limit -30",
    `{"type":"error","line":1,"code":"limit_unmet","message":"the beam can't be held to that limit","failed":[],"direction_deg":70,"limit_db":-30}`,
    "beam -70 limit -30",
    `{"type":"error","line":2,"code":"limit_unmet","message":"the beam can't be held to that limit","failed":[],"direction_deg":-70,"limit_db":-30}`,
    "beam 72.5 limit -25.5 widen 20",
    `{"type":"error","line":3,"code":"limit_unmet","message":"the beam can't be held to that limit","failed":[],"direction_deg":72.5,"limit_db":-25.5}`,
    "beam 70 limit -30",
    `{"type":"error","line":4,"code":"limit_unmet","message":"the beam can't be held to that limit","failed":[],"direction_deg":70,"limit_db":-30}`,
  ])

  expect_session("-n 16 --range 15.5", [
    "fail 7",
    `{"type":"ack","line":1,"failed":[7]}`,
    "beam 20 limit -25",
    `{"type":"error","line":2,"code":"limit_unmet","message":"the beam can't be held to that limit","failed":[7],"direction_deg":20,"limit_db":-25}`,
    "beam -20 limit -30",
    `{"type":"error","line":3,"code":"limit_unmet","message":"the beam can't be held to that limit","failed":[7],"direction_deg":-20,"limit_db":-30}`,
  ])
}

test "a limit doesn't change the error while every element is dead" with scenarios {
  expect_session("-n 4", [
    "fail 0 1 2 3",
    `{"type":"ack","line":1,"failed":[0,1,2,3]}`,
    "beam 0 limit -20",
    `{"type":"error","line":2,"code":"no_live_elements","message":"every element has failed"}`,
  ])
}
