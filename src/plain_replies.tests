// What the whole program replies to a beam with no limit.
import server/scenarios { run_command }
import ./main { expect_session, with_tool }

test "equal weights are served if they're under the design level" with scenarios {
  expect_session("-n 4 --spacing 0.25 --sidelobe -15", [
    "beam 0",
    `{"type":"beam","line":1,"direction_deg":0,"failed":[],"cached":false,"peak_sidelobe_db":-21.55,"gain_db":0,"beamwidth_deg":54.18,"main_lobe_deg":[-68.2,68.2],"weights":[0.5,0.5,0.5,0.5],"phases_deg":[0,0,0,0]}`,
  ])

  expect_session("-n 6 --spacing 0.25 --sidelobe -32", [
    "fail 0 5",
    `{"type":"ack","line":1,"failed":[0,5]}`,
    "beam 0",
    `{"type":"beam","line":2,"direction_deg":0,"failed":[0,5],"cached":false,"peak_sidelobe_db":-44.46,"gain_db":-1.76,"beamwidth_deg":54.18,"main_lobe_deg":[-84.06,84.06],"weights":[0,0.5,0.5,0.5,0.5,0],"phases_deg":[0,0,0,0,0,0]}`,
  ])
}

test "equal weights are served if the main lobe fills the view" with scenarios {
  expect_session("-n 4 --spacing 0.05 --sidelobe -30", [
    "beam 0",
    `{"type":"beam","line":1,"direction_deg":0,"failed":[],"cached":false,"peak_sidelobe_db":null,"gain_db":0,"beamwidth_deg":null,"main_lobe_deg":[-90,90],"weights":[0.5,0.5,0.5,0.5],"phases_deg":[0,0,0,0]}`,
    "beam 40",
    `{"type":"beam","line":2,"direction_deg":40,"failed":[],"cached":false,"peak_sidelobe_db":null,"gain_db":0,"beamwidth_deg":null,"main_lobe_deg":[-90,90],"weights":[0.5,0.5,0.5,0.5],"phases_deg":[0,-11.570177,-23.140354,-34.710531]}`,
  ])
}

test "a lone element is served with a grating lobe's edge in view" with scenarios {
  expect_session("-n 4 --spacing 0.5 --sidelobe -30", [
    "fail 0 1 2 3",
    `{"type":"ack","line":1,"failed":[0,1,2,3]}`,
    "repair 1",
    `{"type":"ack","line":2,"failed":[0,2,3]}`,
    "beam 65",
    `{"type":"beam","line":3,"direction_deg":65,"failed":[0,2,3],"cached":false,"peak_sidelobe_db":0,"gain_db":-6.02,"beamwidth_deg":null,"main_lobe_deg":[12.68,90],"weights":[0,1,0,0],"phases_deg":[0,-163.135402,33.729197,-129.406205]}`,
  ])
}

test "a lone element is served with a grating lobe's peak in view" with scenarios {
  expect_session("-n 4 --spacing 1.3 --sidelobe -20", [
    "fail 0 1 2",
    `{"type":"ack","line":1,"failed":[0,1,2]}`,
    "beam 40",
    `{"type":"beam","line":2,"direction_deg":40,"failed":[0,1,2],"cached":false,"peak_sidelobe_db":0,"gain_db":-6.02,"beamwidth_deg":null,"main_lobe_deg":[25.54,58.7],"weights":[0,0,0,1],"phases_deg":[0,59.175399,118.350797,177.526196]}`,
  ])
}

test "a plain beam's peak counts a lobe inside the main lobe's width" with scenarios {
  with_tool(() => {
    expect run_command("-n 16 --sidelobe -60", input: "fail 7\nbeam 0\n").stdout
      .contains(`"peak_sidelobe_db":-5.36,"gain_db":-2.2,`)
    expect run_command("-n 32 --sidelobe -40", input: "fail 10 15 17 23\nbeam 0\n").stdout
      .contains(`"peak_sidelobe_db":-16.26,"gain_db":-1.33,`)
  })
}

test "a lobe counts even if the main lobe fills the view" with scenarios {
  expect_session("-n 4 --spacing 0.4 --sidelobe -80", [
    "beam 0",
    `{"type":"beam","line":1,"direction_deg":0,"failed":[],"cached":false,"peak_sidelobe_db":-11.3,"gain_db":0,"beamwidth_deg":33.07,"main_lobe_deg":[-90,90],"weights":[0.5,0.5,0.5,0.5],"phases_deg":[0,0,0,0]}`,
    "beam 0 limit -10",
    `{"type":"beam","line":2,"direction_deg":0,"failed":[],"cached":false,"peak_sidelobe_db":-11.3,"gain_db":0,"beamwidth_deg":33.07,"main_lobe_deg":[-90,90],"limit_db":-10,"widened_pct":0,"weights":[0.5,0.5,0.5,0.5],"phases_deg":[0,0,0,0]}`,
    "beam 0",
    `{"type":"beam","line":3,"direction_deg":0,"failed":[],"cached":true,"peak_sidelobe_db":-11.3,"gain_db":0,"beamwidth_deg":33.07,"main_lobe_deg":[-90,90],"weights":[0.5,0.5,0.5,0.5],"phases_deg":[0,0,0,0]}`,
  ])

  expect_session("-n 6 --spacing 0.3 --sidelobe -80 --range 31.5", [
    "fail 2 3",
    `{"type":"ack","line":1,"failed":[2,3]}`,
    "beam 0",
    `{"type":"beam","line":2,"direction_deg":0,"failed":[2,3],"cached":false,"peak_sidelobe_db":-2.77,"gain_db":-1.76,"beamwidth_deg":23.46,"main_lobe_deg":[-90,90],"weights":[0.5,0.5,0,0,0.5,0.5],"phases_deg":[0,0,0,0,0,0]}`,
  ])
}

test "directions that share a solve have their own phases, and aren't called cached"
    with scenarios {
  expect_session("-n 4 --spacing 0.5 --sidelobe -30", [
    "fail 0 1 3",
    `{"type":"ack","line":1,"failed":[0,1,3]}`,
    "beam 20",
    `{"type":"beam","line":2,"direction_deg":20,"failed":[0,1,3],"cached":false,"peak_sidelobe_db":0,"gain_db":-6.02,"beamwidth_deg":null,"main_lobe_deg":[-20.17,90],"weights":[0,0,1,0],"phases_deg":[0,-61.563626,-123.127252,175.309123]}`,
    "beam -20",
    `{"type":"beam","line":3,"direction_deg":-20,"failed":[0,1,3],"cached":false,"peak_sidelobe_db":0,"gain_db":-6.02,"beamwidth_deg":null,"main_lobe_deg":[-90,20.17],"weights":[0,0,1,0],"phases_deg":[0,61.563626,123.127252,-175.309123]}`,
    "beam 10",
    `{"type":"beam","line":4,"direction_deg":10,"failed":[0,1,3],"cached":false,"peak_sidelobe_db":0,"gain_db":-6.02,"beamwidth_deg":null,"main_lobe_deg":[-30.88,59.38],"weights":[0,0,1,0],"phases_deg":[0,-31.256672,-62.513344,-93.770016]}`,
    "beam 20",
    `{"type":"beam","line":5,"direction_deg":20,"failed":[0,1,3],"cached":true,"peak_sidelobe_db":0,"gain_db":-6.02,"beamwidth_deg":null,"main_lobe_deg":[-20.17,90],"weights":[0,0,1,0],"phases_deg":[0,-61.563626,-123.127252,175.309123]}`,
  ])
}

test "directions that share equal weights each count just the lobes in their own view"
    with scenarios {
  expect_session("-n 4 --spacing 0.2 --sidelobe -80", [
    "beam 0",
    `{"type":"beam","line":1,"direction_deg":0,"failed":[],"cached":false,"peak_sidelobe_db":null,"gain_db":0,"beamwidth_deg":69.39,"main_lobe_deg":[-90,90],"weights":[0.5,0.5,0.5,0.5],"phases_deg":[0,0,0,0]}`,
    "beam 30",
    `{"type":"beam","line":2,"direction_deg":30,"failed":[],"cached":false,"peak_sidelobe_db":-14.82,"gain_db":0,"beamwidth_deg":null,"main_lobe_deg":[-90,90],"weights":[0.5,0.5,0.5,0.5],"phases_deg":[0,-36,-72,-108]}`,
    "beam 10",
    `{"type":"beam","line":3,"direction_deg":10,"failed":[],"cached":false,"peak_sidelobe_db":null,"gain_db":0,"beamwidth_deg":71.28,"main_lobe_deg":[-90,90],"weights":[0.5,0.5,0.5,0.5],"phases_deg":[0,-12.502669,-25.005338,-37.508006]}`,
    "beam -30",
    `{"type":"beam","line":4,"direction_deg":-30,"failed":[],"cached":false,"peak_sidelobe_db":-14.82,"gain_db":0,"beamwidth_deg":null,"main_lobe_deg":[-90,90],"weights":[0.5,0.5,0.5,0.5],"phases_deg":[0,36,72,108]}`,
  ])
}
