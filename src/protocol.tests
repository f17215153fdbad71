import ./antenna { Antenna }
import ./helpers { plain_beam }

test "it reads each kind of request" {
  expect parse("fail 0 7", 8) == :report(Report { health: :failed, elements: [0, 7] })
  expect parse(" repair\t3 ", 8) == :report(Report { health: :repaired, elements: [3] })
  expect parse("beam -12.5", 8) == :beam(Aim { direction: -12.5 })
  expect parse("beam 90", 8) == :beam(Aim { direction: 90.0 })
  expect parse("beam -0.0", 8) is some(:beam(aim)) and aim.direction.bits() == 0
  expect parse("  ", 8) is none
}

test "one bad element spoils a whole report" {
  line = each("fail", "fail 8", "fail 1 -1", "repair 1 x", "fail 1.0", "fail 99999999999999999999")
  expect parse(line, 8) fails :bad_elements
}

test "a beam needs one direction in front of the array" {
  line = each("beam", "beam 90.01", "beam -91", "beam NaN", "beam inf", "beam 1e999", "beam 1 2")
  expect parse(line, 8) fails :bad_direction
}

test "a beam can have a limit, and a bound on its widening" {
  for (words, level_db, widest) in [
    ("-30", -30.0, 100),
    ("-80 widen 0", -80.0, 0),
    ("-0.001\twiden 300 ", -0.001, 300),
  ] {
    expect parse("beam 20 limit {words}", 8) is some(:beam(aim))
      and aim.direction == 20.0
      and aim.limit is some(limit)
      and (limit.level_db, limit.widest) == (level_db, widest)
  }
}

test "a good direction and `limit` have to be followed by a good limit" {
  words = each(
    "",
    "0",
    "-0",
    "-80.5",
    "nan",
    "-30 7",
    "-30 widen",
    "-30 widen 301",
    "-30 widen -1",
    "-30 widen 1.5",
    "-30 widen 5 5",
    "-30 limit 5",
    "widen 5",
  )
  expect parse("beam 0 limit {words}", 8) fails :bad_limit
}

test "a limit doesn't change the error of a line that's bad before it" {
  line = each(
    "beam 91 limit -30",
    "beam 91 limit",
    "beam limit -30",
    "beam 0 widen 10",
    "beam 0 1 limit -30",
  )
  expect parse(line, 8) fails :bad_direction
}

test "anything else is an unknown request" {
  expect parse("steer 10", 8) fails :unknown_request
  expect parse([0xff, ' ', '1'], 8) fails :unknown_request
}

test "it writes each kind of reply" {
  expect encode(1, :acknowledged(Set.of([5, 2]))) == `{"type":"ack","line":1,"failed":[2,5]}` + "\n"
  expect encode(2, :refused(:no_live_elements))
    == `{"type":"error","line":2,"code":"no_live_elements","message":"every element has failed"}`
      + "\n"

  short = Antenna { elements: 2, spacing: 0.1, sidelobe_db: -30.0 }
  expect encode(3, :served(plain_beam(short, 30.0, Set.of([0])), true))
    == `{"type":"beam","line":3,"direction_deg":30,"failed":[0],"cached":true,`
      + `"peak_sidelobe_db":null,"gain_db":-3.01,"beamwidth_deg":null,"main_lobe_deg":[-90,90],`
      + `"weights":[0,1],"phases_deg":[0,-18]}`
      + "\n"
}

test "the weights are written without loss" (dead: u8) {
  array = Antenna { elements: 8, spacing: 0.5, sidelobe_db: -30.0 }
  solved = plain_beam(array, 20.0, Set.of([Int(dead) % 8]))
  written = json.decode<Output>(encode(1, :served(solved, false)))
  expect written is :beam(output) and output.weights == solved.weights
}
