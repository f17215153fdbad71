// Reads requests, which are lines of words, and writes replies, which are lines of JSON.
import json { Json }
import ./antenna { Direction }
import ./beam { Beam }
import ./state { Health, Report }

pub type Request = report(Report) | beam(Direction)

pub table Problem  | message: Str {
  unknown_request  | "expected fail, repair or beam"
  bad_elements     | "expected one or more element numbers, from 0 to one less than the array's size"
  bad_direction    | "expected one direction, from -90 to 90 degrees"
  no_live_elements | "every element has failed"
}

// An acknowledgment holds all of the known failures, with its report applied.
pub type Reply =
  | acknowledged(Set<Int>)
  | served(beam: Frozen<Beam>, is_cached: Bool)
  | refused(Problem)

// Returns none for a blank line.
pub fn parse(line: [u8], element_count: Int) -> Request? {
  words = line.words().list()
  name = try words.first()
  match name.utf8() else fail Problem.unknown_request {
    "fail" => :report(parse_report(:failed, words[1..], element_count))
    "repair" => :report(parse_report(:repaired, words[1..], element_count))
    "beam" => :beam(parse_direction(words[1..]) else fail Problem.bad_direction)
    else => fail Problem.unknown_request
  }
}

fn parse_report(health: Health, words: [[u8]], element_count: Int) -> Report {
  if words.is_empty() { fail Problem.bad_elements }
  elements = words.map(word => {
    element = word.to_int() else fail Problem.bad_elements
    if not (0 <= element < element_count) { fail Problem.bad_elements }
    element
  })

  Report { health, elements }
}

fn parse_direction(words: [[u8]]) -> Direction? {
  [word] = words else return none

  // Adding zero turns -0 into 0, so that the two share an entry in the cache.
  Direction.of((try word.to_float()) + 0.0)
}

type Output = ack(AckOutput) | beam(BeamOutput) | error(ErrorOutput)

data AckOutput { line: Int, failed: List<Int> }
data ErrorOutput { line: Int, code: Problem, message: Text }

data BeamOutput {
  line: Int,
  direction_deg: F64,
  failed: List<Int>,
  cached: Bool,
  peak_sidelobe_db: F64?,
  gain_db: F64,
  beamwidth_deg: F64?,
  main_lobe_deg: (F64, F64),
  weights: List<F64>,
  phases_deg: List<F64>,
}

Output is Json { tag = :member("type") }
BeamOutput is Json { writes_null = true }

// Adding zero keeps a small negative number from being written as -0.
fn rounded(value: F64, places: Int) -> F64 {
  require 0 <= places <= 15

  value.round_to(places) + 0.0
}

spec fn lists_exactly(elements: [Int], failed: Set<Int>) -> Bool {
  every element: Int { elements.has(element) == failed.has(element) }
}

fn output_for(line: Int, reply: Reply) -> Output {
  // The weights are written in full, since rounding them would spoil their sum of squares.
  claim if reply is :served(served, is_cached) {
    result is :beam(output)
      and output.line == line
      and output.cached == is_cached
      and identical(output.direction_deg, served.direction)
      and identical(output.weights, served.weights)
      and lists_exactly(output.failed, served.failed)
  }

  claim if reply is :acknowledged(failed) {
    result is :ack(output) and output.line == line and lists_exactly(output.failed, failed)
  }

  claim if reply is :refused(problem) {
    result is :error(output) and output.line == line and output.code == problem
  }

  match reply {
    :acknowledged(failed) => :ack(AckOutput { line, failed: failed.keys().sorted() })
    :refused(problem) => :error(ErrorOutput { line, code: problem, message: problem.message })
    :served(served, is_cached) => :beam(BeamOutput {
      line,
      direction_deg: served.direction,
      failed: served.failed.keys().sorted(),
      cached: is_cached,
      peak_sidelobe_db: served.peak_sidelobe_db.map(level => rounded(level, 2)),
      gain_db: rounded(served.gain_db, 2),
      beamwidth_deg: served.beamwidth_deg.map(angle => rounded(angle, 2)),
      main_lobe_deg: (rounded(served.main_lobe_deg.0, 2), rounded(served.main_lobe_deg.1, 2)),
      weights: served.weights,
      phases_deg: served.phases.map(phase => rounded(phase, 6)),
    })
  }
}

// Returns the reply to the request on this line of the input, with its line ending.
pub fn encode(line: Int, reply: Reply) -> Text { json.encode(output_for(line, reply)) + "\n" }
