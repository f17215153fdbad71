// Reads requests, which are lines of words, and writes replies, which are lines of JSON.
import format
import json { Json }
import ./antenna { Aim, Direction, Limit, Percent, SidelobeLevel }
import ./beam { Beam }
import ./state { Health, Report }

const default_widening = 100

pub type Request = report(Report) | beam(Aim)

pub table Problem  | message: Str {
  unknown_request  | "expected fail, repair or beam"
  bad_elements     | "expected one or more element numbers, from 0 to one less than the array's size"
  bad_direction    | "expected one direction, from -90 to 90 degrees"
  bad_limit        | "expected a level from -80 to below 0, and optionally widen 0 to 300"
  no_live_elements | "every element has failed"
  limit_unmet      | "the beam can't be held to that limit"
}

// An acknowledgment holds all of the known failures, with its report applied. An unmet limit holds
// its request, and the failures that it was tried against.
pub type Reply =
  | acknowledged(Set<Int>)
  | served(beam: Frozen<Beam>, is_cached: Bool)
  | unmet(aim: Aim, failed: Set<Int>, has_stalled: Bool)
  | refused(Problem)

// Returns none for a blank line.
pub fn parse(line: [u8], element_count: Int) -> Request? {
  words = line.words().list()
  name = try words.first()
  match name.utf8() else fail Problem.unknown_request {
    "fail" => :report(parse_report(:failed, words[1..], element_count))
    "repair" => :report(parse_report(:repaired, words[1..], element_count))
    "beam" => :beam(parse_aim(words[1..]))
    else => fail Problem.unknown_request
  }
}

fn parse_report(health: Health, words: [[u8]], element_count: Int) -> Report {
  if words.is_empty() { fail Problem.bad_elements }
  elements = words.map(word => {
    element = word.to_int() else fail Problem.bad_elements
    if not (0 <= element < element_count) { fail Problem.bad_elements }
    element
  })

  Report { health, elements }
}

fn parse_aim(words: [[u8]]) -> Aim {
  [first, ..] = words else fail Problem.bad_direction
  direction = parse_direction(first) else fail Problem.bad_direction
  if words.size == 1 { return Aim { direction } }
  if words[1] != "limit" { fail Problem.bad_direction }

  limit = parse_limit(words[2..]) else fail Problem.bad_limit
  Aim { direction, limit }
}

fn parse_limit(words: [[u8]]) -> Limit? {
  level_db = try SidelobeLevel.of(try (try words.first()).to_float())
  match words[1..] {
    [] => Limit { level_db, widest: default_widening }
    [name, percent] if name == "widen" => Limit {
      level_db,
      widest: try Percent.of(try percent.to_int()),
    }
    else => none
  }
}

fn parse_direction(word: [u8]) -> Direction? {
  // Adding zero turns -0 into 0, so that the two share an entry in the cache.
  Direction.of((try word.to_float()) + 0.0)
}

type Output = ack(AckOutput) | beam(BeamOutput) | error(ErrorOutput)

data AckOutput { line: Int, failed: List<Int> }

// Only an unmet limit has the last three.
data ErrorOutput {
  line: Int,
  code: Problem,
  message: Text,
  failed: List<Int>? = none,
  direction_deg: F64? = none,
  limit_db: F64? = none,
}

// A plain beam leaves these out.
data LimitOutput { limit_db: F64?, widened_pct: Int? }

data BeamOutput {
  line: Int,
  direction_deg: F64,
  failed: List<Int>,
  cached: Bool,
  peak_sidelobe_db: F64?,
  gain_db: F64,
  beamwidth_deg: F64?,
  main_lobe_deg: (F64, F64),
  limit: format.Flat<LimitOutput>,
  weights: List<F64>,
  phases_deg: List<F64>,
}

Output is Json { tag = :member("type") }
BeamOutput is Json { writes_null = true }

// Adding zero keeps a small negative number from being written as -0.
fn rounded(value: F64, places: Int) -> F64 {
  require 0 <= places <= 15

  value.round_to(places) + 0.0
}

spec fn lists_exactly(elements: [Int], failed: Set<Int>) -> Bool {
  every element: Int { elements.has(element) == failed.has(element) }
}

fn output_for(line: Int, reply: Reply) -> Output {
  // The weights are written in full, since rounding them would spoil their sum of squares.
  claim if reply is :served(served, is_cached) {
    result is :beam(output)
      and output.line == line
      and output.cached == is_cached
      and identical(output.direction_deg, served.direction)
      and identical(output.weights, served.weights)
      and lists_exactly(output.failed, served.failed)
  }

  // A limited beam shows its limit as it was asked, and never a peak that's over it.
  claim if reply is :served(served, _) and result is :beam(output) {
    match served.limit {
      some(limit) => identical(output.limit.value.limit_db, some(limit.level_db))
        and output.limit.value.widened_pct == some(served.widened_pct)
        and if output.peak_sidelobe_db is some(peak) { peak <= limit.level_db }
      none => output.limit.value.limit_db is none and output.limit.value.widened_pct is none
    }
  }

  claim if reply is :unmet(aim, failed, _) {
    result is :error(output)
      and output.line == line
      and output.code is :limit_unmet
      and output.failed is some(listed)
      and lists_exactly(listed, failed)
      and identical(output.direction_deg, some(aim.direction))
      and if aim.limit is some(limit) { identical(output.limit_db, some(limit.level_db)) }
  }

  claim if reply is :acknowledged(failed) {
    result is :ack(output) and output.line == line and lists_exactly(output.failed, failed)
  }

  claim if reply is :refused(problem) {
    result is :error(output) and output.line == line and output.code == problem
  }

  match reply {
    :acknowledged(failed) => :ack(AckOutput { line, failed: failed.keys().sorted() })
    :refused(problem) => :error(ErrorOutput { line, code: problem, message: problem.message })
    :unmet(aim, failed, _) => :error(ErrorOutput {
      line,
      code: :limit_unmet,
      message: Problem.limit_unmet.message,
      failed: failed.keys().sorted(),
      direction_deg: aim.direction,
      limit_db: aim.limit?.level_db,
    })
    :served(served, is_cached) => :beam(BeamOutput {
      line,
      direction_deg: served.direction,
      failed: served.failed.keys().sorted(),
      cached: is_cached,
      peak_sidelobe_db: served.peak_sidelobe_db.map(level => rounded(level, 2)),
      gain_db: rounded(served.gain_db, 2),
      beamwidth_deg: served.beamwidth_deg.map(angle => rounded(angle, 2)),
      main_lobe_deg: (rounded(served.main_lobe_deg.0, 2), rounded(served.main_lobe_deg.1, 2)),
      limit: format.Flat(LimitOutput {
        limit_db: served.limit?.level_db,
        widened_pct: served.limit.map(_ => Int(served.widened_pct)),
      }),
      weights: served.weights,
      phases_deg: served.phases.map(phase => rounded(phase, 6)),
    })
  }
}

// Returns the reply to the request on this line of the input, with its line ending.
pub fn encode(line: Int, reply: Reply) -> Text { json.encode(output_for(line, reply)) + "\n" }
