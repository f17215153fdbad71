import cli
import cores
import io
import ./antenna { Antenna, ElementCount, Range, SidelobeLevel, Spacing }
import ./beam
import ./owner
import ./worker

// Every solve goes through the one function that hands it to a helper thread.
claim never uses beam.solve except [owner.solve_aside]

// Only jobs wait for solves. If the owner did, every report would queue behind them.
claim never uses owner.solve_aside except [worker.serve_beam]

// Only the owner's task writes replies.
claim never uses io.write_stdout except [worker.write_replies]

type Jobs = Int where 1 <= it <= 256  // The runtime uses no more cores than this.

// Solves beams for a linear phased array, around its failed elements. It reads the lines
// `fail ELEMENT...`, `repair ELEMENT...` and `beam DEGREES [limit DB [widen PERCENT]]` from
// standard input, and answers each with a line of JSON.
data Options {
  elements: ElementCount,           // how many elements the array has, which are numbered from 0
  spacing: Spacing = 0.5,           // the distance between elements, in wavelengths
  sidelobe: SidelobeLevel = -30.0,  // the healthy array's sidelobe level, in dB
  range: Range?,                    // keep weights at 0 or within DB of the largest (up to 120)
  jobs: Jobs?,                      // how many beams to solve at once (default: one for each core)
}

Options is cli.Cli {
  elements as "-n --elements",
  sidelobe as "--sidelobe DB",
  range as "--range DB",
  jobs as "-j --jobs"
}

fn main() -> u8 {
  options = cli.read<Options>("reweight") catch e { return cli.report(e) }
  array = Antenna {
    elements: options.elements,
    spacing: options.spacing,
    sidelobe_db: options.sidelobe,
    range_db: options.range,
  }

  match worker.run(array, options.jobs else cores.count()) {
    :all_served => 0
    :some_refused => 1
    :input_failed(reason) => io.report(2, "reweight: {reason}")
    :output_failed(reason) => io.report(3, "reweight: replies were lost: {reason}")
  }
}
