// Connects standard input and output to the owner, and runs the tasks that solve beams.
import io
import queue
import streams
import system
import tasks
import server/mailbox
import ./antenna { Aim, Antenna }
import ./owner { Canceled, Owner }
import ./protocol
import ./turns { Turn, Turns }

// Reading pauses while this many beams are waiting. It's generous because a report that comes after
// them has to wait too.
const max_waiting_beams = 65_536

const byte_order_mark: [u8] = [0xEF, 0xBB, 0xBF]

data BeamRequest { line: Int, aim: Aim }

shared port Waiting = queue.Queue<BeamRequest> { handle }

fn waiting(take request: queue.Request<BeamRequest>) -> queue.Response<BeamRequest> {
  Waiting.handle(request)
}

pub type Ending = all_served | some_refused | input_failed(io.Error) | output_failed(io.Error)

// A report is acknowledged before the next line is read, so reports take effect in their order, and
// a beam reflects at least the reports above it.
//
// The reports keep their `turn` for as long as there's a line to dispatch. If each took its own, a
// solve could come between every two, and they'd fall ever further behind.
fn dispatch(antenna: Antenna, line: Int, text: [u8], edit turn: Turn?) {
  request = protocol.parse(text, antenna.elements) catch problem {
    _ = owner.refuse(line, problem)
    return
  }

  match request {
    some(:report(report)) => {
      if turn is none { turn = turns.wait_for(:reports) }
      _ = owner.send_report(turn else fail Canceled {}, line, report)
    }
    some(:beam(aim)) => {
      wanted = BeamRequest { line, aim }
      if queue.try_put(waiting, wanted) { return }
      turn = none  // The jobs may need a turn to make room.
      if not queue.put(waiting, wanted) { fail Canceled {} }
    }
    none => {}
  }
}

// A failure to read is returned, so that the requests before it still get their replies.
fn read_requests(antenna: Antenna) -> io.Error? {
  var lines = streams.LineReader.new(system.no_limit), turn: Turn? = none
  loop {
    has_line = lines.next(() => {
      turn = none  // The input may be quiet for a long time.
      io.read_stdin_chunk()
    }) catch e {
      match e {
        io.Error(reason) => return reason
        streams.LineTooLong(_) => panic("there's no limit on a line")
      }
    }

    if not has_line { return none }
    var text = lines.line()
    if lines.number == 1 { text = text.strip_prefix(byte_order_mark) else text }
    dispatch(antenna, lines.number, text, edit turn)
  }
}

fn serve_beam(antenna: Antenna, request: BeamRequest) {
  // The claims on `steer` can't see into the closure, so this one counts the solves themselves.
  claim owner.solve_aside.calls.size <= 3

  _ = owner.steer(
    request.line,
    request.aim,
    basis => owner.solve_aside(antenna, request.aim, basis),
  )
}

fn serve_beams(antenna: Antenna) {
  while queue.pop(waiting) is :ok(request) { serve_beam(antenna, request) }
}

// Returns once the input has ended and every request has its reply.
fn handle_requests(antenna: Antenna, jobs: Size) -> io.Error? {
  (read_failure, _) = tasks.all(
    () => {
      failure = read_requests(antenna)
      queue.close(waiting)
      failure
    },
    () => tasks.each_index(jobs, _ => serve_beams(antenna)),
  )

  Owner.close()
  read_failure
}

fn warn_of_stall(line: Int, doubt: LogLine) {
  claim Log.line called

  Log.line("reweight: line {line}: the search stalled, so {doubt}")
}

// Returns whether any request was refused.
fn write_replies(antenna: Antenna) -> Bool {
  // What's written is the owner's latest answer, so no report can come between the two.
  claim before protocol.encode(_, reply) {
    last owner.answer returned :replied(decided) and identical(decided, reply)
  }

  claim before io.write_stdout(written) {
    last protocol.encode returned encoded and encoded.bytes == written
  }

  // No reply is skipped, or put off until after the next answer.
  claim before owner.answer(_, _) {
    after owner.answer returned :replied(_) { io.write_stdout called }
  }

  claim if succeeds {
    after owner.answer returned :replied(_) { io.write_stdout called }
  }

  // A new beam whose search stalled comes with a warning.
  claim if succeeds {
    after owner.answer returned :replied(:served(served, false)) {
      not served.has_stalled or warn_of_stall called
    }
  }

  // So does a limit that such a search didn't meet.
  claim if succeeds {
    after owner.answer returned :replied(:unmet(_, _, true)) { warn_of_stall called }
  }

  var has_refused = false
  owner.serve(antenna, (line, reply) => {
    if reply is :refused(_) | :unmet(_, _, _) { has_refused = true }
    if reply is :served(served, false) and served.has_stalled {
      warn_of_stall(line, "this taper may not be the best")
    }

    if reply is :unmet(_, _, true) { warn_of_stall(line, "this limit may be within reach") }
    io.write_stdout(protocol.encode(line, reply))
  })

  has_refused
}

// Works on up to `jobs` beams at once.
pub fn run(antenna: Antenna, jobs: Size) -> Ending {
  with Owner = mailbox.new(),
      Turns = turns.Line.new(),
      Waiting = queue.Queue<BeamRequest>.new(max_waiting_beams) {
    (has_refused, read_failure) = tasks.all(
      () => write_replies(antenna),
      () => handle_requests(antenna, jobs),
    ) catch e {
      match e {
        io.Error(reason) => return :output_failed(reason)
        Canceled(_) => panic("only a failure to write cancels the tasks, and that comes first")
      }
    }

    if read_failure is some(reason) { return :input_failed(reason) }
    if has_refused { :some_refused } else { :all_served }
  }
}
