// Connects standard input and output to the owner, and runs the tasks that solve beams.
import io
import queue
import tasks
import server/mailbox
import ./antenna { Antenna, Direction }
import ./owner { Canceled, Owner }
import ./protocol

// Reading pauses while this many beams are waiting. It's generous because a report that comes after
// them has to wait too.
const max_waiting_beams = 65_536

data BeamRequest { line: Int, direction: Direction }

shared port Waiting = queue.Queue<BeamRequest> { handle }

fn waiting(take request: queue.Request<BeamRequest>) -> queue.Response<BeamRequest> {
  Waiting.handle(request)
}

pub type Ending = all_served | some_refused | input_failed(io.Error) | output_failed(io.Error)

// A report is acknowledged before the next line is read, so reports take effect in their order, and
// a beam reflects at least the reports above it.
fn dispatch(antenna: Antenna, line: Int, text: [u8]) {
  request = protocol.parse(text, antenna.elements) catch problem {
    _ = owner.refuse(line, problem)
    return
  }

  match request {
    some(:report(report)) => _ = owner.send_report(line, report)
    some(:beam(direction)) => if not queue.put(waiting, BeamRequest { line, direction }) {
      fail Canceled {}
    }
    none => {}
  }
}

// A failure to read is returned, so that the requests before it still get their replies.
fn read_requests(antenna: Antenna) -> io.Error? {
  var line = 0
  io.each_stdin_line(text => {
    line += 1
    dispatch(antenna, line, text)
  }) catch io.Error(reason) {
    return reason
  }

  none
}

fn serve_beams(antenna: Antenna) {
  while queue.pop(waiting) is :ok(request) {
    _ = owner.steer(
      request.line,
      request.direction,
      failed => owner.solve_aside(antenna, request.direction, failed),
    )
  }
}

// Returns once the input has ended and every request has its reply.
fn handle_requests(antenna: Antenna, jobs: Size) -> io.Error? {
  (read_failure, _) = tasks.all(
    () => {
      failure = read_requests(antenna)
      queue.close(waiting)
      failure
    },
    () => tasks.each_index(jobs, _ => serve_beams(antenna)),
  )

  Owner.close()
  read_failure
}

// Returns whether any request was refused.
fn write_replies(antenna: Antenna) -> Bool {
  // What's written is the owner's latest answer, so no report can come between the two.
  claim before protocol.encode(_, reply) {
    last owner.answer returned :replied(decided) and identical(decided, reply)
  }

  claim before io.write_stdout(written) {
    last protocol.encode returned encoded and encoded.bytes == written
  }

  // No reply is skipped.
  claim if succeeds {
    after owner.answer returned :replied(_) { io.write_stdout called }
  }

  var has_refused = false
  owner.serve(antenna, (line, reply) => {
    if reply is :refused(_) { has_refused = true }
    if reply is :served(served, false) and served.has_stalled {
      Log.line("reweight: line {line}: the search stalled, so this taper may not be the best")
    }

    io.write_stdout(protocol.encode(line, reply))
  })

  has_refused
}

// Works on up to `jobs` beams at once.
pub fn run(antenna: Antenna, jobs: Size) -> Ending {
  with Owner = mailbox.new(), Waiting = queue.Queue<BeamRequest>.new(max_waiting_beams) {
    (has_refused, read_failure) = tasks.all(
      () => write_replies(antenna),
      () => handle_requests(antenna, jobs),
    ) catch e {
      match e {
        io.Error(reason) => return :output_failed(reason)
        Canceled(_) => panic("only a failure to write cancels the tasks, and that comes first")
      }
    }

    if read_failure is some(reason) { return :input_failed(reason) }
    if has_refused { :some_refused } else { :all_served }
  }
}
