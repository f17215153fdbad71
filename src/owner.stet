// One task owns the state, and publishes every reply. No report can come between its check of a
// beam and that beam's publication, so each beam matches the last acknowledgment before it.
//
// Beams are solved in their callers' tasks, so that reports needn't wait for them.
import cores
import server/mailbox
import ./antenna { Aim, Antenna }
import ./beam { Solution }
import ./protocol { Problem, Reply }
import ./state { Basis, Report, State }
import ./turns { Turn }

// Once reports have overtaken this many solves of a beam, reports wait for its next one.
// Otherwise a flapping amplifier could keep every beam from being served.
const max_overtaken_solves = 2

pub type Question = report(Report) | refuse(Problem) | look_up(Aim) | offer(Solution)

pub type Answer = replied(Reply) | unsolved(Basis)

// Each question comes with the number of the line that it's for.
pub shared port Owner = mailbox.Mailbox<(Int, Question), Answer>

pub data Canceled {}

// Solves on a helper thread, while the other tasks keep running.
pub fn solve_aside(antenna: Antenna, aim: Aim, basis: Basis) -> Solution {
  cores.compute(() => beam.solve(antenna, aim, basis.failed, basis.shared)) else fail Canceled {}
}

fn look_up(edit state: State, aim: Aim) -> Answer {
  match state.look_up(aim) {
    :ready(found) => :replied(:served(found, true))
    :no_live_elements => :replied(:refused(:no_live_elements))
    :unsolved(basis) => :unsolved(basis)
  }
}

fn offer(edit state: State, solved: Solution) -> Answer {
  if not state.accept(solved) { return look_up(edit state, solved.aim) }
  match solved.beam {
    some(found) => :replied(:served(found, false))
    none => :replied(:unmet(solved.aim, solved.failed, solved.has_stalled))
  }
}

// The beam that a question wants, or none if it doesn't want one.
spec fn aim_asked(question: Question) -> Aim? {
  match question {
    :look_up(aim) => aim
    :offer(solved) => solved.aim
    :report(_) | :refuse(_) => none
  }
}

fn answer(edit state: State, question: Question) -> Answer {
  claim state.antenna == (old state).antenna

  // A beam, an unmet limit and an acknowledgment all carry exactly the failures that are known now.
  claim if result is :replied(:served(served, _)) { served.failed == state.failed }
  claim if result is :replied(:unmet(_, failed, _)) { failed == state.failed }
  claim if result is :replied(:acknowledged(failed)) { failed == state.failed }

  claim if result is :unsolved(basis) { basis.failed == state.failed }

  // Every report is acknowledged, and nothing else changes the failures.
  claim if question is :report(_) {
    result is :replied(:acknowledged(_))
  } else {
    state.failed == (old state).failed
  }

  // By the time a report is acknowledged, it has taken effect.
  claim if question is :report(report) {
    every element in report.elements { state.failed.has(element) == (report.health is :failed) }
  }

  // A report changes only the elements that it names.
  claim if question is :report(report) {
    every element: Int {
      report.elements.has(element) or state.failed.has(element) == (old state).failed.has(element)
    }
  }

  // A beam is for this array, and for the direction and the limit that were asked for.
  claim if result is :replied(:served(served, _)) {
    served.antenna == state.antenna and identical(aim_asked(question), some(served.aim()))
  }

  // An unmet limit names its own request too.
  claim if result is :replied(:unmet(aim, _, _)) { identical(aim_asked(question), some(aim)) }

  // A beam has a weight for every element, and gives no power to one that's known to be dead.
  claim if result is :replied(:served(served, _)) {
    served.weights.size == state.antenna.elements and every element in 0..state.antenna.elements {
      if state.failed.has(element) { served.weights[element] == 0.0 }
    }
  }

  // A question about a beam is never acknowledged, and is refused just when every element is dead.
  claim if aim_asked(question) is not none {
    result is :unsolved(_) | :replied(:served(_, _) | :unmet(_, _, _) | :refused(:no_live_elements))
      and (result is :replied(:refused(_)))
        == every element in 0..state.antenna.elements { state.failed.has(element) }
  }

  // A limit is only called unmet if the request has one, and its search found no beam.
  claim if result is :replied(:unmet(_, _, has_stalled)) {
    question is :offer(solved)
      and solved.aim.limit is not none
      and solved.beam is none
      and has_stalled == solved.has_stalled
  }

  // Only a look-up, or an offer that a report overtook, is left without a reply.
  claim if result is :unsolved(_) {
    question is :look_up(_) or (question is :offer(solved) and solved.failed != state.failed)
  }

  claim if question is :refuse(problem) { result is :replied(:refused(given)) and given == problem }

  // The owner never waits for a solve.
  claim beam.solve never called

  match question {
    :report(report) => {
      state.apply(report)
      :replied(:acknowledged(state.failed))
    }
    :refuse(problem) => :replied(:refused(problem))
    :look_up(aim) => look_up(edit state, aim)
    :offer(solved) => offer(edit state, solved)
  }
}

// Runs the owner until its mailbox is closed or `publish` fails.
pub fn serve<E>(antenna: Antenna, publish: fn(Int, Reply) fails E) {
  var state = State.new(antenna)
  while mailbox.receive(Owner) is some((ticket, (line, question))) {
    outcome = answer(edit state, question)
    if outcome is :replied(reply) { publish(line, reply) }
    Owner.reply(ticket, outcome)
  }
}

// A call only fails if this task is canceled, or the owner has stopped.
fn ask(line: Int, take question: Question) -> Answer {
  mailbox.call(Owner, (line, question)) catch _ { fail Canceled {} }
}

fn reply_in(outcome: Answer) -> Reply {
  :replied(reply) = outcome else panic("only a look-up or an overtaken offer has none")
  reply
}

// This and the next two return their reply once it has been published.
pub fn send_report(turn: Turn, line: Int, take report: Report) -> Reply {
  require turn.side is :reports

  reply_in(ask(line, :report(report)))
}

pub fn refuse(line: Int, problem: Problem) -> Reply { reply_in(ask(line, :refuse(problem))) }

fn solve_and_offer(line: Int, basis: Basis, solve: fn(Basis) -> Solution fails Canceled) -> Answer {
  ask(line, :offer(solve(basis)))
}

// `solve` is given what to solve this beam from.
pub fn steer(line: Int, aim: Aim, solve: fn(Basis) -> Solution fails Canceled) -> Reply {
  // It goes on asking until the owner has replied, and never asks after that.
  claim before ask(asked_line, _) { asked_line == line and not ask returned :replied(_) } except [
    solve,
  ]
  claim if succeeds { last ask returned :replied(_) } except [solve]

  // No number of reports can keep it asking.
  claim ask.calls.size <= 5 except [solve]

  // A beam is solved at most three times: twice while reports may overtake it, and once in a turn
  // that they wait for.
  claim solve_and_offer.calls.size <= 3 except [solve]
  claim before turns.wait_for(side) { side is :solves and solve_and_offer.calls.size == 2 } except [
    solve,
  ]
  claim before solve_and_offer(_, _, _) {
    solve_and_offer.calls.size < 2 or turns.wait_for returned some(_)
  } except [solve]

  var outcome = ask(line, :look_up(aim))
  for _ in 0..max_overtaken_solves {
    :unsolved(basis) = outcome else break
    outcome = solve_and_offer(line, basis, solve)
  }

  if outcome is :replied(reply) { return reply }

  // No report can be sent during this turn, so nothing overtakes this solve.
  _turn = turns.wait_for(:solves) else fail Canceled {}
  outcome = ask(line, :look_up(aim))
  if outcome is :unsolved(basis) { outcome = solve_and_offer(line, basis, solve) }
  reply_in(outcome)
}
