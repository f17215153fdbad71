import sim

type Millis = Int where 0 <= it <= 20
data Visitor { side: Side, arrives: Millis, stays: Millis }
type Visitors = List<Visitor> where it.size <= 6

type Event = asked(Int) | began(Int) | ended(Int)

shared port History = Events { note, all }
type Events { events: List<Event> = [] }

fn Events.note(edit self, event: Event) { @events.push(event) }
fn Events.all(self) -> List<Event> { @events }

fn visit(who: Int, visitor: Visitor) {
  _ = tasks.sleep(visitor.arrives * 1ms)
  History.note(:asked(who))
  _turn = wait_for(visitor.side) else panic("nothing cancels a visitor")
  History.note(:began(who))
  _ = tasks.sleep(visitor.stays * 1ms)
  History.note(:ended(who))
}

with Turns = Line.new(), History = Events {}

test "everyone gets a turn, once those of the other side who asked first have ended theirs" (
  visitors: Visitors,
) {
  tasks.each_index(visitors.size, who => visit(who, visitors[who]))

  events = History.all()
  expect events.size == 3 * visitors.size
  var present = Set<Int>()
  var waits_for = Map<Int, List<Int>>()
  for event in events {
    match event {
      :asked(who) => {
        waits_for[who] = present.keys().filter(other => visitors[other].side != visitors[who].side)
        _ = present.add(who)
      }
      :began(who) => expect waits_for[who].all(other => not present.has(other))
      :ended(who) => present.swap_remove(who)
    }
  }
}

test "neighbors on one side go together" {
  tasks.each_index(3, who => visit(who, Visitor { side: :solves, arrives: 0, stays: 20 }))
  expect History.all()[..6].all(event => event is not :ended(_))
}

test "a task that stops waiting gives up its place" {
  {
    _held = wait_for(:solves)
    expect tasks.limit_waits(1s, () => wait_for(:reports) is none)
    expect tasks.limit_waits(1s, () => wait_for(:solves) is not none)
  }

  expect tasks.limit_waits(1s, () => wait_for(:reports) is not none)
}
