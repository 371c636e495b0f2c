import ./canvas { messages_in, photo }
import ./geometry { Rect }
import ./rest { Rest }
import /test/samples { button_press }

// A relay whose viewer has ample credit, and 300 KB of picture to come.
type Pair { relay: Relay, office: Session, home: Session }

fn Pair.new() -> Pair {
  var relay = Relay.new()
  office = relay.join_workstation("ann", 0).session
  home = relay.join_viewer("ann").session
  relay.hear(office, :screen(320, 320))
  relay.hear(office, :draw(photo(Rect(0, 0, 320, 320))))
  relay.hear(home, :credit(1 << 20))
  Pair { relay, office, home }
}

// Returns what the viewer is sent, this long after it began 5 ms of work on the picture.
fn Pair.sent_home(edit self, after: Duration) -> List<Message> {
  began = Clock.monotonic()
  var rest = Rest { ends_at: began }
  rest.note_work(began, 5ms)
  flow = rest.picture_flow(@relay.has_backlog(@home), began + after)
  has_output = @relay.has_output(@home, flow)
  sent = messages_in(@relay.take_output(@home, flow))
  expect has_output == not sent.is_empty()
  sent
}

test "behind a backlog, the picture only goes on after a rest, and then a little" {
  var pair = Pair()
  pair.relay.note_backlog(pair.office, true)
  expect pair.sent_home(after: 499ms) == []
  expect pair.sent_home(after: 500ms).size == 3
}

test "a confirmation doesn't wait for a backlog, or bring the picture with it" {
  var pair = Pair()
  pair.relay.hear(pair.home, button_press(1))
  _ = pair.relay.take_output(pair.office, :flowing)
  pair.relay.hear(pair.office, :handled(1))
  pair.relay.note_backlog(pair.office, true)
  expect pair.sent_home(after: 499ms) == [:handled(1)]
}

type Ending = catches_up | leaves | is_replaced

test "however a backlog ends, the picture goes on at once" {
  var pair = Pair()
  pair.relay.note_backlog(pair.office, true)
  match each(Ending.all) {
    :catches_up => pair.relay.note_backlog(pair.office, false)
    :leaves => pair.relay.leave(pair.office)
    :is_replaced => {
      _ = pair.relay.join_workstation("ann", 0)
      pair.relay.note_backlog(pair.office, true)
    }
  }

  pair.relay.note_backlog(pair.home, true)  // A viewer's doesn't count.
  expect pair.sent_home(after: 499ms).size == 3
}
