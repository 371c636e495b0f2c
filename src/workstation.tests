// Compares what a desk sends its workstation with a slow model.
import ./canvas { messages_in }
import ./clicks { Click, Control }
import ./desk { Desk }
import ./geometry { Point }
import ./wire { Message }

// What the workstation should be sent, worked out slowly from PROTOCOL.md alone.
type Model {
  history: List<Message> = [],  // every click, key and let-go, in order
  said: List<Message> = [],     // by the viewer that's connected
  heard: List<Message> = [],    // by the workstation, on its current connection
  keys_to_hold: List<u16> = [],
  handled: Size = 0,
  has_asked: Bool = false,
}

fn last_position(messages: [Message]) -> Point? {
  var position: Point? = none
  for message in messages {
    if message is :pointer(point) { position = point }
    if message is :click(click) { position = click.point }
  }

  position
}

fn clicks_in(messages: [Message]) -> List<Click> {
  messages.filter_map(message => if message is :click(click) { click } else { none })
}

fn Model.made(self) -> Size { @history.count(message => message is :click(_)) }

fn Model.confirmed(self) -> List<Message> {
  @history.filter(message => match message {
    :click(Click { number, .. }) | :let_go(number) => number <= @handled
    else => false
  })
}

fn Model.end_viewer(edit self) {
  made = clicks_in(@said)
  for click in made {
    is_last = made.last_where(other => other.control == click.control) == click
    if click.control is :key(_) and click.is_press and is_last {
      @history.push(:let_go(@made()))
      break
    }
  }

  @said = []
}

fn Model.take_output(edit self) -> List<Message> {
  start = @heard.size
  for key in replace(edit @keys_to_hold, []) { @heard.push(:hold(key)) }
  for message in @history {
    if message is :click(click) and click.number > @handled + 1024 { return copy @heard[start..] }
    if message is :click(click) and click.number <= @handled { continue }
    if message is :let_go(number) and number < @handled { continue }
    if not @heard.has(message) { @heard.push(message) }
  }

  if @has_asked and last_position(@said) is some(point) and point != last_position(@heard) {
    @heard.push(:pointer(point))
    @has_asked = false
  }

  copy @heard[start..]
}

// A desk and its model, which are told the same things.
type Twins { desk: Desk, model: Model = Model {}, has_viewer: Bool = true }

type Few = u8 where it <= 2

type Step =
  | button(is_press: Bool, x: Few)
  | key(Few, is_press: Bool, x: Few)
  | move(x: Few)
  | viewer_leaves
  | new_viewer
  | ask
  | confirm(count: Few)
  | new_workstation(count: Few?)

fn Twins.viewer_says(edit self, message: Message) {
  if not @has_viewer { @desk.admit_viewer() }
  @has_viewer = true
  @desk.hear_viewer(message)
  @model.said.push(message)
}

fn Twins.click(edit self, control: Control, is_press: Bool, x: Few) {
  click = Click { number: @model.made() + 1, point: Point { x, y: 0 }, control, is_press }
  @viewer_says(:click(click))
  @model.history.push(:click(click))
}

// Has the workstation handle up to `count` more of the clicks that it was sent.
fn Model.handle(edit self, count: Few) -> Size {
  @handled += min(count, clicks_in(@heard).count(click => click.number > @handled))
  @handled
}

fn Twins.play(edit self, step: Step) {
  match step {
    :button(is_press, x) => @click(:button(1), is_press, x)
    :key(key, is_press, x) => @click(:key(key), is_press, x)
    :move(x) => @viewer_says(:pointer(Point { x, y: 0 }))
    :viewer_leaves | :new_viewer => {
      @has_viewer = step is :new_viewer
      if @has_viewer { @desk.admit_viewer() } else { @desk.dismiss_viewer() }
      @model.end_viewer()
    }
    :ask => {
      @desk.hear_workstation(:next_move)
      @model.has_asked = true
    }
    :confirm(count) => @desk.hear_workstation(:handled(@model.handle(count)))
    :new_workstation(record) => {
      @desk.admit_workstation(if record is some(count) { @model.handle(count) } else { 0 })
      @model.keys_to_hold = keys_after(@model.confirmed())
      @model.heard = []
      @model.has_asked = false
    }
  }
}

// The workstation's connection doesn't take its output after every step.
type Steps = List<(Step, Bool)> where it.size <= 40

test "the workstation is sent just the clicks, keys, holds, let-gos and moves that the model says" (
  steps: Steps,
) {
  set_time_limit(120s)
  var twins = Twins { desk: Desk(0) }
  for _ in 0..each(0, 1022) { twins.click(:button(1), true, 0) }
  for (step, takes_output) in steps + [(Step.ask, true), (Step.viewer_leaves, true)] {
    twins.play(step)
    if not takes_output { continue }
    expected = twins.model.take_output()
    expect twins.desk.has_workstation_output() == not expected.is_empty()
    expect messages_in(twins.desk.take_workstation_output()) == expected
  }
}

// The keys that are down, in order, at an end that has sent or received just these messages.
fn keys_after(messages: [Message]) -> List<u16> {
  var keys = Set<u16>()
  for message in messages {
    match message {
      :hold(key) | :click(Click { control: :key(key), is_press: true, .. }) => keys.add(key)
      :click(Click { control: :key(key), .. }) => keys.swap_remove(key)
      :let_go(_) => keys = Set()
      else => {}
    }
  }

  keys.keys().sorted()
}

test "a workstation that has caught up holds just the viewer's keys, whichever has reconnected" (
  steps: Steps,
) {
  var twins = Twins { desk: Desk(0) }
  for (step, takes_output) in steps + [(Step.new_workstation(2), true)] {
    twins.play(step)
    if not takes_output { continue }
    twins.model.heard.append(messages_in(twins.desk.take_workstation_output()))
    expect keys_after(twins.model.heard) == keys_after(twins.model.said)
  }
}
