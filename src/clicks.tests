import /test/samples { numbered_click, numbered_clicks }

test "a click that skips or repeats a number is refused" {
  var clicks = Clicks(5)
  expect clicks.accept(numbered_click(each(0, 5, 7))) fails WrongNumber { .. }
}

test "a click that was never sent can't be confirmed" {
  var clicks = Clicks(0)
  clicks.accept(numbered_click(1))
  expect clicks.confirm(1) fails WrongNumber { .. }
  expect clicks.resume(1) fails WrongNumber { .. }
  expect clicks.take_due() == numbered_clicks(1, 1)
}

type Step = click | send | arrive | confirm | reconnect

test "the workstation handles each click once and in order, however often its connection breaks" (
  steps: List<Step>,
) {
  var clicks = Clicks(0), made = 0, in_flight = List<Message>(), handled = List<Message>()
  for step in steps {
    match step {
      :click => {
        made += 1
        clicks.accept(numbered_click(made))
      }
      :send => in_flight.append(clicks.take_due())
      :arrive => if not in_flight.is_empty() { handled.push(in_flight.remove(0)) }
      :confirm => clicks.confirm(handled.size)
      :reconnect => {
        in_flight.clear()
        clicks.resume(handled.size)
      }
    }
  }

  expect handled + in_flight + clicks.take_due() == numbered_clicks(1, made)
}
