// Returns a desk whose viewer has ample credit, and has been sent a black screen.
fn watched_desk(width: Int, height: Int) -> Desk {
  var desk = Desk(0)
  desk.hear_workstation(:screen(width, height))
  desk.hear_viewer(:credit(1 << 30))
  expect desk.take_viewer_output() == wire.encode(:screen(width, height))
  desk
}

test "a change is sent even while a large area that's nearer is painted over and over, unchanged" {
  var desk = watched_desk(1024, 544), sent = List<u8>()
  change = Message.draw(:fill(Rect(1000, 520, 5, 5), 7))
  desk.hear_workstation(change)
  for _ in 0..10 {
    desk.hear_workstation(:draw(:fill(Rect(0, 0, 1024, 512), 0)))
    sent.append(desk.take_viewer_output())
  }

  expect sent == wire.encode(change)
}
