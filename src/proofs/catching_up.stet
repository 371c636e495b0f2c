// Proves that the viewer's picture becomes identical once the workstation goes quiet. Nothing calls
// this code. Its loop stands for `talk.exchange_messages`, and for a viewer that follows
// PROTOCOL.md.
part of desk

// The desk may be in any state, so long as the viewer has granted enough for the largest frame. She
// then grants again whatever she receives, and her pointer may be anywhere at each batch.
pub fn viewer_catches_up(edit desk: Desk, take pointers: List<Point>) -> ProofOnly<Bool> {
  proved require desk.viewer.credit >= wire.enough_credit
  claim terminates
  claim succeeds and result

  while desk.has_viewer_output(:flowing) {
    // Each batch begins with enough credit to make progress.
    invariant desk.viewer.credit >= wire.enough_credit
    decreases desk.work_left()

    credit = desk.viewer.credit
    _ = desk.take_viewer_output(:flowing)
    desk.hear_viewer(:credit(credit - desk.viewer.credit))
    if pointers.pop() is some(point) { desk.hear_viewer(:pointer(point)) }
  }

  proof_only(replay.draws(desk.viewer.sent, old desk.mirror.screen))
}
