// Says when the picture is held back. A workstation's backlog comes first, since it will paint over
// what would be sent now. It may never end, though, so the picture goes on once it has rested.
import ./desk { PictureFlow }

// A rest is this many times as long as the work before it, but never over a second.
const rest_for_each = 100
const max_rest = 1s

pub data Rest { ends_at: MonotonicTime }

// The connection has spent `elapsed` on its output. An earlier rest that's longer still stands.
pub fn Rest.note_work(edit self, began: MonotonicTime, elapsed: Duration) {
  @ends_at = max(@ends_at, began + min(elapsed * rest_for_each, max_rest))
}

// Returns none once it's over.
pub fn Rest.time_left(self, now: MonotonicTime) -> Duration? {
  if now < @ends_at { @ends_at - now } else { none }
}

pub fn Rest.picture_flow(self, has_backlog: Bool, now: MonotonicTime) -> PictureFlow {
  claim (result is :held_back) == (has_backlog and now < @ends_at)

  if has_backlog and @time_left(now) is not none { :held_back } else { :flowing }
}
