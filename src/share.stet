// Says when a frame goes out of turn: to the tile that has waited longest, and not to the nearest.
import ./wire { enough_credit }

const max_frame_size = enough_credit

// This many bytes go in turn for each that doesn't, which makes the share a quarter.
const in_turn_for_each = 3

// The relay can't tell which drawing is the last, so no more than this goes out of turn after any.
pub const max_out_of_turn = 16_000

pub type FrameSize = Int where 0 <= it <= max_frame_size
type BytesOutOfTurn = Int where 0 <= it <= max_out_of_turn

pub spec data Totals { in_turn: Int, out_of_turn: Int }

pub type Share {
  earned: Int = 0,  // bytes that have gone in turn, and haven't yet been matched

  // These count the bytes out of turn since the workstation drew, since newer drawing went ahead of
  // older, and since any of them was painting.
  pub readonly since_drawing: BytesOutOfTurn = 0,
  pub readonly since_overtaking: BytesOutOfTurn = max_out_of_turn,
  copied: Int = 0,

  pub readonly totals: ProofOnly<Totals> = proof_only(Totals { in_turn: 0, out_of_turn: 0 }),
}
  claim 0 <= @copied < 2 * max_frame_size

  // It's never over a quarter, and no more than a frame or two is saved up.
  claim 3 * @totals.out_of_turn + @earned <= @totals.in_turn
  claim 0 <= @earned < 4 * max_frame_size

  // Only the workstation's drawing lets more bytes go out of turn.
  claim every method except [note_drawing] { @has_counted_since(old self) }

// Is true if all that has gone out of turn since `earlier` counts toward the limit.
pub spec fn Share.has_counted_since(self, earlier: Share) -> Bool {
  @since_drawing - earlier.since_drawing == @totals.out_of_turn - earlier.totals.out_of_turn
}

// Is true if one frame of this size has been counted since `earlier`, on the side that was due.
pub spec fn Share.has_counted_frame(self, earlier: Share, size: Int) -> Bool {
  out_of_turn = if earlier.is_due() { size } else { 0 }
  @totals.out_of_turn == earlier.totals.out_of_turn + out_of_turn
    and @totals.in_turn == earlier.totals.in_turn + size - out_of_turn
    and @has_counted_since(earlier)
}

pub fn Share.new() -> Share { Share {} }

// Is true if the next frame goes out of turn. It's earned first, whatever its size turns out to be.
pub fn Share.is_due(self) -> Bool {
  @earned >= in_turn_for_each * max_frame_size
    and max(@since_drawing, @since_overtaking) + max_frame_size <= max_out_of_turn
}

// A copy needn't finish a tile, and a workstation can go on making more. So once they have cost
// as much as painting one could, it's painted.
pub fn Share.may_copy(self) -> Bool { @copied < max_frame_size }

pub fn Share.note_drawing(edit self) { @since_drawing = 0 }

pub fn Share.count_in_turn(edit self, size: FrameSize, has_overtaken: Bool) {
  proved require not @is_due()

  if has_overtaken { @since_overtaking = 0 }
  if @earned < in_turn_for_each * max_frame_size { @earned += size }
  @totals = proof_only(Totals { ..@totals, in_turn: @totals.in_turn + size })
}

pub fn Share.count_out_of_turn(edit self, size: FrameSize, is_copy: Bool) {
  proved require @is_due(), @may_copy() or not is_copy

  @earned -= in_turn_for_each * size
  @since_drawing += size
  @since_overtaking += size
  @copied = if is_copy { @copied + size } else { 0 }
  @totals = proof_only(Totals { ..@totals, out_of_turn: @totals.out_of_turn + size })
}
