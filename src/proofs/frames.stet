// Proves what the two ends rely on of a frame.
part of wire

// A frame reads back as the same message, whatever comes after it.
pub proof fn reads_back(message: Message, input: [u8]) {
  require body_of(message).size <= 0xff_ff, input.starts_with(frame_of(message))
  claim first_body(input) is some(body)
    and decode(body) == message
    and header_size + body.size == frame_of(message).size
}

pub proof fn credit_covers_a_tile(drawing: Drawing) {
  require if drawing is :block(block) { block.colors.size <= 32 * 32 }
  claim frame_of(:draw(drawing)).size <= enough_credit
}

proof fn colors_take_three_bytes(colors: [Color]) {
  claim colors.flat_map(color_bytes).size == 3 * colors.size

  if colors.size > 0 { colors_take_three_bytes(colors[..colors.size - 1]) }
}

proof fn runs_take_four_bytes(runs: [Run]) {
  claim runs.flat_map(run_bytes).size == 4 * runs.size

  if runs.size > 0 { runs_take_four_bytes(runs[..runs.size - 1]) }
}

proof fn each_color_has_its_place(colors: [Color]) {
  claim colors.flat_map(color_bytes).size == 3 * colors.size and every at in 0..colors.size {
    colors.flat_map(color_bytes)[at * 3..at * 3 + 3] == color_bytes(colors[at])
  }

  if colors.size > 0 { each_color_has_its_place(colors[..colors.size - 1]) }
}
