// Proves what the two ends rely on of a frame.
part of wire

// A viewer that has this much credit can always be sent something.
pub proof fn tile_fits_in_frame(drawing: Drawing) {
  require if drawing is :block(block) { block.colors.size <= 32 * 32 }
  claim frame_of(:draw(drawing)).size <= 3083
}

proof fn colors_take_three_bytes(colors: [Color]) {
  claim colors.flat_map(color_bytes).size == 3 * colors.size

  if colors.size > 0 { colors_take_three_bytes(colors[..colors.size - 1]) }
}

proof fn runs_take_four_bytes(runs: [Run]) {
  claim runs.flat_map(run_bytes).size == 4 * runs.size

  if runs.size > 0 { runs_take_four_bytes(runs[..runs.size - 1]) }
}
