// Proves what the two ends rely on of a frame.
part of wire

// A frame reads back as the same message, whatever comes after it.
pub proof fn reads_back(message: Message, input: [u8]) {
  require body_of(message).size <= 0xff_ff, input.starts_with(frame_of(message))
  claim first_body(input) is some(body)
    and decode(body) is some(found)
    and stands_for(found, message)
    and header_size + body.size == frame_of(message).size
}

// So does a viewer's, once any `Z` has been unpacked. A `Z` only goes to a viewer that has asked,
// and holds just the block or the runs that it would otherwise have been sent.
pub proof fn unpacks_to_the_same(message: Message, has_asked: Bool) {
  require message is :screen(_, _) | :draw(_) | :handled(_), body_of(message).size <= 0xff_ff
  claim first_body(frame_for(message, has_asked)) is some(body)
    and header_size + body.size == frame_for(message, has_asked).size
    and if body[0] == 'Z' {
      plain = gzip.decompress(body[1..], 0xff_ff, :zlib)
      has_asked
        and plain == body_of(message)
        and plain[0] is 'B' | 'R'
        and decode(plain) is some(found)
        and stands_for(found, message)
    } else {
      decode(body) is some(found) and stands_for(found, message)
    }
}

pub proof fn credit_covers_a_tile(drawing: Drawing, has_asked: Bool) {
  require drawing is not :runs(_), if drawing is :block(block) { block.colors.size <= 32 * 32 }
  claim frame_of(:draw(drawing)).size <= enough_credit
  claim frame_for(:draw(drawing), has_asked).size <= enough_credit
}

proof fn colors_take_three_bytes(colors: [Color]) {
  claim colors.flat_map(color_bytes).size == 3 * colors.size

  if colors.size > 0 { colors_take_three_bytes(colors[..colors.size - 1]) }
}

proof fn runs_take_four_bytes(runs: [Run]) {
  claim runs.flat_map(run_bytes).size == 4 * runs.size

  if runs.size > 0 { runs_take_four_bytes(runs[..runs.size - 1]) }
}

proof fn each_color_has_its_place(colors: [Color]) {
  claim colors.flat_map(color_bytes).size == 3 * colors.size and every at in 0..colors.size {
    colors.flat_map(color_bytes)[at * 3..at * 3 + 3] == color_bytes(colors[at])
  }

  if colors.size > 0 { each_color_has_its_place(colors[..colors.size - 1]) }
}
