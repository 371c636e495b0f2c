// The bytes that PROTOCOL.md gives each message. The claims in wire.stet hold its code to these, so
// keep the two apart.
part of wire

// PROTOCOL.md promises that no frame of the viewer's picture is larger.
pub const enough_credit = 3083

pub spec fn frame_of(message: Message) -> List<u8> {
  big_endian_bytes(body_of(message).size, 2) + body_of(message)
}

// The frame that a viewer is sent for a message.
pub spec fn frame_for(message: Message, has_asked: Bool) -> List<u8> {
  if has_asked and message is :draw(:block(block)) and compressed_frame(block).size <= 3083 {
    compressed_frame(block)
  } else {
    frame_of(message)
  }
}

spec fn compressed_frame(block: Block) -> List<u8> {
  stream = gzip.compress(block_body(block), :zlib)
  big_endian_bytes(1 + stream.size, 2) + ['Z'] + stream
}

pub spec fn body_of(message: Message) -> List<u8> {
  match message {
    :workstation(handled, token) => ['W'] + big_endian_bytes(handled, 8) + token.bytes
    :viewer(token) => ['V'] + token.bytes
    :welcome(last_click) => ['O'] + big_endian_bytes(last_click, 8)
    :goodbye(reason) => ['X'] + reason.name.bytes
    :screen(width, height) => ['S'] + pair_bytes(width, height)
    :draw(drawing) => drawing_body(drawing)
    :credit(bytes) => ['M'] + big_endian_bytes(bytes, 4)
    :compress => ['Z']
    :pointer(point) => ['P'] + pair_bytes(point.x, point.y)
    :next_move => ['Q']
    :click(click) => match click.control {
      :button(_) => ['K'] + click_bytes(click)
      :key(_) => ['T'] + click_bytes(click)
    }
    :let_go(number) => ['U'] + big_endian_bytes(number, 8)
    :hold(key) => ['D'] + big_endian_bytes(key, 2)
    :handled(number) => ['H'] + big_endian_bytes(number, 8)
  }
}

// A block has several spellings, since a workstation may break it into any runs that it likes.
pub spec fn spells(body: [u8], message: Message) -> Bool {
  :draw(:block(block)) = message else return body == body_of(message)
  body == ['B'] + block_bytes(block) or any runs: List<Run> {
    body == ['R'] + runs_bytes(block.area, runs) and runs.flat_map(run_colors) == block.colors
  }
}

// A block that was written as runs is read as runs, which have the same area and colors.
pub spec fn stands_for(found: Message, message: Message) -> Bool {
  if found is :draw(:runs(runs)) and message is :draw(:block(block)) {
    runs.area == block.area and runs.colors() == block.colors
  } else {
    found == message
  }
}

spec fn is_pointer_body(body: [u8]) -> Bool { body.size == 5 and body[0] == 'P' }

spec fn is_click_body(body: [u8]) -> Bool {
  body.size == 15 and body[0] == 'K' and big_endian(body[1..9]) <= 1 << 56 and body[14] <= 1
}

spec fn is_key_body(body: [u8]) -> Bool {
  body.size == 16 and body[0] == 'T' and big_endian(body[1..9]) <= 1 << 56 and body[15] <= 1
}

spec fn drawing_body(drawing: Drawing) -> List<u8> {
  match drawing {
    :fill(area, color) => ['F'] + rect_bytes(area) + color_bytes(color)
    :block(block) => block_body(block)
    :runs(runs) => ['R'] + runs_bytes(runs.area, runs.list)
    :area_copy(area_copy) => ['C'] + copy_bytes(area_copy)
  }
}

// The relay sends whichever form is shorter.
spec fn block_body(block: Block) -> List<u8> {
  runs = longest_runs(block.colors)
  if runs.size * 4 < block.colors.size * 3 {
    ['R'] + runs_bytes(block.area, runs)
  } else {
    ['B'] + block_bytes(block)
  }
}

spec fn block_bytes(block: Block) -> List<u8> {
  claim result.size == 8 + 3 * block.colors.size by { colors_take_three_bytes(block.colors) }

  rect_bytes(block.area) + block.colors.flat_map(color_bytes)
}

spec fn runs_bytes(area: Rect, runs: [Run]) -> List<u8> {
  claim result.size == 8 + 4 * runs.size by { runs_take_four_bytes(runs) }

  rect_bytes(area) + runs.flat_map(run_bytes)
}

spec fn run_bytes(run: Run) -> List<u8> { [run.count] + color_bytes(run.color) }

spec fn longest_runs(colors: [Color]) -> List<Run> {
  claim result.flat_map(run_colors) == colors

  color = colors.last() else return []
  runs = longest_runs(colors[..colors.size - 1])
  if runs.last() is some(run) and run.color == color and run.count < 255 {
    runs[..runs.size - 1] + [Run { count: run.count + 1, color }]
  } else {
    runs + [Run { count: 1, color }]
  }
}

spec fn copy_bytes(area_copy: AreaCopy) -> List<u8> {
  rect_bytes(area_copy.target) + pair_bytes(area_copy.source.left, area_copy.source.top)
}

spec fn click_bytes(click: Click) -> List<u8> {
  big_endian_bytes(click.number, 8)
    + pair_bytes(click.point.x, click.point.y)
    + control_bytes(click.control)
    + [if click.is_press { 1 } else { 0 }]
}

spec fn control_bytes(control: Control) -> List<u8> {
  match control {
    :button(button) => [button]
    :key(key) => big_endian_bytes(key, 2)
  }
}

spec fn rect_bytes(area: Rect) -> List<u8> {
  pair_bytes(area.left, area.top) + pair_bytes(area.right - area.left, area.bottom - area.top)
}

spec fn pair_bytes(across: Offset, down: Offset) -> List<u8> {
  big_endian_bytes(across, 2) + big_endian_bytes(down, 2)
}

spec fn color_bytes(color: Color) -> List<u8> { big_endian_bytes(color, 3) }
