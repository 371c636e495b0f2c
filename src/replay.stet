// What a viewer shows after some messages, as PROTOCOL.md describes it. Only claims use this.
import ./geometry { Rect }
import ./picture { Color, Drawing, Picture }
import ./wire { Message }

// Returns none if no screen has been sent yet.
pub spec fn bounds_after(messages: [Message]) -> Rect? {
  latest = try messages.last()
  if latest is :screen(width, height) {
    Rect(0, 0, width, height)
  } else {
    bounds_after(messages[..messages.size - 1])
  }
}

// Is true if each drawing comes after a screen, and is inside it.
pub spec fn can_draw(messages: [Message]) -> Bool {
  latest = messages.last() else return true
  earlier = messages[..messages.size - 1]
  :draw(drawing) = latest else return can_draw(earlier)
  can_draw(earlier) and bounds_after(earlier) is some(bounds) and drawing.is_inside(bounds)
}

pub spec fn color_after(messages: [Message], x: Int, y: Int) -> Color {
  decreases messages.size

  latest = messages.last() else return 0
  earlier = messages[..messages.size - 1]
  match latest {
    :screen(_, _) => 0
    :draw(drawing) if drawing.target().has(x, y) => match drawing {
      :fill(_, color) => color
      :block(block) => block.colors[block.area.position_of(x, y)]
      :runs(runs) => runs.colors()[runs.area.position_of(x, y)]
      :area_copy(area_copy) => color_after(earlier, area_copy.source_x(x), area_copy.source_y(y))
    }
    else => color_after(earlier, x, y)
  }
}

pub spec fn draws(messages: [Message], picture: Picture) -> Bool {
  bounds_after(messages) == picture.bounds() and every y in 0..picture.height {
    every x in 0..picture.width { color_after(messages, x, y) == picture.rows[y][x] }
  }
}

pub proof fn one_more_drawing(
  messages: [Message],
  drawing: Drawing,
  before: Picture,
  after: Picture,
) {
  require can_draw(messages), draws(messages, before), drawing.turns(before, after)
  claim can_draw(messages + [Message.draw(drawing)])
    and draws(messages + [Message.draw(drawing)], after)
}
