// What tests use to play a workstation or a viewer. Canvas is written from PROTOCOL.md, a pixel at
// a time, and shares no drawing code with the relay.
import random { Rng }
import ./geometry { AreaCopy, Point, Rect }
import ./picture { Block, Color, Drawing }

pub data Canvas { width: Int, height: Int, pixels: List<Color> }

pub fn Canvas.new(width: Int, height: Int) -> Canvas {
  Canvas { width, height, pixels: List.filled(width * height, Color(0)) }
}

fn Canvas.positions(self, area: Rect) -> List<Int> {
  expect area.right <= @width and area.bottom <= @height
  var positions = List<Int>()
  for y in area.top..area.bottom {
    for x in area.left..area.right { positions.push(y * @width + x) }
  }

  positions
}

pub fn Canvas.colors(self, area: Rect) -> List<Color> { @positions(area).map(at => @pixels[at]) }

pub fn Canvas.draw(edit self, drawing: Drawing) {
  (target, colors) = match drawing {
    :fill(area, color) => (area, @positions(area).map(_ => color))
    :block(block) => (block.area, block.colors)
    :area_copy(area_copy) => (area_copy.target, @colors(area_copy.source))
  }

  for i, at in @positions(target) { @pixels[at] = colors[i] }
}

// A block that no fill can stand in for.
pub fn photo(area: Rect, seed: Int = 1) -> Drawing {
  var rng = random.new(seed)
  colors = List.filled_by(area.pixel_count(), _ => Color(1 + rng.below(0xff_ff_ff)))
  :block(Block { area, colors })
}

pub fn copy_to(source: Rect, x: Int, y: Int) -> Drawing {
  :area_copy(AreaCopy { source, target: Rect(x, y, source.width(), source.height()) })
}

pub fn Canvas.random_point(self, edit rng: Rng) -> Point {
  Point { x: rng.below(@width + 1), y: rng.below(@height + 1) }
}

// Fills have only three colors, so that different areas often look alike.
pub fn Canvas.random_drawing(self, edit rng: Rng) -> Drawing {
  Point { x: width, y: height } = @random_point(edit rng)
  area = Rect(rng.below(@width - width + 1), rng.below(@height - height + 1), width, height)
  match rng.below(4) {
    0 => :fill(area, Color(rng.below(3)))
    1 => photo(area, rng.below(1 << 30))
    else => copy_to(area, rng.below(@width - width + 1), rng.below(@height - height + 1))
  }
}
