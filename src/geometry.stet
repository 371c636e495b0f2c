// Places on a screen, in pixels from its top left corner.

pub const max_side = 8192

pub type Coordinate = Int where 0 <= it <= max_side

// A point needn't be on any screen, since a drag can take the pointer past the edge.
pub type Offset = Int where 0 <= it <= 0xff_ff
pub data Point { x: Offset, y: Offset }

// `right` and `bottom` are just outside it.
pub data Rect { left: Coordinate, top: Coordinate, right: Coordinate, bottom: Coordinate }
  where left <= right and top <= bottom

// An instruction to give `target` the pixels that `source` has. The two may overlap.
pub data AreaCopy { source: Rect, target: Rect }
  where source.width() == target.width() and source.height() == target.height()

pub spec fn Point.squared_distance_to(self, other: Point) -> Int {
  (@x - other.x) * (@x - other.x) + (@y - other.y) * (@y - other.y)
}

pub fn Rect.new(x: Coordinate, y: Coordinate, width: Coordinate, height: Coordinate) -> Rect {
  require x + width <= max_side, y + height <= max_side

  Rect { left: x, top: y, right: x + width, bottom: y + height }
}

// Returns none for a rectangle that no screen could hold.
pub fn Rect.of(x: Size, y: Size, width: Size, height: Size) -> Rect? {
  if x + width <= max_side and y + height <= max_side { Rect(x, y, width, height) } else { none }
}

pub fn Rect.width(self) -> Coordinate { @right - @left }

pub fn Rect.height(self) -> Coordinate { @bottom - @top }

pub fn Rect.pixel_count(self) -> Size { @width() * @height() }

pub fn Rect.row(self, y: Coordinate) -> Rect {
  require @top <= y < @bottom

  Rect { ..self, top: y, bottom: y + 1 }
}

pub spec fn Rect.has(self, x: Int, y: Int) -> Bool { @left <= x < @right and @top <= y < @bottom }

// Where a pixel comes when the rectangle's rows are put one after another.
pub spec fn Rect.position_of(self, x: Int, y: Int) -> Int { (y - @top) * @width() + x - @left }

pub fn Rect.contains(self, other: Rect) -> Bool {
  @left <= other.left and other.right <= @right and @top <= other.top and other.bottom <= @bottom
}

pub fn Rect.overlaps(self, other: Rect) -> Bool {
  max(@left, other.left) < min(@right, other.right)
    and max(@top, other.top) < min(@bottom, other.bottom)
}

// Returns the part that's inside `bounds`, which may be empty.
pub fn Rect.clipped_to(self, bounds: Rect) -> Rect {
  Rect {
    left: @left.clamp(bounds.left, bounds.right),
    top: @top.clamp(bounds.top, bounds.bottom),
    right: @right.clamp(bounds.left, bounds.right),
    bottom: @bottom.clamp(bounds.top, bounds.bottom),
  }
}

// Returns the smallest rectangle that contains this one, and the other if there is one.
pub fn Rect.extended_over(self, other: Rect?) -> Rect {
  Rect { left, top, right, bottom } = other else return self
  Rect {
    left: min(@left, left),
    top: min(@top, top),
    right: max(@right, right),
    bottom: max(@bottom, bottom),
  }
}

pub spec fn AreaCopy.source_x(self, x: Int) -> Int { x - @target.left + @source.left }

pub spec fn AreaCopy.source_y(self, y: Int) -> Int { y - @target.top + @source.top }

pub fn AreaCopy.is_inside(self, bounds: Rect) -> Bool {
  bounds.contains(@source) and bounds.contains(@target)
}

// Returns the part that copies one row. In this order, each row is read before it's overwritten.
pub fn AreaCopy.row_at(self, step: Size) -> AreaCopy {
  require step < @target.height()

  offset = if @target.top > @source.top { @target.height() - 1 - step } else { step }
  AreaCopy { source: @source.row(@source.top + offset), target: @target.row(@target.top + offset) }
}

// Is true if the row that's `offset` from the top comes in the first `count` of those steps.
pub spec fn AreaCopy.is_among_first(self, count: Int, offset: Int) -> Bool {
  if @target.top > @source.top { offset >= @target.height() - count } else { offset < count }
}

// Returns one copy that stands for both, if `next` moves just as far and lies along the whole of
// this one's right or bottom edge.
pub fn AreaCopy.joined_with(self, next: AreaCopy) -> AreaCopy? {
  is_beside = @source.has_on_right(next.source) and @target.has_on_right(next.target)
  is_below = @source.has_below(next.source) and @target.has_below(next.target)
  if not (is_beside or is_below) { return none }
  AreaCopy {
    source: @source.extended_over(next.source),
    target: @target.extended_over(next.target),
  }
}

fn Rect.has_on_right(self, next: Rect) -> Bool {
  next.left == @right and next.top == @top and next.bottom == @bottom
}

fn Rect.has_below(self, next: Rect) -> Bool {
  next.top == @bottom and next.left == @left and next.right == @right
}
