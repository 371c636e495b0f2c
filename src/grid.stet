// A value for each pixel of a screen.
import ./geometry { AreaCopy, Coordinate, Rect }

pub type Grid<T: Plain> {
  pub readonly width: Coordinate,
  pub readonly height: Coordinate,
  pub readonly rows: List<List<T>>,
}
  claim @rows.size == @height
  claim every y in 0..@height { @rows[y].size == @width }

pub fn filled<T: Plain>(width: Coordinate, height: Coordinate, value: T) -> Grid<T> {
  claim result.width == width and result.height == height
  claim every y in 0..height {
    every x in 0..width { identical(result.rows[y][x], value) }
  }

  Grid { width, height, rows: List.filled(height, List.filled(width, value)) }
}

pub fn Grid.bounds(self) -> Rect { Rect(0, 0, @width, @height) }

// Returns the area's rows, one after another.
pub fn Grid.values_in(self, area: Rect) -> List<T> {
  require @bounds().contains(area)
  claim result.size == area.pixel_count()
  claim every y in area.top..area.bottom {
    every x in area.left..area.right { identical(result[area.position_of(x, y)], @rows[y][x]) }
  }

  var values = List<T>()
  for y in area.top..area.bottom { values.extend(@rows[y][area.left..area.right]) }
  values
}

pub fn Grid.fill(edit self, area: Rect, value: T) {
  require @bounds().contains(area)
  claim @width == old @width and @height == old @height
  claim every y in 0..@height {
    every x in 0..@width {
      identical(@rows[y][x], if area.has(x, y) { value } else { (old @rows)[y][x] })
    }
  }

  for y in area.top..area.bottom { @rows[y][area.left..area.right].fill(value) }
}

pub fn Grid.fill_by(edit self, area: Rect, value_at: fn(Coordinate, Coordinate) -> T) {
  require @bounds().contains(area)

  for y in area.top..area.bottom {
    edit row = @rows[y][..area.right]
    for x in area.left..area.right { row[x] = value_at(x, y) }
  }
}

// `values` has the area's rows, one after another.
pub fn Grid.put(edit self, area: Rect, values: [T]) {
  require @bounds().contains(area), values.size == area.pixel_count()
  claim @width == old @width and @height == old @height
  claim every y in 0..@height {
    every x in 0..@width {
      identical(
        @rows[y][x],
        if area.has(x, y) { values[area.position_of(x, y)] } else { (old @rows)[y][x] },
      )
    }
  }

  for y in area.top..area.bottom {
    start = (y - area.top) * area.width()
    @rows[y][area.left..area.right].copy_from(values[start..start + area.width()])
  }
}

pub fn Grid.copy_area(edit self, area_copy: AreaCopy) {
  require area_copy.is_inside(@bounds())
  claim @width == old @width and @height == old @height
  claim every y in 0..@height {
    every x in 0..@width {
      identical(
        @rows[y][x],
        if area_copy.target.has(x, y) {
          (old @rows)[area_copy.source_y(y)][area_copy.source_x(x)]
        } else {
          (old @rows)[y][x]
        },
      )
    }
  }

  AreaCopy { source, target } = area_copy
  is_downward = target.top > source.top
  for step in 0..target.height() {
    invariant every y in 0..@height {
      every x in 0..@width {
        is_done = if is_downward { y >= target.bottom - step } else { y < target.top + step }
        if is_done and target.has(x, y) {
          identical(@rows[y][x], (old @rows)[area_copy.source_y(y)][area_copy.source_x(x)])
        } else {
          identical(@rows[y][x], (old @rows)[y][x])
        }
      }
    }

    // Each row has to be read before it's overwritten.
    offset = if is_downward { target.height() - 1 - step } else { step }
    line = copy @rows[source.top + offset][source.left..source.right]
    @rows[target.top + offset][target.left..target.right].copy_from(line)
  }
}
