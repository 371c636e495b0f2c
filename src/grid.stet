// A value for each pixel of a screen.
import ./geometry { AreaCopy, Coordinate, Rect }

pub type Grid<T: Plain> {
  pub readonly width: Coordinate,
  pub readonly height: Coordinate,
  pub readonly rows: List<List<T>>,
}
  claim @rows.size == @height
  claim every y in 0..@height { @rows[y].size == @width }

pub fn filled<T: Plain>(width: Coordinate, height: Coordinate, value: T) -> Grid<T> {
  claim result.width == width and result.height == height
  claim every y in 0..height {
    every x in 0..width { identical(result.rows[y][x], value) }
  }

  Grid { width, height, rows: List.filled(height, List.filled(width, value)) }
}

pub fn Grid.bounds(self) -> Rect { Rect(0, 0, @width, @height) }

// Returns the area's rows, one after another.
pub fn Grid.values_in(self, area: Rect) -> List<T> {
  require @bounds().contains(area)
  claim result.size == area.pixel_count()
  claim every y in area.top..area.bottom {
    every x in area.left..area.right { identical(result[area.position_of(x, y)], @rows[y][x]) }
  }

  var values = List<T>()
  for y in area.top..area.bottom { values.extend(@rows[y][area.left..area.right]) }
  values
}

pub fn Grid.fill(edit self, area: Rect, value: T) {
  require @bounds().contains(area)
  claim @width == old @width and @height == old @height
  claim every y in 0..@height {
    every x in 0..@width {
      identical(@rows[y][x], if area.has(x, y) { value } else { (old @rows)[y][x] })
    }
  }

  for y in area.top..area.bottom { @rows[y][area.left..area.right].fill(value) }
}

pub fn Grid.fill_by(edit self, area: Rect, value_at: fn(Coordinate, Coordinate) -> T) {
  require @bounds().contains(area)

  for y in area.top..area.bottom {
    edit row = @rows[y][..area.right]
    for x in area.left..area.right { row[x] = value_at(x, y) }
  }
}

// `values` has the area's rows, one after another.
pub fn Grid.put(edit self, area: Rect, values: [T]) {
  require @bounds().contains(area), values.size == area.pixel_count()
  claim @width == old @width and @height == old @height
  claim every y in 0..@height {
    every x in 0..@width {
      identical(
        @rows[y][x],
        if area.has(x, y) { values[area.position_of(x, y)] } else { (old @rows)[y][x] },
      )
    }
  }

  for y in area.top..area.bottom {
    start = (y - area.top) * area.width()
    @rows[y][area.left..area.right].copy_from(values[start..start + area.width()])
  }
}

pub fn Grid.copy_area(edit self, area_copy: AreaCopy) {
  require area_copy.is_inside(@bounds())
  claim @width == old @width and @height == old @height
  claim every y in 0..@height {
    every x in 0..@width {
      identical(
        @rows[y][x],
        if area_copy.target.has(x, y) {
          (old @rows)[area_copy.source_y(y)][area_copy.source_x(x)]
        } else {
          (old @rows)[y][x]
        },
      )
    }
  }

  AreaCopy { source, target } = area_copy
  is_wide_scroll = source.left == target.left and 4 * target.width() > 3 * @width
  for step in 0..target.height() {
    invariant every y in 0..@height {
      every x in 0..@width {
        if target.has(x, y) and area_copy.is_among_first(step, y - target.top) {
          identical(@rows[y][x], (old @rows)[area_copy.source_y(y)][area_copy.source_x(x)])
        } else {
          (target.has(x, y) and area_copy.is_among_first(step, y - source.top))
            or identical(@rows[y][x], (old @rows)[y][x])
        }
      }
    }

    // A source that will be overwritten later needn't be kept, and a swap is much quicker.
    row = area_copy.row_at(step)
    from = row.source.top
    if is_wide_scroll and from != row.target.top and target.top <= from < target.bottom {
      @swap_rows(from, row.target.top, target.left, target.right)
    } else {
      @copy_row(row)
    }
  }
}

pub fn Grid.copy_row(edit self, row: AreaCopy) {
  require row.is_inside(@bounds()), row.target.height() == 1
  claim @width == old @width and @height == old @height
  claim every y in 0..@height {
    every x in 0..@width {
      identical(
        @rows[y][x],
        if row.target.has(x, y) {
          (old @rows)[row.source.top][row.source_x(x)]
        } else {
          (old @rows)[y][x]
        },
      )
    }
  }

  AreaCopy { source, target } = row
  if source.top == target.top {
    @rows[target.top].copy_items(source.left, target.left, target.width())
  } else {
    @rows.edit_two(source.top, target.top, (from, to) => {
      to[target.left..target.right].copy_from(from[source.left..source.right])
    })
  }
}

// Swaps two rows between `left` and `right`. It only has to move the values outside those.
fn Grid.swap_rows(edit self, first: Size, second: Size, left: Size, right: Size) {
  require first < @height, second < @height, first != second, left <= right <= @width
  claim @width == old @width and @height == old @height
  claim every y in 0..@height {
    every x in 0..@width {
      other = if y == first { second } else if y == second { first } else { y }
      identical(@rows[y][x], (old @rows)[if left <= x < right { other } else { y }][x])
    }
  }

  @rows.swap(first, second)
  @rows.edit_two(first, second, (one, other) => {
    swap_all(edit one[..left], edit other[..left])
    swap_all(edit one[right..], edit other[right..])
  })
}

fn swap_all<T: Plain>(edit first: [T], edit second: [T]) {
  require first.size == second.size
  claim every at in 0..first.size {
    identical(first[at], (old second)[at]) and identical(second[at], (old first)[at])
  }

  for at in 0..first.size { swap(edit first[at], edit second[at]) }
}
