// An area's colors, as runs. One frame of them can stand for 16 MB of pixels, which a relay that's
// full of screens has no room for. So they're only ever unpacked a row at a time.
import ./geometry { Coordinate, Rect }
import ./picture { Color }

pub data Run { count: u8, color: Color }

pub spec fn run_colors(run: Run) -> List<Color> { range_list(0, run.count).map(_ => run.color) }

// The runs go row by row, and one may go on into the next row.
pub type Runs { pub readonly area: Rect, pub readonly list: List<Run> }
  claim @list.flat_map(run_colors).size == @area.pixel_count()

pub Runs is Equal

// Returns none unless the runs cover the area exactly.
pub fn Runs.of(area: Rect, take list: List<Run>) -> Runs? {
  claim if list.flat_map(run_colors).size == area.pixel_count() {
    result is some(runs) and runs.area == area and runs.list == list
  }

  if list.sum(run => Int(run.count)) == area.pixel_count() { Runs { area, list } } else { none }
}

pub spec fn Runs.colors(self) -> List<Color> { @list.flat_map(run_colors) }

// Calls `visit` with each row's y and its colors, from the top down.
pub fn Runs.each_row(self, visit: fn(Int, [Color])) {
  var reader = Reader { rest: @list }
  for y in @area.top..@area.bottom {
    invariant reader.remaining() == @colors()[(y - @area.top) * @area.width()..]

    visit(y, reader.next(@area.width()))
  }
}

type Reader { rest: [Run], spare: List<Color> = [] }

spec fn Reader.remaining(self) -> List<Color> { @spare + @rest.flat_map(run_colors) }

fn Reader.next(edit self, count: Coordinate) -> List<Color> {
  proved require count <= @remaining().size
  claim result.size == count and (old self).remaining() == result + @remaining()

  var colors = replace(edit @spare, [])
  while colors.size < count {
    invariant (old self).remaining() == colors + @rest.flat_map(run_colors)

    colors.grow_by(@rest[0].count, @rest[0].color)
    @rest = @rest[1..]
  }

  @spare = colors.split_off(count)
  colors
}
