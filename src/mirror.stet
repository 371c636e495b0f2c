// Brings a viewer's picture up to date with the workstation's screen.
//
// The workstation's drawings aren't queued. They're drawn on `screen`, and what the viewer needs is
// worked out from how `shown` differs. So painting that has been covered is never sent, and a slow
// viewer costs no more memory than a fast one.
import ./changes
import ./copies { Copies }
import ./damage { Damage }
import ./geometry { Coordinate, Point, Rect }
import ./paint
import ./picture { Drawing, Picture }
import ./share { FrameSize, Share }
import ./tile { Tile }
import ./waits { Waits, is_wrong }

// A Mirror holds 12 bytes for a pixel, and the allocator adds up to a quarter to each row.
pub const max_bytes_per_pixel = 15

pub type Mirror {
  pub readonly screen: Picture,  // what the workstation shows
  pub readonly shown: Picture,  // what the viewer shows, once it has drawn all that it was sent
  pub readonly waits: Waits,  // the tiles that are wrong
  damage: Damage,  // those, and any others that have been drawn on since they had a turn
  copies: Copies,
  pub readonly share: Share,
}
  claim @shown.bounds() == @screen.bounds() and @copies.bounds() == @screen.bounds()

  // No wrong pixel is ever forgotten.
  claim every y in 0..@screen.height {
    every x in 0..@screen.width {
      @shown.rows[y][x] == @screen.rows[y][x] or @damage.covers(x, y)
    }
  }

  // A tile waits for just as long as it's wrong, and keeps its place all that time.
  claim @waits.fits(@screen, @shown)
  claim every method except [reset_viewer] { @waits.follows(old @waits) }

  // Only sending a frame can open the share.
  claim every method except [record_sent] { @share.since_overtaking >= old @share.since_overtaking }

pub fn Mirror.new(width: Coordinate, height: Coordinate) -> Mirror {
  claim result.screen.width == width and result.screen.height == height
  claim picture.is_black(result.screen) and picture.is_black(result.shown)

  Mirror {
    screen: picture.black(width, height),
    shown: picture.black(width, height),
    waits: Waits(),
    damage: Damage(),
    copies: Copies(width, height),
    share: Share(),
  }
}

// Starts again for a new viewer, whose picture is black.
pub fn Mirror.reset_viewer(edit self) {
  claim picture.is_black(@shown) and identical(@screen, old @screen)

  @shown.fill(@shown.bounds(), 0)
  @damage.mark(@screen.bounds())
  @waits = Waits.for_new_viewer(@screen, @shown)
  @share = Share()
}

// Takes in one of the workstation's drawings.
pub fn Mirror.draw(edit self, drawing: Drawing) {
  require drawing.is_inside(@screen.bounds())
  claim drawing.turns(old @screen, @screen) and identical(@shown, old @shown)

  if @waits.tiles.is_empty() { @share = Share() }  // Nobody is owed anything.
  @share.note_drawing()
  changed = changes.draw(drawing, edit @screen)
  @damage.mark(drawing.target())
  @waits.note_drawing(@screen, @shown, drawing, changed)
  @copies.follow(drawing)
}

pub fn Mirror.is_settled(self) -> Bool {
  claim if result { picture.agree_in(@screen, @shown, @screen.bounds()) }

  @damage.tiles.is_empty()
}

// This bounds the steps that it can take to settle, if every drawing is sent.
pub spec fn Mirror.work_left(self) -> Int {
  claim result >= 0

  picture.differing_pixels(@screen, @shown) + @damage.tiles.size
}

// Is true if `target` holds all the wrong pixels of a tile that has some, and no tile that's nearer
// to the pointer has any.
pub spec fn holds_nearest_wrong_tile(
  screen: Picture,
  shown: Picture,
  target: Rect,
  pointer: Point,
) -> Bool {
  any tile: Tile {
    is_wrong(screen, shown, tile)
      and picture.differ_only_in(screen, shown, tile.area().clipped_to(screen.bounds()), target)
      and every other: Tile {
        if is_wrong(screen, shown, other) {
          tile.distance_from(pointer) <= other.distance_from(pointer)
        }
      }
  }
}

// Is true if `target` holds all the wrong pixels of the tile that has waited longest.
spec fn Mirror.holds_longest_waiting_tile(self, target: Rect, pointer: Point) -> Bool {
  any tile: Tile {
    @waits.is_longest(tile, pointer)
      and picture.differ_only_in(@screen, @shown, tile.area().clipped_to(@screen.bounds()), target)
  }
}

// Painting finishes the nearest tile that needs it, or the one that has waited longest if the share
// is due. The share's copies have a limit, and others aren't judged here.
pub spec fn Mirror.has_its_turn(self, drawing: Drawing, pointer: Point) -> Bool {
  if drawing is :area_copy(_) { return not @share.is_due() or @share.may_copy() }

  if @share.is_due() {
    @holds_longest_waiting_tile(drawing.target(), pointer)
  } else {
    holds_nearest_wrong_tile(@screen, @shown, drawing.target(), pointer)
  }
}

// Takes one step toward being settled. It returns what to send for the tile whose turn it is, or
// else strikes that tile off. The caller needn't send the drawing, but has to call `record_sent` if
// it does.
pub fn Mirror.step(edit self, pointer: Point) -> Drawing? {
  claim identical(@screen, old @screen) and identical(@shown, old @shown)
  claim identical(@waits, old @waits) and identical(@share, old @share)
  claim if result is some(drawing) { drawing.is_current(@screen, @shown) }
  claim if result is some(drawing) { drawing.is_needed(@screen, @shown) }
  claim if result is some(drawing) { @has_its_turn(drawing, pointer) }
  claim if result is some(:block(block)) { block.area.width() <= 32 and block.area.height() <= 32 }
  claim result is not some(:runs(_))

  // A step that has nothing to send makes progress by itself.
  claim terminates
  claim @work_left() <= (old self).work_left()
  claim if result is none and not (old self).is_settled() { @work_left() < (old self).work_left() }

  oldest = if @share.is_due() { @waits.longest(pointer) } else { none }
  tile = try (oldest else @damage.nearest(pointer))
  area = tile.area().clipped_to(@screen.bounds())
  wrong = if @waits.tiles.has(tile) { paint.wrong_part(@screen, @shown, area) } else { none }
  may_copy = oldest is none or @share.may_copy()
  if may_copy and @copies.next_for(@screen, @shown, area, wrong) is some(area_copy) {
    return :area_copy(area_copy)
  }

  if wrong is some(part) {
    return paint.repair(@screen, @shown, part, beyond => @copies.has_any_touching(beyond))
  }

  @copies.pass_over(area)
  @damage.clear(tile)
  if @is_settled() { @copies.clear_schedule() }
  none
}

pub fn Mirror.record_sent(edit self, drawing: Drawing, size: FrameSize) {
  proved require drawing.is_current(@screen, @shown), drawing.is_needed(@screen, @shown)
  proved require drawing is not :area_copy(_) or not @share.is_due() or @share.may_copy()
  claim drawing.turns(old @shown, @shown) and identical(@screen, old @screen)
  claim @work_left() < (old self).work_left()
  claim @share.has_counted_frame(old @share, size)

  // The share opens when a frame in turn overtakes, and at no other time.
  claim if not (old @share).is_due() and @waits.is_overtaken_by(drawing, old @waits) {
    @share.since_overtaking == 0
  } else {
    @share.since_overtaking >= old @share.since_overtaking
  }

  drawing.apply_to(edit @shown)
  proof picture.needed_drawing_makes_progress(drawing, @screen, old @shown, @shown)
  @copies.settle(drawing.target())

  has_overtaken = @waits.note_frame(@screen, @shown, drawing)
  if @share.is_due() {
    @share.count_out_of_turn(size, is_copy: drawing is :area_copy(_))
  } else {
    @share.count_in_turn(size, has_overtaken)
  }
}
