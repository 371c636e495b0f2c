// Knows just which tiles are wrong on the viewer, and how long each has been.
//
// Time is counted in the workstation's drawings, so tiles that one drawing spoils wait equally
// long.
import ./changes { Change }
import ./geometry { Point, Rect }
import ./picture { Drawing, Picture }
import ./tile { Tile }

pub spec fn is_wrong(screen: Picture, shown: Picture, tile: Tile) -> Bool {
  not picture.agree_in(screen, shown, tile.area().clipped_to(screen.bounds()))
}

// When something was drawn, and when the viewer had last been sent a frame before that.
pub data Wait { began: Size, last_frame: Size }

pub type Waits {
  pub readonly tiles: Map<Tile, Wait> = Map(),
  pub readonly now: Size = 0,
  last_frame: Size = 0,
  last_frame_before_copy: Size = 0,  // before the workstation's latest copy
  all_later_than: Size = 0,          // This saves most searches for an older tile.
}
  claim @last_frame <= @now and @last_frame_before_copy <= @now and @all_later_than <= @now
  claim every _, wait in @tiles {
    @all_later_than < wait.began <= @now and wait.last_frame <= @now
  }

pub fn Waits.new() -> Waits { Waits {} }

// Every tile that's wrong begins to wait at the same time.
pub fn Waits.for_new_viewer(screen: Picture, shown: Picture) -> Waits {
  proved require shown.bounds() == screen.bounds()
  claim result.fits(screen, shown)

  var waits = Waits { now: 1 }
  _ = waits.check_again(screen, shown, screen.bounds(), changes.anywhere_in(screen.bounds()))
  waits
}

// Is true if just the wrong tiles are waiting.
pub spec fn Waits.fits(self, screen: Picture, shown: Picture) -> Bool {
  every tile: Tile { @tiles.has(tile) == is_wrong(screen, shown, tile) }
}

// Is true if they did until the pixels in `area` changed.
spec fn Waits.fits_outside(self, screen: Picture, shown: Picture, area: Rect) -> Bool {
  every tile: Tile {
    if @tiles.has(tile) {
      tile.area().overlaps(area) or is_wrong(screen, shown, tile)
    } else {
      picture.differ_only_in(screen, shown, tile.area().clipped_to(screen.bounds()), area)
    }
  }
}

// Is true if they still do, apart from these tiles.
spec fn Waits.fits_except(self, screen: Picture, shown: Picture, changed: [Change]) -> Bool {
  every tile: Tile {
    changes.names(changed, tile) or @tiles.has(tile) == is_wrong(screen, shown, tile)
  }
}

// Is true if no tile has gained or lost its place, and those that have joined are behind the rest.
pub spec fn Waits.follows(self, earlier: Waits) -> Bool {
  every tile, wait in @tiles {
    if earlier.tiles.get(tile) is some(same) { wait == same } else { wait.began > earlier.now }
  }
}

// The workstation has drawn this on `screen`, which has left all but the `changed` tiles alone.
pub fn Waits.note_drawing(
  edit self,
  screen: Picture,
  shown: Picture,
  drawing: Drawing,
  changed: [Change],
) {
  proved require shown.bounds() == screen.bounds(), @fits_outside(screen, shown, drawing.target())
  proved require drawing.is_inside(screen.bounds()), @fits_except(screen, shown, changed)
  claim @fits(screen, shown) and @follows(old self)

  @now += 1
  if drawing is :area_copy(_) { @last_frame_before_copy = @last_frame }
  _ = @check_again(screen, shown, drawing.target(), changed)
}

// Is true if `sent` is for something that was drawn when a tile that's still waiting had already
// been passed over. A copy may finish no tile, so it also dates from the workstation's latest.
pub spec fn Waits.is_overtaken_by(self, sent: Drawing, earlier: Waits) -> Bool {
  any _, wait in @tiles {
    (sent is :area_copy(_) and wait.began <= earlier.last_frame_before_copy)
      or any tile, ended in earlier.tiles {
        not @tiles.has(tile) and wait.began <= ended.last_frame
      }
  }
}

// The viewer has been sent this. Returns whether it has overtaken.
pub fn Waits.note_frame(edit self, screen: Picture, shown: Picture, drawing: Drawing) -> Bool {
  proved require shown.bounds() == screen.bounds(), @fits_outside(screen, shown, drawing.target())
  proved require picture.agree_in(screen, shown, drawing.target())
  proved require drawing.is_inside(screen.bounds())
  claim @fits(screen, shown) and @follows(old self)
  claim result == @is_overtaken_by(drawing, old self)

  ended = @check_again(screen, shown, drawing.target(), changes.anywhere_in(drawing.target()))
  passed_over = if drawing is :area_copy(_) { max(ended, @last_frame_before_copy) } else { ended }
  @last_frame = @now
  @has_any_from(passed_over)
}

// Is true if `time` is the latest `last_frame` of the waits that have ended, or 0 if none has.
spec fn Waits.is_latest_to_end(self, time: Int, earlier: Waits) -> Bool {
  (every tile, wait in earlier.tiles { @tiles.has(tile) or wait.last_frame <= time })
    and (time == 0
      or any tile, wait in earlier.tiles { not @tiles.has(tile) and wait.last_frame == time })
}

// Returns the latest `last_frame` of the waits that end, or 0.
fn Waits.check_again(
  edit self,
  screen: Picture,
  shown: Picture,
  area: Rect,
  touched: [Change],
) -> Size {
  proved require shown.bounds() == screen.bounds(), @fits_outside(screen, shown, area)
  proved require @all_later_than < @now or picture.agree_in(screen, shown, area)
  proved require screen.bounds().contains(area), @fits_except(screen, shown, touched)
  claim @fits(screen, shown) and result <= @now
  claim @is_latest_to_end(result, old self)
  claim identical(self, Waits { ..old self, tiles: @tiles })
  claim every tile, wait in @tiles {
    if (old @tiles).get(tile) is some(same) { wait == same } else { wait.began == @now }
  }

  var latest: Size = 0
  for done, change in touched {
    invariant @is_latest_to_end(latest, old self)
    invariant latest <= @now and identical(self, Waits { ..old self, tiles: @tiles })
    invariant every _, wait in @tiles {
      @all_later_than < wait.began <= @now and wait.last_frame <= @now
    }

    invariant every other: Tile {
      if changes.names(touched[..done], other) {
        @tiles.has(other) == is_wrong(screen, shown, other)
      } else {
        @tiles.has(other) == (old @tiles).has(other)
      }
    }

    invariant every other, wait in @tiles {
      if (old @tiles).get(other) is some(same) { wait == same } else { wait.began == @now }
    }

    tile = change.tile
    if is_wrong_now(screen, shown, change, area, was_wrong: @tiles.has(tile)) {
      _ = @tiles.get_or_insert(tile, Wait { began: @now, last_frame: @last_frame })
    } else if @tiles.swap_remove(tile) is some(ended) {
      latest = max(latest, ended.last_frame)
    }
  }

  latest
}

// A tile that was right can only be wrong where it has changed, and that's quicker to compare.
fn is_wrong_now(
  screen: Picture,
  shown: Picture,
  change: Change,
  area: Rect,
  was_wrong: Bool,
) -> Bool {
  proved require shown.bounds() == screen.bounds()
  proved require was_wrong
    or picture.differ_only_in(screen, shown, change.tile.area().clipped_to(screen.bounds()), area)
  claim result == is_wrong(screen, shown, change.tile)

  whole = change.tile.area().clipped_to(screen.bounds())
  drawn = area.clipped_to(whole)
  (change.sample is some(sample) and picture.differ_in(screen, shown, sample.clipped_to(whole)))
    or picture.differ_in(screen, shown, drawn)
    or (was_wrong and drawn != whole and picture.differ_in(screen, shown, whole))
}

// Is true if some tile has been waiting since `time` or before.
fn Waits.has_any_from(edit self, time: Size) -> Bool {
  proved require time <= @now
  claim result == any _, wait in @tiles { wait.began <= time }

  if time <= @all_later_than { return false }
  if @tiles.any((_, wait) => wait.began <= time) { return true }
  @all_later_than = time
  false
}

// Is true if no tile has waited longer, and none that has waited as long is nearer to the pointer.
pub spec fn Waits.is_longest(self, tile: Tile, pointer: Point) -> Bool {
  @tiles.get(tile) is some(wait) and every other, other_wait in @tiles {
    wait.began < other_wait.began
      or (wait.began == other_wait.began
        and tile.distance_from(pointer) <= other.distance_from(pointer))
  }
}

pub fn Waits.longest(self, pointer: Point) -> Tile? {
  claim if result is some(tile) { @is_longest(tile, pointer) } else { @tiles.is_empty() }

  oldest = try @tiles.values().map(wait => wait.began).min()
  tied = @tiles.filter_map((tile, wait) => if wait.began == oldest { tile } else { none })
  tied.min_by(tile => tile.distance_from(pointer))
}
