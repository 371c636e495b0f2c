// Knows just which tiles are wrong on the viewer, and how long each has been.
//
// Time is counted in the workstation's drawings, so tiles that one drawing spoils wait equally
// long.
import ./damage { Tile }
import ./geometry { Point, Rect }
import ./picture { Picture }

pub spec fn is_wrong(screen: Picture, shown: Picture, tile: Tile) -> Bool {
  not picture.agree_in(screen, shown, tile.area().clipped_to(screen.bounds()))
}

pub data Wait { began: Size }

pub type Waits { pub readonly tiles: Map<Tile, Wait> = Map(), pub readonly now: Size = 0 }
  claim every _, wait in @tiles { wait.began <= @now }

pub fn Waits.new() -> Waits { Waits {} }

// Is true if just the wrong tiles are waiting.
pub spec fn Waits.fits(self, screen: Picture, shown: Picture) -> Bool {
  every tile: Tile { @tiles.has(tile) == is_wrong(screen, shown, tile) }
}

// Is true if they did until the pixels in `area` changed.
spec fn Waits.fits_outside(self, screen: Picture, shown: Picture, area: Rect) -> Bool {
  every tile: Tile {
    if @tiles.has(tile) {
      tile.area().overlaps(area) or is_wrong(screen, shown, tile)
    } else {
      picture.differ_only_in(screen, shown, tile.area().clipped_to(screen.bounds()), area)
    }
  }
}

// Is true if no tile has gained or lost its place, and those that have joined are behind the rest.
pub spec fn Waits.follows(self, earlier: Waits) -> Bool {
  every tile, wait in @tiles {
    if earlier.tiles.get(tile) is some(same) { wait == same } else { wait.began > earlier.now }
  }
}

// The workstation has drawn on `area`.
pub fn Waits.note_drawing(edit self, screen: Picture, shown: Picture, area: Rect) {
  proved require shown.bounds() == screen.bounds(), @fits_outside(screen, shown, area)
  claim @fits(screen, shown) and @follows(old self)

  @now += 1
  @check_again(screen, shown, area)
}

// The viewer has been sent a frame that makes `area` right.
pub fn Waits.note_frame(edit self, screen: Picture, shown: Picture, area: Rect) {
  proved require shown.bounds() == screen.bounds(), @fits_outside(screen, shown, area)
  proved require picture.agree_in(screen, shown, area)
  claim @fits(screen, shown) and @follows(old self)

  @check_again(screen, shown, area)
}

fn Waits.check_again(edit self, screen: Picture, shown: Picture, area: Rect) {
  proved require shown.bounds() == screen.bounds(), @fits_outside(screen, shown, area)
  claim @fits(screen, shown)
  claim every tile, wait in @tiles { wait == ((old @tiles).get(tile) else Wait { began: @now }) }

  for tile in damage.tiles_in(area) {
    whole = tile.area().clipped_to(screen.bounds())
    if picture.differ_in(screen, shown, area.clipped_to(whole)) {
      _ = @tiles.get_or_insert(tile, Wait { began: @now })
    } else if @tiles.has(tile) and not picture.differ_in(screen, shown, whole) {
      @tiles.swap_remove(tile)
    }
  }
}

// Is true if no tile has waited longer, and none that has waited as long is nearer to the pointer.
pub spec fn Waits.is_longest(self, tile: Tile, pointer: Point) -> Bool {
  @tiles.get(tile) is some(wait) and every other, other_wait in @tiles {
    wait.began < other_wait.began
      or (wait.began == other_wait.began
        and tile.distance_from(pointer) <= other.distance_from(pointer))
  }
}

pub fn Waits.longest(self, pointer: Point) -> Tile? {
  claim if result is some(tile) { @is_longest(tile, pointer) } else { @tiles.is_empty() }

  var best: (Size, Int, Tile)? = none
  for tile, wait in @tiles {
    if best is some((began, distance, _))
        and (began, distance) <= (wait.began, tile.distance_from(pointer)) {
      continue
    }

    best = (wait.began, tile.distance_from(pointer), tile)
  }

  best?.2
}
