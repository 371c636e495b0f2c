// Decides which copies the viewer is sent, and in what order. Whatever isn't copied gets painted,
// so a poor choice here only costs bytes.
import ./geometry { AreaCopy, Coordinate, Rect }
import ./origins { Origins, is_source_current }
import ./picture { Drawing, Picture }

const min_pixels = 64    // A smaller copy saves next to nothing.
const max_planned = 256  // Putting copies in order compares each with the others.

pub type Copies {
  origins: Origins,
  planned: List<AreaCopy> = [],  // These were valid when found, and may have been spoiled since.
  unsearched: Rect? = none,      // holds all that the workstation has copied to since then
}
  claim every area_copy in @planned { area_copy.is_inside(@origins.bounds()) }
  claim if @unsearched is some(area) { @origins.bounds().contains(area) }

pub fn Copies.new(width: Coordinate, height: Coordinate) -> Copies {
  Copies { origins: Origins(width, height) }
}

pub fn Copies.bounds(self) -> Rect { @origins.bounds() }

// Takes in one of the workstation's drawings.
pub fn Copies.follow(edit self, drawing: Drawing) {
  require drawing.is_inside(@bounds())

  if drawing is :area_copy(area_copy) {
    @origins.follow(area_copy)
    @unsearched = area_copy.target.extended_over(@unsearched)
  } else {
    @origins.reset(drawing.target())
  }
}

// The viewer has this area right, so later copies can start from it.
pub fn Copies.settle(edit self, area: Rect) {
  require @bounds().contains(area)

  @origins.reset(area)
}

pub fn Copies.has_plans_for(self, area: Rect) -> Bool {
  @planned.any(planned => planned.touches(area))
}

// Returns a copy to send before the `wrong` part of `area` is painted. It brings pixels into the
// area, takes them out of that part before they're lost, or has to go ahead of a copy that does.
pub fn Copies.next_for(
  edit self,
  screen: Picture,
  shown: Picture,
  area: Rect,
  wrong: Rect?,
) -> AreaCopy? {
  proved require screen.bounds() == @bounds(), shown.bounds() == @bounds()
  proved require @bounds().contains(area)
  claim if result is some(area_copy) { Drawing.area_copy(area_copy).is_current(screen, shown) }
  claim if result is some(area_copy) { Drawing.area_copy(area_copy).is_needed(screen, shown) }

  if @unsearched.take() is some(unsearched) { @plan_again(screen, shown, unsearched) }

  while @planned.find_where(planned => is_due(planned, area, wrong)) is some(wanted) {
    decreases @planned.count(planned => is_useless(screen, shown, planned))

    at = first_to_send(@planned, wanted)
    chosen = @planned[at]
    if is_worth_sending(screen, shown, chosen) { return chosen }

    // It has been sent, or spoiled. Part of it may still be valid.
    _ = @planned.remove(at)
    @plan(screen, shown, chosen.target)
  }

  if wrong is none { return none }

  // A source that was out of date when the plan was made may have been sent since.
  found = @origins.find_copies(screen, shown, area, min_pixels)
  found.first_where(area_copy => is_worth_sending(screen, shown, area_copy))
}

fn is_due(area_copy: AreaCopy, area: Rect, wrong: Rect?) -> Bool {
  area_copy.target.overlaps(area) or (wrong is some(part) and area_copy.source.overlaps(part))
}

fn Copies.plan_again(edit self, screen: Picture, shown: Picture, unsearched: Rect) {
  proved require screen.bounds() == @bounds(), shown.bounds() == @bounds()
  proved require @bounds().contains(unsearched)

  var area = unsearched
  while @planned.find_where(planned => planned.target.overlaps(area)) is some(at) {
    area = area.extended_over(@planned.remove(at).target)
  }

  @plan(screen, shown, area)
}

fn Copies.plan(edit self, screen: Picture, shown: Picture, area: Rect) {
  proved require screen.bounds() == @bounds(), shown.bounds() == @bounds()
  proved require @bounds().contains(area)
  claim @planned.count(planned => is_useless(screen, shown, planned))
    <= (old @planned).count(planned => is_useless(screen, shown, planned))

  found = @origins.find_copies(screen, shown, area, min_pixels)
  @planned.append(found.filter(area_copy => is_worth_sending(screen, shown, area_copy)))
  spec useless = (old @planned).count(planned => is_useless(screen, shown, planned))
  prove every added in @planned[old @planned.size..] { not is_useless(screen, shown, added) }
  prove @planned.count(planned => is_useless(screen, shown, planned)) == useless
  @planned.sort_by_int(planned => -planned.target.pixel_count())
  @planned.truncate(max_planned)
}

spec fn is_useless(screen: Picture, shown: Picture, area_copy: AreaCopy) -> Bool {
  opaque

  drawing = Drawing.area_copy(area_copy)
  not (drawing.is_current(screen, shown) and drawing.is_needed(screen, shown))
}

fn is_worth_sending(screen: Picture, shown: Picture, area_copy: AreaCopy) -> Bool {
  require shown.bounds() == screen.bounds(), area_copy.is_inside(screen.bounds())
  claim result == not is_useless(screen, shown, area_copy)

  picture.differ_in(screen, shown, area_copy.target) and is_source_current(screen, shown, area_copy)
}

// A copy has to wait for any whose source it would overwrite. This follows that chain from the copy
// at `wanted`, and returns the position of its end. In a circle, as when two areas have swapped
// places, one copy goes anyway and spoils another.
fn first_to_send(planned: [AreaCopy], wanted: Size) -> Size {
  require wanted < planned.size
  claim result < planned.size

  var is_waiting = List.filled(planned.size, false), at = wanted, other = 0
  while other < planned.size {
    decreases (is_waiting.with_item_at(at, true).count(is_set => not is_set), planned.size - other)

    is_waiting[at] = true
    if not is_waiting[other] and planned[other].source.overlaps(planned[at].target) {
      at = other
      other = 0
    } else {
      other += 1
    }
  }

  at
}
