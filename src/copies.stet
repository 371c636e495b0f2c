// Decides which copies the viewer is sent, and in what order. Whatever isn't copied gets painted,
// so a poor choice here only costs bytes.
import ./geometry { AreaCopy, Coordinate, Rect }
import ./origins { Origins, is_source_current }
import ./picture { Drawing, Picture }
import ./plan { Plan }

const min_pixels = 64  // A smaller copy saves next to nothing.

// This bounds a plan's memory. A screen of 1920 by 1080 has no room for so many.
const max_planned = 32_768

pub type Copies {
  origins: Origins,
  planned: Plan = Plan(),    // These were valid when found, and may have been spoiled since.
  unsearched: Rect? = none,  // holds all that the workstation has copied to since then
  painted: Rect? = none,     // and all that it has painted since the oldest of them was found
}
  claim every _, area_copy in @planned.copies { area_copy.is_inside(@origins.bounds()) }
  claim if @unsearched is some(area) { @origins.bounds().contains(area) }

pub fn Copies.new(width: Coordinate, height: Coordinate) -> Copies {
  Copies { origins: Origins(width, height) }
}

pub fn Copies.bounds(self) -> Rect { @origins.bounds() }

// Takes in one of the workstation's drawings.
pub fn Copies.follow(edit self, drawing: Drawing) {
  require drawing.is_inside(@bounds())

  if drawing is :area_copy(area_copy) {
    @origins.follow(area_copy)
    @unsearched = area_copy.target.extended_over(@unsearched)
  } else {
    @origins.reset(drawing.target())
    @painted = drawing.target().extended_over(@painted)
  }
}

// The viewer has this area right, so later copies can start from it.
pub fn Copies.settle(edit self, area: Rect) {
  require @bounds().contains(area)

  @origins.reset(area)
}

// The area turns out to be right already. If it's inside a copy that's still to go, it's settled
// with the rest of that, since a hole would cut the copy up when it's next merged.
pub fn Copies.pass_over(edit self, area: Rect) {
  require @bounds().contains(area)

  if not @planned.covers(area) { @settle(area) }
}

// The viewer has caught up, so any copies that are left weren't needed.
pub fn Copies.drop_plans(edit self) { @planned = Plan() }

pub fn Copies.has_plans_for(self, area: Rect) -> Bool { @planned.touches(area) }

// Returns a copy to send before the `wrong` part of `area` is painted. It puts some of that part
// right, takes pixels out of it before they're lost, or has to go ahead of a copy that does.
pub fn Copies.next_for(
  edit self,
  screen: Picture,
  shown: Picture,
  area: Rect,
  wrong: Rect?,
) -> AreaCopy? {
  proved require screen.bounds() == @bounds(), shown.bounds() == @bounds()
  proved require @bounds().contains(area), if wrong is some(part) { area.contains(part) }
  claim if result is some(area_copy) { Drawing.area_copy(area_copy).is_current(screen, shown) }
  claim if result is some(area_copy) { Drawing.area_copy(area_copy).is_needed(screen, shown) }

  if @unsearched.take() is some(unsearched) { @plan_again(screen, shown, unsearched) }

  part = try wrong
  painted = @painted
  while @planned.first_for(
    part,
    within => picture.differ_in(screen, shown, within),
    planned => painted?.overlaps(planned.target) == true
      and not is_worth_sending(screen, shown, planned),
  ) is some(chosen) {
    decreases @useless_count(screen, shown)

    if is_worth_sending(screen, shown, chosen) { return chosen }

    // It has been sent, or spoiled. Part of it may still be valid.
    @planned.remove(chosen)
    @plan(screen, shown, chosen.target)
  }

  // A source that was out of date when the plan was made may have been sent since.
  found = @origins.find_copies(screen, shown, area, min_pixels)
  found.first_where(area_copy => is_worth_sending(screen, shown, area_copy))
}

fn Copies.plan_again(edit self, screen: Picture, shown: Picture, unsearched: Rect) {
  proved require screen.bounds() == @bounds(), shown.bounds() == @bounds()
  proved require @bounds().contains(unsearched)

  // Copies that reach into the area are found again whole. If that draws in more, or if a large new
  // copy might be left out for lack of room, it's simplest to start afresh.
  var area = @extended_over_targets(unsearched, unsearched)
  if @extended_over_targets(area, area) != area or @planned.copies.size > max_planned / 2 {
    area = @extended_over_targets(area, @bounds())
  }

  @planned.clear(area)
  if @planned.copies.is_empty() { @painted = none }
  @plan(screen, shown, area)
}

// Extends `area` over each of the plan's targets that overlaps `within`.
fn Copies.extended_over_targets(self, area: Rect, within: Rect) -> Rect {
  proved require @bounds().contains(area)
  claim @bounds().contains(result)

  var extended = area
  for _, planned in @planned.copies {
    if planned.target.overlaps(within) { extended = extended.extended_over(planned.target) }
  }

  extended
}

fn Copies.plan(edit self, screen: Picture, shown: Picture, area: Rect) {
  proved require screen.bounds() == @bounds(), shown.bounds() == @bounds()
  proved require @bounds().contains(area)
  claim @useless_count(screen, shown) <= (old self).useless_count(screen, shown)

  var found = @origins.find_copies(screen, shown, area, min_pixels)
  found.sort_by_int(area_copy => -area_copy.target.pixel_count())
  for area_copy in found {
    if @planned.copies.size >= max_planned { break }
    if is_worth_sending(screen, shown, area_copy) { @planned.add(area_copy) }
  }
}

spec fn Copies.useless_count(self, screen: Picture, shown: Picture) -> Int {
  @planned.copies.values().count(planned => is_useless(screen, shown, planned))
}

spec fn is_useless(screen: Picture, shown: Picture, area_copy: AreaCopy) -> Bool {
  opaque

  drawing = Drawing.area_copy(area_copy)
  not (drawing.is_current(screen, shown) and drawing.is_needed(screen, shown))
}

fn is_worth_sending(screen: Picture, shown: Picture, area_copy: AreaCopy) -> Bool {
  require shown.bounds() == screen.bounds(), area_copy.is_inside(screen.bounds())
  claim result == not is_useless(screen, shown, area_copy)

  picture.differ_in(screen, shown, area_copy.target) and is_source_current(screen, shown, area_copy)
}
