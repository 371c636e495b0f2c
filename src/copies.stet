// Decides which copies the viewer is sent, and in what order. Whatever isn't copied gets painted,
// so a poor choice here only costs bytes.
import ./geometry { AreaCopy, Coordinate, Rect }
import ./origins { Origins, is_source_current }
import ./picture { Drawing, Picture }
import ./schedule { Schedule }

const min_pixels = 64  // A smaller copy saves next to nothing.

// This bounds the schedule's memory. A screen of 1920 by 1080 has no room for so many.
const max_scheduled = 32_768

pub type Copies {
  origins: Origins,
  schedule: Schedule = Schedule(),  // These were valid when found, and may have been spoiled since.
  unsearched: Rect? = none,  // holds all that the workstation has copied to since then
  painted: Rect? = none,  // and all that it has painted since the oldest of them was found
}
  claim every _, area_copy in @schedule.copies { area_copy.is_inside(@origins.bounds()) }
  claim if @unsearched is some(area) { @origins.bounds().contains(area) }

pub fn Copies.new(width: Coordinate, height: Coordinate) -> Copies {
  Copies { origins: Origins(width, height) }
}

pub fn Copies.bounds(self) -> Rect { @origins.bounds() }

// Takes in one of the workstation's drawings.
pub fn Copies.follow(edit self, drawing: Drawing) {
  require drawing.is_inside(@bounds())

  if drawing is :area_copy(area_copy) {
    @origins.follow(area_copy)
    @unsearched = area_copy.target.extended_over(@unsearched)
  } else {
    @origins.reset(drawing.target())
    @painted = drawing.target().extended_over(@painted)
  }
}

// The viewer has this area right, so later copies can start from it.
pub fn Copies.settle(edit self, area: Rect) {
  require @bounds().contains(area)

  @origins.reset(area)
}

// The area turns out to be right already. If it's inside a copy that's still to go, it's settled
// with the rest of that, since a hole would cut the copy up when it's next merged.
pub fn Copies.pass_over(edit self, area: Rect) {
  require @bounds().contains(area)

  if not @schedule.covers(area) { @settle(area) }
}

// The viewer has caught up, so any copies that are left weren't needed.
pub fn Copies.clear_schedule(edit self) { @schedule = Schedule() }

pub fn Copies.has_any_touching(self, area: Rect) -> Bool { @schedule.touches(area) }

// Returns a copy to send before the `wrong` part of `area` is painted. It puts some of that part
// right, takes pixels out of it before they're lost, or has to go ahead of a copy that does.
pub fn Copies.next_for(
  edit self,
  screen: Picture,
  shown: Picture,
  area: Rect,
  wrong: Rect?,
) -> AreaCopy? {
  proved require screen.bounds() == @bounds(), shown.bounds() == @bounds()
  proved require @bounds().contains(area), if wrong is some(part) { area.contains(part) }
  claim if result is some(area_copy) { Drawing.area_copy(area_copy).is_current(screen, shown) }
  claim if result is some(area_copy) { Drawing.area_copy(area_copy).is_needed(screen, shown) }

  if @unsearched.take() is some(unsearched) { @search_again(screen, shown, unsearched) }

  part = try wrong
  painted = @painted
  while @schedule.first_for(
    screen,
    shown,
    part,
    scheduled => is_painted_over(screen, shown, scheduled, painted),
  ) is some(chosen) {
    decreases @useless_count(screen, shown)

    if is_worth_sending(screen, shown, chosen) { return chosen }

    // It has been sent, or spoiled. Part of it may still be valid.
    @schedule.remove(chosen)
    @search(screen, shown, chosen.target)
  }

  // A source that was out of date at the last search may have been sent since.
  found = @origins.find_copies(screen, shown, area, min_pixels)
  found.first_where(area_copy => is_worth_sending(screen, shown, area_copy))
}

fn Copies.search_again(edit self, screen: Picture, shown: Picture, unsearched: Rect) {
  proved require screen.bounds() == @bounds(), shown.bounds() == @bounds()
  proved require @bounds().contains(unsearched)

  // Copies that reach into the area are found again whole. If that draws in more, or if a large new
  // copy might be left out for lack of room, it's simplest to start afresh.
  var area = @extended_over_targets(unsearched, unsearched)
  if @extended_over_targets(area, area) != area or @schedule.copies.size > max_scheduled / 2 {
    area = @extended_over_targets(area, @bounds())
  }

  @schedule.clear(area)
  if @schedule.copies.is_empty() { @painted = none }
  @search(screen, shown, area)
}

// Extends `area` over each of the schedule's targets that overlaps `within`.
fn Copies.extended_over_targets(self, area: Rect, within: Rect) -> Rect {
  proved require @bounds().contains(area)
  claim @bounds().contains(result)

  var extended = area
  for _, scheduled in @schedule.copies {
    if scheduled.target.overlaps(within) { extended = extended.extended_over(scheduled.target) }
  }

  extended
}

// Schedules the copies into the area that are worth sending, the largest first.
fn Copies.search(edit self, screen: Picture, shown: Picture, area: Rect) {
  proved require screen.bounds() == @bounds(), shown.bounds() == @bounds()
  proved require @bounds().contains(area)
  claim @useless_count(screen, shown) <= (old self).useless_count(screen, shown)

  var found = @origins.find_copies(screen, shown, area, min_pixels)
  found.sort_by_int(area_copy => -area_copy.target.pixel_count())
  for area_copy in found {
    if @schedule.copies.size >= max_scheduled { break }
    if is_worth_sending(screen, shown, area_copy) { @schedule.add(area_copy) }
  }
}

spec fn Copies.useless_count(self, screen: Picture, shown: Picture) -> Int {
  @schedule.copies.values().count(scheduled => is_useless(screen, shown, scheduled))
}

spec fn is_useless(screen: Picture, shown: Picture, area_copy: AreaCopy) -> Bool {
  opaque

  drawing = Drawing.area_copy(area_copy)
  not (drawing.is_current(screen, shown) and drawing.is_needed(screen, shown))
}

// Comparing the pixels of every copy in a long chain would hold up clicks. So a copy is only
// compared if it lands in `painted`, which holds all that the workstation may have painted over.
fn is_painted_over(screen: Picture, shown: Picture, area_copy: AreaCopy, painted: Rect?) -> Bool {
  require shown.bounds() == screen.bounds(), area_copy.is_inside(screen.bounds())

  painted?.overlaps(area_copy.target) == true and not is_worth_sending(screen, shown, area_copy)
}

fn is_worth_sending(screen: Picture, shown: Picture, area_copy: AreaCopy) -> Bool {
  require shown.bounds() == screen.bounds(), area_copy.is_inside(screen.bounds())
  claim result == not is_useless(screen, shown, area_copy)

  picture.differ_in(screen, shown, area_copy.target) and is_source_current(screen, shown, area_copy)
}
