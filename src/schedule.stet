// Holds the copies that are waiting to be sent, and orders them so that they don't spoil each
// other.
import ./geometry { AreaCopy, Rect, max_side }
import ./picture { Picture }
import ./rect_index { Id, RectIndex, cell_side }

// No two of the targets overlap, so a target's corner tells its copy apart.
fn id_of(area_copy: AreaCopy) -> Id { Id(area_copy.target.top * max_side + area_copy.target.left) }

// Copies that each wait for the next, since they would overwrite its source. Each has the part of
// its target that may still hold such sources. Entries are only removed from the end.
type Chain = Map<Id, Rect>

pub type Schedule {
  pub readonly copies: Map<Id, AreaCopy> = Map(),
  sources: RectIndex = RectIndex(),
  targets: RectIndex = RectIndex(),

  // A chain can be thousands long, so it's kept between frames. The nearest tile and the oldest
  // take turns, and each needs its own.
  chain: Chain = Map(),
  other_chain: Chain = Map(),
}
  claim every id, area_copy in @copies { id == id_of(area_copy) }

pub fn Schedule.new() -> Schedule { Schedule {} }

pub fn Schedule.add(edit self, area_copy: AreaCopy) {
  id = id_of(area_copy)
  @copies[id] = area_copy
  @sources.add(id, area_copy.source)
  @targets.add(id, area_copy.target)
}

pub fn Schedule.remove(edit self, area_copy: AreaCopy) {
  id = id_of(area_copy)
  @copies.swap_remove(id)
  @sources.remove(id, area_copy.source)
  @targets.remove(id, area_copy.target)
  cut_at(edit @chain, id)
  cut_at(edit @other_chain, id)
}

// Removes the copies whose targets overlap the area, so that it can be searched afresh.
pub fn Schedule.clear(edit self, area: Rect) {
  for area_copy in @copies.values() {
    if area_copy.target.overlaps(area) { @remove(area_copy) }
  }

  @chain.clear()
  @other_chain.clear()
}

pub fn Schedule.touches(self, area: Rect) -> Bool {
  @sources.find(area, _ => true) is not none or @targets.find(area, _ => true) is not none
}

// Is true if one copy's target holds the whole area.
pub fn Schedule.covers(self, area: Rect) -> Bool {
  @targets.find(area, id => @copies.get(id)?.target.contains(area) == true) is not none
}

// Returns the copy that goes first, of those that have to go before `wrong` is painted. In a
// circle, as when two areas have swapped places, one goes anyway and spoils another. Nothing is put
// ahead of a copy that's been painted over, so that one is returned itself.
pub fn Schedule.first_for(
  edit self,
  screen: Picture,
  shown: Picture,
  wrong: Rect,
  is_painted_over: fn(AreaCopy) -> Bool,
) -> AreaCopy? {
  proved require screen.bounds().contains(wrong), shown.bounds().contains(wrong)
  claim identical(@copies, old @copies)
  claim if result is some(area_copy) { @copies.get(id_of(area_copy)) == area_copy }

  if @resume_chain(screen, shown, wrong) {
    // A chain is resumed for each frame, so the copy that it ends in isn't checked again.
    @extend_chain(@next_ahead() else return @last_in_chain())
  } else {
    @start_chain(try @find_needed(screen, shown, wrong))
  }

  for _ in 0..@copies.size {
    ahead = @next_ahead() else break
    if is_painted_over(try @last_in_chain()) { break }
    @extend_chain(ahead)
  }

  @last_in_chain()
}

// Makes `chain` the one that `wrong` needs, and returns false if it needs neither.
fn Schedule.resume_chain(edit self, screen: Picture, shown: Picture, wrong: Rect) -> Bool {
  proved require screen.bounds().contains(wrong), shown.bounds().contains(wrong)

  if not @leads_to(@other_chain, screen, shown, wrong) {
    return @leads_to(@chain, screen, shown, wrong)
  }

  swap(edit @chain, edit @other_chain)
  true
}

// Is true if the chain's first copy puts some of `wrong` right, or takes pixels out of it.
fn Schedule.leads_to(self, chain: Chain, screen: Picture, shown: Picture, wrong: Rect) -> Bool {
  proved require screen.bounds().contains(wrong), shown.bounds().contains(wrong)

  if chain.is_empty() { return false }
  id = chain.key_at(0)
  @copies.get(id)?.source.overlaps(wrong) == true or @mends(id, screen, shown, wrong)
}

// Returns a copy that puts some of `wrong` right, or else one that takes pixels out of it.
fn Schedule.find_needed(self, screen: Picture, shown: Picture, wrong: Rect) -> AreaCopy? {
  proved require screen.bounds().contains(wrong), shown.bounds().contains(wrong)

  mending = @targets.find(wrong, id => @mends(id, screen, shown, wrong))
  @copies.get(try (mending else @sources.find(wrong, _ => true)))
}

fn Schedule.mends(self, id: Id, screen: Picture, shown: Picture, wrong: Rect) -> Bool {
  require screen.bounds().contains(wrong), shown.bounds().contains(wrong)

  @copies.get(id) is some(area_copy)
    and picture.differ_in(screen, shown, area_copy.target.clipped_to(wrong))
}

// The chain that was used last is kept as the other one.
fn Schedule.start_chain(edit self, first: AreaCopy) {
  if not @chain.is_empty() { swap(edit @chain, edit @other_chain) }
  @chain = Map.of_pairs([(id_of(first), first.target)])
}

fn Schedule.last_in_chain(self) -> AreaCopy? { @copies.get(try last_of(@chain)) }

// Returns a copy outside the chain, whose source the chain's last copy would overwrite.
fn Schedule.next_ahead(self) -> AreaCopy? {
  rest = try @chain.get(try last_of(@chain))
  @copies.get(try @sources.find(rest, id => not @chain.has(id)))
}

// Adds the copy that `next_ahead` has found. That search found nothing in the rows of cells above
// its source, so the next can skip them.
fn Schedule.extend_chain(edit self, ahead: AreaCopy) {
  top = ahead.source.top / cell_side * cell_side
  if last_of(@chain) is some(last) and edit @chain.get(last) is some(rest) {
    if rest.top < top < rest.bottom { rest.top = top }
  }

  @chain[id_of(ahead)] = ahead.target
}

// Removes that copy, and those that it was waiting for.
fn cut_at(edit chain: Chain, id: Id) {
  while chain.has(id) and last_of(chain) is some(last) { chain.swap_remove(last) }
}

fn last_of(chain: Chain) -> Id? {
  if chain.is_empty() { none } else { chain.key_at(chain.size - 1) }
}
