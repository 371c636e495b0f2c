// Holds the copies that are waiting to be sent, and orders them so that they don't spoil each
// other.
import ./geometry { AreaCopy, Rect, max_side }
import ./rect_index { Id, RectIndex, cell_side }

// No two of the targets overlap, so a target's corner tells its copy apart.
fn id_of(area_copy: AreaCopy) -> Id { Id(area_copy.target.top * max_side + area_copy.target.left) }

// Copies that each wait for the next, since they would overwrite its source. Each has the part of
// its target that may still hold such sources. Entries are only removed from the end.
type Chain = Map<Id, Rect>

pub type Schedule {
  pub readonly copies: Map<Id, AreaCopy> = Map(),
  sources: RectIndex = RectIndex(),
  targets: RectIndex = RectIndex(),

  // A chain can be thousands long, so it's kept between frames. The nearest tile and the oldest
  // take turns, and each needs its own.
  chain: Chain = Map(),
  other_chain: Chain = Map(),
}
  claim every id, area_copy in @copies { id == id_of(area_copy) }

pub fn Schedule.new() -> Schedule { Schedule {} }

pub fn Schedule.add(edit self, area_copy: AreaCopy) {
  id = id_of(area_copy)
  @copies[id] = area_copy
  @sources.add(id, area_copy.source)
  @targets.add(id, area_copy.target)
}

pub fn Schedule.remove(edit self, area_copy: AreaCopy) {
  id = id_of(area_copy)
  @copies.swap_remove(id)
  @sources.remove(id, area_copy.source)
  @targets.remove(id, area_copy.target)
  cut_at(edit @chain, id)
  cut_at(edit @other_chain, id)
}

// Removes the copies whose targets overlap the area, so that it can be searched afresh.
pub fn Schedule.clear(edit self, area: Rect) {
  for area_copy in @copies.values() {
    if area_copy.target.overlaps(area) { @remove(area_copy) }
  }

  @chain.clear()
  @other_chain.clear()
}

pub fn Schedule.touches(self, area: Rect) -> Bool {
  @sources.find(area, _ => true) is not none or @targets.find(area, _ => true) is not none
}

// Is true if one copy's target holds the whole area.
pub fn Schedule.covers(self, area: Rect) -> Bool {
  @targets.find(area, id => @copies.get(id)?.target.contains(area) == true) is not none
}

// Returns the copy that goes first, of those that have to go before `wrong` is painted. In a
// circle, as when two areas have swapped places, one goes anyway and spoils another. Nothing is put
// ahead of a copy that's been painted over, so that one is returned itself.
pub fn Schedule.first_for(
  edit self,
  wrong: Rect,
  has_wrong_pixel: fn(Rect) -> Bool,
  is_painted_over: fn(AreaCopy) -> Bool,
) -> AreaCopy? {
  claim identical(@copies, old @copies)
  claim if result is some(area_copy) { @copies.get(id_of(area_copy)) == area_copy }

  var is_last_new = false
  if @leads_to(@other_chain, wrong, has_wrong_pixel) { swap(edit @chain, edit @other_chain) }
  if not @leads_to(@chain, wrong, has_wrong_pixel) {
    mending = @targets.find(wrong, id => @mends(id, wrong, has_wrong_pixel))
    id = try (mending else @sources.find(wrong, _ => true))
    target = (try @copies.get(id)).target
    if not @chain.is_empty() { swap(edit @chain, edit @other_chain) }
    @chain = Map.of_pairs([(id, target)])
    is_last_new = true
  }

  for _ in 0..@copies.size {
    last = try last_of(@chain)
    rest = try @chain.get(last)
    id = @sources.find(rest, other => not @chain.has(other)) else break
    if is_last_new and is_painted_over(try @copies.get(last)) { break }
    is_last_new = true
    ahead = try @copies.get(id)

    // The search found nothing in the rows of cells above that source.
    top = ahead.source.top / cell_side * cell_side
    if rest.top < top < rest.bottom { @chain[last] = Rect { ..rest, top } }
    @chain[id] = ahead.target
  }

  @copies.get(try last_of(@chain))
}

// Is true if the chain's first copy puts some of `wrong` right, or takes pixels out of it.
fn Schedule.leads_to(self, chain: Chain, wrong: Rect, has_wrong_pixel: fn(Rect) -> Bool) -> Bool {
  if chain.is_empty() { return false }
  id = chain.key_at(0)
  @copies.get(id)?.source.overlaps(wrong) == true or @mends(id, wrong, has_wrong_pixel)
}

fn Schedule.mends(self, id: Id, wrong: Rect, has_wrong_pixel: fn(Rect) -> Bool) -> Bool {
  @copies.get(id) is some(area_copy) and has_wrong_pixel(area_copy.target.clipped_to(wrong))
}

// Removes that copy, and those that it was waiting for.
fn cut_at(edit chain: Chain, id: Id) {
  while chain.has(id) and last_of(chain) is some(last) { chain.swap_remove(last) }
}

fn last_of(chain: Chain) -> Id? {
  if chain.is_empty() { none } else { chain.key_at(chain.size - 1) }
}
