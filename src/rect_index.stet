// Finds the rectangles that overlap an area, without looking at those that are far from it.
import ./geometry { Rect }

pub const cell_side = 64

pub type Id = u32

// A long rectangle is listed in many cells, and this takes a quarter of a Rect's memory.
type Edges { left: u16, top: u16, right: u16, bottom: u16 }

fn Edges.new(area: Rect) -> Edges {
  Edges {
    left: u16(area.left),
    top: u16(area.top),
    right: u16(area.right),
    bottom: u16(area.bottom),
  }
}

fn Edges.overlaps(self, other: Edges) -> Bool {
  max(@left, other.left) < min(@right, other.right)
    and max(@top, other.top) < min(@bottom, other.bottom)
}

pub type RectIndex { cells: Map<(Int, Int), Map<Id, Edges>> = Map() }

pub fn RectIndex.new() -> RectIndex { RectIndex {} }

pub fn RectIndex.add(edit self, id: Id, area: Rect) {
  for row in area.top / cell_side..area.bottom.ceil_div(cell_side) {
    for column in area.left / cell_side..area.right.ceil_div(cell_side) {
      @cells.get_or_insert((column, row), Map()).put(id, Edges(area))
    }
  }
}

// `area` is the one that it was added with.
pub fn RectIndex.remove(edit self, id: Id, area: Rect) {
  for row in area.top / cell_side..area.bottom.ceil_div(cell_side) {
    for column in area.left / cell_side..area.right.ceil_div(cell_side) {
      edit cell = @cells.get((column, row)) else continue
      cell.swap_remove(id)
      if cell.is_empty() { @cells.swap_remove((column, row)) }
    }
  }
}

// Returns a wanted rectangle that overlaps the area, from the highest row of cells that has one.
pub fn RectIndex.find(self, area: Rect, is_wanted: fn(Id) -> Bool) -> Id? {
  edges = Edges(area)
  for row in area.top / cell_side..area.bottom.ceil_div(cell_side) {
    for column in area.left / cell_side..area.right.ceil_div(cell_side) {
      cell = @cells.get((column, row)) else continue
      for id, other in cell {
        if other.overlaps(edges) and is_wanted(id) { return id }
      }
    }
  }

  none
}
