// An upright rectangle on a wall, in millimeters from the wall's left end and from the floor.

// One that's only being tried out may be off the wall.
pub type Edge = Int where -1_000 <= it <= 30_000

pub data Rect { left: Edge, right: Edge, bottom: Edge, top: Edge }
  where left < right and bottom < top

pub fn Rect.width(self) -> Int { @right - @left }
pub fn Rect.height(self) -> Int { @top - @bottom }

// The larger of the gaps across and up. It's 0 if they touch, and negative if they overlap.
pub fn Rect.gap_to(self, other: Rect) -> Int {
  claim every margin: Int { (result >= margin) == @is_apart_from(other, margin) }

  across = max(other.left - @right, @left - other.right)
  up = max(other.bottom - @top, @bottom - other.top)
  max(across, up)
}

// Whether one of them is at least this far to the left of the other, or this far below it.
pub spec fn Rect.is_apart_from(self, other: Rect, margin: Int) -> Bool {
  @right + margin <= other.left
    or other.right + margin <= @left
    or @top + margin <= other.bottom
    or other.top + margin <= @bottom
}

pub fn Rect.overlaps(self, other: Rect) -> Bool { @gap_to(other) < 0 }

// Whether it covers the square millimeter whose bottom left corner is here.
pub fn Rect.covers(self, x: Int, y: Int) -> Bool { @left <= x < @right and @bottom <= y < @top }

// The part of it that's in `other`, if there's any.
pub fn Rect.within(self, other: Rect) -> Rect? {
  if not @overlaps(other) { return none }
  Rect {
    left: max(@left, other.left),
    right: min(@right, other.right),
    bottom: max(@bottom, other.bottom),
    top: min(@top, other.top),
  }
}

// The smallest rectangle that has both in it.
pub fn Rect.around(self, other: Rect) -> Rect {
  Rect {
    left: min(@left, other.left),
    right: max(@right, other.right),
    bottom: min(@bottom, other.bottom),
    top: max(@top, other.top),
  }
}

pub fn Rect.is_inside(self, other: Rect) -> Bool {
  other.left <= @left and @right <= other.right and other.bottom <= @bottom and @top <= other.top
}
