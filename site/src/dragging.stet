// Dragging a part across the drawing. That opens its form and fills in the new place, so nothing is
// saved by a slip of the finger.
import ../../share/plan { Part, Point }
import ./frame { Frame }
import ./sketch { sketch }

// Where a part was when it was picked up, and where the pointer was, in pixels.
data Grip { part: Part, origin: Point, pointer_x: F64, pointer_y: F64, has_moved: Bool = false }

// A press that moves less than this many pixels is a click.
const slack = 4.0

// A pixel is several millimeters, so a drag ends on a round number.
const step = 5

pub helper dragging(sketch: sketch, frame: Frame) {
  var held: Grip? = none

  pub fn grab(part: Part, event: PointerEvent) {
    if event.button != 0 or not sketch.may_move(part) { return }
    origin = sketch.plan.place_of(part) else return
    event.stop_propagation()  // Otherwise the drawing would be panned too.
    if not sketch.pick_up(part) { return }
    @held = Grip { part, origin, pointer_x: event.client_x, pointer_y: event.client_y }
  }

  // `event` is the whole drawing's, so that its width gives the scale.
  pub fn follow(event: PointerEvent) {
    grip = @held else return
    (right, up) = (event.client_x - grip.pointer_x, grip.pointer_y - event.client_y)
    if not grip.has_moved and right.abs() < slack and up.abs() < slack { return }
    @held = Grip { ..grip, has_moved: true }
    scale = F64(frame.width()) / event.width
    to = Point { x: snapped(grip.origin.x, right, scale), y: snapped(grip.origin.y, up, scale) }
    sketch.move_to(sketch.plan.nearest_place(grip.part, to))
  }

  pub fn let_go() { @held = none }
}

// A drag along one axis leaves the other measurement exactly as it was.
fn snapped(origin: Int, pixels: F64, scale: F64) -> Int {
  if pixels.abs() < slack { return origin }
  ((F64(origin) + pixels * scale) / F64(step)).round().to_int_clamped(-10_000, 10_000) * step
}
