// Which part of the plan is on the screen.
import extra/gestures { Motion }
import ../geometry/plane { Point, Rect }
import ../planning/courtyard { extent }

// This leaves room round the walls for their labels, in pixels.
const margin = 58.0

const closest = 2.0
const furthest = 1500.0

// The size of the element that shows the plan, in pixels.
pub data Screen { width: F64, height: F64 }

// A screen of this width that suits the rectangle, and is no taller than it's wide.
pub fn Screen.shaped_like(rect: Rect, width: F64) -> Screen {
  shape = F64(rect.bottom - rect.top) / F64(max(rect.right - rect.left, 1))
  Screen { width, height: min(shape, 1.0) * (width - 2.0 * margin) + 2.0 * margin }
}

// (x, y) is the middle of the view, and `pixel` is how many millimetres a pixel covers.
pub data Camera { x: F64, y: F64, pixel: F64 }

pub fn Camera.fitting(rect: Rect, screen: Screen) -> Camera {
  across = F64(rect.right - rect.left) / max(screen.width - 2.0 * margin, margin)
  down = F64(rect.bottom - rect.top) / max(screen.height - 2.0 * margin, margin)
  middle = rect.middle()
  Camera { x: F64(middle.x), y: F64(middle.y), pixel: max(across, down).clamp(closest, furthest) }
}

pub fn Camera.view_box(self, screen: Screen) -> Text {
  (width, height) = (screen.width * @pixel, screen.height * @pixel)
  "{@x - width / 2.0} {@y - height / 2.0} {width} {height}"
}

// The point of the plan that's this far from the screen's top left corner.
pub fn Camera.point_under(self, screen: Screen, x: F64, y: F64) -> Point {
  Point.nearest(
    on_sheet(@x + (x - screen.width / 2.0) * @pixel),
    on_sheet(@y + (y - screen.height / 2.0) * @pixel),
  )
}

// Zoomed right out, the screen shows far more than can be drawn on.
fn on_sheet(position: F64) -> F64 { position.clamp(-F64(extent), F64(extent)) }

// What was under the gesture stays under it.
pub fn Camera.following(self, motion: Motion, screen: Screen) -> Camera {
  pixel = (@pixel / max(motion.scale, 0.01)).clamp(closest, furthest)
  (x, y) = (motion.x - screen.width / 2.0, motion.y - screen.height / 2.0)
  Camera {
    x: on_sheet(@x + (x - motion.dx) * @pixel - x * pixel),
    y: on_sheet(@y + (y - motion.dy) * @pixel - y * pixel),
    pixel,
  }
}

test "a fitted courtyard fills the screen, apart from the margin" {
  screen = Screen { width: 1116.0, height: 900.0 }
  camera = Camera.fitting(Rect { left: 0, top: 0, right: 10_000, bottom: 6000 }, screen)
  expect camera.point_under(screen, 58.0, 450.0) == Point(0, 3000)
  expect camera.view_box(screen) == "-580 -1500 11160 9000"
}

test "the point under a pinch stays under it" {
  (screen, camera) =
    (Screen { width: 800.0, height: 600.0 }, Camera { x: 0.0, y: 0.0, pixel: 20.0 })
  moved = camera.following(Motion { x: 130.0, y: 90.0, dx: 30.0, dy: -10.0, scale: 2.0 }, screen)
  expect moved.pixel == 10.0
  expect moved.point_under(screen, 130.0, 90.0) == camera.point_under(screen, 100.0, 100.0)
}
