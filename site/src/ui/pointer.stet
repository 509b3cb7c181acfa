// Sends each press and drag on the plan to the pen, the editor or the view.
import extra/gestures
import ../geometry/plane { Point }
import ./document
import ./editor
import ./pen
import ./viewport

const main_button = 0
const menu_button = 2

var pointers = gestures.Pointers.new()
var pointed_at: Point? = none

// The carpet that's being pointed at, or that was last tapped.
pub live stretch = if pen.tool is none and @pointed_at is some(point) {
  document.plan.stretch_at(point)
} else {
  none
}

// Points at the carpet that's this many on from the one on show, for someone who has no pointer.
pub fn step_through_carpets(step: Int) {
  seating = document.plan.seating
  if seating.stretches.is_empty() { return }
  current = seating.stretches.find_where(it => it == @stretch) else if step > 0 { -1 } else { 0 }
  next = seating.stretches[(current + step).floor_mod(seating.stretches.size)]
  @pointed_at = seating.floor.frame.to_plan(next.rect.middle())
}

pub fn point_at_nothing() { @pointed_at = none }

// A finger that was down when the plan was put away is never heard to lift.
pub fn forget_all() { (@pointers, @pointed_at) = (gestures.Pointers.new(), none) }

pub fn press(event: PointerEvent) {
  if event.button == menu_button { return }

  // A finger doesn't take the focus until it lifts, which is too late for a half-entered field.
  Window.focus("plan")
  @pointers.press(event)

  // A second finger makes it a pinch, and the middle button only moves the view.
  if @pointers.count() > 1 or event.button != main_button { return let_go() }
  (point, slack) = aim(event)
  if pen.tool is none { editor.press(point, slack) } else { pen.press(point, slack) }
}

pub fn move(event: PointerEvent) {
  (point, slack) = aim(event)
  if @pointers.count() == 0 {
    @pointed_at = point
    return pen.hover(point, slack)
  }

  motion = @pointers.move(event) else return
  @pointed_at = none
  is_used = if pen.tool is none { editor.drag(point, slack) } else { pen.drag(point, slack) }
  if not is_used { viewport.follow(motion) }
}

pub fn lift(event: PointerEvent) {
  (point, slack) = aim(event)
  if @pointers.lift(event) and event.button == main_button {
    @pointed_at = point
    if pen.tool is none { editor.tap(point, slack) } else { pen.tap(point, slack) }
  } else if pen.tool is none {
    editor.drop(point, slack)
  } else {
    pen.drop(point, slack)
  }
}

pub fn cancel(event: PointerEvent) {
  @pointers.cancel(event)
  let_go()
}

// A finger leaves whenever it's lifted, but what it tapped should stay on show.
pub fn leave(event: PointerEvent) {
  if not event.touch { @pointed_at = none }
  if @pointers.count() == 0 { pen.let_go() }
}

fn let_go() {
  editor.let_go()
  pen.let_go()
}

// The point on the plan, and how far it may miss by. A finger needs more room than a mouse.
fn aim(event: PointerEvent) -> (Point, F64) {
  (viewport.point_under(event), viewport.pixel * if event.touch { 18.0 } else { 9.0 })
}
