// What's selected, and what the pointer is doing to the drawing.
import ../editing/grips { Grip }
import ../editing/parts { Part }
import ../editing/snapping
import ../geometry/plane { Point }
import ./document

var choice: Part? = none
var grip: Grip? = none

// A part is known by its position in a list, so one that's no longer there isn't selected.
pub live selected = if @choice is some(part) and parts.all(document.yard).has(part) {
  @choice
} else {
  none
}

pub fn select(part: Part?) { @choice = part }

// `slack` is how far a press may miss by, in millimetres.
pub fn press(point: Point, slack: F64) { @grip = grips.at(document.saved, @selected, point, slack) }

// Returns false if nothing is held, so that the drag can move the view instead.
pub fn drag(point: Point, slack: F64) -> Bool {
  held = @grip else return false
  @choice = held.part
  document.preview(held.dragged(document.saved, point, slack))
  true
}

pub fn drop(point: Point, slack: F64) {
  held = @grip.take() else return
  document.commit(held.dragged(document.saved, point, slack))
}

pub fn tap(point: Point, slack: F64) {
  @grip = none
  @choice = parts.at(document.saved, point, slack)
}

// Ends a drag without changing anything.
pub fn let_go() {
  @grip = none
  document.drop_preview()
}

pub fn escape() {
  if @grip is none { @choice = none }
  let_go()
}

// The drawing has been replaced, so whatever was held or selected may be something else now.
pub fn start_afresh() {
  let_go()
  @choice = none
}

pub fn nudge(right: Int, down: Int) {
  part = @selected else return
  let_go()
  moved = parts.shifted(document.saved, part, right * snapping.grid, down * snapping.grid)
  document.commit(moved, burst: :nudge(part))
}

pub fn remove_selected() {
  part = @selected else return
  rest = parts.without(document.saved, part) else return
  if document.commit(rest) == :saved { start_afresh() }
}
